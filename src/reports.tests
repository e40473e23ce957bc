import keys
import tasks
import server/scenarios
import ./scenes { begin_run, fake_keys, new_fleet, percent_of, post_report, with_server }

with scenarios
with Keys, keys.KeyChecks = fake_keys()

test "a report that's refused changes nothing" {
  with_server(() => {
    (_, device) = new_fleet("ann")
    run = begin_run(device)
    _ = post_report(device, run, "kernel", 900)
    expect post_report(device, run, "bios", 5).text_at("code") == "unknown_stage"
    expect post_report(device, run, "app", 5).text_at("code") == "out_of_order"
    expect post_report(device, run, "kernel", 5).text_at("code") == "already_reported"
    expect post_report(device, run, "network", -1).status() == 400
    expect post_report(device, run, "network", 86_400_001).status() == 400
    expect percent_of(device, run) == 10
  })
}

test "a late repeat of a report gets the current percentage" {
  with_server(() => {
    (_, device) = new_fleet("ann")
    (run, repeating) = (begin_run(device), device.with_header("idempotency-key", "k"))
    _ = post_report(repeating, run, "kernel", 900)
    _ = post_report(device, run, "network", 900)
    expect post_report(repeating, run, "kernel", 900).int_at("percent") == 40
  })
}

test "when two reports of one stage race, one is kept and the other is refused" {
  with_server(() => {
    (ann, device) = new_fleet("ann")
    run = begin_run(device)
    statuses = tasks.map_index(2, i => post_report(device, run, "kernel", 100 + i).status())
    expect statuses.sorted() == [200, 409]

    winner = if statuses[0] == 200 { "[100]" } else { "[101]" }
    expect ann.get("/configs/kiosk/runs").json_at("items.0.durations_ms") == winner
  })
}

// This needs the run's lock, or a copy would find that the run had changed and be refused.
test "when a report races with its own repeats, they're all accepted" {
  with_server(() => {
    (ann, device) = new_fleet("ann")
    run = begin_run(device)
    for (stage, percent) in [("kernel", 10), ("network", 40), ("app", 100)] {
      replies = tasks.map_index(4, _ => post_report(device, run, stage, 5))
      expect replies.all(reply => reply.status() == 200 and reply.int_at("percent") == percent)
    }

    expect ann.get("/configs/kiosk/runs").json_at("items.0.durations_ms") == "[5,5,5]"
  })
}
