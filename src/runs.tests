import keys
import server/scenarios { kill, start, wait }
import ./scenes {
  begin_run, complete_run, fake_keys, new_device, new_fleet, percent_of, post_report, post_run,
  with_new_key, with_server,
}

with scenarios
with Keys, keys.KeyChecks = fake_keys()

test "a boot goes from 0 to 100, even if the server is killed halfway" {
  with_server(() => {
    (_, device) = new_fleet("ann")
    started = post_run(device)
    expect started.status() == 201 and started.int_at("percent") == 0
    expect started.text_at("next_stage") == "kernel"

    run = started.int_at("run_id")
    expect post_report(device, run, "kernel", 900).int_at("percent") == 10
    kill()
    start([])
    expect percent_of(device, run) == 10
    expect post_report(device, run, "network", 900).int_at("percent") == 40

    finished = post_report(device, run, "app", 900)
    expect finished.int_at("percent") == 100 and finished.json_at("next_stage") == "null"
    expect percent_of(device, run) == 100
  })
}

test "each stage begins at attempt 1, and a finished run has no attempt" {
  with_server(() => {
    (_, device) = new_fleet("ann")
    started = post_run(device)
    expect started.int_at("attempt") == 1
    for (stage, attempt) in [("kernel", "1"), ("network", "1"), ("app", "null")] {
      expect post_report(device, started.int_at("run_id"), stage, 900).json_at("attempt") == attempt
    }
  })
}

test "a run keeps its stages when its config is replaced" {
  with_server(() => {
    (ann, device) = new_fleet("ann")
    run = begin_run(device)
    _ = post_report(device, run, "kernel", 900)
    expect ann.put("/configs/kiosk", `{"stages":[{"name":"kernel","weight":1}]}`).status() == 204
    expect percent_of(device, run) == 10
    expect post_report(device, run, "network", 900).int_at("percent") == 40
    expect post_report(device, begin_run(device), "kernel", 900).int_at("percent") == 100
  })
}

test "only a device's own key reaches its run" {
  with_server(() => {
    (ann, device) = new_fleet("ann")
    (run, neighbor) = (begin_run(device), new_device(ann, "neighbor"))
    expect post_report(neighbor, run, "kernel", 5).status() == 404
    expect neighbor.get("/runs/{run}/estimate").status() == 404
    expect post_report(ann, run, "kernel", 5).status() == 401

    rekeyed = with_new_key(ann, 1)
    expect post_report(device, run, "kernel", 5).status() == 401
    expect post_report(rekeyed, run, "kernel", 5).status() == 200
  })
}

test "the time left counts down from the last new report" {
  with_server(() => {
    (_, device) = new_fleet("ann")
    expect post_run(device).json_at("time_left_ms") == "null"

    complete_run(device, durations_ms: [5_000, 4_000, 1_000])
    started = post_run(device)
    expect started.int_at("time_left_ms") == 10_000

    run = started.int_at("run_id")
    wait(7s)
    expect device.get("/runs/{run}/estimate").int_at("time_left_ms") == 5_000

    report_sent = Clock.now()
    expect post_report(device, run, "kernel", 7_000).int_at("time_left_ms") == 5_000
    report_answered = Clock.now()
    wait(2s)
    expect post_report(device, run, "kernel", 7_000).status() == 200  // a repeat
    wait(1s)

    // A call takes some of the scene's time, and the server reads its clock at some point during
    // it.
    shortest = Clock.now() - report_answered
    time_left_ms = device.get("/runs/{run}/estimate").int_at("time_left_ms")
    longest = Clock.now() - report_sent
    expect shortest.ms() <= 5_000 - time_left_ms <= longest.ms()
  })
}
