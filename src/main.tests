// Tests of the whole server: what it keeps, races, faults, and who may reach what.
import json
import keys
import tasks
import server/access_test { Customer }
import server/request_search
import server/scenarios { TestClient }
import ./configs { Config }
import ./scenes {
  Boot, begin_run, complete_run, fake_keys, kiosk, new_device, new_fleet, percent_of, post_report,
  post_retry, post_run, put_kiosk, with_server,
}

with scenarios
with Keys, keys.KeyChecks = fake_keys()

test "an operator can list every run, finished or not, even after its key is revoked" {
  with_server(() => {
    (ann, device) = new_fleet("ann")
    complete_run(device, [5, 6, 7], Boot { firmware: "1.0" })
    _ = post_report(device, begin_run(device, Boot { firmware: "2.0" }), "kernel", 8)
    _ = ann.delete("/devices/1/key")

    newest = ann.get("/configs/kiosk/runs?limit=1")
    expect newest.text_at("items.0.facts.firmware") == "2.0"
    expect newest.json_at("items.0.durations_ms") == "[8]"
    expect newest.json_at("items.0.is_finished") == "false"

    oldest = ann.get("/configs/kiosk/runs?after={newest.text_at("next")}")
    expect oldest.json_at("items.0.stage_names") == `["kernel","network","app"]`
    expect oldest.json_at("items.0.durations_ms") == "[5,6,7]"
    expect oldest.json_at("items.0.is_finished") == "true"
    expect ann.get("/configs/other/runs").status() == 404
  })
}

test "no route's percentage falls while the stages are reported and the config is edited" {
  with_server(() => {
    (ann, device) = new_fleet("ann")
    repeating = device.with_header("idempotency-key", "boot 1")
    run = begin_run(repeating)
    _ = post_report(device, run, "kernel", 5)

    _ = tasks.map_index(3, task => match task {
      0 => for stage in ["network", "app"] {
        expect post_report(device, run, stage, 5).status() == 200
      }
      1 => expect put_kiosk(ann, Config { stages: kiosk.stages.reversed() }).status() == 204
      else => {
        var seen: List<Int> = [10]
        for _ in 0..3 {
          // A refusal says that the run has finished, so only 100 may follow it.
          repeat = post_run(repeating)
          expect repeat.status() == 409 or repeat.int_at("percent") < 100
          seen.push(if repeat.status() == 409 { 100 } else { repeat.int_at("percent") })
          seen.push(percent_of(device, run))
          seen.push(post_report(device, run, "kernel", 5).int_at("percent"))
        }

        expect seen.is_sorted() and seen.all(percent => percent is 10 | 40 | 100)
      }
    })

    expect post_run(repeating).status() == 409 and percent_of(device, run) == 100
  })
}

// Boots, and asks for the estimate after each report.
fn percents_seen(device: TestClient, stage_ms: Int) -> List<Int> {
  run = begin_run(device)
  var seen = List<Int>()
  for stage in kiosk.stages {
    seen.push(post_report(device, run, stage.name, stage_ms).int_at("percent"))
    seen.push(percent_of(device, run))
  }

  seen
}

test "devices that boot at once each climb to 100, and every run is kept" {
  with_server(() => {
    (ann, _) = new_fleet("ann")
    units = List.filled_by(4, i => new_device(ann, "unit {i}"))
    _ = tasks.map_index(4, i => {
      for boot in 1..=3 {
        seen = percents_seen(units[i], 1_000 * i + boot)
        expect seen.is_sorted() and seen.find(100) == 4
      }
    })

    expect post_run(units[0]).int_at("past_runs") == 12
  })
}

test "a device that sends its requests again through faults has one run, with each stage once" {
  set_time_limit(5m)
  with_server(() => {
    (ann, device) = new_fleet("ann")
    repeating = device.with_header("idempotency-key", "boot 1")
    simulate(() => {
      started = post_run(repeating)
      if started.end is :status(201) {
        _ = post_report(device, started.int_at("run_id"), "kernel", 5)
      }
    })

    expect post_report(device, begin_run(repeating), "kernel", 5).int_at("percent") == 10
    expect post_run(repeating).int_at("percent") == 10
    kept = ann.get("/configs/kiosk/runs")
    expect kept.int_at("items.size") == 1 and kept.json_at("items.0.durations_ms") == "[5]"
  })
}

fn set_up_fleet(name: Str) -> Customer {
  (operator, device) = new_fleet(name)
  complete_run(device, boot: Boot { firmware: "{name} 1.0" })
  run = begin_run(device, Boot { firmware: "{name} 2.0" })
  _ = post_report(device, run, "kernel", 5)
  _ = post_retry(device, run, "network", 2)
  _ = percent_of(device, run)
  _ = operator.put("/configs/{name}", json.encode(kiosk))
  complete_run(device, boot: Boot { config: name, firmware: "{name} 1.0" })
  _ = operator.get("/configs?after={operator.get("/configs?limit=1").text_at("next")}")
  Customer { people: [operator, device] }
}

// This finds each route by itself, and fails if one fleet can see or change another's data.
test "each route keeps fleets apart" {
  set_time_limit(5m)
  access_test.run(with_server, set_up_fleet)
}

test "no request panics or gets a 500" (seed: request_search.Seed) {
  set_time_limit(5m)

  // Only the admin can add an operator, which operators.tests covers.
  request_search.run(with_server, seed, set_up_fleet, except: ["POST /operators"], requests: 300)
}
