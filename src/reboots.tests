// A unit that keeps rebooting mustn't decide what the rest of its fleet is told.
import keys
import tasks
import server/scenarios { TestClient }
import ./configs { Config }
import ./plan { Stage }
import ./scenes {
  Boot, begin_run, complete_run, fake_keys, new_device, new_fleet, post_report, post_run, put_kiosk,
  told, with_server,
}

with scenarios
with Keys, keys.KeyChecks = fake_keys()

const two_stages = Config {
  stages: [Stage { name: "kernel", weight: 1 }, Stage { name: "app", weight: 1 }],
}

fn count_listed(operator: TestClient) -> Int {
  var page = operator.get("/configs/kiosk/runs"), count = 0
  loop {
    count += page.int_at("items.size")
    if not page.contains(`"next":"`) { return count }
    page = operator.get("/configs/kiosk/runs?after={page.text_at("next")}")
  }
}

test "a unit that reboots 120 times doesn't change what twenty healthy kiosks are told" {
  set_time_limit(2m)
  with_server(() => {
    (ann, failing) = new_fleet("ann", two_stages)
    kiosks = List.filled_by(20, n => new_device(ann, "kiosk {n}"))
    for kiosk in kiosks {
      for _ in 0..5 { complete_run(kiosk, [10_000, 30_000]) }
    }

    for _ in 0..120 { complete_run(failing, [170_000, 30_000]) }
    expect count_listed(ann) == 220

    for is_revoked in [false, true] {
      if is_revoked { expect ann.delete("/devices/1/key").status() == 204 }
      expect told(kiosks[0]) == (110, 40_000)
      expect post_report(kiosks[0], begin_run(kiosks[0]), "kernel", 10_000).int_at("percent") == 25
    }
  })
}

test "a unit counts with its latest 10 runs, or its latest min_runs if that's more" {
  with_server(() => {
    (ann, unit) = new_fleet("ann", two_stages)
    for n in 1..=12 { complete_run(unit, [1_000 * n, 1_000]) }
    expect told(unit) == (10, 8_500)

    _ = put_kiosk(ann, Config { ..two_stages, min_runs: 11 })
    expect told(unit) == (11, 8_000) and post_run(unit).json_at("has_enough_runs") == "true"
    _ = put_kiosk(ann, Config { ..two_stages, min_runs: 13 })
    expect told(unit) == (12, 7_500) and post_run(unit).json_at("has_enough_runs") == "false"
  })
}

test "a unit's share is of the runs that match the filter being tried" {
  same_kind = "cold_boot = $cold_boot"
  config = Config { ..two_stages, filter: [same_kind], relax: [same_kind], min_runs: 3 }
  with_server(() => {
    (ann, unit) = new_fleet("ann", config)
    complete_run(unit, [9_000, 9_000], times: 3)
    for n in 1..=15 { complete_run(unit, [100 * n, 0], Boot { cold_boot: false }) }
    expect told(unit) == (3, 18_000) and post_run(unit).json_at("relaxed") == "[]"

    _ = put_kiosk(ann, Config { ..config, min_runs: 4 })
    expect told(unit) == (10, 1_050) and post_run(unit).int_at("relaxed.size") == 1
  })
}

test "boots that never finish take none of a unit's share" {
  with_server(() => {
    (_, unit) = new_fleet("ann", two_stages)
    complete_run(unit, [1_000, 1_000], times: 10)
    for _ in 0..10 { _ = post_report(unit, begin_run(unit), "kernel", 50_000) }
    expect told(unit) == (10, 2_000)
  })
}

test "a unit's 1,200 boots don't push the others' out of the 1,000 that are used" {
  set_time_limit(2m)
  with_server(() => {
    (ann, failing) = new_fleet("ann", two_stages)
    for n in 0..150 { complete_run(new_device(ann, "kiosk {n}"), [1_000, 1_000]) }
    complete_run(failing, [50_000, 50_000], times: 1_200)
    expect told(failing) == (160, 2_000)
  })
}

test "a search considers just the latest 10,000 runs" {
  set_time_limit(2m)
  with_server(() => {
    (ann, failing) = new_fleet("ann", two_stages)
    for n in 0..5 { complete_run(new_device(ann, "kiosk {n}"), [1_000, 1_000]) }
    complete_run(failing, [50_000, 50_000], times: 9_995)
    expect told(failing) == (15, 100_000)
    complete_run(failing, [50_000, 50_000])
    expect told(failing) == (14, 100_000)

    _ = put_kiosk(ann, Config { ..two_stages, filter: ["device_id != 1"] })
    expect told(failing) == (5, 2_000)
  })
}

test "a unit that leaves out its own runs considers the latest 10,000 others, however many it has" {
  set_time_limit(2m)
  own_runs = each(1, 1_000, 1_001, 11_000)
  with_server(() => {
    (ann, unit) = new_fleet("ann", Config { ..two_stages, filter: ["device_id != $device_id"] })
    (oldest, failing) = (new_device(ann, "oldest"), new_device(ann, "failing"))
    complete_run(oldest, [1_000, 1_000], times: 2)
    expect told(unit) == (2, 2_000)

    complete_run(failing, [50_000, 50_000], times: 9_999)
    complete_run(unit, [7, 7], times: own_runs)
    expect told(unit) == (11, 100_000)
  })
}

test "a unit's latest runs are those that started last, whenever they finished" {
  with_server(() => {
    (_, unit) = new_fleet("ann", two_stages)
    early = begin_run(unit)
    for n in 1..=10 { complete_run(unit, [1_000 * n, 0]) }
    _ = post_report(unit, early, "kernel", 90_000)
    _ = post_report(unit, early, "app", 0)
    expect told(unit) == (10, 5_500)
  })
}

// This filter's searches are shared however few runs they find.
test "a start that's sent several times at once misses no boot that had finished before" {
  set_time_limit(2m)
  with_server(() => {
    (ann, _) = new_fleet("ann", Config { ..two_stages, filter: [`firmware starts_with "1."`] })
    units = List.filled_by(6, n => new_device(ann, "kiosk {n}"))
    for round in 0..3 {
      replies = tasks.map_index(18, n => {
        post_run(units[n % 6].with_header("idempotency-key", "boot {round}"))
      })

      for n, reply in replies {
        expect reply.int_at("run_id") == replies[n % 6].int_at("run_id")
        expect reply.int_at("past_runs") == round
      }

      complete_run(units[round], [1_000, 1_000])
    }

    expect count_listed(ann) == 3 * 7
  })
}

// The histories are long enough for their searches to be shared, and more units boot than have
// turns.
test "units that boot at once each get their own kind's runs, and miss none that had finished" {
  set_time_limit(2m)
  with_server(() => {
    (ann, failing) = new_fleet("ann", Config { ..two_stages, filter: ["cold_boot = $cold_boot"] })
    complete_run(failing, [1_000, 0], Boot { cold_boot: true }, times: 1_100)
    complete_run(failing, [2_000, 0], Boot { cold_boot: false }, times: 1_100)
    units = List.filled_by(12, n => new_device(ann, "kiosk {n}"))
    _ = tasks.map_index(12, n => {
      (facts, usual_ms) = (Boot { cold_boot: n % 2 == 0 }, 1_000 + 1_000 * (n % 2))
      var before = told(units[n], facts).0
      for _ in 0..3 {
        complete_run(units[n], [usual_ms, 0], facts)
        (past_runs, time_left_ms) = told(units[n], facts)
        expect past_runs > before and time_left_ms == usual_ms
        before = past_runs
      }
    })

    expect told(failing) == (10 + 6 * 3, 1_000)
  })
}
