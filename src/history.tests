import keys
import server/scenarios { TestClient }
import ./configs { Config }
import ./plan { Stage }
import ./scenes {
  Boot, begin_run, complete_run, fake_keys, kiosk, new_device, new_fleet, percent_of, post_report,
  post_run, put_kiosk, still_kiosk, told, with_server,
}

with scenarios
with Keys, keys.KeyChecks = fake_keys()

// Starts a run, and returns what its estimate says about where it came from.
fn basis_of(device: TestClient, boot: Boot = Boot {}) -> Text {
  reply = post_run(device, boot)
  runs = "{reply.int_at("past_runs")} runs, enough: {reply.json_at("has_enough_runs")}"
  "{reply.json_at("filter")} without {reply.json_at("relaxed")}: {runs}"
}

fn past_runs_for(device: TestClient) -> Int { post_run(device).int_at("past_runs") }

test "the filter is widened only as far as each boot needs, and the answer says how far" {
  with_server(() => {
    (ann, device) = new_fleet("ann")
    neighbor = new_device(ann, "neighbor")
    for boot in [
      Boot {},
      Boot {},
      Boot { storage: "sd" },
      Boot { firmware: "2.0" },
      Boot { cold_boot: false },
    ] {
      complete_run(neighbor, boot: boot)
    }

    expect basis_of(device)
      == `["firmware = $firmware","cold_boot = $cold_boot","storage = $storage"] without []: 2 runs, enough: true`
    expect basis_of(device, Boot { storage: "sd" })
      == `["firmware = $firmware","cold_boot = $cold_boot"] without ["storage = $storage"]: 3 runs, enough: true`
    expect basis_of(device, Boot { firmware: "2.0" })
      == `["cold_boot = $cold_boot"] without ["storage = $storage","firmware = $firmware"]: 4 runs, enough: true`
    expect basis_of(device, Boot { cold_boot: false })
      == `["cold_boot = $cold_boot"] without ["storage = $storage","firmware = $firmware"]: 1 runs, enough: false`
    expect post_run(device).json_at("facts")
      == `{"firmware":"1.0","cold_boot":true,"storage":"emmc","device_id":1}`
  })
}

test "the timings of matching runs shape the percentage, but not that of a run that's under way" {
  with_server(() => {
    (_, device) = new_fleet("ann")
    early = begin_run(device)
    for _ in 0..3 { complete_run(device, [5_000, 4_000, 1_000]) }
    complete_run(device, [1, 1, 90_000], Boot { storage: "sd" })

    later = begin_run(device)
    expect post_report(device, later, "kernel", 1).int_at("percent") == 40
    expect post_report(device, early, "kernel", 1).int_at("percent") == 10

    for _ in 0..4 { complete_run(device, [1, 1, 90_000]) }
    expect percent_of(device, later) == 40
    expect device.get("/runs/{later}/estimate").int_at("past_runs") == 3
  })
}

test "only finished runs of the same config and stages count, whatever the filter says" {
  with_server(() => {
    ((ann, device), (_, stranger)) = (new_fleet("ann"), new_fleet("bo"))
    anything = Config { stages: kiosk.stages, filter: ["true or device_id > 0"] }
    _ = put_kiosk(ann, anything)
    _ = ann.put("/configs/other", json.encode(anything))
    complete_run(stranger)
    complete_run(device, boot: Boot { config: "other" })
    _ = post_report(device, begin_run(device), "kernel", 5)
    expect past_runs_for(device) == 0

    complete_run(device)
    _ = put_kiosk(ann, Config { stages: kiosk.stages.reversed() })
    expect past_runs_for(device) == 0
    _ = put_kiosk(ann, Config { stages: kiosk.stages.map(stage => Stage { ..stage, weight: 9 }) })
    expect past_runs_for(device) == 1
  })
}

test "a condition can name the device or a fixed value, and a fact is never read as syntax" {
  with_server(() => {
    (ann, device) = new_fleet("ann")
    filter: List<Condition> = [
      "device_id = $device_id",
      `firmware starts_with "1." or storage = $storage`,
    ]
    _ = put_kiosk(ann, Config { stages: kiosk.stages, filter })
    complete_run(new_device(ann, "neighbor"))
    complete_run(device, boot: Boot { firmware: "1.7" })
    complete_run(device, boot: Boot { firmware: "2.0" })
    expect past_runs_for(device) == 2
    expect post_run(device, Boot { storage: `" or true or '` }).int_at("past_runs") == 1
  })
}

// Returns an operator and their devices 1 and 2. The first has booted once in 4 s on firmware 1.0,
// and the second once in 12 s on 2.0.
fn quick_and_slow_fleet() -> (TestClient, TestClient, TestClient) {
  (ann, quick) = new_fleet("ann", still_kiosk)
  slow = new_device(ann, "gate")
  complete_run(quick, [1_000; 4], Boot { firmware: "1.0" })
  complete_run(slow, [3_000; 4], Boot { firmware: "2.0" })
  (ann, quick, slow)
}

test "a filter that asks for two firmwares matches no run, until one of them is relaxed" {
  with_server(() => {
    (ann, quick, _) = quick_and_slow_fleet()
    filter: List<Condition> = ["firmware = $firmware", `firmware = "2.0"`]
    config = Config { ..still_kiosk, filter, min_runs: 1 }
    expect put_kiosk(ann, config).status() == 204
    expect told(quick) == (0, none)

    expect put_kiosk(ann, Config { ..config, relax: [filter[0]] }).status() == 204
    expect told(quick) == (1, 12_000)
    expect post_run(quick).json_at("relaxed") == `["firmware = $firmware"]`
  })
}

test "a device's runs are left out however that's spelled" {
  with_server(() => {
    (ann, quick, slow) = quick_and_slow_fleet()
    config = Config { ..still_kiosk, min_runs: 1 }
    spellings: List<Condition> = [
      "device_id != $device_id",
      "$device_id != device_id",
      "not (device_id = $device_id)",
    ]
    for condition in spellings {
      expect put_kiosk(ann, Config { ..config, filter: [condition] }).status() == 204
      expect told(quick) == (1, 12_000) and told(slow) == (1, 4_000)
    }

    expect put_kiosk(ann, Config { ..config, filter: ["device_id != 1"] }).status() == 204
    expect told(quick) == (1, 12_000) and told(slow) == (1, 12_000)

    neither = Config { ..config, filter: ["device_id != $device_id", "device_id = $device_id"] }
    expect put_kiosk(ann, neither).status() == 204
    expect told(quick) == (0, none)
  })
}

test "a config whose conditions can't be used is refused, and the old one stays" {
  with_server(() => {
    (ann, _) = new_fleet("ann")
    for condition in [
      "firmware =",
      "color = 1",
      "firmware = $color",
      "cold_boot = $storage",
      "config_id = 2",
    ] {
      expect put_kiosk(ann, Config { stages: kiosk.stages, filter: [condition] }).status() == 400
    }

    for relax in [`["storage = 1"]`, `["cold_boot","cold_boot"]`] {
      body = `{"stages":[{"name":"app","weight":1}],"filter":["cold_boot"],"relax":` + relax + `}`
      expect ann.put("/configs/kiosk", body).status() == 400
    }

    expect ann.get("/configs/kiosk").body == json.encode(kiosk)
  })
}

test "a config may have 500 comparisons in all, and no more" {
  with_server(() => {
    (ann, device) = new_fleet("ann")
    complete_run(device)
    var filter = List<Condition>.filled(20, List<Text>.filled(25, "id > 0").join(" and "))
    expect put_kiosk(ann, Config { stages: kiosk.stages, filter }).status() == 204
    expect past_runs_for(device) == 1

    filter[0] = "{filter[0]} and id > 0"
    expect put_kiosk(ann, Config { stages: kiosk.stages, filter }).status() == 400
  })
}

test "an odd condition is either refused when it's saved, or works at boot" {
  with_server(() => {
    (ann, device) = new_fleet("ann")
    complete_run(device)
    usable: List<(Condition, Int)> = [
      ("false", 0),
      ("cold_boot", 1),
      ("$firmware = $storage", 0),
      ("device_id < 99999999999999999999999999999999.5", 1),
      ("firmware = null", 0),
      (`firmware like "%\\"`, 0),
      ("storage in ($storage, $firmware)", 1),
      ("not ".repeat(20) + "cold_boot", 1),
    ]
    for (condition, past_runs) in usable {
      expect put_kiosk(ann, Config { stages: kiosk.stages, filter: [condition] }).status() == 204
      expect past_runs_for(device) == past_runs
    }

    unusable: List<Condition> = [
      " ",
      "firmware",
      "^firmware = 1",
      "runs.any()",
      "device_id like 1",
      "(".repeat(500),
      "true) or (true",
    ]
    for condition in unusable {
      expect put_kiosk(ann, Config { stages: kiosk.stages, filter: [condition] }).status() == 400
    }
  })
}

// Says whether a past run of the firmware `past` meets a condition, for a boot of `booting`.
fn meets(fleet: (TestClient, TestClient), past: Str, condition: Condition, booting: Str) -> Bool {
  (operator, device) = fleet
  stages: List<Stage> = [Stage { name: "app", weight: 1 }]
  expect put_kiosk(operator, Config { stages }).status() == 204
  run = begin_run(device, Boot { firmware: past })
  expect post_report(device, run, "app", 5).status() == 200

  expect put_kiosk(operator, Config { stages, filter: ["id = {run}", condition] }).status() == 204
  post_run(device, Boot { firmware: booting }).int_at("past_runs") == 1
}

test "contains, starts_with and like ignore the case of A to Z, and nothing else does" {
  with_server(() => {
    fleet = new_fleet("ann")
    for operator in ["contains", "starts_with", "like"] {
      expect meets(fleet, "Beta", "firmware {operator} \"bETA\"", "1.0")
      expect meets(fleet, "Beta", "firmware {operator} $firmware", "bETA")
      expect meets(fleet, "Été", "firmware {operator} $firmware", "ÉTé")
      expect not meets(fleet, "Été", "firmware {operator} $firmware", "été")
    }

    expect meets(fleet, "Beta", "firmware = $firmware", "Beta")
    expect not meets(fleet, "Beta", "firmware = $firmware", "beta")
    expect not meets(fleet, "Beta", `firmware = "beta"`, "Beta")
    expect meets(fleet, "Beta", "firmware != $firmware", "beta")
    expect meets(fleet, "Beta", `firmware in ("Alpha", "Beta")`, "1.0")
    expect not meets(fleet, "Beta", `firmware in ("alpha", "beta")`, "1.0")
  })
}

test "texts are ordered by their bytes, so firmware 2.10 comes before 2.9" {
  with_server(() => {
    fleet = new_fleet("ann")
    for (past, is_met) in [
      ("2.8", false),
      ("2.9", true),
      ("2.10", false),
      ("3.0", true),
      ("10.0", false),
    ] {
      expect meets(fleet, past, `firmware >= "2.9"`, "1.0") == is_met
      expect meets(fleet, past, "firmware < $firmware", "2.9") == not is_met
    }

    expect meets(fleet, "2.10", `firmware > "2.09"`, "1.0")
    expect not meets(fleet, "2.9", `firmware > "2.9"`, "1.0")
    expect meets(fleet, "2.9", `firmware <= "2.9"`, "1.0")
    expect meets(fleet, "Z", `firmware < "a"`, "1.0")

    // A number isn't taken for a firmware, though it looks like one.
    expect put_kiosk(fleet.0, Config { stages: kiosk.stages, filter: ["firmware >= 2.9"] }).status()
      == 400
  })
}

test "% and _ are only wildcards in like, which has to match the whole text" {
  with_server(() => {
    fleet = new_fleet("ann")
    expect meets(fleet, "2.10-rc", `firmware like "2.%"`, "1.0")
    expect meets(fleet, "2.9", `firmware like "2._"`, "1.0")
    expect not meets(fleet, "2.10", `firmware like "2._"`, "1.0")
    expect not meets(fleet, "12.9", `firmware like "2.%"`, "1.0")
    expect meets(fleet, "2.9", "firmware like $firmware", "%")

    expect meets(fleet, "12.9", `firmware contains "2."`, "1.0")
    expect not meets(fleet, "12.9", `firmware starts_with "2."`, "1.0")
    for operator in ["=", "contains", "starts_with"] {
      for wild in ["%", "2_9", `2\.9`] {
        expect not meets(fleet, "2.9", "firmware {operator} $firmware", wild)
        expect meets(fleet, wild, "firmware {operator} $firmware", wild)
      }
    }
  })
}
