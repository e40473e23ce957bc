import json
import keys
import tasks
import server/scenarios { kill, start }
import ./configs { Config }
import ./history { Facts, Label }
import ./plan { Stage }
import ./scenes {
  Boot, Screen, begin_run, fake_keys, new_device, new_fleet, percent_of, post_report, post_run,
  still_kiosk, timed_fleet, usual_ms, with_new_key, with_server,
}

with scenarios
with Keys, keys.KeyChecks = fake_keys()

test "a run is saved with the facts that its device sent" {
  with_server(() => {
    (ann, _) = new_fleet("ann")
    unit = new_device(ann, "gate")
    started = post_run(unit, Boot { firmware: "1.0", cold_boot: false, storage: "ufs" })
    sent = `{"firmware":"1.0","cold_boot":false,"storage":"ufs","device_id":2}`
    expect started.json_at("facts") == sent
    expect ann.get("/configs/kiosk/runs").json_at("items.0.facts") == sent
  })
}

test "no usual fact is changed on its way into a run, and none changes another" {
  set_time_limit(2m)
  with_server(() => {
    (ann, unit) = new_fleet("ann")
    for storage in ["ufs", "UFS", "emmc", "sd", "nvme", "ssd", "hdd", "nand", "usb", " ufs "] {
      for firmware in ["1.0", "1.0.0", "2.0", "V2.10-Beta", " 1.0 ", "é".repeat(200)] {
        for cold_boot in [false, true] {
          _ = begin_run(unit, Boot { firmware, cold_boot, storage })
          saved = ann.get("/configs/kiosk/runs?limit=1").json_at("items.0.facts")
          expect json.decode<Facts>(saved) == Facts { firmware, cold_boot, storage, device_id: 1 }
        }
      }
    }
  })
}

const alike_names: List<Text> = ["kiosk", "Kiosk", "kiosk-2"]

type OneOfThree = Int where 0 <= it <= 2
data Sent { unit: OneOfThree, config: OneOfThree, firmware: Label, cold_boot: Bool, storage: Label }
type SentStarts = List<Sent> where 4 <= it.size <= 12

test "any run is saved with just the facts, config and device of its request" (starts: SentStarts) {
  set_time_limit(5m)
  with_server(() => {
    ann = scenes.new_operator("ann")
    units = List.filled_by(3, n => new_device(ann, "unit {n}"))
    for name in alike_names {
      config = Config { stages: [Stage { name: "{name} app", weight: 1 }] }
      expect ann.put("/configs/{name}", json.encode(config)).status() == 204
    }

    for sent in starts {
      Sent { firmware, cold_boot, storage, .. } = sent
      config = alike_names[sent.config]
      started = post_run(units[sent.unit], Boot { config, firmware, cold_boot, storage })

      // Postgres can't store a NUL, so such a start is refused, and not saved without it.
      if (firmware + storage).has(0) {
        expect started.status() == 400
        continue
      }

      facts = Facts { firmware, cold_boot, storage, device_id: sent.unit + 1 }
      listed = ann.get("/configs/{config}/runs?limit=1")
      expect started.text_at("next_stage") == "{config} app"
      expect listed.int_at("items.0.id") == started.int_at("run_id")
      expect json.decode<Facts>(started.json_at("facts")) == facts
      expect json.decode<Facts>(listed.json_at("items.0.facts")) == facts
    }
  })
}

test "a late repeat of a start gets the same run, at its current percentage" {
  with_server(() => {
    (ann, device) = new_fleet("ann")
    repeating = device.with_header("idempotency-key", "boot 1")
    run = begin_run(repeating)
    for (stage, percent) in [("kernel", 10), ("network", 40)] {
      _ = post_report(device, run, stage, 900)
      repeat = post_run(repeating)
      expect repeat.status() == 201 and repeat.int_at("run_id") == run
      expect repeat.int_at("percent") == percent
    }

    expect ann.get("/configs/kiosk/runs").int_at("items.size") == 1
  })
}

test "a start that's repeated once its run has finished is refused, and saves nothing" {
  with_server(() => {
    (ann, device) = timed_fleet(still_kiosk, past_ms: [])
    screen = Screen(device.with_header("idempotency-key", "boot"))
    _ = screen.report_all(usual_ms[..3])
    repeat = post_run(screen.device)
    expect repeat.status() == 201 and repeat.int_at("run_id") == screen.run
    expect repeat.int_at("percent") == 50

    _ = post_report(device, screen.run, "app", 10_000)
    for _ in 0..2 {
      refused = post_run(screen.device)
      expect refused.status() == 409 and refused.text_at("code") == "key_reused"
      expect refused.contains("Use a new key for each boot.")
      kill()
      start([])
    }

    expect ann.get("/configs/kiosk/runs").int_at("items.size") == 1
    expect percent_of(device, screen.run) == 100

    next = post_run(device.with_header("idempotency-key", "boot-2"))
    expect next.status() == 201 and next.int_at("run_id") != screen.run
    expect next.int_at("percent") == 0 and next.int_at("past_runs") == 1
  })
}

test "devices that happen to send the same idempotency key each get a run of their own" {
  with_server(() => {
    (ann, device) = new_fleet("ann")
    units = [device, new_device(ann, "neighbor"), new_fleet("bo").1]
    started = units.map(unit => post_run(unit.with_header("idempotency-key", "boot 1")))
    expect started.map(reply => reply.int_at("run_id")) == [1, 2, 3]
    expect started.map(reply => reply.int_at("facts.device_id")) == [1, 2, 3]
  })
}

test "a start that's repeated after the device's key was replaced gets the same run" {
  with_server(() => {
    (ann, device) = new_fleet("ann")
    repeating = device.with_header("idempotency-key", "boot 1")
    run = begin_run(repeating)
    _ = post_report(device, run, "kernel", 900)

    repeat = post_run(with_new_key(ann, 1).with_header("idempotency-key", "boot 1"))
    expect repeat.int_at("run_id") == run and repeat.int_at("percent") == 10
    expect post_run(repeating).status() == 401
  })
}

test "an idempotency key is for one boot, and an empty one is no key" {
  with_server(() => {
    (_, device) = new_fleet("ann")
    repeating = device.with_header("idempotency-key", "k".repeat(5_000))
    expect post_run(repeating, Boot { config: "other" }).status() == 404  // This doesn't use it up.
    expect begin_run(repeating) == 1 and begin_run(repeating) == 1

    reused = post_run(repeating, Boot { firmware: "2.0" })
    expect reused.status() == 409 and reused.text_at("code") == "key_reused"

    blank = device.with_header("idempotency-key", "")
    expect begin_run(blank) == 2 and begin_run(blank) == 3
  })
}

test "a reused idempotency-key is refused before its config is looked for" {
  with_server(() => {
    (ann, device) = new_fleet("ann")
    (repeating, missing) =
      (device.with_header("idempotency-key", "boot"), Boot { config: "missing" })
    run = begin_run(repeating)

    reused = post_run(repeating, missing)
    expect reused.status() == 409 and reused.text_at("code") == "key_reused"
    unknown = post_run(device.with_header("idempotency-key", "boot-2"), missing)
    expect unknown.status() == 404 and unknown.text_at("code") == "unknown_config"

    repeat = post_run(repeating)
    expect repeat.status() == 201 and repeat.int_at("run_id") == run
    expect ann.get("/configs/kiosk/runs").int_at("items.size") == 1
  })
}

test "a start that races with its own repeats makes one run" {
  with_server(() => {
    (ann, device) = new_fleet("ann")
    repeating = device.with_header("idempotency-key", "boot 1")
    expect tasks.map_index(3, _ => begin_run(repeating)) == [1, 1, 1]
    expect ann.get("/configs/kiosk/runs").int_at("items.size") == 1
  })
}

test "a device can't boot by another operator's config" {
  with_server(() => {
    _ = new_fleet("ann")
    stranger = new_device(scenes.new_operator("bo"), "lobby")
    expect post_run(stranger).text_at("code") == "unknown_config"
  })
}

test "a device that starts over 600 runs in an hour has to wait, and its neighbor doesn't" {
  set_time_limit(2m)
  with_server(() => {
    (ann, device) = new_fleet("ann")
    for _ in 0..600 { expect post_run(device).status() == 201 }
    expect post_run(device).status() == 429
    expect post_run(new_device(ann, "neighbor")).status() == 201
  })
}
