// A unit that keeps rebooting mustn't decide what the rest of its fleet is told.
import keys
import server/scenarios { TestClient }
import ./configs { Config }
import ./plan { Stage }
import ./scenes {
  Boot, begin_run, fake_keys, new_device, new_operator, post_report, post_run, put_kiosk,
  with_server,
}

with scenarios
with Keys, keys.KeyChecks = fake_keys()

const two_stages = Config {
  stages: [Stage { name: "kernel", weight: 1 }, Stage { name: "app", weight: 1 }],
}

// Runs a scene with an operator who has this config, and their device 1.
fn with_fleet(config: Config, scene: fn(TestClient, TestClient)) {
  with_server(() => {
    ann = new_operator("ann")
    expect put_kiosk(ann, config).status() == 204
    scene(ann, new_device(ann, "lobby"))
  })
}

fn boot(unit: TestClient, kernel_ms: Int, app_ms: Int, facts: Boot = Boot {}) {
  run = begin_run(unit, facts)
  expect post_report(unit, run, "kernel", kernel_ms).status() == 200
  expect post_report(unit, run, "app", app_ms).status() == 200
}

// Starts a run, and returns how many runs back it and its time left.
fn told(unit: TestClient, facts: Boot = Boot {}) -> (Int, Int) {
  reply = post_run(unit, facts)
  (reply.int_at("past_runs"), reply.int_at("time_left_ms"))
}

fn count_listed(operator: TestClient) -> Int {
  var page = operator.get("/configs/kiosk/runs"), count = 0
  loop {
    count += page.int_at("items.size")
    if not page.contains(`"next":"`) { return count }
    page = operator.get("/configs/kiosk/runs?after={page.text_at("next")}")
  }
}

test "a unit that reboots 120 times doesn't change what twenty healthy kiosks are told" {
  set_time_limit(2m)
  with_fleet(two_stages, (ann, failing) => {
    kiosks = List.filled_by(20, n => new_device(ann, "kiosk {n}"))
    for kiosk in kiosks {
      for _ in 0..5 { boot(kiosk, 10_000, 30_000) }
    }

    for _ in 0..120 { boot(failing, 170_000, 30_000) }
    expect count_listed(ann) == 220

    for is_revoked in [false, true] {
      if is_revoked { expect ann.delete("/devices/1/key").status() == 204 }
      expect told(kiosks[0]) == (110, 40_000)
      expect post_report(kiosks[0], begin_run(kiosks[0]), "kernel", 10_000).int_at("percent") == 25
    }
  })
}
