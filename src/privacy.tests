// Plays a scene twice, with a difference in Ann's fleet, and compares all that others are sent.
import json
import keys
import server/scenarios { Reply, TestClient, anonymous }
import server/two_worlds
import ./configs { Config }
import ./scenes {
  Boot, begin_run, complete_run, fake_keys, kiosk, logged_in, new_device, new_fleet, post_run,
  with_server,
}

with scenarios
with Keys, keys.KeyChecks = fake_keys()

// Bo's fleet has the same config and facts as Ann's, so her runs would back his if they could.
fn outsiders() -> List<TestClient> {
  (bo, stranger) = new_fleet("bo")
  complete_run(stranger)
  [bo, stranger, logged_in("admin"), anonymous()]
}

// All fleets share the counters that ids come from, so a new id does tell how many devices or runs
// there are in all. Rule 6 in NOTES.md says so, and the next test covers those two routes.
test "nobody else can tell that a fleet has another config, device or run, except by a new id" {
  set_time_limit(5m)
  two_worlds.run(
    with_server,
    worlds => {
      (ann, lobby) = new_fleet("ann")
      _ = worlds.secretly(owner: ann, outsiders: outsiders(), () => {
        _ = ann.put("/configs/secret", json.encode(kiosk))
        complete_run(new_device(ann, "vault"), boot: Boot { config: "secret" })
        complete_run(lobby)
        post_run(lobby)
      })
    },
    except: ["POST /devices", "POST /runs"],
  )
}

// Each of these adds one device and two runs.
fn boot_like_bo(ann: TestClient) -> Reply {
  device = new_device(ann, "vault")
  for _ in 0..2 { complete_run(device, [1, 1, 90_000]) }
  ann.put("/configs/secret", json.encode(kiosk))
}

fn boot_unlike_bo(ann: TestClient) -> Reply {
  device = new_device(ann, "cellar")
  for _ in 0..2 {
    _ = begin_run(device, Boot { firmware: "9.9", storage: "sd" })
  }

  ann.put("/configs/kiosk", json.encode(Config { stages: kiosk.stages.reversed() }))
}

test "nobody else can tell what a fleet's devices, configs and runs are, or is swayed by them" {
  set_time_limit(5m)
  two_worlds.run(with_server, worlds => {
    (ann, _) = new_fleet("ann")
    _ = worlds.secretly_either(ann, outsiders(), () => boot_like_bo(ann), () => boot_unlike_bo(ann))
  })
}
