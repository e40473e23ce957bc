// Steps that the scenes share. A scene runs the real server beside an empty database, on a
// simulated network and clock.
import json
import keys { FakeKeys }
import server/db { Db, Schema }
import server/scenarios { Reply, TestClient, anonymous, as_user }
import server/test_db
import ./configs { Config }
import ./database
import ./main
import ./plan { Stage }

// The test database accepts any client, so its password is empty.
pub fn fake_keys() -> FakeKeys { FakeKeys.with_keys([("DATABASE_URL", "".bytes)]) }

pub fn with_server(scene: fn()) {
  settings = ["ADMIN_NAME=admin", "ADMIN_PASSWORD={password_of("admin")}"]
  test_db.run(main.main, database.Migrations.steps, settings: settings, scene)
}

pub fn password_of(name: Str) -> Text { "the password of {name}" }

pub fn login_of(name: Str) -> Text {
  json.object().put("name", name).put("password", password_of(name)).finish()
}

pub fn logged_in(name: Str) -> TestClient {
  as_user(name).with_login(anonymous().post("/login", login_of(name)))
}

pub fn new_operator(name: Str) -> TestClient {
  expect logged_in("admin").post("/operators", login_of(name)).status() == 201
  logged_in(name)
}

pub fn post_device(operator: TestClient, name: Str) -> Reply {
  operator.post("/devices", json.object().put("name", name).finish())
}

// Gives a device a new key, and returns a client that sends it.
pub fn with_new_key(operator: TestClient, id: Int) -> TestClient {
  key = operator.post("/devices/{id}/key", `{}`).text_at("key")
  as_user("device {id}").with_header("authorization", "Bearer {key}")
}

pub fn new_device(operator: TestClient, name: Str) -> TestClient {
  with_new_key(operator, post_device(operator, name).int_at("id"))
}

pub const kiosk = Config {
  stages: [
    Stage { name: "kernel", weight: 1 },
    Stage { name: "network", weight: 3 },
    Stage { name: "app", weight: 6 },
  ],
  filter: ["firmware = $firmware", "cold_boot = $cold_boot", "storage = $storage"],
  relax: ["storage = $storage", "firmware = $firmware"],
  min_runs: 2,
}

pub fn put_kiosk(operator: TestClient, config: Config) -> Reply {
  operator.put("/configs/kiosk", json.encode(config))
}

// Returns a new operator who has the config "kiosk", and a device of theirs.
pub fn new_fleet(name: Str) -> (TestClient, TestClient) {
  operator = new_operator(name)
  expect put_kiosk(operator, kiosk).status() == 204
  device = new_device(operator, "{name}'s lobby")
  (operator, device)
}

pub data Boot {
  config: Text = "kiosk",
  firmware: Text = "1.0",
  cold_boot: Bool = true,
  storage: Text = "emmc",
}

Boot is json.Json

pub fn post_run(device: TestClient, boot: Boot = Boot {}) -> Reply {
  device.post("/runs", json.encode(boot))
}

pub fn begin_run(device: TestClient, boot: Boot = Boot {}) -> Int {
  post_run(device, boot).int_at("run_id")
}

// Takes the device through a whole boot by the kiosk's stages.
pub fn complete_run(
  device: TestClient,
  boot: Boot = Boot {},
  durations_ms: [Int] = [5_000, 4_000, 1_000],
) {
  run = begin_run(device, boot)
  for at, stage in kiosk.stages {
    expect post_report(device, run, stage.name, durations_ms[at]).status() == 200
  }
}

pub fn post_report(device: TestClient, run: Int, stage: Str, duration_ms: Int) -> Reply {
  report = json.object().put("stage", stage).put("duration_ms", duration_ms).finish()
  device.post("/runs/{run}/stages", report)
}

pub fn post_retry(device: TestClient, run: Int, stage: Str, attempt: Int) -> Reply {
  device.post(
    "/runs/{run}/retries",
    json.object().put("stage", stage).put("attempt", attempt).finish(),
  )
}

pub fn percent_of(device: TestClient, run: Int) -> Int {
  device.get("/runs/{run}/estimate").int_at("percent")
}

// Adds copies of a run behind the server's back, since a key may only start 600 in an hour.
pub fn copy_run(run: Int, copies: Int) {
  with db.Pool = db.new_pool(), Db = test_db.of_scene() {
    added = db.execute("""
      insert into run (device_id, config_id, firmware, cold_boot, storage, stage_names, plan, basis,
        durations_ms, stage_began_at)
      select device_id, config_id, firmware, cold_boot, storage, stage_names, plan, basis,
        durations_ms, stage_began_at
      from run, generate_series(1, {copies}::int) where id = {run}
      """)
    expect added == copies
  }
}
