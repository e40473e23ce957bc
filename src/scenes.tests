// Steps that the scenes share. A scene runs the real server beside an empty database, on a
// simulated network and clock.
import json
import keys { FakeKeys }
import server/db { Db, Schema }
import server/scenarios { Reply, TestClient, anonymous, as_user, main_host, move_clock }
import server/test_db
import ./configs { Config }
import ./database
import ./main
import ./plan { Stage }

// The test database accepts any client, so its password is empty.
pub fn fake_keys() -> FakeKeys { FakeKeys.with_keys([("DATABASE_URL", "".bytes)]) }

pub fn with_server(scene: fn()) {
  settings = ["ADMIN_NAME=admin", "ADMIN_PASSWORD={password_of("admin")}"]
  test_db.run(main.main, database.Migrations.steps, settings: settings, scene)
}

pub fn password_of(name: Str) -> Text { "the password of {name}" }

pub fn login_of(name: Str) -> Text {
  json.object().put("name", name).put("password", password_of(name)).finish()
}

pub fn logged_in(name: Str) -> TestClient {
  as_user(name).with_login(anonymous().post("/login", login_of(name)))
}

pub fn new_operator(name: Str) -> TestClient {
  expect logged_in("admin").post("/operators", login_of(name)).status() == 201
  logged_in(name)
}

pub fn post_device(operator: TestClient, name: Str) -> Reply {
  operator.post("/devices", json.object().put("name", name).finish())
}

// Gives a device a new key, and returns a client that sends it.
pub fn with_new_key(operator: TestClient, id: Int) -> TestClient {
  key = operator.post("/devices/{id}/key", `{}`).text_at("key")
  as_user("device {id}").with_header("authorization", "Bearer {key}")
}

pub fn new_device(operator: TestClient, name: Str) -> TestClient {
  with_new_key(operator, post_device(operator, name).int_at("id"))
}

pub const kiosk = Config {
  stages: [
    Stage { name: "kernel", weight: 1 },
    Stage { name: "network", weight: 3 },
    Stage { name: "app", weight: 6 },
  ],
  filter: ["firmware = $firmware", "cold_boot = $cold_boot", "storage = $storage"],
  relax: ["storage = $storage", "firmware = $firmware"],
  min_runs: 2,
}

pub fn put_kiosk(operator: TestClient, config: Config) -> Reply {
  operator.put("/configs/kiosk", json.encode(config))
}

// Returns a new operator who has this config as "kiosk", and a device of theirs.
pub fn new_fleet(name: Str, config: Config = kiosk) -> (TestClient, TestClient) {
  operator = new_operator(name)
  expect put_kiosk(operator, config).status() == 204
  device = new_device(operator, "{name}'s lobby")
  (operator, device)
}

pub data Boot {
  config: Text = "kiosk",
  firmware: Text = "1.0",
  cold_boot: Bool = true,
  storage: Text = "emmc",
}

Boot is json.Json

pub fn post_run(device: TestClient, boot: Boot = Boot {}) -> Reply {
  device.post("/runs", json.encode(boot))
}

pub fn begin_run(device: TestClient, boot: Boot = Boot {}) -> Int {
  post_run(device, boot).int_at("run_id")
}

// Starts a run, and returns how many runs back it and its time left.
pub fn told(device: TestClient, boot: Boot = Boot {}) -> (Int, Int?) {
  reply = post_run(device, boot)
  (reply.int_at("past_runs"), json.decode<Int?>(reply.json_at("time_left_ms")))
}

// Takes the device through a whole boot, and stores any other times as copies of it.
pub fn complete_run(
  device: TestClient,
  durations_ms: [Int] = [5_000, 4_000, 1_000],
  boot: Boot = Boot {},
  times: Int = 1,
) {
  var reply = post_run(device, boot)
  run = reply.int_at("run_id")
  for ms in durations_ms {
    reply = post_report(device, run, reply.text_at("next_stage"), ms)
    expect reply.status() == 200
  }

  expect reply.int_at("percent") == 100
  if times > 1 { copy_run(run, times - 1) }
}

pub fn post_report(device: TestClient, run: Int, stage: Str, duration_ms: Int) -> Reply {
  report = json.object().put("stage", stage).put("duration_ms", duration_ms).finish()
  device.post("/runs/{run}/stages", report)
}

pub fn post_retry(device: TestClient, run: Int, stage: Str, attempt: Int) -> Reply {
  device.post(
    "/runs/{run}/retries",
    json.object().put("stage", stage).put("attempt", attempt).finish(),
  )
}

pub fn percent_of(device: TestClient, run: Int) -> Int {
  device.get("/runs/{run}/estimate").int_at("percent")
}

// Adds copies of a run behind the server's back, since a key may only start 600 in an hour.
pub fn copy_run(run: Int, copies: Int) {
  with db.Pool = db.new_pool(), Db = test_db.of_scene() {
    added = db.execute("""
      insert into run (device_id, config_id, firmware, cold_boot, storage, stage_names, plan, basis,
        durations_ms, stage_began_at)
      select device_id, config_id, firmware, cold_boot, storage, stage_names, plan, basis,
        durations_ms, stage_began_at
      from run, generate_series(1, {copies}::int) where id = {run}
      """) catch e {
      panic("couldn't copy the run: {e}")
    }

    expect added == copies
  }
}

// ## Splash screens

pub const live_kiosk = Config {
  stages: [
    Stage { name: "kernel", weight: 1 },
    Stage { name: "mount", weight: 1 },
    Stage { name: "network", weight: 3 },
    Stage { name: "app", weight: 5 },
  ],
  live: true,
}

pub const still_kiosk = Config { ..live_kiosk, live: false }

pub const usual_ms: List<Int> = [2_000, 2_000, 6_000, 10_000]

// Returns a new fleet that has booted five times in `past_ms`, or never if that's empty. The
// server's clock is then stopped, so that each time is exact.
pub fn timed_fleet(config: Config, past_ms: [Int] = usual_ms) -> (TestClient, TestClient) {
  (ann, device) = new_fleet("ann", config)
  if not past_ms.is_empty() {
    for _ in 0..5 { complete_run(device, past_ms) }
  }

  main_host().set_clock_speed(0)
  (ann, device)
}

// `move_clock` can fall short by part of a millisecond.
pub fn let_pass(time: Duration) {
  then = Clock.now() + time
  move_clock(time)
  if Clock.now() < then { move_clock(1ms) }
}

// What a screen shows of an estimate.
pub data Bar { percent: Int, time_left_ms: Int?, pace_percent: Int?, attempt: Int?, is_late: Bool }
Bar is json.Json

pub fn bar(
  percent: Int,
  left_ms: Int?,
  pace: Int? = none,
  attempt: Int? = 1,
  is_late: Bool = false,
) -> Bar {
  Bar { percent, time_left_ms: left_ms, pace_percent: pace, attempt, is_late }
}

fn bar_in(reply: Reply, status: Int = 200) -> Bar {
  expect reply.status() == status
  json.decode<Bar>(reply.body)
}

// One boot's splash screen. Each of its requests has to succeed, and returns the bar in the reply.
pub data Screen { device: TestClient, started: Reply, run: Int }

pub fn Screen.new(device: TestClient) -> Screen {
  started = post_run(device)
  Screen { device, started, run: started.int_at("run_id") }
}

pub fn Screen.first_bar(self) -> Bar { bar_in(@started, status: 201) }

pub fn Screen.repeat_start(self) -> Bar { bar_in(post_run(@device), status: 201) }

pub fn Screen.report(self, stage: Str, ms: Int) -> Bar {
  bar_in(post_report(@device, @run, stage, ms))
}

// Reports the first stages, and returns the last bar.
pub fn Screen.report_all(self, durations_ms: [Int]) -> Bar {
  var latest = @first_bar()
  for at, ms in durations_ms { latest = @report(live_kiosk.stages[at].name, ms) }
  latest
}

pub fn Screen.retry(self, stage: Str, attempt: Int) -> Bar {
  bar_in(post_retry(@device, @run, stage, attempt))
}

pub fn Screen.ask(self) -> Bar { bar_in(@device.get("/runs/{@run}/estimate")) }

pub fn Screen.ask_after(self, time: Duration) -> Bar {
  let_pass(time)
  @ask()
}
