// Runs generated histories on the server and on a plain model, which is written from SPEC.md,
// README.md and NOTES.md and shares no code with the server.
import json
import keys
import server/scenarios { Reply, TestClient, kill, main_host, move_clock, start }
import ./scenes {
  Boot, copy_run, fake_keys, new_device, new_fleet, post_report, post_retry, post_run, with_server,
}

with scenarios
with Keys, keys.KeyChecks = fake_keys()

// ## The model

table Unit | fleet: Int {
  lobby    | 0
  gate     | 0
  stranger | 1
}

data Facts { unit: Unit, is_beta: Bool, is_cold: Bool, is_sd: Bool }

table Condition | spelling: Str {
  firmware      | "firmware = $firmware"
  cold_boot     | "cold_boot = $cold_boot"
  storage       | "storage = $storage"
  device        | "device_id = $device_id"
  other_devices | "device_id != $device_id"
}

fn Condition.is_met(self, past: Facts, booting: Facts) -> Bool {
  match self {
    :firmware => past.is_beta == booting.is_beta
    :cold_boot => past.is_cold == booting.is_cold
    :storage => past.is_sd == booting.is_sd
    :device => past.unit == booting.unit
    :other_devices => past.unit != booting.unit
  }
}

data Config {
  names: List<Text> = ["kernel", "network", "app"],
  weights: List<Int> = [1, 3, 6],
  filter: List<Condition> = [:firmware, :cold_boot, :storage],
  relax: List<Condition> = [:storage, :firmware],
  min_runs: Int = 2,
  live: Bool = false,
}

// `config`, `relaxed` and `past` are as they were when it started.
data Run {
  id: Int,
  facts: Facts,
  config: Config,
  relaxed: List<Condition> = [],
  past: List<List<Int>> = [],
  durations: List<Int> = [],
  attempt: Int = 1,
  clock: Duration = 0s,  // the server's time less that when the current attempt began
  moved_at: Int = 0,     // how long the attempt had lasted when a reply last moved its bar
  highest: Int = 0,      // the highest percentage in any reply
}

fn Run.is_finished(self) -> Bool { @durations.size == @config.names.size }

fn Run.filter(self) -> List<Condition> { @config.filter.filter(kept => not @relaxed.has(kept)) }

fn Run.is_backed_by(self, other: Run) -> Bool {
  other.facts.unit.fleet == @facts.unit.fleet
    and other.is_finished()
    and other.config.names == @config.names
    and @filter().all(condition => condition.is_met(other.facts, @facts))
}

fn started(id: Int, facts: Facts, config: Config, runs: [Run]) -> Run {
  var run = Run { id, facts, config }

  // Every matching run counts here, since the share mustn't widen a filter any further.
  for condition in config.relax {
    if runs.count(other => run.is_backed_by(other)) >= config.min_runs { break }
    run.relaxed.push(condition)
  }

  considered = copy runs.filter(other => run.is_backed_by(other)).last_items(10_000)
  counted = Unit.all.flat_map(unit => {
    copy considered.filter(other => other.facts.unit == unit).last_items(max(10, config.min_runs))
  })

  run.past = counted.sorted_by(other => other.id).last_items(1_000).map(other => other.durations)
  run
}

fn Run.medians(self) -> List<Int> {
  List.filled_by(@config.names.size, stage => {
    var times = @past.map(durations => durations[stage]).sorted()
    while times.size > 2 { times = copy times[1..times.size - 1] }
    if times.is_empty() { 0 } else { times.sum() / times.size }
  })
}

fn Run.percent_after(self, done: Int) -> Int {
  (count, medians) = (@past.size, @medians())
  (weight, done_weight) = (@config.weights.sum(), @config.weights[..done].sum())
  (time, done_time) = (medians.sum(), medians[..done].sum())
  if time == 0 { return 100 * done_weight / weight }
  100 * (done_weight * time + count * done_time * weight) / ((1 + count) * weight * time)
}

fn Run.pace(self) -> Int? {
  if not @config.live or @past.is_empty() { return none }
  var numbers: List<Int> = [100]
  for stage, ms in @durations {
    median = @medians()[stage]
    if ms != 0 and median >= 100 { numbers.push(100 * ms / median) }
  }

  numbers.sort()
  while numbers.size > 2 { numbers = copy numbers[1..numbers.size - 1] }
  numbers.min_by(number => (number - 100).abs()).map(number => max(25, min(number, 400)))
}

// Returns the expected time of the stages from `first` up to `end`.
fn Run.expected(self, first: Int, end: Int) -> Int? {
  if not @past.is_empty() {
    return @medians()[first..end].sum(ms => ms * (@pace() else 100) / 100)
  }

  var timed_weight = 0
  for stage, ms in @durations {
    if ms != 0 { timed_weight += @config.weights[stage] }
  }

  if timed_weight == 0 { return none }
  @durations.sum() * @config.weights[first..end].sum() / timed_weight
}

fn Run.lasted(self) -> Int { max(@clock.ms(), @moved_at) }

data Bar { percent: Int, time_left_ms: Int?, pace_percent: Int?, is_late: Bool = false }
Bar is json.Json

fn Run.bar(self) -> Bar {
  (done, t) = (@durations.size, @lasted())
  var bar = Bar { percent: @percent_after(done), time_left_ms: none, pace_percent: @pace() }
  if @is_finished() { return Bar { ..bar, time_left_ms: 0 } }

  e = @expected(done, done + 1) else return bar
  bar.time_left_ms = @expected(done + 1, @config.names.size).map(later => later + e - min(t, e))
  if not @config.live { return bar }

  // f is `over` ÷ `under`, and the percentage climbs for as long as the next one is within it.
  (over, under) = if e == 0 {
    (0, 1)
  } else if t <= e {
    (9 * t, 10 * e)
  } else {
    (10 * t - e, 10 * t)
  }

  (a, b) = (bar.percent, @percent_after(done + 1))
  while (bar.percent + 1 - a) * under <= (b - a) * over { bar.percent += 1 }
  if @attempt > 1 { bar.percent = max(bar.percent, @highest) }
  Bar { ..bar, is_late: t > 2 * e + 1_000 }
}

// ## The server

fn spelled(conditions: [Condition]) -> List<Text> { conditions.map(each => "{each.spelling}") }

fn Config.body(self) -> Text {
  stages = List.filled_by(@names.size, at => {
    json.object().put("name", @names[at]).put("weight", @weights[at]).finish()
  })

  (filter, relax) = (json.encode(spelled(@filter)), json.encode(spelled(@relax)))
  "\{\"stages\":[{stages.join(",")}],\"filter\":{filter},\"relax\":{relax},\"min_runs\":{@min_runs},\"live\":{@live}\}"
}

fn Facts.boot(self) -> Boot {
  Boot {
    firmware: if @is_beta { "2.0" } else { "1.0" },
    cold_boot: @is_cold,
    storage: if @is_sd { "sd" } else { "emmc" },
  }
}

fn expect_estimate(reply: Reply, edit run: Run) {
  expect reply.int_at("run_id") == run.id
  bar = json.decode<Bar>(reply.body)
  expect bar == run.bar() and bar.percent >= run.highest
  if bar.percent > run.highest { run.moved_at = run.lasted() }
  run.highest = bar.percent

  expect reply.json_at("next_stage") == json.encode(run.config.names.get(run.durations.size))
  expect reply.json_at("attempt") == if run.is_finished() { "null" } else { "{run.attempt}" }
  expect reply.json_at("filter") == json.encode(spelled(run.filter()))
  expect reply.json_at("relaxed") == json.encode(spelled(run.relaxed))
  expect reply.int_at("past_runs") == run.past.size
  expect reply.json_at("has_enough_runs") == "{run.past.size >= run.config.min_runs}"
}

type Both {
  ann: TestClient,
  units: List<TestClient>,
  config: Config = Config {},
  runs: List<Run> = [],
}

fn Both.send_start(self, facts: Facts, number: Int) -> Reply {
  post_run(@units[Int(facts.unit)].with_header("idempotency-key", "boot {number}"), facts.boot())
}

fn Both.begin(edit self, facts: Facts) {
  reply = @send_start(facts, @runs.size)
  config = if facts.unit.fleet == 0 { @config } else { Config {} }
  var run = started(reply.int_at("run_id"), facts, config, @runs)
  expect @runs.all(other => other.id != run.id)
  expect_estimate(reply, edit run)
  if not run.past.is_empty() { expect reply.int_at("time_left_ms") == run.medians().sum() }
  @runs.push(run)
}

fn Both.report(edit self, number: Int, stage: Int, ms: Int) {
  edit run = @runs[number]
  name = run.config.names.get(stage) else "unknown"
  reply = post_report(@units[Int(run.facts.unit)], run.id, name, ms)
  if name == "unknown" {
    expect reply.status() == 400
    return
  }

  if stage == run.durations.size {
    run.durations.push(ms)
    (run.attempt, run.clock, run.moved_at) = (1, 0s, 0)
  }

  if run.durations.get(stage) == ms {
    expect_estimate(reply, edit run)
  } else {
    expect reply.status() == 409
  }
}

fn Both.retry(edit self, number: Int, stage: Int, attempt: Int) {
  edit run = @runs[number]
  name = run.config.names.get(stage) else "unknown"
  reply = post_retry(@units[Int(run.facts.unit)], run.id, name, attempt)
  if name == "unknown" or attempt < 2 {
    expect reply.status() == 400
  } else if stage > run.durations.size {
    expect reply.status() == 409
  } else {
    if stage == run.durations.size and attempt > run.attempt {
      (run.attempt, run.clock, run.moved_at) = (attempt, 0s, 0)
    }

    expect_estimate(reply, edit run)
  }
}

fn Both.ask(edit self, number: Int) {
  edit run = @runs[number]
  expect_estimate(@units[Int(run.facts.unit)].get("/runs/{run.id}/estimate"), edit run)
}

// A step back is the same as reaching a server whose clock is behind.
table ClockStep | ms: Int {
  tick          | 1
  short         | 150
  long          | 700
  overdue       | 3_000
  back          | -400
  far_back      | -5_000
}

// With so few values, runs often match, and durations often tie or are all 0.
type Small = Int where 0 <= it <= 3
type Conditions = List<Condition> where it.size <= 4

// A Small that names a run counts back from the latest.
type Action =
  | begin(Facts)
  | whole_boot(Facts, Small, Small, Small)
  | report_next(Small, Small)
  | report_any(Small, Small, Small)
  | repeat_start(Small)
  | set_filter(Conditions, Conditions, Small)
  | set_weights(Small, Small, Small)
  | reverse_stages
  | crash
  | ask(ClockStep, Small)
  | toggle_live
  | retry(Small, Small, Small)

type Actions = List<Action> where 8 <= it.size <= 24

fn Both.recent(self, back: Small) -> Int { (@runs.size - 1 - back).floor_mod(@runs.size) }

fn Both.configure(edit self, config: Config) {
  expect @ann.put("/configs/kiosk", config.body()).status() == 204
  @config = config
}

// `move_clock` can be out by part of a millisecond, so this measures how far it went.
fn Both.step_clock(edit self, step: ClockStep) {
  before = Clock.now()
  move_clock(Duration.from_ms(step.ms))
  for edit run in @runs { run.clock += Clock.now() - before }
}

fn Both.act(edit self, action: Action) {
  match action {
    :begin(facts) => @begin(facts)
    :whole_boot(facts, a, b, c) => {
      @begin(facts)
      for stage, size in [a, b, c] { @report(@runs.size - 1, stage, 333 * size) }
    }
    :report_next(back, size) => {
      number = @recent(back)
      @report(number, @runs[number].durations.size, 333 * size)
    }
    :report_any(back, stage, size) => @report(@recent(back), stage, 333 * size)
    :repeat_start(back) => {
      number = @recent(back)
      reply = @send_start(@runs[number].facts, number)
      if @runs[number].is_finished() {
        expect reply.status() == 409
      } else {
        expect_estimate(reply, edit @runs[number])
      }
    }
    :ask(step, back) => {
      @step_clock(step)
      @ask(@recent(back))
    }
    :retry(back, stage, more) => @retry(@recent(back), stage, 1 + more)
    :toggle_live => @configure(Config { ..@config, live: not @config.live })
    :set_filter(kept, relaxed, more) => {
      relax = Set.of(relaxed).keys()
      @configure(Config { ..@config, filter: kept + relax.reversed(), relax, min_runs: 1 + more })
    }
    :set_weights(a, b, c) => @configure(Config { ..@config, weights: [1 + a, 1 + 7 * b, 1 + c] })
    :reverse_stages => @configure(Config { ..@config, names: @config.names.reversed() })
    :crash => {
      kill()
      start([])
    }
  }
}

test "every estimate agrees with a plain model" (actions: Actions, live: Bool) {
  set_time_limit(5m)
  with_server(() => {
    (ann, lobby) = new_fleet("ann")
    var both = Both { ann, units: [lobby, new_device(ann, "gate"), new_fleet("bo").1] }
    both.configure(Config { live })
    main_host().set_clock_speed(0)

    // Each history begins with something to widen to, and a run that's under way.
    usual = Facts { unit: :lobby, is_beta: false, is_cold: false, is_sd: false }
    both.act(:whole_boot(usual, 3, 1, 0))
    both.act(:whole_boot(Facts { ..usual, unit: :gate, is_sd: true }, 2, 0, 1))
    both.act(:begin(usual))
    for action in actions { both.act(action) }

    for number in 0..both.runs.size { both.ask(number) }

    listed = ann.get("/configs/kiosk/runs")
    kept = both.runs.filter(run => run.facts.unit.fleet == 0).reversed()
    expect listed.int_at("items.size") == kept.size
    for at, run in kept {
      expect listed.json_at("items.{at}.durations_ms") == json.encode(run.durations)
      expect listed.json_at("items.{at}.is_finished") == "{run.is_finished()}"
    }
  })
}

// ## Live boots

// Each of these is one request in a live boot, after a step of the clock.
type Request = ask | report_next(StageMs) | repeat_report | repeat_start | retry(Small) | late_retry
type StageMs = Int where 0 <= it <= 3_000
type Requests = List<(ClockStep, Request)> where 20 <= it.size <= 40
type Past = List<[StageMs; 6]> where it.size <= 3

test "every reply in a live boot agrees with the model" (past: Past, requests: Requests) {
  set_time_limit(5m)
  with_server(() => {
    (ann, lobby) = new_fleet("ann")
    var both = Both { ann, units: [lobby] }
    names = List.filled_by(6, at => "stage {at}")
    both.configure(Config { names, weights: [1, 9, 2, 300, 50, 100], live: true })
    main_host().set_clock_speed(0)

    facts = Facts { unit: :lobby, is_beta: false, is_cold: false, is_sd: false }
    for number, durations in past {
      both.begin(facts)
      for stage, ms in durations { both.report(number, stage, ms) }
    }

    both.begin(facts)
    for (step, request) in requests {
      both.step_clock(step)
      done = copy both.runs[past.size].durations
      match request {
        :ask => both.ask(past.size)
        :report_next(ms) => both.report(past.size, done.size, ms)
        :repeat_report => if done.first() is some(ms) { both.report(past.size, 0, ms) }
        :repeat_start => both.act(:repeat_start(0))
        :retry(more) => both.retry(past.size, done.size, both.runs[past.size].attempt + more - 1)
        :late_retry => both.retry(past.size, done.size - 1, 1_000)
      }
    }
  })
}

// ## Reboot loops

table Repeats | count: Int {
  once        | 1
  nine        | 9
  ten         | 10
  eleven      | 11
  dozens      | 40
  hundreds    | 700
}

table Enough | min_runs: Int {
  one        | 1
  five       | 5
  eleven     | 11
  dozens     | 30
  hundreds   | 600
  most       | 1_000
}

// A unit boots again and again in the same way, and may hang before its last stage each time.
data Loop { facts: Facts, repeats: Repeats, size: Small, hangs: Bool }
type Loops = List<Loop> where 2 <= it.size <= 6

fn Both.reboot(edit self, again: Loop) {
  @begin(again.facts)
  for stage in 0..if again.hangs { 2 } else { 3 } {
    @report(@runs.size - 1, stage, 1_000 * again.size + @runs.size)
  }

  first = copy @runs[@runs.size - 1]
  copy_run(first.id, again.repeats.count - 1)
  for later in 1..again.repeats.count {
    @runs.push(Run { ..first, id: first.id + later, past: [] })
  }
}

test "every estimate agrees with the model, however often each unit boots" (
  loops: Loops,
  relaxed: Conditions,
  enough: Enough,
) {
  set_time_limit(5m)
  with_server(() => {
    (ann, lobby) = new_fleet("ann")
    var both = Both { ann, units: [lobby, new_device(ann, "gate"), new_fleet("bo").1] }
    relax = Set.of(relaxed).keys()
    both.configure(Config { filter: relax, relax, min_runs: enough.min_runs })
    for again in loops { both.reboot(again) }
    for again in loops { both.begin(again.facts) }
  })
}
