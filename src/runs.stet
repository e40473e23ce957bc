// A run is one boot of one device, which starts it as it boots.
import error
import json { Json }
import sql { Row }
import server/db { Tx }
import server/http { Created, Request, SignedIn }
import server/rate
import server/repeats
import server/row
import server/row_ids { Id }
import server/verbs { Verbs }
import ./access { Device, Runs }
import ./estimates { Estimate, estimate_of, show }
import ./history { Facts }
import ./plan { Millis, Plan, StageName }
import ./progress { Progress, Refusal }
import ./starting { Basis, NewRun, PlannedRun, insert_run, plan_run }
import ./turns

// With a time limit of its own, a start that's waiting its turn takes none of the server's slots
// for short requests.
const may_wait: http.Options = http.Options { time_limit: 30s }

pub fn add_routes(edit router: http.Router<Text>) {
  router.with(access.for_devices, group => {
    // No reply is stored for a repeat, since it could have a lower percentage than one that the
    // device has seen since. A start looks at its own `idempotency-key`.
    group.with(may_wait, starts => starts.write("POST /runs", start_run))
  })
}

pub const max_attempt = 1_000

pub type Attempt = Int where 1 <= it <= max_attempt

pub data Run is Row {
  id: Id<Runs>,
  facts: Facts,
  plan: json.AsText<Plan>,
  basis: json.AsText<Basis>,
  durations_ms: List<Millis>,
  attempt: Attempt,        // of the current stage
  stage_began_at: Moment,  // when that attempt began
  shown_ms: Size,          // how long the current stage had lasted when its live bar last moved
  shown_attempt: Attempt,  // the attempt that had lasted that long
}

pub fn Run.progress(self) -> Progress {
  Progress { plan: @plan.value, durations_ms: @durations_ms }
}

// Another server's clock may be ahead of this one's, and a clock may be set back. So an attempt has
// always lasted at least as long as it had when it last moved the bar.
pub fn Run.in_stage_ms(self, now: Moment) -> Size {
  max((now - @stage_began_at).ms(), if @shown_attempt == @attempt { @shown_ms } else { 0 })
}

// A retry restarts the stage's clock, but mustn't take the bar back. So the bar waits until the new
// attempt has lasted as long as what it has shown.
pub fn Run.bar_ms(self, now: Moment) -> Size { max(@in_stage_ms(now), @shown_ms) }

// Returns the least that any reply may show from now on.
pub fn Run.kept_percent(self) -> Int { @progress().percent_at(@shown_ms) }

pub fn Run.has_bar_moved(self, now: Moment) -> Bool {
  @plan.value.is_live and @progress().percent_at(@bar_ms(now)) > @kept_percent()
}

// An update may only add durations and restart the stage's clock, or go on to a higher attempt or
// show more of the same stage. The database checks that too.
pub spec fn Run.follows(self, earlier: Run) -> Bool {
  @id == earlier.id
    and @facts == earlier.facts
    and identical(@plan.value, earlier.plan.value)
    and @basis.value == earlier.basis.value
    and earlier.durations_ms.size <= @durations_ms.size
    and @durations_ms[..earlier.durations_ms.size] == earlier.durations_ms
    and (@durations_ms.size > earlier.durations_ms.size
      or (@shown_ms >= earlier.shown_ms and @attempt >= earlier.attempt))
}

// Runs are kept forever, so this stops a broken or stolen unit from filling the database. It allows
// a boot every six seconds.
const starts_per_key = rate.Rate { name: "run_starts", n: 600, per: 1h }

check Booting { caller: SignedIn<Text> }

Booting is verbs.Caller<Text> {
  checks = ["run_starts"]

  fn enter(by: SignedIn<Text>, _request: http.Request) { rate.enforce(starts_per_key, by.id) }

  fn admit(take by: SignedIn<Text>, _given: (), edit _tx: verbs.NoDatabase) -> Booting {
    Booting { caller: by }
  }
}

data Start { key: repeats.Key?, run: PlannedRun }

// A key remembers only which run it started, so a repeat gets that run's estimate as it is now. A
// transaction can't write under a key that has been used, so the bar is saved after it.
fn start_run(booting: Booting, request: Request, new: NewRun) -> Created<Estimate> {
  // Whether or not it's a repeat, the reply is made from the run as this request read it.
  claim if succeeds {
    last find_run(_, _, _) returned run
      and result.value.is_made_from(run)
      and result.value.is_kept_for(run)
  }

  // A boot that's starting never looks finished.
  claim if succeeds {
    result.value.percent < 100 and result.value.next_stage is not none
  }

  // It saves at most one run, and only searches or saves if its key has started none.
  claim add_run.calls.size <= 1
  claim before add_run(_, _, _) { last find_started_run(_, _) returned none }

  device = access.device_of(booting.caller)
  sent_key = request.header("idempotency-key") else ""
  key = key_of(request, device, sent_key, new)
  (run, now) = turns.after_earlier_sendings(device, sent_key, () => {
    if find_started_run(device, key) is some(started) { return (started, Clock.now()) }
    add_run(booting, key, new)
  })

  if run.progress().next_stage() is none {
    fail error.conflict(
      "That idempotency-key's run has finished. Use a new key for each boot.",
      code: "key_reused",
    )
  }

  Created(show(device, run, now))
}

// A device that gives up on its start sends it again. If that had to queue for a search too, each
// device that gave up would make the others wait longer.
fn find_started_run(device: Device, key: repeats.Key?) -> Run? {
  if key is none { return none }
  db.transaction(tx => match tx.claim_key(key) {
    :first | :lapsed | :unsettled => none
    :same(kept) => {
      id = json.try_decode<Id<Runs>>(kept.text()) else panic("a key remembers its run's id")
      find_run(edit tx, device, id)
    }
    :different(_) => fail key_reused()
    :running => fail repeats.still_running()
  })
}

// Another copy of the server may use the key during the search, and then this returns its run.
fn add_run(booting: Booting, key: repeats.Key?, new: NewRun) -> (Run, Moment) {
  // It saves at most one run, since it has one transaction and that adds at most one.
  claim db.transaction.calls.size <= 1

  start = prepare_start(booting, key, new)
  db.transaction(tx => {
    // This is only run again once all that it did has been rolled back.
    claim find_or_add_run.calls.size <= 1, insert_run.calls.size <= 1

    find_or_add_run(booting, edit tx, start)
  })
}

// This comes before the start's transaction, so that a slow search doesn't hold the device's key.
fn prepare_start(booting: Booting, key: repeats.Key?, new: NewRun) -> Start {
  // The run is the one that was planned for the caller, from what it sent.
  claim if succeeds {
    last access.device_of(_) returned device
      and last plan_run(_, owner, sent) returned run
      and owner.id == device.id
      and sent == new
      and identical(result.run, run)
  }

  device = access.device_of(booting.caller)
  run = turns.take_turn(device, turn => plan_run(turn, device, new))
  Start { key, run }
}

// Returns the run, and the time of this start.
fn find_or_add_run(booting: Booting, edit tx: Tx, start: Start) -> (Run, Moment) {
  claim if succeeds {
    last find_run(_, _, _) returned run and identical(result.0, run)
  }

  claim before find_run(_, _, id) {
    every insert_run(_, _, _, _) returned added { added == id }
  }

  // It only adds the run that was planned, once, for the device whose key has been locked.
  claim insert_run.calls.size <= 1
  claim before insert_run(_, owner, run, _) {
    last access.lock_device(_, _) returned locked
      and locked.id == owner.id
      and identical(run, start.run)
  }

  device = access.lock_device(edit tx, booting.caller)
  now = Clock.now()
  id = match tx.once(start.key, same => insert_run(edit same, device, start.run, now)) {
    :first(id) | :repeat(id) => id
    :different => fail key_reused()
    :running => fail repeats.still_running()
  }

  (find_run(edit tx, device, id), now)
}

// It belongs to the device, so it still finds the run after the device's own key is replaced.
fn key_of(request: Request, device: Device, text: Str, new: NewRun) -> repeats.Key? {
  if text.is_empty() { return none }
  repeats.key(request, whose: "device {device.id}", text, compared: new)
}

fn key_reused() -> error.Error {
  error.conflict("That key was used for another boot.", code: "key_reused")
}

// Returns what a device is told of a report or a retry that was refused.
pub fn explain(refusal: Refusal) -> error.Error {
  match refusal {
    :unknown_stage => error.bad_request("This run has no such stage.", code: "unknown_stage")
    :out_of_order => error.conflict("An earlier stage hasn't been reported.", code: "out_of_order")
    :different_duration => {
      error.conflict("That stage was reported with another duration.", code: "already_reported")
    }
  }
}

// ## Statements
// Each has a function of its own so that a claim can name it. What it does is only tested.

fn find_run(edit tx: Tx, device: Device, id: Id<Runs>) -> Run {
  row.required(tx.find<Run>(access.own_runs(device), id))
}

pub fn read_run(device: Device, id: Id<Runs>) -> Run {
  error.found(db.find<Run>(access.own_runs(device), id))
}

pub fn lock_run(edit tx: Tx, device: Device, id: Id<Runs>) -> Run {
  error.found(tx.find_for_update<Run>(access.own_runs(device), id))
}

pub fn save_run(edit tx: Tx, device: Device, was: Run, updated: Run) {
  tx.save(access.own_runs(device), was, updated)
}

// The run needn't be locked. If it has since gone on to another stage or shown more, its bar is
// already at least as high, and this changes nothing. So it's harmless to repeat, as a write beside
// the request has to be. Were the estimate's route a `write`, each call would log an audit line.
//
// If the stage has since been retried, the bar still has to be kept. The attempt that's saved with
// it keeps that time off the new attempt's clock.
pub fn save_shown(device: Device, run: Run, shown_ms: Size) {
  _ = db.beside_the_request(() => db.execute("""
    update {access.own_runs(device)} set shown_ms = {shown_ms}, shown_attempt = {run.attempt}
    where id = {run.id} and cardinality(durations_ms) = {run.durations_ms.size}
      and shown_ms < {shown_ms}
    """))
}
