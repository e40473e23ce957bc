// A run is one boot of one device. This is how it's stored, and how its clock is read. The routes
// that add to it are in starts.stet, reports.stet and retries.stet, and estimates.stet has their
// reply.
import error
import json
import sql { Row }
import server/db { Tx }
import server/row
import server/row_ids { Id }
import ./access { Device, Runs }
import ./history { Facts }
import ./plan { Millis, Plan }
import ./planning { Basis }
import ./progress { Progress, Refusal }

pub const max_attempt = 1_000

pub type Attempt = Int where 1 <= it <= max_attempt

pub data Run is Row {
  id: Id<Runs>,
  facts: Facts,
  plan: json.AsText<Plan>,
  basis: json.AsText<Basis>,
  durations_ms: List<Millis>,
  attempt: Attempt,        // of the current stage
  stage_began_at: Moment,  // when that attempt began
  shown_ms: Size,          // how long the current stage had lasted when its live bar last moved
  shown_attempt: Attempt,  // the attempt that had lasted that long
}

pub fn Run.progress(self) -> Progress {
  Progress { plan: @plan.value, durations_ms: @durations_ms }
}

// Another server's clock may be ahead of this one's, and a clock may be set back. So an attempt has
// always lasted at least as long as it had when it last moved the bar.
pub fn Run.in_stage_ms(self, now: Moment) -> Size {
  max((now - @stage_began_at).ms(), if @shown_attempt == @attempt { @shown_ms } else { 0 })
}

// A retry restarts the stage's clock, but mustn't take the bar back. So the bar waits until the new
// attempt has lasted as long as what it has shown.
pub fn Run.bar_ms(self, now: Moment) -> Size { max(@in_stage_ms(now), @shown_ms) }

// Returns the least that any reply may show from now on.
pub fn Run.kept_percent(self) -> Int { @progress().percent_at(@shown_ms) }

pub fn Run.has_bar_moved(self, now: Moment) -> Bool {
  @plan.value.is_live and @progress().percent_at(@bar_ms(now)) > @kept_percent()
}

// An update may only add durations and restart the stage's clock, or go on to a higher attempt or
// show more of the same stage. The database checks that too.
pub spec fn Run.follows(self, earlier: Run) -> Bool {
  @id == earlier.id
    and @facts == earlier.facts
    and identical(@plan.value, earlier.plan.value)
    and @basis.value == earlier.basis.value
    and earlier.durations_ms.size <= @durations_ms.size
    and @durations_ms[..earlier.durations_ms.size] == earlier.durations_ms
    and (@durations_ms.size > earlier.durations_ms.size
      or (@shown_ms >= earlier.shown_ms and @attempt >= earlier.attempt))
}

// Returns what a device is told of a report or a retry that was refused.
pub fn explain(refusal: Refusal) -> error.Error {
  match refusal {
    :unknown_stage => error.bad_request("This run has no such stage.", code: "unknown_stage")
    :out_of_order => error.conflict("An earlier stage hasn't been reported.", code: "out_of_order")
    :different_duration => {
      error.conflict("That stage was reported with another duration.", code: "already_reported")
    }
  }
}

// ## Statements
// Each has a function of its own so that a claim can name it. What it does is only tested.

pub fn find_run(edit tx: Tx, device: Device, id: Id<Runs>) -> Run {
  row.required(tx.find<Run>(access.own_runs(device), id))
}

pub fn read_run(device: Device, id: Id<Runs>) -> Run {
  error.found(db.find<Run>(access.own_runs(device), id))
}

pub fn lock_run(edit tx: Tx, device: Device, id: Id<Runs>) -> Run {
  error.found(tx.find_for_update<Run>(access.own_runs(device), id))
}

pub fn save_run(edit tx: Tx, device: Device, was: Run, updated: Run) {
  tx.save(access.own_runs(device), was, updated)
}

// The run needn't be locked. If it has since gone on to another stage or shown more, its bar is
// already at least as high, and this changes nothing. So it's harmless to repeat, as a write beside
// the request has to be. Were the estimate's route a `write`, each call would log an audit line.
//
// If the stage has since been retried, the bar still has to be kept. The attempt that's saved with
// it keeps that time off the new attempt's clock.
pub fn save_shown(device: Device, run: Run, shown_ms: Size) {
  _ = db.beside_the_request(() => db.execute("""
    update {access.own_runs(device)} set shown_ms = {shown_ms}, shown_attempt = {run.attempt}
    where id = {run.id} and cardinality(durations_ms) = {run.durations_ms.size}
      and shown_ms < {shown_ms}
    """))
}
