// The estimate that a device is told, whichever of its routes it calls.
import json { Json }
import server/http { SignedIn }
import server/row_ids { Id }
import server/verbs { Verbs }
import ./access { Device, Runs }
import ./history { Facts }
import ./plan
import ./progress
import ./runs { Attempt, Run, read_run, save_shown }
import ./widening { Condition }

pub fn add_routes(edit router: http.Router<Text>) {
  router.with(access.for_devices, group => group.read("GET /runs/:id/estimate", show_estimate))
}

pub data Estimate {
  run_id: Id<Runs>,
  percent: Int,
  time_left_ms: Int?,
  pace_percent: Int?,
  is_late: Bool,
  next_stage: Text?,
  attempt: Attempt?,
  filter: List<Condition>,
  relaxed: List<Condition>,
  facts: Facts,
  past_runs: Int,
  has_enough_runs: Bool,
}

pub Estimate is Json { writes_null = true }
pub Estimate is row_ids.Searchable { skip facts }  // They're part of the run's own row.

fn show_estimate(caller: SignedIn<Text>, id: Id<Runs>) -> Estimate {
  claim if succeeds {
    last read_run(_, asked) returned run
      and asked == id
      and result.is_made_from(run)
      and result.is_kept_for(run)
  }

  device = access.device_of(caller)
  run = read_run(device, id)
  show(device, run, Clock.now())
}

pub fn estimate_of(run: Run, now: Moment) -> Estimate {
  // Unless the run is live, the percentage depends only on the plan and on how many stages have
  // been reported.
  claim run.plan.value.is_live
    or result.percent == run.plan.value.percent_after(run.durations_ms.size)
  claim result.past_runs == run.plan.value.past_runs
  claim result.filter == run.basis.value.filter and result.relaxed == run.basis.value.relaxed
  claim result.has_enough_runs == run.basis.value.has_enough_runs
  claim result.run_id == run.id and result.facts == run.facts

  // It names the first stage that hasn't been reported, and counts down from when its attempt
  // began.
  claim result.next_stage == run.plan.value.stages.get(run.durations_ms.size)?.name
  claim if result.next_stage is none {
    result.attempt is none
  } else {
    result.attempt == run.attempt
  }

  spec least_ms = if run.shown_attempt == run.attempt { run.shown_ms } else { 0 }
  spec lasted_ms = max((now - run.stage_began_at).ms(), least_ms)
  claim result.time_left_ms == run.progress().time_left_ms(lasted_ms)
  claim result.percent == run.progress().percent_at(max(lasted_ms, run.shown_ms))
  claim result.is_late == run.progress().is_late(lasted_ms)
  claim result.pace_percent == run.progress().pace_percent()
  claim run.plan.value.is_live or (result.pace_percent is none and not result.is_late)

  claim if result.time_left_ms is some(ms) { ms >= 0 and (ms == 0 or result.percent < 100) }

  in_stage_ms = run.in_stage_ms(now)
  (progress, basis) = (run.progress(), run.basis.value)
  Estimate {
    run_id: run.id,
    percent: progress.percent_at(run.bar_ms(now)),
    time_left_ms: progress.time_left_ms(in_stage_ms),
    pace_percent: progress.pace_percent(),
    is_late: progress.is_late(in_stage_ms),
    next_stage: progress.next_stage(),
    attempt: if progress.next_stage() is none { none } else { run.attempt },
    filter: basis.filter,
    relaxed: basis.relaxed,
    facts: run.facts,
    past_runs: progress.plan.past_runs,
    has_enough_runs: basis.has_enough_runs,
  }
}

// Returns the estimate to reply with, once no later reply can be lower. That takes a write only if
// a live bar has moved, which is fewer than 100 times in a boot however often the device asks.
// It can't be called inside a transaction.
pub fn show(device: Device, run: Run, now: Moment) -> Estimate {
  claim if succeeds { result.is_made_from(run) and result.is_kept_for(run) }
  claim before save_shown(owner, shown, _) {
    owner.id == device.id and identical(shown, run) and run.plan.value.is_live
  }

  if run.has_bar_moved(now) { save_shown(device, run, run.bar_ms(now)) }
  estimate_of(run, now)
}

// This is just what `estimate_of` returned.
pub spec fn Estimate.is_made_from(self, run: Run) -> Bool {
  last estimate_of(shown, _) returned estimate and identical(shown, run) and estimate == self
}

// Its percentage is one that the run already keeps, or that has since been sent to be saved.
pub spec fn Estimate.is_kept_for(self, run: Run) -> Bool {
  @percent <= run.kept_percent()
    or (last save_shown(_, shown, shown_ms) returned _
      and identical(shown, run)
      and @percent == run.progress().percent_at(shown_ms))
}

// Once an estimate is kept, one from a later read of the run is never lower, whatever the clocks
// say, and it's 100 just when every stage has been reported. This is only here to be proved.
pub fn estimates_climb(earlier: Run, later: Run, then: Moment, now: Moment) -> Bool {
  proved require later.follows(earlier)

  // If a live bar moved, it was saved, unless the run had already gone on to another stage.
  proved require not earlier.has_bar_moved(then)
    or later.shown_ms >= earlier.bar_ms(then)
    or later.durations_ms.size > earlier.durations_ms.size

  claim result

  (first, second) = (estimate_of(earlier, then).percent, estimate_of(later, now).percent)
  (done, later_done) = (earlier.durations_ms.size, later.durations_ms.size)
  prove if done < later_done { first <= second } by {
    plan.percent_never_falls(later.plan.value, done + 1, later_done)
    plan.percent_never_falls(later.plan.value, done, later_done)
  }

  prove if done == later_done { first <= second } by {
    shown_ms = if earlier.has_bar_moved(then) { earlier.bar_ms(then) } else { earlier.shown_ms }

    progress.bar_climbs_with_time(later.progress(), shown_ms, later.bar_ms(now))
  }

  is_finished = later_done == later.plan.value.stages.size
  0 <= first <= second <= 100 and (second == 100) == is_finished
}
