// How far a run has got, and which stage it may report next.
import ./bar { bar_between, bar_between_climbs, part_of_gap, part_of_gap_follows_the_rule }
import ./pace { Pace, pace_of }
import ./plan { Millis, Plan, PlannedStage, typical_ms_of, weight_of }

// `durations_ms` has the stages that have been reported, which are always the first ones of the
// plan.
pub data Progress { plan: Plan, durations_ms: List<Millis> = [] }
  where durations_ms.size <= plan.stages.size

pub type Refusal = unknown_stage | out_of_order | different_duration

pub fn Progress.percent(self) -> Int {
  claim 0 <= result <= 100
  claim (result == 100) == (@durations_ms.size == @plan.stages.size)

  @plan.percent_after(@durations_ms.size)
}

// Returns what the bar shows when the current stage has lasted `in_stage_ms`. Only a live run's
// moves between reports.
pub fn Progress.percent_at(self, in_stage_ms: Size) -> Int {
  // Time alone never completes a stage.
  claim result == @percent()
    or (@plan.is_live
      and @durations_ms.size < @plan.stages.size
      and @percent() < result < @plan.percent_after(@durations_ms.size + 1))

  // A report takes the bar straight to its percentage, and time moves it on from there.
  claim if in_stage_ms == 0 or @expected_stage_ms() is none { result == @percent() }
  claim if @plan.is_live and @expected_stage_ms() is some(expected) {
    result
      == bar_between(@percent(), @plan.percent_after(@durations_ms.size + 1), expected, in_stage_ms)
  }

  reported = @percent()
  if not @plan.is_live { return reported }
  expected_ms = @expected_stage_ms() else return reported
  proof plan.percent_never_falls(@plan, @durations_ms.size, @durations_ms.size + 1)
  gap = @plan.percent_after(@durations_ms.size + 1) - reported
  proof part_of_gap_follows_the_rule(reported, gap, expected_ms, in_stage_ms)
  reported + part_of_gap(gap, expected_ms, in_stage_ms)
}

pub proof fn bar_climbs_with_time(progress: Progress, earlier_ms: Size, later_ms: Size) {
  require earlier_ms <= later_ms

  claim progress.percent_at(earlier_ms) <= progress.percent_at(later_ms)

  expected_ms = progress.expected_stage_ms() else return
  done = progress.durations_ms.size
  plan.percent_never_falls(progress.plan, done, done + 1)
  bar_between_climbs(
    progress.percent(),
    progress.plan.percent_after(done + 1),
    expected_ms,
    earlier_ms,
    later_ms,
  )
}

// Returns none once the run has finished.
pub fn Progress.next_stage(self) -> Text? { @plan.stages.get(@durations_ms.size)?.name }

// Returns none unless the run is live, and has past runs to compare itself with.
pub fn Progress.pace_percent(self) -> Pace? {
  claim (result is not none) == (@plan.is_live and @plan.past_runs > 0)
  claim if result is some(pace) { pace == pace_of(@plan.stages, @durations_ms) }

  if @plan.is_live and @plan.past_runs > 0 { pace_of(@plan.stages, @durations_ms) } else { none }
}

// Returns how much longer the boot should take, when its current stage has lasted `in_stage_ms`. A
// stage that's overdue is expected to end now, and takes nothing off the ones after it.
pub fn Progress.time_left_ms(self, in_stage_ms: Size) -> Int? {
  claim (result is none) == (@durations_ms.size < @plan.stages.size and @has_nothing_to_go_by())
  claim if result is some(ms) { ms >= 0 and (ms == 0 or @percent() < 100) }

  // With past runs, it's the typical time of the stages that are left, less what has passed of the
  // current one's. In a live run, each of those is scaled by the pace, and rounded down.
  spec left = @plan.stages[@durations_ms.size..]
  claim if @plan.past_runs > 0 and not @plan.is_live and not left.is_empty() {
    result is some(ms)
      and ms == left.sum(stage => stage.typical_ms) - min(in_stage_ms, left[0].typical_ms)
  }

  claim if @pace_percent() is some(pace) and not left.is_empty() {
    result is some(ms)
      and ms
        == left.sum(stage => stage.typical_ms * pace / 100)
          - min(in_stage_ms, left[0].typical_ms * pace / 100)
  }

  pending = @plan.stages[@durations_ms.size..]
  if pending.is_empty() { return 0 }
  current_ms = try @expected_stage_ms()
  max(current_ms - in_stage_ms, 0) + @expected_ms(pending[1..])
}

// Returns whether a live run's current stage is late, when it has lasted `in_stage_ms`.
pub fn Progress.is_late(self, in_stage_ms: Size) -> Bool {
  claim result
    == (@plan.is_live and @expected_stage_ms() is some(ms) and in_stage_ms - 1_000 > 2 * ms)

  // A stage is never late while its time is still counting down, or once the boot has finished.
  claim if result {
    @percent() < 100 and @time_left_ms(in_stage_ms) == @time_left_ms(in_stage_ms - 1_000)
  }

  @plan.is_live and @expected_stage_ms() is some(ms) and in_stage_ms > 2 * ms + 1_000
}

// Returns how long the current stage should take, or none if there's nothing to go by or the run
// has finished.
fn Progress.expected_stage_ms(self) -> Int? {
  spec done = @durations_ms.size
  claim (result is none) == (done == @plan.stages.size or @has_nothing_to_go_by())
  claim if result is some(ms) { ms >= 0 }
  claim if result is some(ms) and @pace_percent() is some(pace) {
    ms == @plan.stages[done].typical_ms * pace / 100
  }

  pending = @plan.stages[@durations_ms.size..]
  if pending.is_empty() or (@plan.past_runs == 0 and @timed_weight() == 0) { return none }
  @expected_ms(pending[..1])
}

// With no past runs to go by, each unit of weight is expected to take as long as it has so far.
fn Progress.expected_ms(self, stages: [PlannedStage]) -> Int {
  require @plan.past_runs > 0 or @timed_weight() > 0

  claim result >= 0

  if @pace_percent() is some(pace) { return stages.sum(stage => stage.typical_ms * pace / 100) }
  if @plan.past_runs > 0 { return typical_ms_of(stages) }
  @durations_ms.sum() * weight_of(stages) / @timed_weight()
}

// Returns the weight of the reported stages that say how quick this boot is. One that was reported
// as 0 was skipped.
fn Progress.timed_weight(self) -> Int {
  claim result >= 0
  claim if @plan.past_runs == 0 { (result == 0) == @has_nothing_to_go_by() }

  weights = List<Int>.filled_by(@durations_ms.size, at => {
    if @durations_ms[at] == 0 and @plan.speed_excludes_skips { 0 } else { @plan.stages[at].weight }
  })

  weights.sum()
}

// There are no past runs, and every stage so far was skipped.
spec fn Progress.has_nothing_to_go_by(self) -> Bool {
  @plan.past_runs == 0 and every ms in @durations_ms { ms == 0 and @plan.speed_excludes_skips }
}

// With no past runs, skipping a stage never changes how long the later ones are expected to take.
pub proof fn a_skip_changes_no_later_stage(
  before: Progress,
  after: Progress,
  later: [PlannedStage],
) {
  require before.plan.past_runs == 0
    and before.plan.speed_excludes_skips
    and identical(after.plan, before.plan)
  require after.durations_ms == before.durations_ms + [0]

  claim after.has_nothing_to_go_by() == before.has_nothing_to_go_by()
  claim before.has_nothing_to_go_by() or after.expected_ms(later) == before.expected_ms(later)

  prove after.timed_weight() == before.timed_weight()
}

// Returns the progress once `stage` has finished. A report that's sent again changes nothing, so a
// device that gets no reply can always repeat it.
pub fn Progress.after_report(self, stage: Str, duration_ms: Millis) -> Progress {
  // The percentage never goes down, and only the final stage takes it to 100.
  claim if succeeds { result.percent() >= @percent() }
  claim if succeeds and result.percent() == 100 and @percent() < 100 {
    stage == @plan.stages[@plan.stages.size - 1].name
  }

  // The next stage is always accepted, unless an earlier one has its name, which no config allows.
  claim if @position_of(stage) == @durations_ms.size {
    succeeds and result.durations_ms == @durations_ms + [duration_ms]
  } else {
    fails or result.durations_ms == @durations_ms
  }

  // However late a report is sent again, it's accepted.
  claim if @position_of(stage) is some(at) and @durations_ms.get(at) == duration_ms { succeeds }

  // A report that's accepted is never lost: the run then has that duration for that stage.
  claim if succeeds {
    any at, planned in @plan.stages {
      planned.name == stage and result.durations_ms.get(at) == duration_ms
    }
  }

  claim if succeeds { result.plan == @plan }

  done = @durations_ms.size
  at = @position_of(stage) else fail Refusal.unknown_stage
  if at > done { fail Refusal.out_of_order }
  if at == done {
    return Progress { plan: @plan, durations_ms: @durations_ms + [duration_ms] }
  }

  if @durations_ms[at] != duration_ms { fail Refusal.different_duration }

  self
}

// Returns false for the current stage, and refuses one that the run hasn't got to.
pub fn Progress.has_reported(self, stage: Str) -> Bool {
  at = @position_of(stage) else fail Refusal.unknown_stage
  if at > @durations_ms.size { fail Refusal.out_of_order }
  at < @durations_ms.size
}

fn Progress.position_of(self, stage: Str) -> Int? {
  claim (result is none) == @plan.stages.all(planned => planned.name != stage)
  claim if result is some(at) {
    0 <= at < @plan.stages.size and @plan.stages[at].name == stage
  }

  @plan.stages.find_where(planned => planned.name == stage)
}
