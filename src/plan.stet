// What a run is expected to do. A run's plan is fixed when it starts, so that nothing which happens
// during the boot, such as another run finishing or a config being edited, can lower its
// percentage.
import json { Json }
import sql { Row }

pub const max_stages = 100

// How many past runs a plan can rest on.
pub const max_past_runs = 1_000

pub type StageName = Text where 1 <= it.char_count() <= 100
pub type Weight = Int where 1 <= it <= 1_000_000
pub type Millis = Int where 0 <= it <= 86_400_000  // up to a day
pub type RunCount = Int where 0 <= it <= max_past_runs

pub data Stage { name: StageName, weight: Weight }
pub Stage is Json

// A finished run, with a duration for each stage.
pub data PastRun { durations_ms: List<Millis> }
pub PastRun is Row

// `typical_ms` is the stage's median duration in the plan's past runs, or 0 if there were none.
pub data PlannedStage { name: StageName, weight: Weight, typical_ms: Millis }

// A live run's bar moves between reports, and its time left follows its own pace.
pub data Plan {
  stages: List<PlannedStage>,
  past_runs: RunCount,
  is_live: Bool = false,
  // Whether a skipped stage is left out of how quick the boot has been. An older build's plans lack
  // this, and take such a stage for a very quick one. They have to go on doing so, or a live bar
  // would fall at the upgrade.
  speed_excludes_skips: Bool = false,
} where 1 <= stages.size <= max_stages

pub Plan is Json {
  is_saved = true
  speed_excludes_skips as "ignores_skips"
}

pub fn Plan.new(stages: [Stage], runs: [PastRun], is_live: Bool = false) -> Plan {
  require 1 <= stages.size <= max_stages, runs.size <= max_past_runs
  require every run in runs { run.durations_ms.size == stages.size }

  claim result.past_runs == runs.size, result.stages.size == stages.size, result.is_live == is_live
  claim result.speed_excludes_skips
  claim every at, stage in stages {
    result.stages[at].name == stage.name and result.stages[at].weight == stage.weight
  }

  // Each stage's typical duration is the median of that stage in these runs.
  claim every at, stage in result.stages { is_typical(stage.typical_ms, runs, at) }

  planned = List.filled_by(stages.size, at => {
    typical_ms = median(runs.map(run => run.durations_ms[at])) else 0
    PlannedStage { name: stages[at].name, weight: stages[at].weight, typical_ms }
  })

  Plan { stages: planned, past_runs: runs.size, is_live, speed_excludes_skips: true }
}

// At most half of the runs were quicker than `ms` in the stage at `at`, and at most half were
// slower. So no minority of odd boots can drag it outside the range of the others.
pub spec fn is_typical(ms: Int, runs: [PastRun], at: Int) -> Bool {
  durations = runs.map(run => run.durations_ms.get(at) else 0)
  if runs.is_empty() { ms == 0 } else { is_median(ms, durations) }
}

spec fn is_median(middle: Int, durations: [Millis]) -> Bool {
  2 * durations.count(ms => ms < middle) <= durations.size
    and 2 * durations.count(ms => ms > middle) <= durations.size
}

// One boot that hung for an hour would spoil a mean.
fn median(durations: [Millis]) -> Millis? {
  claim (result is none) == durations.is_empty()
  claim if result is some(middle) { is_median(middle, durations) }

  if durations.is_empty() { return none }
  sorted = durations.sorted()
  (sorted[(sorted.size - 1) / 2] + sorted[sorted.size / 2]) / 2
}

// Returns the percentage, rounded down, once the first `done` stages have been reported.
pub fn Plan.percent_after(self, done: Size) -> Int {
  require done <= @stages.size

  claim 0 <= result <= 100
  claim (result == 100) == (done == @stages.size)
  claim if done == 0 { result == 0 }

  // It's the average of the share of the weight that's done, which counts once, and the share of
  // the time, which counts once for each past run.
  spec weight = @stages.sum(stage => stage.weight)
  spec done_weight = @stages[..done].sum(stage => stage.weight)
  spec time = @stages.sum(stage => stage.typical_ms)
  spec done_time = @stages[..done].sum(stage => stage.typical_ms)
  claim if @past_runs == 0 or time == 0 {
    result == 100 * done_weight / weight
  } else {
    result
      == 100 * (done_weight * time + @past_runs * done_time * weight)
        / ((1 + @past_runs) * weight * time)
  }

  sizes = @stage_sizes()
  prove if @past_runs > 0 and time > 0 {
    sizes.sum() == (1 + @past_runs) * weight * time
      and sizes[..done].sum() == done_weight * time + @past_runs * done_time * weight
  } by {
    blend_adds_up(@stages, sizes, time, @past_runs * weight)
    blend_adds_up(@stages[..done], sizes[..done], time, @past_runs * weight)
  }

  Int(100 * sizes[..done].sum() / sizes.sum())
}

proof fn blend_adds_up(stages: [PlannedStage], sizes: [i128], per_weight: Int, per_ms: Int) {
  require sizes.size == stages.size
  require every at, stage in stages {
    sizes[at] == stage.weight * per_weight + stage.typical_ms * per_ms
  }

  claim sizes.sum()
    == stages.sum(stage => stage.weight) * per_weight
      + stages.sum(stage => stage.typical_ms) * per_ms

  if stages.is_empty() { return }
  last = stages.size - 1
  blend_adds_up(stages[..last], sizes[..last], per_weight, per_ms)
}

pub proof fn percent_never_falls(plan: Plan, earlier: Size, later: Size) {
  require earlier <= later <= plan.stages.size

  claim plan.percent_after(earlier) <= plan.percent_after(later)
}

// Returns how much of the progress bar each stage fills, in no particular unit. That's the average
// of its share of the weight and its share of the time, where the time counts once for each past
// run. Both are scaled to a common denominator, so nothing is rounded.
fn Plan.stage_sizes(self) -> List<i128> {
  claim result.size == @stages.size, every size in result { size > 0 }
  claim if @past_runs == 0 or typical_ms_of(@stages) == 0 {
    result == @stages.map(stage => i128(stage.weight))
  } else {
    every at, stage in @stages {
      result[at]
        == stage.weight * typical_ms_of(@stages)
          + stage.typical_ms * (@past_runs * weight_of(@stages))
    }
  }

  (total_weight, total_ms) = (weight_of(@stages), typical_ms_of(@stages))
  if @past_runs == 0 or total_ms == 0 { return @stages.map(stage => i128(stage.weight)) }

  @stages.map(stage => {
    i128(stage.weight) * total_ms + i128(@past_runs) * stage.typical_ms * total_weight
  })
}

pub fn weight_of(stages: [PlannedStage]) -> Int { stages.sum(stage => stage.weight) }

pub fn typical_ms_of(stages: [PlannedStage]) -> Int { stages.sum(stage => stage.typical_ms) }
