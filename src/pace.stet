// How slow a boot is, as a percentage of its past runs' median durations.
import ./plan { Millis, PlannedStage }

pub type Pace = Int where 25 <= it <= 400

const usual_pace = 100

// A few milliseconds either way would swing the ratio of a stage that's shorter than this.
const shortest_telling_ms = 100

// `durations_ms` has the first of these stages.
pub fn pace_of(stages: [PlannedStage], durations_ms: [Millis]) -> Pace {
  require durations_ms.size <= stages.size

  var ratios: List<Int> = [usual_pace]
  for at, ms in durations_ms {
    typical_ms = stages[at].typical_ms
    if ms > 0 and typical_ms >= shortest_telling_ms { ratios.push(100 * ms / typical_ms) }
  }

  middle_of(ratios).clamp(25, 400)
}

// Of two middle ratios, it returns the one that's nearer to the usual pace. That is itself one of
// the ratios, so it's never between the two.
fn middle_of(ratios: [Int]) -> Int {
  require ratios.has(usual_pace)

  sorted = ratios.sorted()
  usual_pace.clamp(sorted[(sorted.size - 1) / 2], sorted[sorted.size / 2])
}
