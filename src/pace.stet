// How slow a boot is, as a percentage of its past runs' median durations.
import ./plan { Millis, PlannedStage }

pub type Pace = Int where 25 <= it <= 400

const usual_pace = 100

// A few milliseconds either way would swing the ratio of a stage that's shorter than this.
const shortest_telling_ms = 100

// `durations_ms` has the first of these stages.
pub fn pace_of(stages: [PlannedStage], durations_ms: [Millis]) -> Pace {
  require durations_ms.size <= stages.size

  // It's a median of the numbers, as far as its limits allow, and only leaves 100 as far as most
  // of them do.
  spec numbers = numbers_of(stages, durations_ms)
  claim result == 400 or 2 * numbers.count(number => number > result) <= numbers.size
  claim result == 25 or 2 * numbers.count(number => number < result) <= numbers.size
  claim result <= 100 or 2 * numbers.count(number => number >= result) > numbers.size
  claim result >= 100 or 2 * numbers.count(number => number <= result) > numbers.size

  var ratios: List<Int> = [usual_pace]
  for at, ms in durations_ms {
    invariant ratios == numbers_of(stages, durations_ms[..at])

    typical_ms = stages[at].typical_ms
    if ms > 0 and typical_ms >= shortest_telling_ms { ratios.push(100 * ms / typical_ms) }
  }

  middle_of(ratios).clamp(25, 400)
}

// The numbers that decide the pace: 100, and one for each reported stage that counts.
spec fn numbers_of(stages: [PlannedStage], durations_ms: [Millis]) -> [Int] {
  claim result.has(100)

  ms = durations_ms.last() else return [100]
  at = durations_ms.size - 1
  median = stages.get(at)?.typical_ms else 0
  numbers_of(stages, durations_ms[..at])
    + if ms == 0 or median < 100 { [] } else { [100 * ms / median] }
}

// One odd stage never changes the pace of a boot whose other stages take their median times.
pub proof fn one_odd_stage_is_ignored(stages: [PlannedStage], durations_ms: [Millis], odd: Int) {
  require durations_ms.size <= stages.size
  require every at, ms in durations_ms { at == odd or ms == stages[at].typical_ms }

  claim pace_of(stages, durations_ms) == 100

  only_the_odd_number_differs(stages, durations_ms, odd)
}

proof fn only_the_odd_number_differs(stages: [PlannedStage], durations_ms: [Millis], odd: Int) {
  require durations_ms.size <= stages.size
  require every at, ms in durations_ms { at == odd or ms == stages[at].typical_ms }

  claim numbers_of(stages, durations_ms).count(number => number != 100)
    <= if odd < durations_ms.size { 1 } else { 0 }

  if durations_ms.is_empty() { return }
  only_the_odd_number_differs(stages, durations_ms[..durations_ms.size - 1], odd)
}

// Of two middle ratios, it returns the one that's nearer to the usual pace. That is itself one of
// the ratios, so it's never between the two.
fn middle_of(ratios: [Int]) -> Int {
  require ratios.has(usual_pace)

  claim 2 * ratios.count(ratio => ratio > result) <= ratios.size
  claim 2 * ratios.count(ratio => ratio < result) <= ratios.size
  claim result <= 100 or 2 * ratios.count(ratio => ratio >= result) > ratios.size
  claim result >= 100 or 2 * ratios.count(ratio => ratio <= result) > ratios.size

  sorted = ratios.sorted()
  usual_pace.clamp(sorted[(sorted.size - 1) / 2], sorted[sorted.size / 2])
}
