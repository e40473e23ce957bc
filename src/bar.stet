// How far a live bar gets between two reports. `gap` is the difference between their percentages.

// A stage fills nine tenths of its part of the bar in the time that's expected, and then creeps
// through the rest without ever getting to the end.
pub fn part_of_gap(gap: Size, expected_ms: Size, in_stage_ms: Size) -> Int {
  require gap <= 100

  claim result == 0 or 0 < result < gap

  (expected, lasted) = (i128(expected_ms), i128(in_stage_ms))
  if expected == 0 { return 0 }
  if lasted <= expected { return Int(gap * 9 * lasted / (10 * expected)) }
  Int(gap * (10 * lasted - expected) / (10 * lasted))
}

// A + (B − A) × f, rounded down, as README.md gives it.
pub spec fn bar_between(a: Int, b: Int, e: Int, t: Int) -> Int {
  if e <= 0 { return a }
  if t <= e { return (10 * e * a + (b - a) * 9 * t) / (10 * e) }
  (10 * t * b - (b - a) * e) / (10 * t)
}

pub proof fn bar_between_climbs(a: Int, b: Int, e: Int, earlier: Int, later: Int) {
  require 0 <= a <= b <= 100, 0 <= earlier <= later
  decreases later

  claim bar_between(a, b, e, earlier) <= bar_between(a, b, e, later)

  if e <= 0 { return }
  if later <= e {
    rounding_keeps_order(
      10 * e * a + (b - a) * 9 * earlier,
      10 * e,
      10 * e * a + (b - a) * 9 * later,
      10 * e,
    )
  } else if earlier > e {
    rounding_keeps_order(
      10 * earlier * b - (b - a) * e,
      10 * earlier,
      10 * later * b - (b - a) * e,
      10 * later,
    )
  } else {
    bar_between_climbs(a, b, e, earlier, e)
    rounding_keeps_order(
      10 * e * a + (b - a) * 9 * e,
      10 * e,
      10 * later * b - (b - a) * e,
      10 * later,
    )
  }
}

proof fn rounding_keeps_order(p: Int, q: Int, r: Int, s: Int) {
  require p >= 0, q > 0, r >= 0, s > 0, p * s <= r * q

  claim p / q <= r / s
}

pub proof fn part_of_gap_follows_the_rule(a: Size, gap: Size, e: Size, t: Size) {
  require gap <= 100

  claim a + part_of_gap(gap, e, t) == bar_between(a, a + gap, e, t)
}
