// Each pair is a stage's median and the duration that was reported.
fn pace_after(reports: [(Millis, Millis)]) -> Int {
  stages = reports.map(report => PlannedStage { name: "stage", weight: 1, typical_ms: report.0 })
  pace_of(stages, reports.map(report => report.1))
}

test "the pace is the middle ratio, rounded down, or of two the one nearer to 100" {
  expect pace_after([]) == 100
  expect pace_after([(300, 500), (300, 800)]) == 166
  expect pace_after([(300, 800), (300, 500), (300, 1_100)]) == 166
  expect pace_after([(300, 100), (300, 200), (300, 150)]) == 66
  expect pace_after([(300, 100), (300, 900)]) == 100
}

test "a stage that was skipped, or whose median is under 100 ms, is left out" {
  expect pace_after([(100, 200), (100, 200)]) == 200
  expect pace_after([(100, 200), (99, 198)]) == 100
  expect pace_after([(100, 200), (100, 200), (100, 0), (0, 5), (99, 1)]) == 200

  // Their ratios are 0, but they weren't skipped.
  expect pace_after([(1_000, 1), (1_000, 1)]) == 25
}

test "the pace is held between 25 and 400" {
  for (ms, pace) in [(24, 25), (25, 25), (26, 26), (399, 399), (401, 400), (86_400_000, 400)] {
    expect pace_after([(100, ms), (100, ms)]) == pace
  }
}

test "one odd stage doesn't change the pace" (
  before: List<Millis>,
  odd: (Millis, Millis),
  after: List<Millis>,
) {
  expect pace_after(before.map(ms => (ms, ms)) + [odd] + after.map(ms => (ms, ms))) == 100
}
