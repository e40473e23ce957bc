import json
import ./plan { PastRun, RunCount, Stage, Weight }

const kiosk_stages: List<Stage> = [
  Stage { name: "kernel", weight: 1 },
  Stage { name: "network", weight: 3 },
  Stage { name: "app", weight: 6 },
]

fn not_started() -> Progress { Progress { plan: Plan(kiosk_stages, []) } }

test "stages that are reported in order lead to 100" {
  var progress = not_started(), percents = List<Int>()
  for stage in ["kernel", "network", "app"] {
    progress = progress.after_report(stage, 500)
    percents.push(progress.percent())
  }

  expect percents == [10, 40, 100]
}

test "a stage that's unknown or too early is refused" {
  expect not_started().after_report("bios", 5) fails Refusal.unknown_stage
  expect not_started().after_report("app", 5) fails Refusal.out_of_order
}

test "a report can be repeated but not changed" {
  progress = not_started().after_report("kernel", 5).after_report("network", 7)
  expect progress.after_report("kernel", 5) == progress
  expect progress.after_report("kernel", 6) fails Refusal.different_duration
}

test "the time left is that of past runs, and counts down through the current stage alone" {
  past = [PastRun { durations_ms: [5_000, 4_000, 1_000] }]
  progress = Progress { plan: Plan(kiosk_stages, past) }
  expect progress.time_left_ms(0) == 10_000
  expect progress.time_left_ms(1_500) == 8_500
  expect progress.time_left_ms(60_000) == 5_000
  expect progress.after_report("kernel", 60_000).time_left_ms(0) == 5_000
  expect Progress { ..progress, durations_ms: [1, 1, 1] }.time_left_ms(0) == 0
}

test "with no past runs, the time left goes by this run's speed, once a stage has been timed" {
  expect not_started().time_left_ms(700) is none

  progress = not_started().after_report("kernel", 500)
  expect progress.time_left_ms(0) == 4_500
  expect progress.time_left_ms(9_000) == 3_000
  expect progress.after_report("network", 300).time_left_ms(0) == 1_200
}

test "a live bar that an older build began after a skipped stage doesn't fall" {
  stored = """
    \{"past_runs":0,"is_live":true,"stages":[\{"name":"kernel","weight":1,"typical_ms":0},
    \{"name":"mount","weight":1,"typical_ms":0},\{"name":"app","weight":8,"typical_ms":0}]}
    """
  older = Progress { plan: json.decode<Plan>(stored), durations_ms: [1_000, 0] }
  expect older.percent_at(4_000) == 92 and older.time_left_ms(0) == 4_000

  newer = Progress { ..older, plan: Plan { ..older.plan, speed_excludes_skips: true } }
  expect newer.percent_at(4_000) == 56 and newer.time_left_ms(0) == 8_000
}

test "a live run rounds each stage's expected time down, and counts down by the current one's" {
  stages = List.filled_by(4, at => Stage { name: "stage {at}", weight: 1 })
  past = [PastRun { durations_ms: [100, 100, 3, 7] }]
  progress = Progress { plan: Plan(stages, past, is_live: true), durations_ms: [150, 150] }
  expect progress.time_left_ms(0) == 4 + 10
  expect progress.time_left_ms(4) == 10 and progress.time_left_ms(5) == 10
}

test "the longest time left doesn't overflow" {
  var stages = List.filled(100, Stage { name: "stage", weight: 1_000_000 })
  stages[0].weight = 1
  progress = Progress { plan: Plan(stages, []), durations_ms: [86_400_000] }
  expect progress.time_left_ms(0) == 86_400_000 * 99_000_000
}

// The sums' guards aren't proved. They grow with each weight and duration, so these are the worst.
test "nothing overflows at any stage of the largest boots" {
  (past_runs, reported_weight): (RunCount, Weight) = (each(0, 1_000), each(1, 1_000_000))
  for done in 1..100 {
    stages = List.filled_by(100, at => PlannedStage {
      name: "stage {at}",
      weight: if at < done { reported_weight } else { 1_000_000 },
      typical_ms: 86_400_000,
    })

    durations_ms = List<Millis>.filled(done, 86_400_000)
    progress = Progress {
      plan: Plan { stages, past_runs, speed_excludes_skips: true },
      durations_ms,
    }

    weight_ratio = if past_runs == 0 { 1_000_000 / reported_weight } else { 1 }
    expect progress.time_left_ms(0) == (100 - done) * 86_400_000 * weight_ratio
    expect progress.percent() <= done
  }
}

test "nothing overflows in the longest live stage, however long it lasts" {
  stages = [Stage { name: "kernel", weight: 1 }, Stage { name: "app", weight: 1_000_000 }]
  progress = Progress { plan: Plan(stages, [], is_live: true), durations_ms: [86_400_000] }
  expected_ms = 86_400_000 * 1_000_000
  expect progress.percent_at(expected_ms - 1) == 89 and progress.percent_at(expected_ms) == 90
  expect progress.percent_at(1 << 56) == 99 and progress.is_late(1 << 56)
}
