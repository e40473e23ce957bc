import ./plan { PlannedStage }

fn not_started() -> Progress {
  stages: List<PlannedStage> = [
    PlannedStage { name: "kernel", weight: 1, typical_ms: 0 },
    PlannedStage { name: "network", weight: 3, typical_ms: 0 },
    PlannedStage { name: "app", weight: 6, typical_ms: 0 },
  ]
  Progress { plan: Plan { stages, past_runs: 0 } }
}

test "stages that are reported in order lead to 100" {
  var progress = not_started(), percents = List<Int>()
  for stage in ["kernel", "network", "app"] {
    progress = progress.after_report(stage, 500)
    percents.push(progress.percent())
  }

  expect percents == [10, 40, 100]
}

test "a stage that's unknown or too early is refused" {
  expect not_started().after_report("bios", 5) fails Refusal.unknown_stage
  expect not_started().after_report("app", 5) fails Refusal.out_of_order
}

test "a report can be repeated but not changed" {
  progress = not_started().after_report("kernel", 5).after_report("network", 7)
  expect progress.after_report("kernel", 5) == progress
  expect progress.after_report("kernel", 6) fails Refusal.different_duration
}
