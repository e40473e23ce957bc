fn plan_of(weights_and_times: [(Weight, Millis)], past_runs: RunCount) -> Plan {
  stages = weights_and_times.map(((weight, typical_ms)) => PlannedStage {
    name: "stage",
    weight,
    typical_ms,
  })

  Plan { stages, past_runs }
}

fn percents(plan: Plan) -> List<Int> {
  List.filled_by(plan.stages.size + 1, done => plan.percent_after(done))
}

test "with no past runs, the weights decide" {
  expect percents(plan_of([(1, 0), (3, 0), (6, 0)], 0)) == [0, 10, 40, 100]
  expect percents(plan_of([(1, 0), (1, 0), (1, 0)], 0)) == [0, 33, 66, 100]
  expect percents(plan_of([(7, 0)], 0)) == [0, 100]
}

test "past runs count for more as there are more of them" {
  stages: [(Weight, Millis)] = [(1, 5_000), (3, 4_000), (6, 1_000)]
  expect percents(plan_of(stages, 1)) == [0, 30, 65, 100]
  expect percents(plan_of(stages, 3)) == [0, 40, 77, 100]
  expect percents(plan_of(stages, 1_000)) == [0, 49, 89, 100]
}

test "if past runs took no time at all, the weights decide" {
  expect percents(plan_of([(1, 0), (3, 0)], 5)) == [0, 25, 100]
}

test "the smallest final stage holds back the largest boot at 99" {
  var stages = List<(Weight, Millis)>.filled(99, (1_000_000, 86_400_000))
  stages.push((1, 0))
  expect percents(plan_of(stages, 1_000)).last_items(2) == [99, 100]
}

fn typical_of(runs: [List<Millis>]) -> List<Millis> {
  stages = [Stage { name: "kernel", weight: 1 }, Stage { name: "app", weight: 1 }]
  planned = Plan(stages, runs.map(durations_ms => PastRun { durations_ms })).stages
  planned.map(stage => stage.typical_ms)
}

test "a stage's typical duration is its median, which a hung boot doesn't spoil" {
  expect typical_of([]) == [0, 0]
  expect typical_of([[10, 200]]) == [10, 200]
  expect typical_of([[30, 200], [10, 101]]) == [20, 150]
  expect typical_of([[30, 100], [3_600_000, 300], [10, 200]]) == [30, 200]
}

test "at most half of the durations are on each side of the median" (durations: List<Millis>) {
  middle = median(durations) else return
  expect 2 * durations.count(ms => ms < middle) <= durations.size
  expect 2 * durations.count(ms => ms > middle) <= durations.size
}

test "a plan that was stored before there were live runs isn't live" {
  stored = `{"stages":[{"name":"app","weight":1,"typical_ms":5}],"past_runs":1}`
  expect not json.decode<Plan>(stored).is_live
}

test "a plan's rule for skipped stages keeps the name that it's stored under" {
  stored = `{"stages":[{"name":"app","weight":1,"typical_ms":0}],"past_runs":0,"is_live":false,"ignores_skips":true}`
  plan = Plan([Stage { name: "app", weight: 1 }], [])
  expect json.encode(plan) == stored and json.decode<Plan>(stored) == plan
}
