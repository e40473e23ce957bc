// Each past run is given as the conditions that it meets.
const history: List<List<Text>> = [
  ["cold", "firmware", "storage"],
  ["cold", "firmware"],
  ["cold", "firmware"],
  ["cold", "storage"],
  ["firmware", "storage"],
]

fn widened(filter: Conditions, relax: Conditions, min_runs: MinRuns) -> (Text, Text, Int) {
  found = widen(Policy { filter, relax, min_runs }, conditions => {
    matching = history.filter(met => conditions.all(condition => met.has(condition)))
    matching.map(_ => PastRun { durations_ms: [] })
  })

  (found.filter.join(" "), found.relaxed.join(" "), found.runs.size)
}

const all_three: Conditions = ["firmware", "cold", "storage"]

test "conditions go one at a time, until enough runs match" {
  expect widened(all_three, ["storage", "firmware"], 1) == ("firmware cold storage", "", 1)
  expect widened(all_three, ["storage", "firmware"], 2) == ("firmware cold", "storage", 3)
  expect widened(all_three, ["storage", "firmware"], 3) == ("firmware cold", "storage", 3)
  expect widened(all_three, ["storage", "firmware"], 4) == ("cold", "storage firmware", 4)
}

test "they go in the listed order, and not in the filter's" {
  expect widened(all_three, ["firmware", "storage"], 2) == ("cold storage", "firmware", 2)
}

test "a condition that isn't listed stays, even if too few runs match" {
  expect widened(all_three, ["storage", "firmware"], 5) == ("cold", "storage firmware", 4)
  expect widened(all_three, [], 5) == ("firmware cold storage", "", 1)
}

test "every condition can go, and a filter can be empty" {
  expect widened(all_three, all_three, 9) == ("", "firmware cold storage", 5)
  expect widened([], [], 1) == ("", "", 5)
}
