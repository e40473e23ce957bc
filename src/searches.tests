with Searches = Recent()

const question = Question {
  config_id: 1,
  stage_names: ["app"],
  filter: filters.everything(),
  limit: 10_000,
}

fn share_by_filter(arrival: Arrival, asked: Question, search: fn() -> List<Match>) -> List<Match> {
  share(arrival, asked, Strategy(asked.filter), search)
}

// Shares a long search whose runs are all by `device_id`, and returns whose runs came back.
fn ask(arrival: Arrival, device_id: Int, asked: Question = question) -> Int {
  found =
    share_by_filter(arrival, asked, () => List.filled_by(1_001, id => Match { id, device_id }))
  found[0].device_id
}

test "starts that were waiting share a search, and one that arrives later has its own" {
  (first, second) = (arrive(), arrive())
  expect ask(first, 1) == 1 and ask(second, 2) == 1
  expect ask(arrive(), 3) == 3
}

test "a start that arrives during a search doesn't get that one's runs" {
  var late = arrive()
  _ = share_by_filter(arrive(), question, () => {
    late = arrive()
    List.filled_by(1_001, id => Match { id, device_id: 1 })
  })

  expect ask(late, 2) == 2
}

test "a search isn't shared with another config, other stages, another filter or limit" {
  other = each(
    Question { ..question, config_id: 2 },
    Question { ..question, stage_names: ["kernel"] },
    Question { ..question, filter: filters.no_rows() },
    Question { ..question, filter: filters.parse(`firmware = "2.0"`) },
    Question { ..question, limit: 11_000 },
  )
  arrival = arrive()
  expect ask(arrival, 1) == 1 and ask(arrival, 2, other) == 2 and ask(arrival, 3) == 1
}

test "a search that finds few runs is shared just if it may have read the whole history" {
  (condition, is_shared): (Str, Bool) = each(
    (`firmware starts_with "3."`, true),
    (`firmware = "3.0"`, false),
    (`firmware starts_with "3." and device_id = 7`, false),
  )
  asked = Question { ..question, filter: filters.parse(condition) }
  (first, second) = (arrive(), arrive())
  expect share_by_filter(first, asked, () => List<Match>()).is_empty()
  expect share_by_filter(second, asked, () => [Match { id: 1, device_id: 7 }]).is_empty()
    == is_shared
  expect ask(arrive(), 3, asked) == 3
}

test "only the latest 100 searches are kept" {
  arrival = arrive()
  for config_id in 1..=101 { _ = ask(arrival, 1, Question { ..question, config_id }) }
  expect ask(arrival, 2, Question { ..question, config_id: 2 }) == 1
  expect ask(arrival, 2, Question { ..question, config_id: 1 }) == 2
}
