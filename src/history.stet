// Finds the past runs that meet a filter's conditions, in the way that strategy.stet chooses.
import filters
import json { Json }
import sql { Row }
import server/db
import server/db_query
import ./access { Runs }
import ./plan { PastRun, StageName }
import ./searches { Question }
import ./shares { Match }
import ./strategy { ExactFacts, Strategy }
import ./turns { Turn }
import ./widening { Condition, MinRuns }

pub type Label = Text where 1 <= it.char_count() <= 200

// What a condition can ask about a run. In `firmware = $firmware`, the field is a past run's, and
// the parameter is that of the run which is starting.
pub data Facts { firmware: Label, cold_boot: Bool, storage: Label, device_id: Int }
pub Facts is Json
pub Facts is Row

// How far back a search looks, so that it doesn't slow down as a unit keeps rebooting.
const max_matches = 10_000

// How much further a shared search looks, for the starts that leave their own device's runs out.
const spare_matches = 1_000

// Returns the runs that a plan should rest on, from the config's latest that meet every condition.
pub fn latest_matching(
  turn: Turn,
  config_id: Int,
  stage_names: [StageName],
  conditions: [Condition],
  facts: Facts,
  min_runs: MinRuns,
) -> List<PastRun> {
  // It picks from all that this search found, and returns the durations of just those it picked.
  claim if succeeds {
    last find_matches(_, config, stages, filter, booting) returned matches
      and (config, booting) == (config_id, facts)
      and stages == stage_names
      and filter == conditions
      and last read_durations(owner, picked) returned runs
      and owner == config_id
      and picked == shares.pick(matches, min_runs)
      and runs == result
  }

  matches = find_matches(turn, config_id, stage_names, conditions, facts)
  read_durations(config_id, shares.pick(matches, min_runs))
}

// Returns finished runs, with the latest first. A config's stages can be edited, and a run's
// timings only apply to the stages that it had.
fn find_matches(
  turn: Turn,
  config_id: Int,
  stage_names: [StageName],
  conditions: [Condition],
  facts: Facts,
) -> List<Match> {
  filter = filter_of(conditions, facts)
  question = Question { config_id, stage_names, filter, limit: max_matches }
  search(turn, question, Strategy(filter, own_id: facts.device_id))
}

fn search(turn: Turn, question: Question, strategy: Strategy) -> List<Match> {
  match strategy {
    // allow(may-not-terminate): Its searches have no `own_id`, so they don't come back here.
    :other_devices(rest, own_id) => search_other_devices(turn, question, rest, own_id)
    :exact_facts(facts) =>
      searches.share(turn.arrival, question, strategy, () => select_by_facts(question, facts))
    :one_device | :whole_history =>
      searches.share(turn.arrival, question, strategy, () => select_by_filter(question))
  }
}

fn search_other_devices(
  turn: Turn,
  question: Question,
  rest: filters.Filter,
  own_id: Int,
) -> List<Match> {
  wider = Question { ..question, filter: rest, limit: max_matches + spare_matches }
  found = search(turn, wider, Strategy(rest))
  others = found.filter(run => run.device_id != own_id)

  // If the device has so many runs that too few are left, it needs a search of its own after all.
  if found.size == wider.limit and others.size < max_matches {
    return search(turn, question, Strategy(question.filter))
  }

  copy others.first_items(max_matches)
}

// ## Statements

// Postgres chooses an index to suit the filter, so it's told which config this is.
fn select_by_filter(question: Question) -> List<Match> {
  Question { config_id, stage_names, filter, limit } = question

  // Postgres takes the config, the stages and their hash to be unrelated, so it expects far too few
  // matches and would read them all. A limit in a subquery makes it plan to stop early. `coalesce`
  // stops it from counting the stages twice.
  finished = access.runs_of(config_id).where("""
    is_finished and hash_array(stage_names) = hash_array({stage_names}::text[])
    and coalesce(stage_names = {stage_names}::text[], false)
    """)
  matches = query_for(finished, filter).rows<Match>()
  db.all<Match>("select id, device_id from {matches} order by id desc limit (select {limit})")
}

// What Postgres knows of the history is wrong after every rollout, so here it's left no choice of
// index. Only the one for these facts gives the order `id + 0`, and only it has their `search_key`.
// That's a hash, so the facts are tested too, inside a `coalesce` that no other index can serve.
fn select_by_facts(question: Question, facts: ExactFacts) -> List<Match> {
  Question { config_id, stage_names, limit, .. } = question
  matches = finished_by_search_key(config_id, stage_names, facts).where("""
    coalesce(stage_names = {stage_names}::text[]
      and firmware = coalesce({facts.firmware}, firmware)
      and cold_boot = coalesce({facts.cold_boot}, cold_boot)
      and storage = coalesce({facts.storage}, storage)
      and device_id = coalesce({facts.device_id}, device_id), false)
    """)
  db.all<Match>("select id, device_id from {matches} order by id + 0 desc limit (select {limit})")
}

// `stet test` tries each fragment of a type wherever that type goes. With one type for both, it
// would try a text column where `search_key` takes a boolean.
type TextColumn {}
type BoolColumn {}

// A device's runs have one `search_key`, whatever other facts are asked for.
fn finished_by_search_key(
  config_id: Int,
  stage_names: [StageName],
  facts: ExactFacts,
) -> sql.Rows<Runs> {
  finished = access.runs_of_hidden_config(config_id).where("is_finished")
  if facts.device_id is some(device_id) {
    return finished.where("""
      search_key(config_id, stage_names, null, null, null, device_id)
        = search_key({config_id}, {stage_names}::text[], null, null, null, {device_id})
      """)
  }

  firmware: sql.Fragment<TextColumn> = if facts.firmware is none { "null" } else { "firmware" }
  cold_boot: sql.Fragment<BoolColumn> = if facts.cold_boot is none { "null" } else { "cold_boot" }
  storage: sql.Fragment<TextColumn> = if facts.storage is none { "null" } else { "storage" }
  finished.where("""
    search_key(config_id, stage_names, {firmware}, {cold_boot}, {storage}, null) = search_key(
      {config_id}, {stage_names}::text[], {facts.firmware}, {facts.cold_boot}, {facts.storage}, null)
    """)
}

// A finished run is never changed or deleted, so this needn't share a snapshot with the search.
// `array` hides how many ids there are, so that Postgres always looks up just those.
fn read_durations(config_id: Int, runs: [Match]) -> List<PastRun> {
  db.all<PastRun>("""
    select durations_ms from {access.runs_of_hidden_config(config_id)}
    where id = any(array(select unnest({runs.map(run => run.id)}::bigint[])))
    """)
}

// ## Conditions

// Fails with a 400 that says why, unless every device could boot by these conditions. Only the
// kinds of the facts matter, and removing a condition can't make the rest invalid.
pub fn check_conditions(runs: sql.Rows<Runs>, conditions: [Condition]) {
  facts = Facts { firmware: "any", cold_boot: true, storage: "any", device_id: 1 }
  _ = query_for(runs, filter_of(conditions, facts))
}

fn filter_of(conditions: [Condition], facts: Facts) -> filters.Filter {
  parameters: [(Str, filters.Value)] = [
    ("firmware", :text(facts.firmware)),
    ("cold_boot", :bool(facts.cold_boot)),
    ("storage", :text(facts.storage)),
    ("device_id", :int(facts.device_id)),
  ]
  filters.Filter.all_of(conditions.map(condition => filters.parse(condition, parameters)))
}

fn query_for(runs: sql.Rows<Runs>, filter: filters.Filter) -> db_query.Query {
  db_query.build(
    "runs",
    filter,
    [],
    _ => db_query.table(
      runs,
      fields: [
        db_query.column("id", :int),
        db_query.column("firmware", :text),
        db_query.column("cold_boot", :bool),
        db_query.column("storage", :text),
        db_query.column("device_id", :int),
      ],
      rule: filters.everything(),
    ),
  )
}
