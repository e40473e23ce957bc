// Finds the past runs that meet a filter's conditions.
import filters
import json { Json }
import sql { Row }
import server/db
import server/db_query
import ./access { Runs }
import ./plan { PastRun, StageName, max_past_runs }
import ./turns { Turn }
import ./widening { Condition }

pub type Label = Text where 1 <= it.char_count() <= 200

// What a condition can ask about a run. In `firmware = $firmware`, the field is a past run's, and
// the parameter is that of the run which is starting.
pub data Facts { firmware: Label, cold_boot: Bool, storage: Label, device_id: Int }
pub Facts is Json
pub Facts is Row

data Match is Row { id: Int }

// Returns the config's latest finished runs that meet every condition, up to as many as a plan can
// rest on. A config's stages can be edited, and a run's timings only apply to the stages that it
// had.
pub fn latest_matching(
  _turn: Turn,
  config_id: Int,
  stage_names: [StageName],
  conditions: [Condition],
  facts: Facts,
) -> List<PastRun> {
  // Postgres takes the config, the stages and their hash to be unrelated, so it expects far too few
  // matches and would read them all. A limit in a subquery makes it plan to stop early, and `array`
  // has it look up just those ids. `coalesce` stops it from counting the stages twice, which only
  // shows in test/long_history.py if the other configs are given ten times as many runs.
  runs = access.runs_of(config_id)
  finished = runs.where("""
    is_finished and hash_array(stage_names) = hash_array({stage_names}::text[])
    and coalesce(stage_names = {stage_names}::text[], false)
    """)
  matches = query_for(finished, conditions, facts).rows<Match>()
  db.all<PastRun>("""
    select durations_ms from {runs}
    where id = any(array(select id from {matches} order by id desc limit (select {max_past_runs})))
    """)
}

// Fails with a 400 that says why, unless every device could boot by these conditions. Only the
// kinds of the facts matter, and removing a condition can't make the rest invalid.
pub fn check_conditions(runs: sql.Rows<Runs>, conditions: [Condition]) {
  _ = query_for(runs, conditions, Facts {
    firmware: "any",
    cold_boot: true,
    storage: "any",
    device_id: 1,
  })
}

fn query_for(runs: sql.Rows<Runs>, conditions: [Condition], facts: Facts) -> db_query.Query {
  parameters: [(Str, filters.Value)] = [
    ("firmware", :text(facts.firmware)),
    ("cold_boot", :bool(facts.cold_boot)),
    ("storage", :text(facts.storage)),
    ("device_id", :int(facts.device_id)),
  ]
  filter = filters.Filter.all_of(conditions.map(condition => filters.parse(condition, parameters)))
  db_query.build(
    "runs",
    filter,
    [],
    _ => db_query.table(
      runs,
      fields: [
        db_query.column("id", :int),
        db_query.column("firmware", :text),
        db_query.column("cold_boot", :bool),
        db_query.column("storage", :text),
        db_query.column("device_id", :int),
      ],
      rule: filters.everything(),
    ),
  )
}
