// Boot configs. An operator saves one under a name, and their devices boot by that name.
import error
import json { Json }
import sql { Row }
import server/db { Page, Tx }
import server/http
import server/owned
import server/row
import server/verbs { Verbs }
import ./access { Operator }
import ./history { Facts }
import ./plan { Stage, max_stages }
import ./widening { Conditions, MinRuns, Policy }

pub fn add_routes(edit router: http.Router<Text>) {
  // This has room for the largest config, even if every character is escaped.
  router.with(
    http.Options { max_body: 512 << 10 },
    group => group.change("PUT /configs/:name", save_config),
  )
  router.read("GET /configs/:name", show_config)
  router.read("GET /configs", list_configs)
  router.query("GET /configs/:name/runs", list_runs)
}

pub type ConfigName = Text where 1 <= it.char_count() <= 100

pub type Stages = List<Stage>
  where 1 <= it.size <= max_stages and has_no_repeats(it.map(stage => stage.name)),
    "must have 1 to 100 stages, each with a different name"

fn has_no_repeats(texts: [Text]) -> Bool { Set.of(texts).size == texts.size }

pub data Config {
  stages: Stages,
  filter: Conditions = [],
  relax: Conditions = [],
  min_runs: MinRuns = 5,
  live: Bool = false,
}
  where has_no_repeats(relax) and relax.all(condition => filter.has(condition)),
    "may only relax conditions that are spelled as in its filter, and each only once"

pub Config is Json { is_saved = true }

pub fn Config.policy(self) -> Policy {
  Policy { filter: @filter, relax: @relax, min_runs: @min_runs }
}

pub data SavedConfig is Row { id: Int, name: Text, body: json.AsText<Config> }

// Runs that are under way keep the plan that they started with.
fn save_config(operator: Operator, edit tx: Tx, name: ConfigName, config: Config) {
  saved = row.required(tx.execute_one<SavedConfig>("""
    insert into {access.configs(operator)} (operator_id, name, body)
    values ({operator.id}, {name}, {json.AsText(config)})
    on conflict (operator_id, name) do update set body = excluded.body
    returning *
    """))

  // A bad condition is refused now, which undoes the write, and not while a device is booting.
  history.check_conditions(access.runs_of(saved.id), config.filter)
}

fn show_config(operator: Operator, name: ConfigName) -> Config {
  found = db.one<SavedConfig>("select * from {access.configs(operator)} where name = {name}")
  error.found(found).body.value
}

data Listed is Json, Row { name: Text }

fn list_configs(operator: Operator, paging: owned.Wanted<100>) -> Page<Listed> {
  db.page<Listed>(access.configs(operator), "name", paging.page())
}

data ListedRun is Json, Row {
  id: Int,
  facts: Facts,
  started_at: Moment,
  stage_names: List<Text>,
  durations_ms: List<Int>,
  is_finished: Bool,
}

// Lists every run that has booted by this config, newest first.
fn list_runs(
  operator: Operator,
  edit tx: Tx,
  name: ConfigName,
  paging: owned.Wanted<100>,
) -> Page<ListedRun> {
  id = error.found(tx.one<Int>("select id from {access.configs(operator)} where name = {name}"))
  tx.page<ListedRun>(access.runs_of(id), "id desc", paging.page())
}
