// Plans a run from the past runs that back it, and saves that with the filter that found them.
import error
import json { Json }
import server/db { Tx }
import server/row
import server/row_ids { Id }
import ./access { Device, Runs }
import ./configs { Config, ConfigName, SavedConfig }
import ./history { Facts, Label }
import ./plan { Plan, StageName }
import ./turns { Turn }
import ./widening { Condition }

pub data NewRun is Json { config: ConfigName, firmware: Label, cold_boot: Bool, storage: Label }

// The filter that found a run's past runs, and the conditions that were removed to get it.
pub data Basis { filter: List<Condition>, relaxed: List<Condition>, has_enough_runs: Bool }
pub Basis is Json { is_saved = true }

pub fn plan_run(turn: Turn, device: Device, new: NewRun) -> PlannedRun {
  // A boot is only refused if its config can't be found, or a search fails.
  claim if fails { find_config failed _ or history.latest_matching failed _ }

  // The run is this device's, with the facts that it sent, under its own fleet's config.
  claim if succeeds {
    result.facts.device_id == device.id
      and result.facts.firmware == new.firmware
      and result.facts.cold_boot == new.cold_boot
      and result.facts.storage == new.storage
  }

  claim if succeeds {
    last find_config(asker, name) returned saved
      and asker.id == device.id
      and name == new.config
      and result.config_id == saved.id
      and result.has_stages_of(saved.body.value)
      and result.plan.is_live == saved.body.value.live
      and result.plan.speed_excludes_skips
  }

  // Its stated filter, its count and its typical durations are those of the last search, which was
  // among runs of the same config and stages, by its own facts.
  claim if succeeds {
    last history.latest_matching(_, config_id, stage_names, conditions, facts, _) returned found
      and config_id == result.config_id
      and stage_names == result.stage_names
      and facts == result.facts
      and conditions == result.basis.filter
      and found.size == result.plan.past_runs
      and every at, stage in result.plan.stages { plan.is_typical(stage.typical_ms, found, at) }
  }

  // It says what that filter lacks of the config's, and whether the runs were enough.
  claim if succeeds {
    last find_config(_, _) returned saved and result.is_widened_by(saved.body.value)
  }

  // No condition is removed while enough runs match, and there is a search for each that goes.
  claim before history.latest_matching(_, _, _, _, _, _) {
    last find_config(_, _) returned saved
      and every history.latest_matching(_, _, _, _, _, _) returned found {
        found.size < saved.body.value.min_runs
      }
  }

  // Each device's share is set by the same `min_runs` that decides whether to widen.
  claim before history.latest_matching(_, _, _, _, _, min_runs) {
    last find_config(_, _) returned saved and min_runs == saved.body.value.min_runs
  }

  claim if succeeds {
    history.latest_matching.calls.size == result.basis.relaxed.size + 1
  }

  saved = find_config(device, new.config)
  config = saved.body.value
  facts = Facts {
    firmware: new.firmware,
    cold_boot: new.cold_boot,
    storage: new.storage,
    device_id: device.id,
  }

  stage_names = config.stages.map(stage => stage.name)
  found = widening.widen(config.policy(), conditions => {
    history.latest_matching(turn, saved.id, stage_names, conditions, facts, config.min_runs)
  })

  PlannedRun {
    config_id: saved.id,
    facts,
    stage_names,
    plan: Plan(config.stages, found.runs, config.live),
    basis: Basis {
      filter: found.filter,
      relaxed: found.relaxed,
      has_enough_runs: found.runs.size >= config.min_runs,
    },
  }
}

fn find_config(device: Device, name: ConfigName) -> SavedConfig {
  db.one<SavedConfig>("select * from {access.configs_for(device)} where name = {name}")
    else fail error.new(404, "This fleet has no config of that name.", code: "unknown_config")
}

// Its fields are private, so other modules can only get one from `plan_run`.
pub type PlannedRun {
  config_id: Int,
  facts: Facts,
  stage_names: List<StageName>,
  plan: Plan,
  basis: Basis,
}

// The plan says when the run is at 100%, and the names say when it has finished, so they have to
// agree.
spec fn PlannedRun.has_stages_of(self, config: Config) -> Bool {
  @plan.stages.size == config.stages.size
    and @stage_names.size == config.stages.size
    and every at, stage in config.stages {
      @stage_names[at] == stage.name
        and @plan.stages[at].name == stage.name
        and @plan.stages[at].weight == stage.weight
    }
}

spec fn PlannedRun.is_widened_by(self, config: Config) -> Bool {
  relaxed = @basis.relaxed
  relaxed.size <= config.relax.size
    and relaxed == config.relax[..relaxed.size]
    and @basis.filter == config.filter.filter(condition => not relaxed.has(condition))
    and @basis.has_enough_runs == (@plan.past_runs >= config.min_runs)
    and (@basis.has_enough_runs or relaxed == config.relax)
}

pub fn insert_run(edit tx: Tx, device: Device, run: PlannedRun, now: Moment) -> Id<Runs> {
  require run.facts.device_id == device.id

  facts = run.facts
  row.required(tx.execute_one<Id<Runs>>("""
    insert into {access.own_runs(device)}
      (device_id, config_id, firmware, cold_boot, storage, stage_names, plan, basis, stage_began_at)
    values (
      {facts.device_id}, {run.config_id}, {facts.firmware}, {facts.cold_boot}, {facts.storage},
      {run.stage_names}::text[], {json.AsText(run.plan)}, {json.AsText(run.basis)}, {now})
    returning id
    """))
}
