// The tables, and how operators' accounts are kept.
import server/api_keys_sql
import server/db
import server/db_rules
import server/idempotency_sql
import server/members_sql
import server/session_sql

pub const accounts: members_sql.Accounts = members_sql.Accounts {}

pub type Migrations {}

// At startup the server runs any of these that it hasn't run before. To change a table, add a step
// at the end, and never edit one that has run.
pub Migrations is db.Schema {
  steps = [
    // Another app has another id, so neither starts on the other's database.
    db.app_id("463b0918e0e0f88b"),
    members_sql.create_table,
    session_sql.create_table,
    idempotency_sql.create_table,
    db.step(
      "create_device",
      """
        create table device (
          id bigserial primary key,
          operator_id text not null references st_member,
          name text not null,
          unique (operator_id, name),
          unique (operator_id, id))
        """,
    ),
    api_keys_sql.create_table,
    db.step(
      "create_config",
      """
        create table config (
          id bigserial primary key,
          operator_id text not null references st_member,
          name text not null,
          body jsonb not null,
          unique (operator_id, name))
        """,
    ),
    db.step(
      "create_run",
      """
        create table run (
          id bigserial primary key,
          device_id bigint not null references device,
          config_id bigint not null references config,
          firmware text not null,
          cold_boot boolean not null,
          storage text not null,
          stage_names text[] not null,
          plan jsonb not null,
          basis jsonb not null,
          durations_ms bigint[] not null default array[]::bigint[],
          is_finished boolean not null
            generated always as (cardinality(durations_ms) = cardinality(stage_names)) stored,
          stage_began_at timestamptz not null,
          started_at timestamptz not null default now());
        create index run_by_device on run (device_id, id);
        create index run_by_config on run (config_id, id)
        """,
    ),
    db_rules.on_delete("run_is_kept", "run", "false"),
    db_rules.on_update(
      "run_only_gains_stages",
      "run",
      """
        new.plan = old.plan and new.basis = old.basis
        and new.durations_ms[1:cardinality(old.durations_ms)] = old.durations_ms
        """,
    ),
    // Without these, each boot of a new firmware would read all of its config's runs.
    db.step(
      "index_run_by_facts",
      """
        create index run_by_firmware on run (config_id, firmware, id) where is_finished;
        create index run_by_storage on run (config_id, storage, id) where is_finished
        """,
    ),
    // These columns decide whose run it is, and which later boots it backs.
    db_rules.on_update(
      "run_keeps_its_facts",
      "run",
      """
        new.id = old.id and new.device_id = old.device_id and new.config_id = old.config_id
        and new.firmware = old.firmware and new.cold_boot = old.cold_boot
        and new.storage = old.storage and new.stage_names = old.stage_names
        and new.started_at = old.started_at
        """,
    ).ignorable(),
    // A duration too many would make a finished run unfinished, and one before the first would move
    // the others to other stages. One that can't be read would stop every boot that it backs.
    db.step(
      "check_run_durations",
      """
        alter table run add constraint run_durations_fit check (
          cardinality(durations_ms) <= cardinality(stage_names)
          and (cardinality(durations_ms) = 0
            or (array_ndims(durations_ms) = 1 and array_lower(durations_ms, 1) = 1))
          and (0 <= all(durations_ms) and 86400000 >= all(durations_ms)) is true) not valid
        """,
    ).ignorable(),
    db.step("validate_run_durations", "alter table run validate constraint run_durations_fit")
      .ignorable(),
    // A run belongs to a fleet through its device and its config. No rule compares the two when a
    // run is added, since all starts would then have to take turns.
    db_rules.on_update("device_stays_in_its_fleet", "device", "new.operator_id = old.operator_id")
      .ignorable(),
    db_rules.on_update(
      "config_stays_in_its_fleet",
      "config",
      "new.operator_id = old.operator_id and new.name = old.name",
    ).ignorable(),
  ]
}
