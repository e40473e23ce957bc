// The tables, and how operators' accounts are kept.
import server/api_keys_sql
import server/db
import server/db_rules
import server/idempotency_sql
import server/members_sql
import server/session_sql

pub const accounts: members_sql.Accounts = members_sql.Accounts {}

pub type Migrations {}

// At startup the server runs any of these that it hasn't run before. To change a table, add a step
// at the end, and never edit one that has run.
pub Migrations is db.Schema {
  steps = [
    // Another app has another id, so neither starts on the other's database.
    db.app_id("463b0918e0e0f88b"),
    members_sql.create_table,
    session_sql.create_table,
    idempotency_sql.create_table,
    db.step(
      "create_device",
      """
        create table device (
          id bigserial primary key,
          operator_id text not null references st_member,
          name text not null,
          unique (operator_id, name),
          unique (operator_id, id))
        """,
    ),
    api_keys_sql.create_table,
    db.step(
      "create_config",
      """
        create table config (
          id bigserial primary key,
          operator_id text not null references st_member,
          name text not null,
          body jsonb not null,
          unique (operator_id, name))
        """,
    ),
    db.step(
      "create_run",
      """
        create table run (
          id bigserial primary key,
          device_id bigint not null references device,
          config_id bigint not null references config,
          firmware text not null,
          cold_boot boolean not null,
          storage text not null,
          stage_names text[] not null,
          plan jsonb not null,
          basis jsonb not null,
          durations_ms bigint[] not null default array[]::bigint[],
          is_finished boolean not null
            generated always as (cardinality(durations_ms) = cardinality(stage_names)) stored,
          stage_began_at timestamptz not null,
          started_at timestamptz not null default now());
        create index run_by_device on run (device_id, id);
        create index run_by_config on run (config_id, id)
        """,
    ),
    db_rules.on_delete("run_is_kept", "run", "false"),
    db_rules.on_update(
      "run_only_gains_stages",
      "run",
      """
        new.plan = old.plan and new.basis = old.basis
        and new.durations_ms[1:cardinality(old.durations_ms)] = old.durations_ms
        """,
    ),
    // Only a build that lacks the past_run indexes, below, needs these.
    db.step(
      "index_run_by_facts",
      """
        create index run_by_firmware on run (config_id, firmware, id) where is_finished;
        create index run_by_storage on run (config_id, storage, id) where is_finished
        """,
    ),
    // These columns decide whose run it is, and which later boots it backs.
    db_rules.on_update(
      "run_keeps_its_facts",
      "run",
      """
        new.id = old.id and new.device_id = old.device_id and new.config_id = old.config_id
        and new.firmware = old.firmware and new.cold_boot = old.cold_boot
        and new.storage = old.storage and new.stage_names = old.stage_names
        and new.started_at = old.started_at
        """,
    ).ignorable(),
    // A duration too many would make a finished run unfinished, and one before the first would move
    // the others to other stages. One that can't be read would stop every boot that it backs.
    db.step(
      "check_run_durations",
      """
        alter table run add constraint run_durations_fit check (
          cardinality(durations_ms) <= cardinality(stage_names)
          and (cardinality(durations_ms) = 0
            or (array_ndims(durations_ms) = 1 and array_lower(durations_ms, 1) = 1))
          and (0 <= all(durations_ms) and 86400000 >= all(durations_ms)) is true) not valid
        """,
    ).ignorable(),
    db.step("validate_run_durations", "alter table run validate constraint run_durations_fit")
      .ignorable(),
    // A run belongs to a fleet through its device and its config.
    db_rules.on_update("device_stays_in_its_fleet", "device", "new.operator_id = old.operator_id")
      .ignorable(),
    db_rules.on_update(
      "config_stays_in_its_fleet",
      "config",
      "new.operator_id = old.operator_id and new.name = old.name",
    ).ignorable(),
    // `history.select_by_filter` leaves Postgres to choose among the past_run indexes, for a filter
    // that asks for more than exact facts. An older build uses them for every search. The stages'
    // names are hashed, since they can be too long for an index.
    db.step(
      "index_past_run_by_stages",
      """
        create index concurrently if not exists past_run_by_stages
        on run (config_id, hash_array(stage_names), id) where is_finished
        """,
    ),
    db.step(
      "index_past_run_by_firmware",
      """
        create index concurrently if not exists past_run_by_firmware
        on run (config_id, hash_array(stage_names), firmware, id) where is_finished
        """,
    ),
    db.step(
      "index_past_run_by_cold_boot",
      """
        create index concurrently if not exists past_run_by_cold_boot
        on run (config_id, hash_array(stage_names), cold_boot, id) where is_finished
        """,
    ),
    db.step(
      "index_past_run_by_storage",
      """
        create index concurrently if not exists past_run_by_storage
        on run (config_id, hash_array(stage_names), storage, id) where is_finished
        """,
    ),
    db.step(
      "index_past_run_by_firmware_cold_boot",
      """
        create index concurrently if not exists past_run_by_firmware_cold_boot
        on run (config_id, hash_array(stage_names), firmware, cold_boot, id) where is_finished
        """,
    ),
    db.step(
      "index_past_run_by_firmware_storage",
      """
        create index concurrently if not exists past_run_by_firmware_storage
        on run (config_id, hash_array(stage_names), firmware, storage, id) where is_finished
        """,
    ),
    db.step(
      "index_past_run_by_cold_boot_storage",
      """
        create index concurrently if not exists past_run_by_cold_boot_storage
        on run (config_id, hash_array(stage_names), cold_boot, storage, id) where is_finished
        """,
    ),
    db.step(
      "index_past_run_by_firmware_cold_boot_storage",
      """
        create index concurrently if not exists past_run_by_firmware_cold_boot_storage
        on run (config_id, hash_array(stage_names), firmware, cold_boot, storage, id) where is_finished
        """,
    ),
    db.step(
      "index_past_run_by_device",
      """
        create index concurrently if not exists past_run_by_device
        on run (config_id, hash_array(stage_names), device_id, id) where is_finished
        """,
    ),
    // Postgres knows nothing about an index's expression until it next looks at the table.
    db.step("analyze_run", "analyze run").ignorable(),
    // With db_rules, all starts would have to take turns. This needs no lock, since the rules above
    // keep each device and config in its fleet.
    db.step(
      "run_is_in_one_fleet",
      """
        create function run_is_in_one_fleet() returns trigger language plpgsql as $$
        begin
          if exists (
            select from added
            join device on device.id = added.device_id
            join config on config.id = added.config_id
            where device.operator_id != config.operator_id
          ) then
            raise 'the device and the config have different operators'
              using errcode = 'check_violation', constraint = 'run_is_in_one_fleet';
          end if;
          return null;
        end $$;
        create trigger run_is_in_one_fleet after insert on run referencing new table as added
          for each statement execute function run_is_in_one_fleet()
        """,
    ).ignorable(),
    // This isn't ignorable, since an older build would take a live bar back to its last report.
    db.step("add_run_shown_ms", "alter table run add column shown_ms bigint not null default 0"),
    db_rules.on_update(
      "run_keeps_what_was_shown",
      "run",
      "new.shown_ms >= old.shown_ms or new.durations_ms != old.durations_ms",
    ).ignorable(),
    // Nor is this, since an older build would carry one stage's attempt into the next.
    db.step("add_run_attempt", "alter table run add column attempt integer not null default 1"),
    db_rules.on_update(
      "run_keeps_its_attempt",
      "run",
      "new.attempt >= old.attempt or new.durations_ms != old.durations_ms",
    ).ignorable(),
    db.step(
      "add_run_shown_attempt",
      "alter table run add column shown_attempt integer not null default 1",
    ),
    // This only stops a deploy from going back, since an older build doesn't read a plan's
    // `ignores_skips`, and would move a live bar by another rule.
    db.step("plans_ignore_skips", "select 1 as plans_ignore_skips"),
    // `history.select_by_facts` wants the latest runs that have some exact facts, and any of those
    // may be relaxed. An index only gives them in order if it has just those facts, so there's a
    // run_key index for each choice, with a null for each fact that isn't asked for.
    db.step(
      "create_search_key",
      """
        create function search_key(config_id bigint, stage_names text[],
          firmware text, cold_boot boolean, storage text, device_id bigint)
        returns bigint language sql immutable parallel safe
        return hash_array_extended(
          stage_names || array[firmware, cold_boot::text, storage, device_id::text], config_id)
        """,
    ).ignorable(),
    db.step(
      "index_run_key_of_stages",
      """
        create index concurrently if not exists run_key_of_stages on run
        (search_key(config_id, stage_names, null, null, null, null), (id + 0)) where is_finished
        """,
    ),
    db.step(
      "index_run_key_of_firmware",
      """
        create index concurrently if not exists run_key_of_firmware on run
        (search_key(config_id, stage_names, firmware, null, null, null), (id + 0)) where is_finished
        """,
    ),
    db.step(
      "index_run_key_of_cold_boot",
      """
        create index concurrently if not exists run_key_of_cold_boot on run
        (search_key(config_id, stage_names, null, cold_boot, null, null), (id + 0)) where is_finished
        """,
    ),
    db.step(
      "index_run_key_of_storage",
      """
        create index concurrently if not exists run_key_of_storage on run
        (search_key(config_id, stage_names, null, null, storage, null), (id + 0)) where is_finished
        """,
    ),
    db.step(
      "index_run_key_of_firmware_cold_boot",
      """
        create index concurrently if not exists run_key_of_firmware_cold_boot on run
        (search_key(config_id, stage_names, firmware, cold_boot, null, null), (id + 0)) where is_finished
        """,
    ),
    db.step(
      "index_run_key_of_firmware_storage",
      """
        create index concurrently if not exists run_key_of_firmware_storage on run
        (search_key(config_id, stage_names, firmware, null, storage, null), (id + 0)) where is_finished
        """,
    ),
    db.step(
      "index_run_key_of_cold_boot_storage",
      """
        create index concurrently if not exists run_key_of_cold_boot_storage on run
        (search_key(config_id, stage_names, null, cold_boot, storage, null), (id + 0)) where is_finished
        """,
    ),
    db.step(
      "index_run_key_of_firmware_cold_boot_storage",
      """
        create index concurrently if not exists run_key_of_firmware_cold_boot_storage on run
        (search_key(config_id, stage_names, firmware, cold_boot, storage, null), (id + 0)) where is_finished
        """,
    ),
    // This serves any choice that includes the device, which has few enough runs to read them all.
    db.step(
      "index_run_key_of_device",
      """
        create index concurrently if not exists run_key_of_device on run
        (search_key(config_id, stage_names, null, null, null, device_id), (id + 0)) where is_finished
        """,
    ),
    db.step("analyze_run_keys", "analyze run").ignorable(),
  ]
}
