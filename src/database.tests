// What the database refuses, whichever code asks. No route should send any of these statements.
import error
import json
import keys
import sql
import server/db { Db }
import server/scenarios
import server/test_db
import ./scenes {
  Boot, begin_run, complete_run, fake_keys, kiosk, new_device, new_fleet, post_report, with_server,
}

with scenarios
with Keys, keys.KeyChecks = fake_keys()

// Ann has devices 1 and 2 and configs 1 and 2, and Bo has device 3 and config 3. Run 1 has
// finished, and run 2 has reported its first stage.
fn with_two_fleets(scene: fn()) {
  with_server(() => {
    (ann, device) = new_fleet("ann")
    _ = new_device(ann, "neighbor")
    _ = ann.put("/configs/other", json.encode(kiosk))
    _ = new_fleet("bo")
    complete_run(device, [5, 6, 7])
    _ = post_report(device, begin_run(device), "kernel", 5)
    scene()
  })
}

fn send(statement: sql.Statement) -> Int {
  with db.Pool = db.new_pool(), Db = test_db.of_scene() { db.execute(statement) }
}

// A statement with a slip in it would fail too, so this looks for the rule's name in the error.
fn is_refused_by(rule: Str, statement: sql.Statement, status: Int = 500) -> Bool {
  _ = send(statement) catch e { return e.status == status and "{e.detail()}".contains(rule) }
  false
}

test "the database refuses to delete a run, or to change its plan or what it has reported" {
  with_two_fleets(() => {
    expect is_refused_by("run_is_kept", "delete from run")
    expect send("truncate run") fails error.Error { status: 500, .. }

    rule = "run_only_gains_stages"
    expect is_refused_by(rule, "update run set durations_ms = array[5, 6] where id = 1")
    expect is_refused_by(rule, "update run set durations_ms = array[5, 9, 7] where id = 1")
    expect is_refused_by(rule, "update run set plan = '[]'")
    expect is_refused_by(rule, "update run set basis = '[]'")
    expect send("update run set durations_ms = array[5, 6, 7]") == 2
  })
}

test "the database refuses to change whose run it is, or which boots it backs" {
  with_two_fleets(() => {
    rule = "run_keeps_its_facts"
    expect is_refused_by(rule, "update run set firmware = '2.0'")
    expect is_refused_by(rule, "update run set cold_boot = false")
    expect is_refused_by(rule, "update run set storage = 'sd'")
    expect is_refused_by(rule, "update run set stage_names = array['app', 'network', 'kernel']")
    expect is_refused_by(rule, "update run set stage_names = array['kernel'] where id = 2")
    expect is_refused_by(rule, "update run set id = 3 where id = 1")
    expect is_refused_by(rule, "update run set device_id = 2")
    expect is_refused_by(rule, "update run set config_id = 2")
    expect is_refused_by(rule, "update run set started_at = started_at - interval '1 day'")
  })
}

test "the database only takes back what a bar has shown when the next stage is reported" {
  with_two_fleets(() => {
    expect send("update run set shown_ms = 500 where id = 2") == 1
    expect is_refused_by("run_keeps_what_was_shown", "update run set shown_ms = 499 where id = 2")
    expect send("update run set shown_ms = 0, durations_ms = array[5, 6] where id = 2") == 1
  })
}

test "the database only takes back an attempt when the next stage is reported" {
  with_two_fleets(() => {
    expect send("update run set attempt = 3 where id = 2") == 1
    expect is_refused_by("run_keeps_its_attempt", "update run set attempt = 2 where id = 2")
    expect send("update run set attempt = 1, durations_ms = array[5, 6] where id = 2") == 1
  })
}

fn does_not_fit(statement: sql.Statement) -> Bool {
  is_refused_by("run_durations_fit", statement, status: 400)
}

test "the database only takes a duration that fits the run's next stage" {
  with_two_fleets(() => {
    expect does_not_fit("update run set durations_ms = array[5, 6, 7, 8] where id = 1")
    expect does_not_fit("update run set durations_ms[0] = 4 where id = 2")
    expect does_not_fit("update run set durations_ms[3] = 7 where id = 2")
    expect does_not_fit("update run set durations_ms[2] = -1 where id = 2")
    expect does_not_fit("update run set durations_ms[2] = 86400001 where id = 2")
    expect send("update run set durations_ms = array[5, 0, 86400000] where id = 2") == 1
  })
}

test "the database refuses to move a device or a config to another fleet, or to rename a config" {
  with_two_fleets(() => {
    expect is_refused_by(
      "device_stays_in_its_fleet",
      "update device set operator_id = (select operator_id from device where id = 3) where id = 1",
    )
    expect is_refused_by(
      "config_stays_in_its_fleet",
      "update config set operator_id = (select operator_id from config where id = 3) where id = 2",
    )
    expect is_refused_by("config_stays_in_its_fleet", "update config set name = 'x' where id = 1")
  })
}

fn copy_of_run(device_id: Int, config_id: Int) -> sql.Statement {
  """
    insert into run (device_id, config_id, firmware, cold_boot, storage, stage_names, plan, basis,
      durations_ms, stage_began_at)
    select {device_id}, {config_id}, firmware, cold_boot, storage, stage_names, plan, basis,
      durations_ms, stage_began_at
    from run where id = 1
    """
}

test "the database only takes a run whose device and config are in the same fleet" {
  with_two_fleets(() => {
    for device_id in 1..=3 {
      for config_id in 1..=3 {
        if (device_id == 3) == (config_id == 3) {
          expect send(copy_of_run(device_id, config_id)) == 1
        } else {
          expect is_refused_by(
            "run_is_in_one_fleet",
            copy_of_run(device_id, config_id),
            status: 400,
          )
        }
      }
    }
  })
}

// The tests above cover each of these but stage_began_at and shown_attempt, which may change. If
// you add a column, decide whether it needs a rule too.
test "a run has no column that the rules were written without" {
  with_server(() => {
    columns = test_db.rows("""
      select column_name::text from information_schema.columns
      where table_name = 'run' and is_generated = 'NEVER' order by ordinal_position
      """)
    expect columns.filter_map(row => row[0]).join(" ")
      == "id device_id config_id firmware cold_boot storage stage_names plan basis durations_ms stage_began_at started_at shown_ms attempt shown_attempt"
  })
}
