// Who is calling, and which rows they may reach. A statement takes each table from one of these
// functions, so a handler can't forget whose rows it may use.

import sql { Row }
import server/api_keys_sql
import server/auth
import server/db { Tx }
import server/http { SignedIn }
import server/members_sql
import server/row
import server/row_ids
import server/tables
import ./database

// ## Callers

// Someone who has logged in with a password. Each has a fleet of their own.
pub type Operator = SignedIn<Text>

// The admin is an operator who may also add operators.
pub const admin_role = 1

pub fn sign_in(request: http.SignInRequest) -> auth.SignIn<Text> {
  by_key = api_keys_sql.by_api_key(request.bearer(), members_sql.account_of)
  if by_key is :unknown { members_sql.identify_caller(request, database.accounts) } else { by_key }
}

// A device's key works only on the routes under these options, and an operator's session doesn't.
pub const for_devices: http.Options = http.Options { caller_kinds: ["device"] }

// A unit that has sent its own key.
pub check Device { pub readonly id: Int }

pub fn device_of(caller: SignedIn<Text>) -> Device { with_id(api_keys_sql.device_of(caller)) }

// Revoking the key waits for this transaction, so nothing is saved under a key that has been
// revoked.
pub fn lock_device(edit tx: Tx, caller: SignedIn<Text>) -> Device {
  with_id(api_keys_sql.lock_device(edit tx, caller))
}

fn with_id(id: Str) -> Device {
  Device { id: id.to_int() else panic("a key is only made for a device's id") }
}

// ## Tables

pub type Devices {}

Devices is tables.Shared {
  name = "device"
  fixed = ["operator_id"]
}

pub Devices is row_ids.Table {
  Key = Int
  fn column() -> row_ids.Column { Devices.whole().ids_in("id") }
}

pub fn devices(operator: Operator) -> sql.Writable<Devices, sql.Everyone> {
  Devices.rows().restrict_to("operator_id = {operator.id}")
}

// Returns the id of the device's operator.
pub fn fleet_of(device: Device) -> Text {
  row.required(db.one<Text>("select operator_id from {Devices.rows()} where id = {device.id}"))
}

pub type Configs {}

Configs is tables.Shared {
  name = "config"
  fixed = ["operator_id"]
}

pub fn configs(operator: Operator) -> sql.Writable<Configs, sql.Everyone> {
  Configs.rows().restrict_to("operator_id = {operator.id}")
}

// The configs of the device's operator.
pub fn configs_for(device: Device) -> sql.Rows<Configs> {
  Configs.rows()
    .where(
      "operator_id = (select device.operator_id from {Devices.rows()} where device.id = {device.id})"
    )
    .read_only()
}

pub type Runs {}

Runs is tables.Shared {
  name = "run"
  fixed = ["device_id", "config_id"]
}

pub Runs is row_ids.Table {
  Key = Int
  fn column() -> row_ids.Column { Runs.whole().ids_in("id") }
}

pub fn own_runs(device: Device) -> sql.Writable<Runs, sql.Everyone> {
  Runs.rows().restrict_to("device_id = {device.id}")
}

// The runs of every device in the fleet that booted by this config. Only `configs` and
// `configs_for` can find a config's id, so it's always one of the caller's own fleet.
pub fn runs_of(config_id: Int) -> sql.Rows<Runs> {
  Runs.rows().where("config_id = {config_id}").read_only()
}

// The same runs, for a statement that has to use one particular index. The subquery hides which
// config it is, or Postgres would expect one that's new to have no runs, and so would read them
// all.
pub fn runs_of_hidden_config(config_id: Int) -> sql.Rows<Runs> {
  Runs.rows().where("config_id = (select {config_id}::bigint)").read_only()
}
