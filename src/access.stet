// Who is calling, and which rows they may reach. A statement takes each table from one of these
// functions, so a handler can't forget whose rows it may use.

import sql
import server/auth
import server/http { SignedIn }
import server/members_sql
import server/row_ids
import server/tables
import ./database

// ## Callers

// Someone who has logged in with a password. Each has a fleet of their own.
pub type Operator = SignedIn<Text>

// The admin is an operator who may also add operators.
pub const admin_role = 1

pub fn sign_in(request: http.SignInRequest) -> auth.SignIn<Text> {
  members_sql.identify_caller(request, database.accounts)
}

// ## Tables

pub type Devices {}

Devices is tables.Shared {
  name = "device"
  fixed = ["operator_id"]
}

pub Devices is row_ids.Table {
  Key = Int
  fn column() -> row_ids.Column { Devices.whole().ids_in("id") }
}

pub fn devices(operator: Operator) -> sql.Writable<Devices, sql.Everyone> {
  Devices.rows().restrict_to("operator_id = {operator.id}")
}
