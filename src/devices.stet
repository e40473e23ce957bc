// An operator's kiosks and set-top units.
import error
import json { Json }
import sql { Row }
import server/account { Password }
import server/api_keys_sql
import server/auth
import server/db { Page, Tx }
import server/http { Created, Request, Response, SignedIn }
import server/idempotency_sql
import server/members
import server/owned
import server/row_ids { Id }
import server/verbs { Verbs }
import ./access { Device, Devices, Operator }
import ./database { accounts }

pub fn add_routes(edit router: http.Router<Text>) {
  router.change("POST /devices", add_device)
  router.read("GET /devices", list_devices)
  router.with(members.slow, group => group.write("POST /devices/:id/key", replace_key))
  router.change("DELETE /devices/:id/key", revoke_key)
  router.with(access.for_devices, group => group.read("GET /device", identify_device))
}

type DeviceName = Text where 1 <= it.char_count() <= 100

data NewDevice is Json { name: DeviceName }
data DeviceView is Json, Row { id: Id<Devices>, name: Text }

fn add_device(operator: Operator, edit tx: Tx, new: NewDevice) -> Created<DeviceView> {
  added = tx.execute_one<DeviceView>("""
    insert into {access.devices(operator)} (operator_id, name) values ({operator.id}, {new.name})
    on conflict (operator_id, name) do nothing returning *
    """)
  Created(added else fail error.conflict("You have a device of that name.", code: "name_taken"))
}

fn list_devices(operator: Operator, paging: owned.Wanted<100>) -> Page<DeviceView> {
  db.page<DeviceView>(access.devices(operator), "id", paging.page())
}

// A key outlasts the session that made it, so a stolen session mustn't be enough to get one. An
// operator has to send their password, unless they logged in less than this long ago.
const password_grace = 10m

data KeyRequest is Json { password: Password? }

// The key is only ever shown in this reply. The device's last one stops working.
fn replace_key(operator: Operator, request: Request, id: Int, sent: KeyRequest) -> Response {
  members.confirm_caller(request, operator, sent.password, accounts, password_grace)
  idempotency_sql.write(request, operator, tx => {
    revoke_key(operator, edit tx, id)
    token = auth.new_prefixed_token("device_")
    options = api_keys_sql.Options { sessions: accounts.sessions() }
    rights = api_keys_sql.device_key_rights("{id}")
    _ = api_keys_sql.add(edit tx, operator, "device {id}", token, options, rights)
    http.json_with_token(201, "key", token)
  })
}

// Locking the device makes changes to its key take turns. Its runs are kept. Another operator's
// device gets 404.
fn revoke_key(operator: Operator, edit tx: Tx, id: Int) {
  _ = error.found(tx.find_for_update<DeviceView>(access.devices(operator), id))
  api_keys_sql.revoke_device_keys(edit tx, "{id}")
}

data Identity is Json { id: Int }

// Lets a unit check its key.
fn identify_device(caller: SignedIn<Text>) -> Identity {
  Identity { id: access.device_of(caller).id }
}
