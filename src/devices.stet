// An operator's kiosks and set-top units.
import error
import json { Json }
import sql { Row }
import server/db { Page, Tx }
import server/http { Created }
import server/owned
import server/row_ids { Id }
import server/verbs { Verbs }
import ./access { Devices, Operator }

pub fn add_routes(edit router: http.Router<Text>) {
  router.change("POST /devices", add_device)
  router.read("GET /devices", list_devices)
}

type DeviceName = Text where 1 <= it.char_count() <= 100

data NewDevice is Json { name: DeviceName }
data DeviceView is Json, Row { id: Id<Devices>, name: Text }

fn add_device(operator: Operator, edit tx: Tx, new: NewDevice) -> Created<DeviceView> {
  added = tx.execute_one<DeviceView>("""
    insert into {access.devices(operator)} (operator_id, name) values ({operator.id}, {new.name})
    on conflict (operator_id, name) do nothing returning *
    """)
  Created(added else fail error.conflict("You have a device of that name.", code: "name_taken"))
}

fn list_devices(operator: Operator, paging: owned.Wanted<100>) -> Page<DeviceView> {
  db.page<DeviceView>(access.devices(operator), "id", paging.page())
}
