import keys
import tasks
import server/scenarios { anonymous, wait }
import ./scenes {
  fake_keys, logged_in, new_device, new_operator, post_device, with_new_key, with_server,
}

with scenarios
with Keys, keys.KeyChecks = fake_keys()

test "an operator logs in and adds a device, whose name is then taken" {
  with_server(() => {
    expect post_device(anonymous(), "lobby").status() == 401
    expect anonymous().post("/login", `{"name":"admin","password":"a guess"}`).status() == 401

    admin = logged_in("admin")
    expect post_device(admin, "lobby").text_at("name") == "lobby"
    expect post_device(admin, "lobby").text_at("code") == "name_taken"
    expect post_device(admin, "").status() == 400
  })
}

test "each operator has devices of their own" {
  with_server(() => {
    (ann, bo) = (new_operator("ann"), new_operator("bo"))
    _ = post_device(ann, "lobby")
    expect bo.get("/devices").int_at("items.size") == 0
    expect post_device(bo, "lobby").status() == 201
    expect ann.get("/devices").int_at("items.size") == 1
  })
}

test "a device's key works until it's replaced or revoked" {
  with_server(() => {
    admin = logged_in("admin")
    id = post_device(admin, "lobby").int_at("id")
    first = with_new_key(admin, id)
    expect first.get("/device").int_at("id") == id

    second = with_new_key(admin, id)
    expect first.get("/device").status() == 401 and second.get("/device").status() == 200
    expect admin.delete("/devices/{id}/key").status() == 204
    expect second.get("/device").status() == 401
  })
}

test "a device isn't an operator, and an operator isn't a device" {
  with_server(() => {
    admin = logged_in("admin")
    device = new_device(admin, "lobby")
    expect device.get("/devices").status() == 401
    expect device.post("/devices/1/key", `{}`).status() == 401
    expect admin.get("/device").status() == 401
  })
}

test "nobody can make or revoke the key of another operator's device" {
  with_server(() => {
    (device, bo) = (new_device(new_operator("ann"), "lobby"), new_operator("bo"))
    expect bo.post("/devices/1/key", `{}`).status() == 404
    expect bo.delete("/devices/1/key").status() == 404
    expect device.get("/device").int_at("id") == 1
  })
}

test "a session that's over ten minutes old needs the password to make a key" {
  with_server(() => {
    admin = logged_in("admin")
    id = post_device(admin, "lobby").int_at("id")
    wait(11m)
    expect admin.post("/devices/{id}/key", `{}`).status() == 403
    expect admin.post("/devices/{id}/key", `{"password":"a guess"}`).status() == 403
    expect admin.post("/devices/{id}/key", `{"password":"the password of admin"}`).status() == 201
  })
}

test "when a key is replaced twice at once, only one of the new keys works" {
  with_server(() => {
    admin = logged_in("admin")
    id = post_device(admin, "lobby").int_at("id")
    clients = tasks.map_index(2, _ => with_new_key(admin, id))
    expect clients.map(client => client.get("/device").status()).sorted() == [200, 401]
  })
}
