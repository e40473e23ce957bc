import keys
import server/scenarios { anonymous }
import ./scenes { post_device, new_operator, fake_keys, logged_in, with_server }

with scenarios
with Keys, keys.KeyChecks = fake_keys()

test "an operator logs in and adds a device, whose name is then taken" {
  with_server(() => {
    expect post_device(anonymous(), "lobby").status() == 401
    expect anonymous().post("/login", `{"name":"admin","password":"a guess"}`).status() == 401

    admin = logged_in("admin")
    expect post_device(admin, "lobby").text_at("name") == "lobby"
    expect post_device(admin, "lobby").text_at("code") == "name_taken"
    expect post_device(admin, "").status() == 400
  })
}

test "each operator has devices of their own" {
  with_server(() => {
    (ann, bo) = (new_operator("ann"), new_operator("bo"))
    _ = post_device(ann, "lobby")
    expect bo.get("/devices").int_at("items.size") == 0
    expect post_device(bo, "lobby").status() == 201
    expect ann.get("/devices").int_at("items.size") == 1
  })
}
