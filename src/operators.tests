import keys
import server/scenarios { anonymous, as_user }
import ./scenes { new_operator, fake_keys, logged_in, login_of, with_server }

with scenarios
with Keys, keys.KeyChecks = fake_keys()

test "only the admin adds operators" {
  with_server(() => {
    ann = new_operator("ann")
    expect anonymous().post("/operators", login_of("bo")).status() == 401
    expect ann.post("/operators", login_of("bo")).status() == 403
    expect anonymous().post("/login", login_of("bo")).status() == 401
    expect logged_in("admin").post("/operators", login_of("ann")).status() == 409
  })
}

test "a new password or a logout ends a session" {
  with_server(() => {
    ann = new_operator("ann")
    changed =
      ann.post("/password", `{"password":"the password of ann","new_password":"only ann knows"}`)
    expect ann.get("/devices").status() == 401
    expect anonymous().post("/login", login_of("ann")).status() == 401

    again = as_user("ann").with_login(changed)
    expect again.post("/logout", "").status() == 204
    expect again.get("/devices").status() == 401
  })
}
