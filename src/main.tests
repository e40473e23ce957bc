import keys { FakeKeys }
import server/db { Schema }
import server/scenarios { anonymous }
import server/test_db
import ./scenes { add_device, log_in, password_of }

with scenarios

// The test database accepts any client, so its password is empty.
with Keys, KeyChecks = FakeKeys.with_keys([("DATABASE_URL", "".bytes)])

fn with_server(scene: fn()) {
  settings = ["ADMIN_NAME=admin", "ADMIN_PASSWORD={password_of("admin")}"]
  test_db.run(main, database.Migrations.steps, settings: settings, scene)
}

test "an operator logs in and adds a device, whose name is then taken" {
  with_server(() => {
    expect add_device(anonymous(), "lobby").status() == 401
    expect anonymous().post("/login", `{"name":"admin","password":"a guess"}`).status() == 401

    admin = log_in("admin")
    expect add_device(admin, "lobby").text_at("name") == "lobby"
    expect add_device(admin, "lobby").text_at("code") == "name_taken"
    expect add_device(admin, "").status() == 400
  })
}
