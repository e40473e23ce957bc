// Steps that the scenes share. A scene runs the real server beside an empty database, on a
// simulated network and clock.
import json
import server/scenarios { Reply, TestClient, anonymous, as_user }

pub fn password_of(name: Str) -> Text { "the password of {name}" }

pub fn login_of(name: Str) -> Text {
  json.object().put("name", name).put("password", password_of(name)).finish()
}

pub fn log_in(name: Str) -> TestClient {
  as_user(name).with_login(anonymous().post("/login", login_of(name)))
}

pub fn add_device(operator: TestClient, name: Str) -> Reply {
  operator.post("/devices", json.object().put("name", name).finish())
}
