import keys
import server/scenarios
import ./scenes { fake_keys, logged_in, new_operator, with_server }

with scenarios
with Keys, keys.KeyChecks = fake_keys()

const one_stage: Str = `{"stages":[{"name":"app","weight":1}]}`

test "a config is saved, replaced and listed, for its operator alone" {
  with_server(() => {
    (ann, bo) = (new_operator("ann"), new_operator("bo"))
    expect ann.put("/configs/kiosk", one_stage).status() == 204
    expect bo.get("/configs/kiosk").status() == 404
    expect bo.put("/configs/kiosk", one_stage).status() == 204

    expect ann.put("/configs/kiosk", `{"stages":[{"name":"shell","weight":5}]}`).status() == 204
    expect ann.get("/configs/kiosk").json_at("stages") == `[{"name":"shell","weight":5}]`
    expect bo.get("/configs/kiosk").json_at("stages") == `[{"name":"app","weight":1}]`
    expect ann.get("/configs").json_at("items") == `[{"name":"kiosk"}]`
  })
}

test "a config needs stages with different names and positive weights" {
  with_server(() => {
    admin = logged_in("admin")
    for stages in [
      `[]`,
      `[{"name":"app","weight":1},{"name":"app","weight":2}]`,
      `[{"name":"app","weight":0}]`,
      `[{"name":"app","weight":1000001}]`,
      `[{"name":"","weight":1}]`,
      `[{"name":"a\u0000","weight":1}]`,
    ] {
      expect admin.put("/configs/kiosk", "\{\"stages\":{stages}\}").status() == 400
    }

    expect admin.get("/configs/kiosk").status() == 404
  })
}

fn with_live(value: Str) -> Text {
  `{"stages":[{"name":"app","weight":1}],"live":` + "{value}\}"
}

test "a config is live only if it says true, and any other value than false is refused" {
  with_server(() => {
    admin = logged_in("admin")
    expect admin.put("/configs/kiosk", one_stage).status() == 204
    expect admin.get("/configs/kiosk").json_at("live") == "false"

    for value in ["false", "true"] {
      expect admin.put("/configs/kiosk", with_live(value)).status() == 204
      for wrong in [`"yes"`, `"true"`, `""`, "1", "0", "null", "[]"] {
        expect admin.put("/configs/kiosk", with_live(wrong)).status() == 400
      }

      expect admin.get("/configs/kiosk").json_at("live") == value
    }
  })
}
