// These tests run the real server on a simulated network, disk and clock, which starts on Monday
// 2027-03-01 just after 09:00 UTC.
import json
import server/scenarios { Reply, TestClient, anonymous, as_user, kill, start }

fn with_server(scenario: fn()) {
  scenarios.run(main, settings: ["ADMIN_NAME=admin", "ADMIN_PASSWORD=admin password"], scenario)
}

fn try_log_in(name: Str, password: Str) -> Reply {
  anonymous().post("/login", json.object().put("name", name).put("password", password).finish())
}

fn log_in(name: Str) -> TestClient {
  as_user(name).with_login(try_log_in(name, "{name} password"))
}

fn member_json(name: Str, duty: Str) -> Text {
  json.object().put("name", name).put("password", "{name} password").put("duty", duty).finish()
}

fn hire(name: Str, duty: Str) -> TestClient {
  expect log_in("admin").post("/members", member_json(name, duty)).status() == 201
  log_in(name)
}

test "only an admin adds members, and they outlast a crash" with scenarios {
  with_server(() => {
    ann = hire("ann", "author")
    expect ann.post("/members", member_json("bo", "reviewer")).status() == 403
    expect anonymous().post("/members", member_json("bo", "reviewer")).status() == 401
    expect log_in("admin").post("/members", member_json("ann", "reviewer")).status() == 409

    kill()
    start([])
    expect try_log_in("ann", "ann password").status() == 200
  })
}

test "a member replaces the password that the admin chose" with scenarios {
  with_server(() => {
    change = `{"old_password":"ann password","new_password":"only ann knows"}`
    expect hire("ann", "author").post("/password", change).status() == 200
    expect try_log_in("ann", "ann password").status() == 401
    expect try_log_in("ann", "only ann knows").status() == 200
  })
}

test "a disabled member is shut out" with scenarios {
  with_server(() => {
    ann = hire("ann", "author")
    id = try_log_in("ann", "ann password").text_at("id")
    expect log_in("admin").post("/members/{id}/disable", "").status() == 204
    expect ann.post("/logout", "").status() == 401
    expect try_log_in("ann", "ann password").status() == 403
  })
}
