// Helpers for tests that run the real server on a simulated network, disk and clock. Its clock
// starts on 2027-03-01.
import json
import server/scenarios { Reply, TestClient, anonymous, as_user }
import ./main

pub fn with_server(scene: fn()) {
  scenarios.run(main.main, settings: ["ADMIN_NAME=root", "ADMIN_PASSWORD=root password"], scene)
}

pub fn try_login(name: Str, password: Str) -> Reply {
  anonymous().post("/login", json.object().put("name", name).put("password", password).finish())
}

pub fn log_in(name: Str) -> TestClient {
  as_user(name).with_login(try_login(name, "{name} password"))
}

pub fn admin() -> TestClient { log_in("root") }

// Adds a person, and returns their id.
pub fn add_person(name: Str, duties: List<Text>) -> Text {
  body = json.object().put("name", name).put("password", "{name} password").put("duties", duties)
  admin().post("/people", body.finish()).text_at("id")
}

pub fn hire(name: Str, duties: List<Text>) -> TestClient {
  _ = add_person(name, duties)
  log_in(name)
}
