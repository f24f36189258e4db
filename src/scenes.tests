// Helpers for tests that run the real server on a simulated network, disk and clock. Its clock
// starts on 2027-03-01.
import json
import server/scenarios { Reply, TestClient, anonymous, as_user }
import ./main

pub fn with_server(scene: fn()) {
  scenarios.run(main.main, settings: ["ADMIN_NAME=root", "ADMIN_PASSWORD=root password"], scene)
}

pub fn try_login(name: Str, password: Str) -> Reply {
  anonymous().post("/login", json.object().put("name", name).put("password", password).finish())
}

pub fn log_in(name: Str) -> TestClient {
  as_user(name).with_login(try_login(name, "{name} password"))
}

pub fn admin() -> TestClient { log_in("root") }

// Adds a person, and returns their id.
pub fn add_person(name: Str, duties: List<Text>) -> Text {
  body = json.object().put("name", name).put("password", "{name} password").put("duties", duties)
  admin().post("/people", body.finish()).text_at("id")
}

pub fn hire(name: Str, duties: List<Text>) -> TestClient {
  _ = add_person(name, duties)
  log_in(name)
}

pub data Office { engineer: TestClient, clerk: TestClient, manager: TestClient }

pub fn define(client: TestClient, path: Str, body: Str) {
  reply = client.put(path, body)
  expect (reply.status(), reply.body) == (204, "")
}

pub const from_new_year = `{"north":{"from":"2027-01-01"},"south":{"from":"2027-01-01"}}`

// A flow or a stock, in tonnes.
pub fn quantity(kind: Str, places: Int, collected: Str = from_new_year) -> Text {
  "\{\"kind\":\"{kind}\",\"unit\":\"t\",\"places\":{places},\"collected\":{collected}\}"
}

// A mine with a north pit on two shifts a day, a south pit on one and a mill on three. Its
// measures are all collected at the two pits.
pub fn define_mine(engineer: TestClient) {
  define(engineer, "/sites/north", `{"kind":"pit","roster":[{"from":"2027-01-01","shifts":2}]}`)
  define(engineer, "/sites/south", `{"kind":"pit","roster":[{"from":"2027-01-01","shifts":1}]}`)
  define(engineer, "/sites/mill", `{"kind":"plant","roster":[{"from":"2027-01-01","shifts":3}]}`)
  define(engineer, "/measures/rock", quantity("flow", 0))
  define(engineer, "/measures/copper", quantity("flow", 3))
  define(engineer, "/measures/pile", quantity("stock", 0))
  define(
    engineer,
    "/measures/grade",
    `{"kind":"ratio","unit":"%","places":2,"numerator":"copper","weight":"rock","scale":100}`,
  )
  define(
    engineer,
    "/measures/assay",
    `{"kind":"weighted","unit":"%","places":2,"weight":"rock","max":100}`,
  )
}

pub fn open_mine() -> Office {
  engineer = hire("eve", ["engineer"])
  define_mine(engineer)
  Office { engineer, clerk: hire("cal", ["clerk"]), manager: hire("meg", ["manager"]) }
}

// `shift` is a day and a number, as in "2027-01-01/2".
pub fn record(office: Office, site: Str, shift: Str, values: Str) {
  reply = office.clerk.patch("/sites/{site}/shifts/{shift}", "\{\"values\":{values}\}")
  expect (reply.status(), reply.body) == (204, "")
}
