// Helpers for tests that run the real server on a simulated network, disk and clock. Its clock
// starts on 2027-03-01.
import json
import server/scenarios { Reply, TestClient, anonymous, as_user }
import ./main

pub fn with_server(scene: fn()) {
  scenarios.run(main.main, settings: ["ADMIN_NAME=root", "ADMIN_PASSWORD=root password"], scene)
}

pub fn try_login(name: Str, password: Str) -> Reply {
  anonymous().post("/login", json.object().put("name", name).put("password", password).finish())
}

pub fn log_in(name: Str) -> TestClient {
  as_user(name).with_login(try_login(name, "{name} password"))
}

pub fn admin() -> TestClient { log_in("root") }

// Adds a person, and returns their id.
pub fn add_person(name: Str, duties: List<Text>) -> Text {
  body = json.object().put("name", name).put("password", "{name} password").put("duties", duties)
  admin().post("/people", body.finish()).text_at("id")
}

pub fn hire(name: Str, duties: List<Text>) -> TestClient {
  _ = add_person(name, duties)
  log_in(name)
}

pub data Office { engineer: TestClient, clerk: TestClient, manager: TestClient }

pub fn define(client: TestClient, path: Str, body: Str) {
  reply = client.put(path, body)
  expect (reply.status(), reply.body) == (204, "")
}

pub const from_new_year = `{"north":{"from":"2027-01-01"},"south":{"from":"2027-01-01"}}`

// A flow or a stock, in tonnes.
pub fn quantity(kind: Str, places: Int, collected: Str = from_new_year) -> Text {
  "\{\"kind\":\"{kind}\",\"unit\":\"t\",\"places\":{places},\"collected\":{collected}\}"
}

// A mine with a north pit on two shifts a day, a south pit on one and a mill on three. Its
// measures are all collected at the two pits.
pub fn define_mine(engineer: TestClient) {
  define(engineer, "/sites/north", `{"kind":"pit","roster":[{"from":"2027-01-01","shifts":2}]}`)
  define(engineer, "/sites/south", `{"kind":"pit","roster":[{"from":"2027-01-01","shifts":1}]}`)
  define(engineer, "/sites/mill", `{"kind":"plant","roster":[{"from":"2027-01-01","shifts":3}]}`)
  define(engineer, "/measures/rock", quantity("flow", 0))
  define(engineer, "/measures/copper", quantity("flow", 3))
  define(engineer, "/measures/pile", quantity("stock", 0))
  define(
    engineer,
    "/measures/grade",
    `{"kind":"ratio","unit":"%","places":2,"numerator":"copper","weight":"rock","scale":100}`,
  )
  define(
    engineer,
    "/measures/assay",
    `{"kind":"weighted","unit":"%","places":2,"weight":"rock","max":100}`,
  )
}

pub fn open_mine() -> Office {
  engineer = hire("eve", ["engineer"])
  define_mine(engineer)
  Office { engineer, clerk: hire("cal", ["clerk"]), manager: hire("meg", ["manager"]) }
}

// `shift` is a day and a number, as in "2027-01-01/2".
pub fn record(office: Office, site: Str, shift: Str, values: Str) {
  reply = office.clerk.patch("/sites/{site}/shifts/{shift}", "\{\"values\":{values}\}")
  expect (reply.status(), reply.body) == (204, "")
}

// A ratio in percent. `more` is any other fields, each after a comma.
pub fn percent(numerator: Str, weight: Str, more: Str = "") -> Text {
  `{"kind":"ratio","unit":"%","places":2,"scale":100,`
    + "\"numerator\":\"{numerator}\",\"weight\":\"{weight}\"{more}\}"
}

pub fn weighted(weight: Str, places: Int = 2, more: Str = "") -> Text {
  "\{\"kind\":\"weighted\",\"unit\":\"%\",\"places\":{places},\"weight\":\"{weight}\"{more}\}"
}

pub fn portion(ratio: Str, places: Int = 2, rest: Bool = false, scale: Int = 100) -> Text {
  body = json.object().put("kind", "portion").put("unit", "t").put("places", places)
  sized = body.put("by", ratio).put("scale", scale)
  if rest { sized.put("rest", true).finish() } else { sized.finish() }
}

// A pit that works two shifts on 2026-02-26, and then none until 2026-03-09. Its stock `late` is
// first collected in that shutdown. The table `all` has every measure.
pub fn open_idle_pit() -> Office {
  (engineer, manager) = (hire("eve", ["engineer"]), hire("meg", ["manager"]))
  define(engineer, "/sites/north", idle_until("2026-03-09"))
  collected = `{"north":{"from":"2026-02-26"}}`
  define(engineer, "/measures/rock", quantity("flow", 0, collected))
  define(engineer, "/measures/cu", quantity("flow", 2, collected))
  define(engineer, "/measures/pile", quantity("stock", 0, collected))
  define(engineer, "/measures/pile_cu", quantity("stock", 2, collected))
  define(engineer, "/measures/late", quantity("stock", 0, `{"north":{"from":"2026-03-01"}}`))
  define(engineer, "/measures/grade", percent("cu", "rock"))
  define(engineer, "/measures/pile_grade", percent("pile_cu", "pile"))
  measures = `{"measures":["rock","cu","pile","pile_cu","late","grade","pile_grade"]}`
  define(manager, "/tables/all", measures)
  Office { engineer, clerk: hire("cal", ["clerk"]), manager }
}

pub fn idle_until(day: Str) -> Text {
  `{"kind":"pit","roster":[{"from":"2026-02-26","shifts":2},{"from":"2026-02-27","shifts":0},`
    + "\{\"from\":\"{day}\",\"shifts\":2\}]\}"
}

// The idle pit's total from 02-26 through a day such as "03-07". If it isn't complete, this is its
// status and the shifts that the report names as missing.
pub fn Office.figure(self, measure: Str, through: Str) -> Text {
  report = @manager.get("/tables/all/report?from=2026-02-26&through=2026-{through}")
  cell = "rows.0.cells.{measure}.0"
  var text = report.text_at("{cell}.status")
  if text == "complete" { return report.text_at("{cell}.value") }
  for at in 0..report.int_at("missing.size") {
    if report.text_at("missing.{at}.measure") != measure { continue }
    day = report.text_at("missing.{at}.day")
    text.add(" {day.trim_prefix("2026-")}/{report.int_at("missing.{at}.shift")}")
  }

  text
}

// The status and the error's code for a sheet that's sent to the north pit.
pub fn Office.refusal(self, shift: Str, values: Str) -> (Int, Text) {
  reply = @clerk.patch("/sites/north/shifts/{shift}", "\{\"values\":{values}\}")
  (reply.status(), if reply.status() == 204 { "" } else { reply.text_at("error") })
}

// The rest are for a plant called `mill`, in 2026.
pub const from_march = `{"mill":{"from":"2026-03-01"}}`

// Each measure's total over days such as "03-01". If it isn't complete, this is its status, any
// partial figure, and the shifts that the report names as missing.
pub fn Office.totals(self, names: List<Text>, from: Str, through: Str) -> Text {
  define(@manager, "/tables/some", json.object().put("measures", names).finish())
  report = @manager.get("/tables/some/report?from=2026-{from}&through=2026-{through}")
  expect @manager.delete("/tables/some").status() == 204
  names.map(name => total_in(report, name)).join(", ")
}

fn total_in(report: Reply, name: Str) -> Text {
  cell = "rows.0.cells.{name}.0"
  var text = report.text_at("{cell}.status")
  if text == "complete" { return report.text_at("{cell}.value") }
  if report.json_at("{cell}.partial") != "null" { text.add(" {report.text_at("{cell}.partial")}") }
  for at in 0..report.int_at("missing.size") {
    if report.text_at("missing.{at}.measure") != name { continue }
    day = report.text_at("missing.{at}.day")
    text.add(" at {day.trim_prefix("2026-")}/{report.int_at("missing.{at}.shift")}")
  }

  text
}

pub fn Office.on(self, day: Str, names: List<Text>) -> Text { @totals(names, day, day) }
pub fn Office.sheet(self, shift: Str) -> Reply { @clerk.get("/sites/mill/shifts/2026-{shift}") }
pub fn Office.enter(self, shift: Str, values: Str) { record(self, "mill", "2026-{shift}", values) }

// The status, the error's code and the field that it names.
pub fn Office.refused(self, shift: Str, values: Str) -> Text {
  reply = @clerk.patch("/sites/mill/shifts/2026-{shift}", "\{\"values\":{values}\}")
  "{reply.status()} {reply.text_at("error")} {reply.text_at("field")}"
}

// The status, and for a 400 its code.
pub fn Office.defining(self, name: Str, body: Str) -> Text {
  reply = @engineer.put("/measures/{name}", body)
  if reply.status() == 400 { "400 {reply.text_at("error")}" } else { "{reply.status()}" }
}

pub const mill_and_pit = `{"mill":{"from":"2026-03-01"},"north":{"from":"2026-03-01"}}`

// The mill has two shifts, and the pit `north` has one. The table `t` has just the flow `wet`,
// which has 1 place, and was 100 at both of the mill's shifts on 03-01.
pub fn open_mill_and_pit(collected: Str = mill_and_pit) -> Office {
  (engineer, manager) = (hire("eve", ["engineer"]), hire("meg", ["manager"]))
  define(engineer, "/sites/mill", `{"kind":"plant","roster":[{"from":"2026-03-01","shifts":2}]}`)
  define(engineer, "/sites/north", `{"kind":"pit","roster":[{"from":"2026-03-01","shifts":1}]}`)
  define(engineer, "/measures/wet", quantity("flow", 1, collected))
  define(manager, "/tables/t", `{"measures":["wet"]}`)
  office = Office { engineer, clerk: hire("cal", ["clerk"]), manager }
  for shift in 1..=2 { office.enter("03-01/{shift}", `{"wet":100}`) }
  office
}

// The value that a 409 says is in the way, as in "wet at mill on 2026-03-02, shift 2", if any.
pub fn in_the_way(reply: Reply) -> Text? {
  expect reply.status() == 409
  message = reply.text_at("message")
  Text((try message.cut_text(" See ").1).trim_suffix("."))
}
