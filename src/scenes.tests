// Helpers for tests that run the real server on a simulated network, disk and clock. Its clock
// starts on 2027-03-01.
import json
import server/scenarios { Reply, TestClient, anonymous, as_user }
import ./main

pub fn with_server(scene: fn()) {
  scenarios.run(main.main, settings: ["ADMIN_NAME=root", "ADMIN_PASSWORD=root password"], scene)
}

pub fn try_login(name: Str, password: Str) -> Reply {
  anonymous().post("/login", json.object().put("name", name).put("password", password).finish())
}

pub fn log_in(name: Str) -> TestClient {
  as_user(name).with_login(try_login(name, "{name} password"))
}

pub fn admin() -> TestClient { log_in("root") }

// Adds a person, and returns their id.
pub fn add_person(name: Str, duties: List<Text>) -> Text {
  body = json.object().put("name", name).put("password", "{name} password").put("duties", duties)
  admin().post("/people", body.finish()).text_at("id")
}

pub fn hire(name: Str, duties: List<Text>) -> TestClient {
  _ = add_person(name, duties)
  log_in(name)
}

pub data Office { engineer: TestClient, clerk: TestClient, manager: TestClient }

pub fn hire_office() -> Office {
  Office {
    engineer: hire("eve", ["engineer"]),
    clerk: hire("cal", ["clerk"]),
    manager: hire("meg", ["manager"]),
  }
}

pub fn define(client: TestClient, path: Str, body: Str) {
  reply = client.put(path, body)
  expect (reply.status(), reply.body) == (204, "")
}

// `shift` is a day and a number, as in "2027-01-01/2".
pub fn record(office: Office, site: Str, shift: Str, values: Str) {
  reply = office.clerk.patch("/sites/{site}/shifts/{shift}", "\{\"values\":{values}\}")
  expect (reply.status(), reply.body) == (204, "")
}

// The idle pit's total from 02-26 through a day such as "03-07". If it isn't complete, this is its
// status and the shifts that the report names as missing.
pub fn Office.figure(self, measure: Str, through: Str) -> Text {
  report = @manager.get("/tables/all/report?from=2026-02-26&through=2026-{through}")
  cell = "rows.0.cells.{measure}.0"
  var text = report.text_at("{cell}.status")
  if text == "complete" { return report.text_at("{cell}.value") }
  for at in 0..report.int_at("missing.size") {
    if report.text_at("missing.{at}.measure") != measure { continue }
    day = report.text_at("missing.{at}.day")
    text.add(" {day.trim_prefix("2026-")}/{report.int_at("missing.{at}.shift")}")
  }

  text
}

// The status and the error's code for a sheet that's sent to the north pit.
pub fn Office.refusal(self, shift: Str, values: Str) -> (Int, Text) {
  reply = @clerk.patch("/sites/north/shifts/{shift}", "\{\"values\":{values}\}")
  (reply.status(), if reply.status() == 204 { "" } else { reply.text_at("error") })
}

// Each measure's total over days such as "03-01". If it isn't complete, this is its status, any
// partial figure, and the shifts that the report names as missing.
pub fn Office.totals(self, names: List<Text>, from: Str, through: Str) -> Text {
  define(@manager, "/tables/some", json.object().put("measures", names).finish())
  report = @manager.get("/tables/some/report?from=2026-{from}&through=2026-{through}")
  expect @manager.delete("/tables/some").status() == 204
  names.map(name => total_in(report, name)).join(", ")
}

fn total_in(report: Reply, name: Str) -> Text {
  cell = "rows.0.cells.{name}.0"
  var text = report.text_at("{cell}.status")
  if text == "complete" { return report.text_at("{cell}.value") }
  if report.json_at("{cell}.partial") != "null" { text.add(" {report.text_at("{cell}.partial")}") }
  for at in 0..report.int_at("missing.size") {
    if report.text_at("missing.{at}.measure") != name { continue }
    day = report.text_at("missing.{at}.day")
    text.add(" at {day.trim_prefix("2026-")}/{report.int_at("missing.{at}.shift")}")
  }

  text
}

pub fn Office.on(self, day: Str, names: List<Text>) -> Text { @totals(names, day, day) }
pub fn Office.sheet(self, shift: Str) -> Reply { @clerk.get("/sites/mill/shifts/2026-{shift}") }
pub fn Office.enter(self, shift: Str, values: Str) { record(self, "mill", "2026-{shift}", values) }

// The status, the error's code and the field that it names.
pub fn Office.refused(self, shift: Str, values: Str) -> Text {
  reply = @clerk.patch("/sites/mill/shifts/2026-{shift}", "\{\"values\":{values}\}")
  "{reply.status()} {reply.text_at("error")} {reply.text_at("field")}"
}

// The status, and for a 400 its code.
pub fn Office.defining(self, name: Str, body: Str) -> Text {
  reply = @engineer.put("/measures/{name}", body)
  if reply.status() == 400 { "400 {reply.text_at("error")}" } else { "{reply.status()}" }
}

// The value that a 409 says is in the way, as in "wet at mill on 2026-03-02, shift 2", if any.
pub fn in_the_way(reply: Reply) -> Text? {
  expect reply.status() == 409
  message = reply.text_at("message")
  Text((try message.cut_text(" See ").1).trim_suffix("."))
}
