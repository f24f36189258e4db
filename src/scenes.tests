// Helpers for tests that run the real server on a simulated network, disk and clock. Its clock
// starts on 2027-03-01.
import json
import server/scenarios { Reply, TestClient, anonymous, as_user }
import ./main

pub fn with_server(scene: fn()) {
  scenarios.run(main.main, settings: ["ADMIN_NAME=root", "ADMIN_PASSWORD=root password"], scene)
}

pub fn try_login(name: Str, password: Str) -> Reply {
  anonymous().post("/login", json.object().put("name", name).put("password", password).finish())
}

pub fn log_in(name: Str) -> TestClient {
  as_user(name).with_login(try_login(name, "{name} password"))
}

pub fn admin() -> TestClient { log_in("root") }

// Adds a person, and returns their id.
pub fn add_person(name: Str, duties: List<Text>) -> Text {
  body = json.object().put("name", name).put("password", "{name} password").put("duties", duties)
  admin().post("/people", body.finish()).text_at("id")
}

pub fn hire(name: Str, duties: List<Text>) -> TestClient {
  _ = add_person(name, duties)
  log_in(name)
}

pub data Office { engineer: TestClient, clerk: TestClient, manager: TestClient }

pub fn hire_office() -> Office {
  Office {
    engineer: hire("eve", ["engineer"]),
    clerk: hire("cal", ["clerk"]),
    manager: hire("meg", ["manager"]),
  }
}

pub fn define(client: TestClient, path: Str, body: Str) {
  reply = client.put(path, body)
  expect (reply.status(), reply.body) == (204, "")
}

// A reply's status, and any error's code and field, as in "400 not_due values.rock".
pub fn answer(reply: Reply) -> Text {
  if reply.status() < 400 { return "{reply.status()}" }
  field = json.parse(reply.body).at("field").opt_text() else ""
  "{reply.status()} {reply.text_at("error")} {field}".trim_end()
}

pub fn Office.defining(self, measure: Str, body: Str) -> Text {
  answer(@engineer.put("/measures/{measure}", body))
}

// In all of these, `shift` is a day and a number, as in "2027-01-01/2".
pub fn Office.sheet(self, site: Str, shift: Str) -> Reply {
  @clerk.get("/sites/{site}/shifts/{shift}")
}

pub fn Office.send_sheet(self, site: Str, shift: Str, values: Str) -> Reply {
  @clerk.patch("/sites/{site}/shifts/{shift}", "\{\"values\":{values}\}")
}

// Sends a sheet that has to be accepted.
pub fn Office.enter(self, site: Str, shift: Str, values: Str) {
  reply = @send_sheet(site, shift, values)
  expect (reply.status(), reply.body) == (204, "")
}

// Each measure's total for the whole mine, on one day or `through` another. If it isn't complete,
// this is its status, any partial figure, and the shifts that the report names as missing.
pub fn Office.totals(self, measures: List<Text>, from: Str, through: Str = "") -> Text {
  last = if through.is_empty() { from } else { through }
  define(@manager, "/tables/some", json.object().put("measures", measures).finish())
  report = @manager.get("/tables/some/report?from={from}&through={last}")
  expect @manager.delete("/tables/some").status() == 204
  measures.map(measure => total_in(report, measure)).join(", ")
}

fn total_in(report: Reply, measure: Str) -> Text {
  cell = "rows.0.cells.{measure}.0"
  var text = report.text_at("{cell}.status")
  if text == "complete" { return report.text_at("{cell}.value") }
  if report.json_at("{cell}.partial") != "null" { text.add(" {report.text_at("{cell}.partial")}") }
  for at in 0..report.int_at("missing.size") {
    if report.text_at("missing.{at}.measure") != measure { continue }
    text.add(" at {report.text_at("missing.{at}.day")}/{report.int_at("missing.{at}.shift")}")
  }

  text
}

// The value that a 409 says is in the way, as in "wet at mill on 2026-03-02, shift 2", if any.
pub fn in_the_way(reply: Reply) -> Text? {
  expect reply.status() == 409
  message = reply.text_at("message")
  Text((try message.cut_text(" See ").1).trim_suffix("."))
}
