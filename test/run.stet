// Runs the built server at a real mine's size: it enters a year of shifts, kills the server, and
// asks for that year's totals and for the largest reports that are allowed.
import exec
import json { Json }
import settings
import tasks
import time { Date }
import web

const site_count = 9
const flow_count = 10

// Starts the server, and waits until it says that it's ready.
fn start() -> exec.Child {
  program = settings.program("PROGRAM") else panic("PROGRAM isn't set")
  options = exec.Start {
    output: :pipe,
    env: [
      exec.Variable { name: "ADMIN_NAME", value: "root" },
      exec.Variable { name: "ADMIN_PASSWORD", value: "root password" },
    ],
    overrides: exec.any_environment(),
  }

  :started(server) = exec.start(program, options) else panic("the server didn't start")
  if Exec.stream(server, :output)?.next() is none { panic("the server didn't start") }
  server
}

data Session is Json { token: Text }

fn log_in(url: Url, name: Str) -> web.Client {
  var api = web.Client { site: web.site(url) }
  login = json.object().put("name", name).put("password", "{name} password").finish()
  api.auth = web.bearer_from_secret(api.post_json<Session>("/login", login).token, url)
  api
}

fn send(api: web.Client, method: Str, path: Url, body: Str) {
  _ = api.request(path, web.Request { method, body: :bytes("application/json", body) })
}

fn day(index: Int) -> Text {
  date = Date.of(2025, 1, 1)?.plus_days(index) else panic("that's a date")
  "{date}"
}

// Flows f0 to f9, and for each of them a ratio to f0.
fn define_mine(api: web.Client) {
  for site in 0..site_count {
    send(api, "PUT", "/sites/s{site}", `{"kind":"pit","roster":[{"from":"2025-01-01","shifts":3}]}`)
  }

  collected =
    List.filled_by(site_count, site => `"s` + "{site}" + `":{"from":"2025-01-01"}`).join(",")
  var names = List<Text>()
  for n in 0..flow_count {
    flow = `{"kind":"flow","unit":"t","places":0,"collected":{` + "{collected}\}\}"
    send(api, "PUT", "/measures/f{n}", flow)
    ratio = `{"kind":"ratio","unit":"t/t","places":2,"weight":"f0","numerator":"f` + "{n}\"\}"
    send(api, "PUT", "/measures/r{n}", ratio)
    names.append(["f{n}", "r{n}"])
  }

  for kind in ["days", "months"] {
    calendar = json.object().put("kind", kind).put("start", "2025-01-01").put("length", 1)
    send(api, "PUT", "/calendars/{kind}", calendar.finish())
    calendars: List<Text> = [kind]
    send(
      api,
      "PUT",
      "/tables/{kind}",
      json.object().put("measures", names).put("calendars", calendars).finish(),
    )
  }
}

// Each site has a clerk of its own, and they all work at once.
fn enter_year(api: web.Client) {
  values = List.filled_by(flow_count, n => "\"f{n}\":{1_000 * (n + 1)}").join(",")
  _ = tasks.map_index(site_count, site => {
    for index in 0..365 {
      for shift in 1..=3 {
        send(
          api,
          "PATCH",
          "/sites/s{site}/shifts/{day(index)}/{shift}",
          "\{\"values\":\{{values}\}\}",
        )
      }
    }
  })
}

// Checks one field of a measure's grand total.
fn check_total(api: web.Client, table: Str, days: Int, measure: Str, field: Str, wanted: Str) {
  path: Url = "/tables/{table}/report?from=2025-01-01&through={day(days - 1)}"
  report = json.parse(api.request(path, web.Request { max_body: 64 << 20 }).body)
  found = report.at("rows").item(0).at("cells").at(measure).item(0).at(field).text()
  if found != wanted { panic("a total is wrong") }
}

fn main() {
  url = settings.url("URL") else panic("URL isn't set")
  var server = start()
  person = `{"name":"ann","password":"ann password","duties":["engineer","clerk","manager"]}`
  send(log_in(url, "root"), "POST", "/people", person)
  api = log_in(url, "ann")
  define_mine(api)
  enter_year(api)

  _ = exec.stop(server, :kill, 0s)
  server = start()
  year_of_f0 = "{site_count * 365 * 3 * 1_000}"
  check_total(api, "months", 365, "f0", "value", year_of_f0)
  check_total(api, "days", 365, "r9", "value", "10.00")
  check_total(api, "days", 999, "f0", "partial", year_of_f0)   // 200,000 cells
  check_total(api, "months", 3_660, "r9", "partial", "10.00")  // nearly 2,000,000 shifts

  if exec.stop(server, :term, 10s) is not :exited(0) { panic("the server didn't stop cleanly") }
}
