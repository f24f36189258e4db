// Runs the built server at a real mine's size: it enters a long shutdown's surveys and a year of
// shifts, kills the server, and asks for their totals and for the largest reports that are allowed.
import exec
import json { Json }
import settings
import tasks
import time { Date }
import web

const site_count = 9
const flow_count = 10
const stock_count = 10
const idle_days = 999  // These come just before day 0.

// Starts the server, and waits until it says that it's ready.
fn start() -> exec.Child {
  program = settings.program("PROGRAM") else panic("PROGRAM isn't set")
  options = exec.Start {
    output: :pipe,
    env: [
      exec.Variable { name: "ADMIN_NAME", value: "root" },
      exec.Variable { name: "ADMIN_PASSWORD", value: "root password" },
    ],
    overrides: exec.any_environment(),
  }

  :started(server) = exec.start(program, options) else panic("the server didn't start")
  if Exec.stream(server, :output)?.next() is none { panic("the server didn't start") }
  server
}

data Session is Json { token: Text }

fn log_in(url: Url, name: Str) -> web.Client {
  var api = web.Client { site: web.site(url) }
  login = json.object().put("name", name).put("password", "{name} password").finish()
  api.auth = web.bearer_from_secret(api.post_json<Session>("/login", login).token, url)
  api
}

fn send(api: web.Client, method: Str, path: Url, body: Str) {
  _ = api.request(path, web.Request { method, body: :bytes("application/json", body) })
}

fn day(index: Int) -> Text {
  date = Date.of(2025, 1, 1)?.plus_days(index) else panic("that's a date")
  "{date}"
}

fn everywhere_from(first: Int) -> Text {
  List.filled_by(site_count, site => "\"s{site}\":\{\"from\":\"{day(first)}\"\}").join(",")
}

// Flows f0 to f9, and for each of them a ratio to f0.
fn define_mine(api: web.Client) {
  shutdown = json.object().put("from", day(-idle_days)).put("shifts", 0).finish()
  pit = `{"kind":"pit","roster":[` + shutdown + `,{"from":"2025-01-01","shifts":3}]}`
  for site in 0..site_count { send(api, "PUT", "/sites/s{site}", pit) }

  collected = everywhere_from(0)
  var names = List<Text>()
  for n in 0..flow_count {
    flow = `{"kind":"flow","unit":"t","places":0,"collected":{` + "{collected}\}\}"
    send(api, "PUT", "/measures/f{n}", flow)
    ratio = `{"kind":"ratio","unit":"t/t","places":2,"weight":"f0","numerator":"f` + "{n}\"\}"
    send(api, "PUT", "/measures/r{n}", ratio)
    names.append(["f{n}", "r{n}"])
  }

  for kind in ["days", "months"] {
    calendar = json.object().put("kind", kind).put("start", "2025-01-01").put("length", 1)
    send(api, "PUT", "/calendars/{kind}", calendar.finish())
    calendars: List<Text> = [kind]
    send(
      api,
      "PUT",
      "/tables/{kind}",
      json.object().put("measures", names).put("calendars", calendars).finish(),
    )
  }
}

// Stocks k0 to k9, and for each of them a ratio to k0 that has a max.
fn define_stocks(api: web.Client) {
  collected = everywhere_from(-idle_days)
  var names = List<Text>()
  for n in 0..stock_count {
    stock = `{"kind":"stock","unit":"t","places":0,"collected":{` + "{collected}\}\}"
    send(api, "PUT", "/measures/k{n}", stock)
    ratio = `{"kind":"ratio","unit":"t/t","places":2,"max":10,"weight":"k0","numerator":"k`
    send(api, "PUT", "/measures/g{n}", "{ratio}{n}\"\}")
    names.append(["k{n}", "g{n}"])
  }

  calendars: List<Text> = ["days"]
  table = json.object().put("measures", names).put("calendars", calendars)
  send(api, "PUT", "/tables/stocks", table.finish())
}

// Each day's survey finds less than the last, down to 1 t of k0 at each site.
fn enter_surveys(api: web.Client) {
  _ = tasks.map_index(site_count, site => {
    for left in 1..=idle_days {
      values = List.filled_by(stock_count, n => "\"k{n}\":{left * (n + 1)}").join(",")
      send(api, "PATCH", "/sites/s{site}/shifts/{day(-left)}/0", "\{\"values\":\{{values}\}\}")
    }
  })
}

// Each site has a clerk of its own, and they all work at once.
fn enter_year(api: web.Client) {
  values = List.filled_by(flow_count, n => "\"f{n}\":{1_000 * (n + 1)}").join(",")
  _ = tasks.map_index(site_count, site => {
    for index in 0..365 {
      for shift in 1..=3 {
        send(
          api,
          "PATCH",
          "/sites/s{site}/shifts/{day(index)}/{shift}",
          "\{\"values\":\{{values}\}\}",
        )
      }
    }
  })
}

// Checks one field of a measure's grand total.
fn check_total(
  api: web.Client,
  table: Str,
  days: Int,
  measure: Str,
  field: Str,
  wanted: Str,
  first: Int = 0,
) {
  path: Url = "/tables/{table}/report?from={day(first)}&through={day(first + days - 1)}"
  report = json.parse(api.request(path, web.Request { max_body: 64 << 20 }).body)
  found = report.at("rows").item(0).at("cells").at(measure).item(0).at(field).text()
  if found != wanted { panic("a total is wrong") }
}

fn main() {
  url = settings.url("URL") else panic("URL isn't set")
  var server = start()
  person = `{"name":"ann","password":"ann password","duties":["engineer","clerk","manager"]}`
  send(log_in(url, "root"), "POST", "/people", person)
  api = log_in(url, "ann")
  define_mine(api)
  define_stocks(api)
  enter_surveys(api)
  enter_year(api)

  _ = exec.stop(server, :kill, 0s)
  server = start()
  year_of_f0 = "{site_count * 365 * 3 * 1_000}"
  check_total(api, "months", 365, "f0", "value", year_of_f0)
  check_total(api, "days", 365, "r9", "value", "10.00")
  check_total(api, "days", 999, "f0", "partial", year_of_f0)   // 200,000 cells
  check_total(api, "months", 3_660, "r9", "partial", "10.00")  // nearly 2,000,000 shifts

  // Each of these has 200,000 cells, all read from surveys.
  check_total(api, "stocks", idle_days, "k0", "value", "{site_count}", first: -idle_days)
  check_total(api, "stocks", idle_days, "g9", "value", "10.00", first: -idle_days)

  if exec.stop(server, :term, 10s) is not :exited(0) { panic("the server didn't stop cleanly") }
}
