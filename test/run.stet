// Runs the built server at a real mine's size: it enters a long shutdown's surveys and a year of
// shifts, kills the server, and asks for their totals and for the largest reports that are allowed.
import exec
import json { Json }
import settings
import tasks
import time { Date }
import web

const site_count = 9
const flow_count = 10
const stock_count = 10
const idle_days = 999  // These come just before day 0.

// Starts the server, and waits until it says that it's ready.
fn start() -> exec.Child {
  program = settings.program("PROGRAM") else panic("PROGRAM isn't set")
  options = exec.Start {
    output: :pipe,
    env: [
      exec.Variable { name: "ADMIN_NAME", value: "root" },
      exec.Variable { name: "ADMIN_PASSWORD", value: "root password" },
    ],
    overrides: exec.any_environment(),
  }

  :started(server) = exec.start(program, options) else panic("the server didn't start")
  if Exec.stream(server, :output)?.next() is none { panic("the server didn't start") }
  server
}

data Session is Json { token: Text }

fn log_in(url: Url, name: Str) -> web.Client {
  var api = web.Client { site: web.site(url) }
  login = json.object().put("name", name).put("password", "{name} password").finish()
  api.auth = web.bearer_from_secret(api.post_json<Session>("/login", login).token, url)
  api
}

fn send(api: web.Client, method: Str, path: Url, body: Str) {
  _ = api.request(path, web.Request { method, body: :bytes("application/json", body) })
}

fn day(index: Int) -> Text {
  date = Date.of(2025, 1, 1)?.plus_days(index) else panic("that's a date")
  "{date}"
}

fn everywhere_from(first: Int) -> Text {
  List.filled_by(site_count, site => "\"s{site}\":\{\"from\":\"{day(first)}\"\}").join(",")
}

fn define_flow(api: web.Client, name: Str, places: Int) {
  flow = "\{\"kind\":\"flow\",\"unit\":\"t\",\"places\":{places},"
  send(api, "PUT", "/measures/{name}", "{flow}\"collected\":\{{everywhere_from(0)}\}\}")
}

// Flows f0 to f9, and for each of them a ratio to f0.
fn define_mine(api: web.Client) {
  shutdown = json.object().put("from", day(-idle_days)).put("shifts", 0).finish()
  pit = `{"kind":"pit","roster":[` + shutdown + `,{"from":"2025-01-01","shifts":3}]}`
  for site in 0..site_count { send(api, "PUT", "/sites/s{site}", pit) }

  var names = List<Text>()
  for n in 0..flow_count {
    define_flow(api, "f{n}", 0)
    ratio = `{"kind":"ratio","unit":"t/t","places":2,"weight":"f0","numerator":"f` + "{n}\"\}"
    send(api, "PUT", "/measures/r{n}", ratio)
    names.append(["f{n}", "r{n}"])
  }

  for kind in ["days", "months"] {
    calendar = json.object().put("kind", kind).put("start", "2025-01-01").put("length", 1)
    send(api, "PUT", "/calendars/{kind}", calendar.finish())
    calendars: List<Text> = [kind]
    send(
      api,
      "PUT",
      "/tables/{kind}",
      json.object().put("measures", names).put("calendars", calendars).finish(),
    )
  }
}

// Stocks k0 to k9, and for each of them a ratio to k0 that has a max.
fn define_stocks(api: web.Client) {
  collected = everywhere_from(-idle_days)
  var names = List<Text>()
  for n in 0..stock_count {
    stock = `{"kind":"stock","unit":"t","places":0,"collected":{` + "{collected}\}\}"
    send(api, "PUT", "/measures/k{n}", stock)
    ratio = `{"kind":"ratio","unit":"t/t","places":2,"max":10,"weight":"k0","numerator":"k`
    send(api, "PUT", "/measures/g{n}", "{ratio}{n}\"\}")
    names.append(["k{n}", "g{n}"])
  }

  calendars: List<Text> = ["days"]
  table = json.object().put("measures", names).put("calendars", calendars)
  send(api, "PUT", "/tables/stocks", table.finish())
}

// The longest chain of portions from each of the first two flows or stocks, where `kind` is f or k.
// Each portion is half of its weight. The table has this many ratios of one chain's end to the
// other's.
fn define_chains(api: web.Client, kind: Str, ratio_count: Int, calendar: Str) {
  for base in ["{kind}0", "{kind}1"] {
    var weight = Text(base)
    for depth in 0..3 {
      (ratio, portion) = ("{base}_w{depth}", "{base}_p{depth}")
      weighted = `{"kind":"weighted","unit":"%","places":0,"weight":"`
      send(api, "PUT", "/measures/{ratio}", "{weighted}{weight}\"\}")
      share = `{"kind":"portion","unit":"t","places":3,"scale":100,"by":"`
      send(api, "PUT", "/measures/{portion}", "{share}{ratio}\"\}")
      weight = portion
    }
  }

  names = List.filled_by(ratio_count, n => Text("{kind}_chains{n}"))
  ratio = json.object().put("kind", "ratio").put("unit", "t/t").put("places", 2)
  body = ratio.put("numerator", "{kind}1_p2").put("weight", "{kind}0_p2").finish()
  for name in names { send(api, "PUT", "/measures/{name}", body) }

  calendars: List<Text> = [calendar]
  table = json.object().put("measures", names).put("calendars", calendars)
  send(api, "PUT", "/tables/{kind}_chains", table.finish())
}

// The values for those chains' ratios, each after a comma.
fn halves(kind: Str) -> Text {
  List.filled_by(6, at => ",\"{kind}{at / 3}_w{at % 3}\":50").join("")
}

// Each day's survey finds less than the last, down to 1 t of k0 at each site.
fn enter_surveys(api: web.Client) {
  _ = tasks.map_index(site_count, site => {
    for left in 1..=idle_days {
      values = List.filled_by(stock_count, n => "\"k{n}\":{left * (n + 1)}").join(",") + halves("k")
      send(api, "PATCH", "/sites/s{site}/shifts/{day(-left)}/0", "\{\"values\":\{{values}\}\}")
    }
  })
}

// Each site has a clerk of its own, and they all work at once.
fn enter_year(api: web.Client) {
  values = List.filled_by(flow_count, n => "\"f{n}\":{1_000 * (n + 1)}").join(",") + halves("f")
  _ = tasks.map_index(site_count, site => {
    for index in 0..365 {
      for shift in 1..=3 {
        send(
          api,
          "PATCH",
          "/sites/s{site}/shifts/{day(index)}/{shift}",
          "\{\"values\":\{{values}\}\}",
        )
      }
    }
  })
}

// Checks one field of a measure's grand total.
fn check_total(
  api: web.Client,
  table: Str,
  days: Int,
  measure: Str,
  field: Str,
  wanted: Str,
  first: Int = 0,
) {
  path: Url = "/tables/{table}/report?from={day(first)}&through={day(first + days - 1)}"
  report = json.parse(api.request(path, web.Request { max_body: 64 << 20, timeout: 1m }).body)
  found = report.at("rows").item(0).at("cells").at(measure).item(0).at(field).text()
  if found != wanted { panic("a total is wrong") }
}

fn main() {
  url = settings.url("URL") else panic("URL isn't set")
  var server = start()
  person = `{"name":"ann","password":"ann password","duties":["engineer","clerk","manager"]}`
  send(log_in(url, "root"), "POST", "/people", person)
  api = log_in(url, "ann")
  define_mine(api)
  define_stocks(api)
  define_chains(api, "f", 202, "months")
  define_chains(api, "k", 20, "days")
  enter_surveys(api)
  enter_year(api)

  _ = exec.stop(server, :kill, 0s)
  server = start()
  year_of_f0 = "{site_count * 365 * 3 * 1_000}"
  check_total(api, "months", 365, "f0", "value", year_of_f0)
  check_total(api, "days", 365, "r9", "value", "10.00")
  check_total(api, "days", 999, "f0", "partial", year_of_f0)   // 200,000 cells
  check_total(api, "months", 3_660, "r9", "partial", "10.00")  // nearly 2,000,000 shifts

  // Each of these has 200,000 cells, all read from surveys.
  check_total(api, "stocks", idle_days, "k0", "value", "{site_count}", first: -idle_days)
  check_total(api, "stocks", idle_days, "g9", "value", "10.00", first: -idle_days)

  // Nearly 2,000,000 shifts, and then 200,000 cells, that are each worked from eight values.
  check_total(api, "f_chains", 365, "f_chains0", "value", "2.00")
  check_total(api, "k_chains", idle_days, "k_chains0", "value", "2.00", first: -idle_days)

  // Lowering a flow's places reads each of its values.
  define_flow(api, "f0", 6)
  check_total(api, "months", 365, "f0", "value", "{year_of_f0}.000000")
  define_flow(api, "f0", 1)
  check_total(api, "months", 365, "f0", "value", "{year_of_f0}.0")

  if exec.stop(server, :term, 10s) is not :exited(0) { panic("the server didn't stop cleanly") }
}
