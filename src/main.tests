// Tests of the whole server: who may call what, what survives a fault, and a search for requests
// that break a rule. The last two tests find new routes by themselves.
import tasks
import server/access_test { Customer }
import server/request_search
import server/scenarios { Reply, TestClient }
import ./bodies { portion, quantity }
import ./mines { define_mine, open_mine }
import ./scenes { Office, add_person, admin, define, hire, log_in, with_server }

with scenarios

fn enter_day(clerk: TestClient, index: Int) -> Reply {
  clerk.patch("/sites/south/shifts/2027-01-0{index + 1}/1", `{"values":{"rock":100,"copper":1}}`)
}

test "whatever fails, a sheet is saved whole, kept once acknowledged, and counted once" {
  with_server(() => {
    office = open_mine()
    define(office.manager, "/tables/plain", `{"measures":["rock"]}`)
    replies = simulate(() => tasks.map_index(3, index => enter_day(office.clerk, index)))

    for index, reply in replies {
      missing = office.clerk.get("/sites/south/shifts/2027-01-0{index + 1}/1").json_at("missing")
      if reply.end is :status(204) { expect missing == `["assay","pile"]` }
      expect missing == `["assay","pile"]` or missing == `["assay","copper","pile","rock"]`
    }

    // A clerk who got no reply sends the sheet again.
    for index in 0..3 { expect enter_day(office.clerk, index).status() == 204 }
    report = office.manager.get("/tables/plain/report?from=2027-01-01&through=2027-01-03")
    expect report.text_at("rows.3.site") == "south"
    expect report.text_at("rows.3.cells.rock.0.value") == "300"
  })
}

test "a duty that's taken away stops working at once" {
  with_server(() => {
    _ = open_mine()
    id = add_person("cy", ["clerk"])
    clerk = log_in("cy")
    expect enter_day(clerk, 0).status() == 204
    define(admin(), "/people/{id}", `{"duties":[],"disabled":false}`)
    expect enter_day(clerk, 1).status() == 403
  })
}

// One of each definition, and a spare that nothing uses, so that it can be removed.
fn define_everything(office: Office) {
  define_mine(office.engineer)
  days = `{"mill":{"from":"2027-01-01","through":"2027-12-31"}}`
  fuel = quantity("flow", 1, days, unit: "l", min: "-5", max: "5")
  define(office.engineer, "/measures/spare", fuel)
  define(office.engineer, "/measures/metal", portion("assay"))
  define(office.engineer, "/sites/spare", `{"kind":"plant","roster":[]}`)
  for name in ["used", "spare"] {
    define(office.manager, "/groupings/{name}", `{"groups":[{"name":"A","sites":["north"]}]}`)
    define(office.manager, "/calendars/{name}", `{"kind":"months","start":"2027-01-01","length":1}`)
  }

  table = `{"measures":["grade","pile"],"groupings":["used"],"calendars":["used"]}`
  define(office.manager, "/tables/monthly", table)
}

// Everyone works for the one mine, so a "customer" is just a team of people.
fn set_up_team(name: Str) -> Customer {
  engineer = hire("{name}_engineer", ["engineer"])
  (clerk, manager) = (hire("{name}_clerk", ["clerk"]), hire("{name}_manager", ["manager"]))
  define_everything(Office { engineer, clerk, manager })
  _ = enter_day(clerk, 0)
  _ = clerk.get("/sites/south/shifts/2027-01-01/1")
  _ = manager.get("/tables/monthly/report?from=2027-01-01&through=2027-01-02")

  spare = "{name}_spare"
  id = add_person(spare, [])
  _ = log_in(spare)
    .post("/password", "\{\"password\":\"{spare} password\",\"new_password\":\"{spare} changed\"\}")
  define(admin(), "/people/{id}/password", "\{\"password\":\"{spare} password\"\}")
  define(admin(), "/people/{id}", `{"duties":[],"disabled":false}`)

  engineering = "PUT DELETE /sites/:name /measures/:name"
  entering = "PATCH /sites/*"
  managing = "PUT DELETE /groupings/* /calendars/* /tables/*"
  Customer {
    people: [engineer, clerk, manager],
    staff: [admin()],
    staff_only: ["/people/*"],
    refused: [
      (engineer, entering),
      (engineer, managing),
      (clerk, engineering),
      (clerk, managing),
      (manager, engineering),
      (manager, entering),
    ],
  }
}

test "each route refuses strangers, and those without its duty" {
  set_time_limit(5m)
  access_test.run(with_server, set_up_team, [:shared("/*")])
}

test "no sequence of requests breaks a rule" (seed: request_search.Seed) {
  set_time_limit(5m)
  request_search.run(with_server, seed, set_up_team)
}
