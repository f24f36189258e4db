// Stocks that are read in a shutdown, from the clerk's sheet to the manager's report.
import server/scenarios { kill, start }
import ./bodies { quantity, weighted }
import ./mines { idle_until, open_idle_pit }
import ./scenes { Office, answer, define, with_server }

with scenarios

const last_worked = "2026-02-26"

fn surveyed_pit() -> Office {
  office = open_idle_pit()
  office.enter("north", "2026-02-26/2", `{"pile":5000,"pile_cu":50}`)
  office.enter("north", "2026-03-03/0", `{"pile":1000,"pile_cu":20}`)
  office
}

fn check_first_survey_stands(office: Office) {
  expect office.totals(["pile", "pile_grade"], last_worked, "2026-03-02") == "5000, 1.00"
  for day in ["2026-03-03", "2026-03-07"] {
    expect office.totals(["pile", "pile_grade"], last_worked, day) == "1000, 2.00"
    report = office.manager.get("/tables/all/report?from={last_worked}&through={day}")
    for name in ["pile", "pile_grade"] {
      expect report.int_at("rows.0.cells.{name}.0.reported") == 1
    }
  }

  for name in ["pile", "pile_grade"] {
    expect office.totals([name], last_worked, "2026-03-09") == "incomplete at 2026-03-09/2"
  }

  idle = office.manager.get("/tables/all/report?from=2026-02-27&through=2026-03-08")
  expect idle.text_at("rows.0.cells.rock.0.status") == "not_due"
}

test "a survey's sheet has just the stocks, and their ratios" {
  with_server(() => {
    (office, path) = (open_idle_pit(), "/sites/north/shifts/2026-03-03/0")
    expect office.clerk.get(path).json_at("missing") == `["late","pile","pile_cu"]`

    office.enter("north", "2026-03-03/0", `{"pile":1000,"pile_cu":20}`)
    sheet = office.manager.get(path)
    expect sheet.json_at("missing") == `["late"]` and sheet.text_at("values.pile.value") == "1000"
    expect sheet.json_at("ratios")
      == `{"pile_grade":{"status":"complete","value":"2.00","partial":null,"reported":1,"missing":0}}`
  })
}

test "a stock is at its latest survey until work starts again, even after a crash" {
  with_server(() => {
    office = surveyed_pit()
    check_first_survey_stands(office)
    kill()
    start([])
    check_first_survey_stands(office)
  })
}

test "a stockpile's grade needs both parts from one survey" {
  with_server(() => {
    office = surveyed_pit()
    office.enter("north", "2026-03-05/0", `{"pile":800}`)
    expect office.totals(["pile", "pile_cu"], last_worked, "2026-03-07") == "800, 20.00"
    expect office.totals(["pile_grade"], last_worked, "2026-03-07") == "incomplete at 2026-03-05/0"

    office.enter("north", "2026-03-05/0", `{"pile_cu":4}`)
    expect office.totals(["pile_grade"], last_worked, "2026-03-07") == "0.50"

    office.enter("north", "2026-03-05/0", `{"pile":null,"pile_cu":null}`)
    check_first_survey_stands(office)
  })
}

test "a stock that's first collected in a shutdown is missing until it's surveyed" {
  with_server(() => {
    office = surveyed_pit()
    expect office.totals(["late"], last_worked, "2026-03-07") == "incomplete at 2026-03-07/0"
    office.enter("north", "2026-03-04/0", `{"late":300}`)
    expect office.totals(["late"], last_worked, "2026-03-07") == "300"
    expect office.totals(["late"], last_worked, "2026-03-03") == "incomplete at 2026-03-03/0"
  })
}

test "a site that has never worked is missing its stocks from its roster's first day" {
  with_server(() => {
    office = open_idle_pit()
    roster = `{"kind":"pit","roster":[{"from":"2026-03-01","shifts":0}]}`
    define(office.engineer, "/sites/north", roster)
    expect office.totals(["pile"], last_worked, "2026-02-28") == "not_due"
    expect office.totals(["pile"], last_worked, "2026-03-01") == "incomplete at 2026-03-01/0"
    expect office.totals(["pile_grade"], last_worked, "2026-03-07") == "incomplete at 2026-03-07/0"

    office.enter("north", "2026-03-01/0", `{"pile":70}`)
    expect office.totals(["pile"], last_worked, "2026-03-07") == "70"
    expect office.totals(["pile_grade"], last_worked, "2026-03-07") == "incomplete at 2026-03-01/0"
  })
}

test "a survey takes stocks and their assays, on an idle day of the roster" {
  with_server(() => {
    office = open_idle_pit()
    for weight in ["rock", "pile"] {
      define(office.engineer, "/measures/{weight}_assay", weighted(weight))
    }

    office.enter("north", "2026-03-03/0", `{"pile_assay":1.5}`)
    for name in ["rock", "rock_assay", "grade", "pile_grade"] {
      expect answer(office.send_sheet("north", "2026-03-03/0", "\{\"{name}\":1\}"))
        == "400 not_due values.{name}"
    }

    expect answer(office.send_sheet("north", "2026-02-28/0", `{"late":1}`))
      == "400 not_due values.late"
    expect answer(office.send_sheet("north", "2026-03-03/0", `{"fuel":1}`))
      == "400 unknown_measure values.fuel"
    for shift in ["2026-02-25/0", "2026-02-26/0", "2026-03-03/1", "2026-03-03/-1"] {
      expect answer(office.send_sheet("north", shift, `{"pile":1}`)) == "404 not_rostered"
      expect office.sheet("north", shift).status() == 404
    }
  })
}

test "a roster or a collection can't drop a survey that has values" {
  with_server(() => {
    office = surveyed_pit()
    ended = quantity("stock", 0, `{"north":{"from":"2026-02-26","through":"2026-03-02"}}`)
    expect office.engineer.put("/sites/north", idle_until("2026-03-03")).status() == 409
    expect office.engineer.put("/measures/pile", ended).status() == 409
    define(office.engineer, "/sites/north", idle_until("2026-03-04"))

    office.enter("north", "2026-02-26/2", `{"pile":null,"pile_cu":null}`)
    later = `{"kind":"pit","roster":[{"from":"2026-03-04","shifts":0}]}`
    expect office.engineer.put("/sites/north", later).status() == 409

    office.enter("north", "2026-03-03/0", `{"pile":null,"pile_cu":null}`)
    define(office.engineer, "/sites/north", later)
    define(office.engineer, "/measures/pile", ended)
  })
}
