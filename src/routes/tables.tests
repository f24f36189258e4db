import json
import random
import server/scenarios { Reply }
import /src/bodies { percent, quantity }
import /src/mines { mill_and_pit, open_mill_and_pit, open_mine }
import /src/scenes { Office, with_server }

with scenarios

const daily =
  `{"measures":["rock","grade","assay","pile"],"groupings":["kind"],"calendars":["days"]}`

fn mine_with_table() -> Office {
  office = open_mine()
  pits = `{"groups":[{"name":"Pits","sites":["north","south"]}]}`
  scenes.define(office.manager, "/groupings/kind", pits)
  scenes.define(
    office.manager,
    "/calendars/days",
    `{"kind":"days","start":"2027-01-01","length":1}`,
  )
  scenes.define(office.manager, "/tables/daily", daily)
  office
}

test "a manager builds a table, whose parts then can't be removed" {
  with_server(() => {
    office = mine_with_table()
    expect office.clerk.get("/tables/daily").body == daily
    expect office.clerk.get("/tables").json_at("daily") == daily
    expect office.engineer.put("/tables/daily", daily).status() == 403
    expect office.clerk.delete("/tables/daily").status() == 403

    remove_parts = [
      (office.engineer, "/measures/pile"),
      (office.manager, "/groupings/kind"),
      (office.manager, "/calendars/days"),
    ]

    for (client, path) in remove_parts { expect client.delete(path).status() == 409 }
    expect office.manager.delete("/tables/daily").status() == 204
    for (client, path) in remove_parts { expect client.delete(path).status() == 204 }
  })
}

test "a table is made of things that are defined" {
  with_server(() => {
    manager = mine_with_table().manager
    for body in [
      `{"measures":[]}`,
      `{"measures":["rock","rock"]}`,
      `{"measures":["fuel"]}`,
      `{"measures":["rock"],"groupings":["days"]}`,
      `{"measures":["rock"],"calendars":["kind"]}`,
    ] {
      expect manager.put("/tables/other", body).status() == 400
    }
  })
}

// The rows are the total, Pits, north, south, the ungrouped sites and the mill. The columns are the
// total and the two days.
const two_days = "/tables/daily/report?from=2027-01-01&through=2027-01-02"

fn worked_two_days() -> Office {
  office = mine_with_table()
  office.enter("north", "2027-01-01/1", `{"rock":900,"copper":9,"assay":1,"pile":999}`)
  office.enter("north", "2027-01-01/2", `{"rock":100,"copper":3,"assay":3,"pile":50}`)
  office.enter("south", "2027-01-01/1", `{"rock":1000,"copper":5,"assay":0.5,"pile":7}`)
  office.enter("north", "2027-01-02/1", `{"rock":0,"copper":0}`)
  office.enter("north", "2027-01-02/2", `{"rock":0,"copper":0,"pile":40}`)
  office.enter("south", "2027-01-02/1", `{"rock":500,"copper":10,"assay":2,"pile":8}`)
  office
}

// Each cell's value, or its status if it has none.
fn cells(reply: Reply, row: Int, measure: Str) -> List<Text> {
  List.filled_by(reply.int_at("columns.size"), column => {
    cell = "rows.{row}.cells.{measure}.{column}"
    reply.text_at(
      if reply.json_at("{cell}.value") == "null" { "{cell}.status" } else { "{cell}.value" }
    )
  })
}

test "flows add up, stocks are read at the end, and grades are weighed" {
  with_server(() => {
    reply = worked_two_days().manager.get(two_days)
    expect cells(reply, 0, "rock") == ["2500", "2000", "500"]
    expect cells(reply, 0, "pile") == ["48", "57", "48"]
    for grade in ["grade", "assay"] {
      expect cells(reply, 0, grade) == ["1.08", "0.85", "2.00"]
      expect cells(reply, 2, grade) == ["1.20", "1.20", "no_weight"]
    }

    expect reply.json_at("rows.5.groups") == "[null]" and reply.text_at("rows.5.site") == "mill"
    expect cells(reply, 5, "rock") == ["not_due", "not_due", "not_due"]
    expect reply.text_at("units.grade") == "%"
  })
}

test "a missing shift leaves each figure that needs it without a value" {
  with_server(() => {
    office = worked_two_days()
    office.enter("north", "2027-01-01/2", `{"rock":null,"pile":null}`)
    reply = office.manager.get(two_days)
    expect cells(reply, 0, "rock") == ["incomplete", "incomplete", "500"]
    expect cells(reply, 0, "grade") == ["incomplete", "incomplete", "2.00"]
    expect cells(reply, 0, "pile") == ["48", "incomplete", "48"]
    expect cells(reply, 3, "rock") == ["1500", "1000", "500"]
    expect reply.json_at("rows.0.cells.grade.0")
      == `{"status":"incomplete","value":null,"partial":"1.00","reported":5,"missing":1}`
  })
}

test "a report lists the missing shifts that its figures need" {
  with_server(() => {
    office = worked_two_days()
    expect office.manager.get(two_days).json_at("missing") == "[]"

    office.enter("north", "2027-01-01/1", `{"copper":null,"pile":null}`)
    office.enter("south", "2027-01-02/1", `{"pile":null}`)
    reply = office.manager.get(two_days)
    expect reply.int_at("missing.size") == 2 and reply.json_at("more_missing") == "false"
    expect reply.json_at("missing.0")
      == `{"measure":"grade","site":"north","day":"2027-01-01","shift":1}`
    expect reply.json_at("missing.1")
      == `{"measure":"pile","site":"south","day":"2027-01-02","shift":1}`
  })
}

test "a long list of missing shifts is cut short, and its count isn't" {
  with_server(() => {
    manager = open_mine().manager
    scenes.define(manager, "/tables/plain", `{"measures":["rock"]}`)
    reply = manager.get("/tables/plain/report?from=2027-01-01&through=2036-12-31")
    expect reply.int_at("missing.size") == 10_000 and reply.json_at("more_missing") == "true"
    expect reply.int_at("rows.0.cells.rock.0.missing") == 3 * 3_653
  })
}

test "in a shutdown nothing flows, and the stock stays where the last shift left it" {
  with_server(() => {
    office = worked_two_days()
    roster = `[{"from":"2027-01-01","shifts":1},{"from":"2027-01-03","shifts":0}]`
    scenes.define(office.engineer, "/sites/south", `{"kind":"pit","roster":` + "{roster}\}")
    reply = office.manager.get("/tables/daily/report?from=2027-01-09&through=2027-01-09")
    expect cells(reply, 3, "rock") == ["not_due", "not_due"]
    expect cells(reply, 3, "pile") == ["8", "8"]
  })
}

test "a shift that's added after a stock's reading makes it missing, and the reading is kept" {
  with_server(() => {
    office = worked_two_days()
    scenes.define(
      office.engineer,
      "/sites/south",
      `{"kind":"pit","roster":[{"from":"2027-01-01","shifts":2}]}`,
    )
    expect cells(office.manager.get(two_days), 3, "pile")
      == ["incomplete", "incomplete", "incomplete"]
    expect office.sheet("south", "2027-01-02/1").text_at("values.pile.value") == "8"
  })
}

test "a stock that's first collected in a shutdown can be read by collecting its last shift too" {
  with_server(() => {
    office = mine_with_table()
    roster = `[{"from":"2026-12-01","shifts":1},{"from":"2026-12-24","shifts":0}]`
    scenes.define(office.engineer, "/sites/south", `{"kind":"pit","roster":` + "{roster}\}")
    expect cells(office.manager.get(two_days), 3, "pile")
      == ["incomplete", "incomplete", "incomplete"]
    refused = office.send_sheet("south", "2026-12-23/1", `{"pile":7}`)
    expect refused.text_at("error") == "not_due"

    scenes.define(
      office.engineer,
      "/measures/pile",
      quantity("stock", 0, `{"south":{"from":"2026-12-23"}}`),
    )
    office.enter("south", "2026-12-23/1", `{"pile":7}`)
    expect cells(office.manager.get(two_days), 3, "pile") == ["7", "7", "7"]
  })
}

test "in a shutdown, a grade doesn't go on using a stock whose collection has ended" {
  with_server(() => {
    office = open_mine()
    roster = `[{"from":"2027-01-01","shifts":1},{"from":"2027-01-02","shifts":0}]`
    scenes.define(office.engineer, "/sites/south", `{"kind":"pit","roster":` + "{roster}\}")
    days = `{"north":{"from":"2027-01-01"},"south":{"from":"2027-01-01","through":"2027-01-01"}}`
    scenes.define(office.engineer, "/measures/held", quantity("stock", 0, days))
    scenes.define(office.engineer, "/measures/grade", percent("held", "pile"))
    scenes.define(office.manager, "/tables/daily", `{"measures":["held","pile","grade"]}`)
    office.enter("south", "2027-01-01/1", `{"held":5,"pile":100}`)
    office.enter("north", "2027-01-02/2", `{"held":1,"pile":100}`)

    reply = office.manager.get(two_days)
    expect cells(reply, 0, "held") == ["1"] and cells(reply, 0, "pile") == ["200"]
    expect cells(reply, 0, "grade") == ["incomplete"]
    expect reply.json_at("missing")
      == `[{"measure":"grade","site":"south","day":"2027-01-01","shift":1}]`
  })
}

test "a report needs a table and a span of days that isn't too long" {
  with_server(() => {
    manager = mine_with_table().manager
    expect manager.get(two_days.replace("daily", "other")).status() == 404
    expect manager.get("/tables/daily/report?from=2027-01-01").status() == 400
    expect manager.get(two_days.replace("2027-01-02", "2026-12-31")).text_at("error") == "no_days"
    expect manager.get(two_days.replace("2027-01-02", "9999-12-31")).text_at("error")
      == "too_many_days"
  })
}

test "shifts outside a report's days don't count toward its limit" {
  with_server(() => {
    office = open_mine()
    scenes.define(office.manager, "/tables/plain", `{"measures":["rock","grade","assay","pile"]}`)
    roster = `[{"from":"2020-01-01","shifts":24},{"from":"2020-01-02","shifts":0}]`
    for n in 0..6 {
      scenes.define(office.engineer, "/sites/trial{n}", `{"kind":"plant","roster":` + "{roster}\}")
    }

    reply = office.manager.get("/tables/plain/report?from=2027-01-01&through=2036-12-31")
    expect reply.status() == 200
    expect reply.int_at("rows.0.cells.rock.0.missing") == 3 * 3_653
  })
}

const first_of_march = "/tables/t/report?from=2026-03-01&through=2026-03-01"

test "a report refuses a parameter that it doesn't know" {
  with_server(() => {
    office = open_mill_and_pit()
    scenes.define(office.engineer, "/measures/wet", quantity("flow", 2, mill_and_pit))
    office.enter("north", "2026-03-01/1", `{"wet":50}`)
    for (name, value) in [("site", "mill"), ("thru", "2026-03-02")] {
      reply = office.manager.get("{first_of_march}&{name}={value}")
      expect reply.status() == 400 and reply.text_at("field") == name
    }

    expect cells(office.manager.get(first_of_march), 0, "wet") == ["250.00"]
  })
}

// These fit in the 32 KB that the server allows a request's head, even with each byte escaped.
type Piece = Text where it.size <= 1_500
type Parameters = List<(Piece, Piece)> where it.size <= 3

test "whatever else a report is sent, the refusal names it" (drawn: Parameters, seed: u64) {
  set_time_limit(120s)
  var rng = random.new(seed), others = drawn.filter(((name, _)) => name is not "from" | "through")
  near_misses: List<Piece> = ["From", "from[]", "from ", "fro", "throughout", "through=", "a&from"]
  if others.is_empty() { others.push((near_misses[rng.below(near_misses.size)], "")) }

  // They come in any order, and may stand in for a date.
  var pairs = others.map(((name, value)) => { "{name.percent_encode()}={value.percent_encode()}" })

  for date in ["from", "through"] {
    if rng.below(4) > 0 { pairs.push("{date}=2026-03-01") }
  }

  rng.shuffle(edit pairs)
  with_server(() => {
    reply = open_mill_and_pit().manager.get("/tables/t/report?{pairs.join("&")}")
    expect reply.status() == 400
    named = json.parse(reply.body).at("field").opt_text() else ""
    expect others.any(((name, _)) => name == named)
  })
}

test "a parameter is known by its name, however that's written" {
  with_server(() => {
    manager = open_mill_and_pit().manager
    expect manager.get("/tables/t/report?through=2026-03-01&&fro%6D=2026-03-01&").status() == 200
    expect manager.get("{first_of_march}&%73ite").text_at("field") == "site"
  })
}
