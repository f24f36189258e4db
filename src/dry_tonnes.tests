// Dry tonnes and contained copper at a mill, from the clerk's sheet to the manager's report.
import json
import tasks
import server/scenarios { kill, start }
import ./bodies { percent, portion, quantity, weighted }
import ./mines { define_chain, from_march, open_mill }
import ./scenes { Office, answer, define, with_server }

with scenarios

// The mill also has a stockpile with a chain of its own, and a concentrate.
fn mill_with_recovery() -> Office {
  office = open_mill()
  engineer = office.engineer
  define_chain(engineer, "pile", "stock", "pile_")
  define(engineer, "/measures/conc", quantity("flow", 0, from_march))
  define(engineer, "/measures/conc_assay", weighted("conc", 1))
  define(engineer, "/measures/conc_cu", portion("conc_assay"))
  define(engineer, "/measures/recovery", percent("conc_cu", "cu", 1, max: "100"))
  office
}

fn after_first_day() -> Office {
  office = mill_with_recovery()
  office.enter(
    "mill",
    "2026-03-01/1",
    `{"wet":1000,"moisture":10,"assay":1,"conc":30,"conc_assay":27}`,
  )
  office.enter(
    "mill",
    "2026-03-01/2",
    `{"wet":125,"moisture":20,"assay":3,"conc":10,"conc_assay":24}`,
  )
  office
}

// The first day's second shift has been corrected to no tonnes.
fn after_second_day() -> Office {
  office = after_first_day()
  office.enter("mill", "2026-03-01/2", `{"wet":0,"moisture":null,"assay":null,"conc":0}`)
  for shift in 1..=2 {
    office.enter("mill", "2026-03-02/{shift}", `{"wet":105,"moisture":10,"assay":0.5}`)
  }

  office
}

test "an assay is weighted by dry tonnes, and recovery is worked out from two portions" {
  with_server(() => {
    office = after_first_day()
    sheet = office.sheet("mill", "2026-03-01/1")
    expect sheet.json_at("missing") == "[]"
    expect ["dry", "cu", "conc_cu"].map(name => sheet.text_at("portions.{name}.value")).join(" ")
      == "900 9.00 8.10"
    expect sheet.text_at("portions.pile_dry.status") == "incomplete"
    expect office.totals(["dry", "cu", "assay", "conc_cu", "recovery"], "2026-03-01")
      == "1000, 12.00, 1.20, 10.50, 87.5"
  })
}

test "all that's worked from a missing moisture is missing, unless there are no tonnes" {
  with_server(() => {
    office = after_first_day()
    office.enter("mill", "2026-03-01/2", `{"moisture":null}`)
    expect office.totals(["wet"], "2026-03-01") == "1125"
    for (name, partial) in [
      ("dry", "900"),
      ("cu", "9.00"),
      ("assay", "1.00"),
      ("recovery", "90.0"),
    ] {
      expect office.totals([name], "2026-03-01") == "incomplete {partial} at 2026-03-01/2"
    }

    expect office.sheet("mill", "2026-03-01/2").json_at("missing")
      == `["moisture","pile","pile_assay","pile_moisture"]`

    expect answer(office.send_sheet("mill", "2026-03-01/2", `{"wet":0}`))
      == "400 out_of_range ratios.recovery"
    office.enter("mill", "2026-03-01/2", `{"wet":0,"conc":0,"assay":null}`)
    expect office.totals(["dry", "recovery"], "2026-03-01") == "900, 90.0"
    expect office.sheet("mill", "2026-03-01/2").json_at("missing")
      == `["pile","pile_assay","pile_moisture"]`
  })
}

test "a portion is rounded at each shift, and its totals add up the rounded figures" {
  with_server(() => {
    office = after_second_day()
    sheet = office.sheet("mill", "2026-03-02/{each(1, 2)}")
    expect (sheet.text_at("portions.dry.value"), sheet.text_at("portions.cu.value"))
      == ("95", "0.48")
    expect office.totals(["dry", "cu", "assay"], "2026-03-02") == "190, 0.96, 0.50"
    expect office.totals(["dry", "cu"], "2026-03-01", "2026-03-02") == "1090, 9.96"
  })
}

test "a sheet refuses a portion as it does a ratio" {
  with_server(() => {
    office = mill_with_recovery()
    expect answer(office.send_sheet("mill", "2026-03-02/1", `{"dry":95}`))
      == "400 worked_out values.dry"
    expect answer(office.send_sheet("mill", "2026-03-04/0", `{"pile_dry":95}`))
      == "400 not_due values.pile_dry"
    expect answer(office.send_sheet("mill", "2026-03-04/0", `{"assay":1}`))
      == "400 not_due values.assay"
    office.enter("mill", "2026-03-02/1", `{"dry":null,"recovery":null}`)
  })
}

test "a portion is by a weighted ratio, and has a scale above 0" {
  with_server(() => {
    office = mill_with_recovery()
    for name in ["wet", "dry", "recovery", "new", "nothing"] {
      expect office.defining("new", portion(name)) == "400 unknown_part"
    }

    expect office.defining("new", portion("assay", scale: 0)) == "400 bad_request scale"
    expect office.defining("new", portion("assay").replace(`,"scale":100`, ""))
      == "400 bad_request scale"
    expect office.defining("new", percent("cu", "pile_dry")) == "400 mixed_parts"
  })
}

test "a chain has at most three portions, and no loop" {
  with_server(() => {
    office = after_second_day()
    for (name, body) in [("a", weighted("cu")), ("p", portion("a")), ("b", weighted("p"))] {
      expect office.defining(name, body) == "204"
    }

    expect office.defining("q", portion("b")) == "400 too_deep"
    expect office.defining("a", weighted("p")) == "400 too_deep"
    expect office.defining("a", percent("p", "wet")) == "400 too_deep"
    expect office.defining("pile", portion("pile_moisture")) == "400 too_deep"
    expect office.defining("pile_moisture", portion("pile_assay")) == "400 too_deep"

    // This is sound in itself, but would make pile_cu the fourth in a chain.
    expect office.defining("pile_moisture", weighted("cu")) == "409 conflict"
    expect office.defining("pile_moisture", weighted("dry")) == "204"
  })
}

test "a ratio's values stay from 0 to the scale of each portion that uses it" {
  with_server(() => {
    office = after_second_day()
    expect answer(office.send_sheet("mill", "2026-03-02/1", `{"moisture":100.1}`))
      == "400 out_of_range values.moisture"
    office.enter("mill", "2026-03-02/1", `{"moisture":100}`)

    expect office.defining("fine", portion("conc_assay", 0, scale: 25)) == "409 conflict"
    expect office.defining("fine", portion("conc_assay", 0, scale: 27)) == "204"
    expect office.totals(["fine"], "2026-03-01") == "30"
    expect office.defining("fine", portion("conc_assay", 0, scale: 26)) == "409 conflict"
    expect answer(office.send_sheet("mill", "2026-03-02/1", `{"conc_assay":28}`))
      == "400 out_of_range values.conc_assay"
    expect office.engineer.delete("/measures/fine").status() == 204
    office.enter("mill", "2026-03-02/1", `{"conc_assay":28}`)
  })
}

test "a ratio's own min doesn't let in a value below 0, and one that's stored keeps a portion out" {
  with_server(() => {
    office = mill_with_recovery()
    expect office.defining("drift", weighted("wet", 0, min: "-5")) == "204"
    office.enter("mill", "2026-03-01/1", `{"drift":-1}`)
    expect office.defining("lost", portion("drift")) == "409 conflict"
    expect office.defining("conc_cu", portion("drift")) == "409 conflict"

    office.enter("mill", "2026-03-01/1", `{"drift":null}`)
    expect office.defining("lost", portion("drift")) == "204"
    expect answer(office.send_sheet("mill", "2026-03-01/1", `{"drift":-1}`))
      == "400 out_of_range values.drift"
  })
}

test "a portion and a value above its scale that are sent at the same time aren't both accepted" {
  with_server(() => {
    office = mill_with_recovery()
    statuses = simulate(only: [], () => tasks.map_index(2, turn => if turn == 0 {
      office.engineer.put("/measures/fine", portion("conc_assay", scale: 25)).status()
    } else {
      office.send_sheet("mill", "2026-03-01/1", `{"conc_assay":27}`).status()
    }))

    expect statuses == [204, 400] or statuses == [409, 204]
  })
}

test "a stockpile's portions are read from the latest survey with anything that they rest on" {
  with_server(() => {
    office = mill_with_recovery()
    both: List<Text> = ["pile_dry", "pile_cu"]
    office.enter("mill", "2026-03-02/2", `{"pile":5000,"pile_moisture":4,"pile_assay":1}`)
    office.enter("mill", "2026-03-04/0", `{"pile":1000}`)
    expect office.totals(both, "2026-03-01", "2026-03-05")
      == "incomplete at 2026-03-04/0, incomplete at 2026-03-04/0"
    expect office.sheet("mill", "2026-03-04/0").json_at("missing")
      == `["pile_assay","pile_moisture"]`

    office.enter("mill", "2026-03-04/0", `{"pile_moisture":5,"pile_assay":2}`)
    expect office.totals(both, "2026-03-01", "2026-03-05") == "950, 19.00"
    shown =
      json.decode<Map<Text, json.RawJson>>(office.sheet("mill", "2026-03-04/0").json_at("portions"))
    expect shown.keys().join(" ") == "pile_cu pile_dry"

    office.enter("mill", "2026-03-05/0", `{"pile_assay":3}`)
    if each(false, true) {
      kill()
      start([])
    }

    expect office.totals(both, "2026-03-01", "2026-03-03") == "4800, 48.00"
    expect office.totals(both, "2026-03-01", "2026-03-05") == "950, incomplete at 2026-03-05/0"
  })
}

test "a survey of moisture alone leaves every ratio that rests on it missing" {
  with_server(() => {
    office = mill_with_recovery()
    expect office.defining("copper_in_wet", percent("pile_cu", "pile")) == "204"
    names: List<Text> = ["pile", "pile_assay", "copper_in_wet"]
    office.enter("mill", "2026-03-03/0", `{"pile":5000,"pile_moisture":4,"pile_assay":1}`)
    expect office.totals(names, "2026-03-05") == "5000, 1.00, 0.96"
    office.enter("mill", "2026-03-04/0", `{"pile_moisture":5}`)
    expect office.totals(names, "2026-03-05")
      == "5000, incomplete at 2026-03-04/0, incomplete at 2026-03-04/0"
  })
}

test "a value for anything that a ratio's part is worked from can't put it above its max" {
  with_server(() => {
    office = after_second_day()
    too_rich = [
      `{"moisture":19.1}`,
      `{"wet":890}`,
      `{"assay":0.89}`,
      `{"conc":34}`,
      `{"conc_assay":31}`,
    ]
    for values in too_rich {
      expect answer(office.send_sheet("mill", "2026-03-01/1", values))
        == "400 out_of_range ratios.recovery"
    }

    expect office.sheet("mill", "2026-03-01/1").text_at("values.moisture.value") == "10.0"
    office.enter("mill", "2026-03-01/1", `{"moisture":19}`)
    expect office.totals(["dry", "cu", "recovery"], "2026-03-01") == "810, 8.10, 100.0"
  })
}

test "a max is kept through the longest chain, and only for what the ratio rests on" {
  with_server(() => {
    office = after_first_day()
    expect office.defining("a", weighted("cu")) == "204"
    expect office.defining("p", portion("a")) == "204"
    office.enter("mill", "2026-03-01/1", `{"a":50}`)
    expect office.defining("limited", percent("p", "conc", max: "10")) == "204"
    for values in [`{"wet":1000}`, `{"moisture":10}`, `{"assay":1}`, `{"a":50}`, `{"conc":30}`] {
      expect answer(office.send_sheet("mill", "2026-03-01/1", values))
        == "400 out_of_range ratios.limited"
    }

    office.enter("mill", "2026-03-01/1", `{"conc_assay":26}`)
    office.enter("mill", "2026-03-01/1", `{"a":33.33}`)
  })
}

test "a portion may be changed or removed, unless it weighs values or is in use" {
  with_server(() => {
    office = after_second_day()
    expect office.defining("dry", portion("moisture", 1, rest: true)) == "409 conflict"
    expect office.defining("dry", portion("moisture", 0)) == "409 conflict"
    expect office.defining("dry", portion("moisture", 0, rest: true)) == "204"
    expect office.engineer.delete("/measures/conc_cu").status() == 409
    expect office.defining("cu", portion("assay", 3)) == "204"
    expect office.totals(["cu"], "2026-03-02") == "0.950"
    expect office.engineer.delete("/measures/pile_cu").status() == 204
  })
}

test "an assay's values hold all that its dry weight rests on, though those have none" {
  with_server(() => {
    office = mill_with_recovery()
    changes: List<(Text, Text)> = [
      ("wet", quantity("flow", 0, from_march, unit: "kg")),
      ("wet", quantity("flow", 0, `{"mill":{"from":"2026-03-02"}}`)),
      ("moisture", weighted("wet", 1, min: "1")),
      ("moisture", weighted("conc", 1)),
      ("dry", portion("conc_assay", 0, rest: true)),
      ("dry", quantity("flow", 0, from_march)),
    ]

    office.enter("mill", "2026-03-01/1", `{"assay":1}`)
    for (name, body) in changes { expect office.defining(name, body) == "409 conflict" }
    one_day = `{"mill":{"from":"2026-03-01","through":"2026-03-01"}}`
    expect office.defining("wet", quantity("flow", 0, one_day)) == "204"
    expect office.defining("moisture", weighted("wet", 1, max: "50")) == "204"
    expect office.defining("wet", quantity("flow", 1, from_march)) == "204"
    expect office.defining("moisture", weighted("wet", 2)) == "204"

    office.enter("mill", "2026-03-01/1", `{"assay":null}`)
    for (name, body) in changes { expect office.defining(name, body) == "204" }
  })
}

test "the weight of a ratio that has values can't become a portion" {
  with_server(() => {
    office = mill_with_recovery()
    office.enter("mill", "2026-03-01/1", `{"conc_assay":27}`)
    expect office.defining("conc", portion("moisture", 0)) == "409 conflict"
    expect office.defining("conc", quantity("flow", 1, from_march)) == "204"
    office.enter("mill", "2026-03-01/1", `{"conc_assay":null}`)
    expect office.defining("conc", portion("moisture", 0)) == "204"
  })
}

test "a portion follows the values that were entered before it was defined" {
  with_server(() => {
    office = after_first_day()
    expect office.defining("water", portion("moisture", 0)) == "204"
    expect office.totals(["water"], "2026-03-01") == "125"
  })
}
