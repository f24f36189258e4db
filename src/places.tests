// Changing a measure's decimal places after it has values.
import tasks
import server/scenarios { kill, start, wait }
import ./bodies { portion, quantity, weighted }
import ./mines { from_march, open_mill }
import ./scenes { Office, answer, define, with_server }

with scenarios

fn flow(places: Int) -> Text { quantity("flow", places, from_march) }
fn stock(places: Int) -> Text { quantity("stock", places, from_march) }

// The mill also has the stock `pile`.
fn after_first_day() -> Office {
  office = open_mill()
  define(office.engineer, "/measures/pile", stock(3))
  office.enter("mill", "2026-03-01/1", `{"wet":1000,"moisture":10,"assay":1}`)
  office.enter("mill", "2026-03-01/2", `{"wet":125,"moisture":20,"assay":3,"pile":5000}`)
  office
}

// These five are the steps of the first test, and each goes on from the one before.
fn raise_a_flow(office: Office) {
  entry = office.sheet("mill", "2026-03-01/1").json_at("values.wet")
  wait(1m)
  expect answer(office.send_sheet("mill", "2026-03-02/1", `{"wet":100.5}`))
    == "400 too_many_places values.wet"
  expect office.defining("wet", flow(1)) == "204"
  expect office.sheet("mill", "2026-03-01/1").text_at("values.wet.value") == "1000.0"
  expect office.sheet("mill", "2026-03-01/1").json_at("values.wet")
    == entry.replace(`"1000"`, `"1000.0"`)
  expect office.totals(["wet", "dry", "assay", "cu"], "2026-03-01") == "1125.0, 1000, 1.20, 12.00"
}

fn enter_tenths(office: Office) {
  expect answer(office.send_sheet("mill", "2026-03-02/1", `{"wet":100.55}`))
    == "400 too_many_places values.wet"
  office.enter("mill", "2026-03-02/1", `{"wet":100.5,"moisture":10}`)
  office.enter("mill", "2026-03-02/2", `{"wet":99.6,"moisture":10}`)
  expect office.totals(["wet", "dry"], "2026-03-02") == "200.1, 180"
  expect office.totals(["wet", "dry"], "2026-03-01", "2026-03-02") == "1325.1, 1180"
}

fn raise_an_assay(office: Office) {
  expect answer(office.send_sheet("mill", "2026-03-02/1", `{"assay":0.085}`))
    == "400 too_many_places values.assay"
  expect office.defining("assay", weighted("dry", 3, max: "40")) == "204"
  expect answer(office.send_sheet("mill", "2026-03-02/1", `{"assay":40.001}`))
    == "400 out_of_range values.assay"
  office.enter("mill", "2026-03-02/1", `{"assay":0.085}`)
  office.enter("mill", "2026-03-02/2", `{"assay":0.09}`)
  expect office.totals(["assay", "cu"], "2026-03-01") == "1.200, 12.00"
  expect office.totals(["assay", "cu"], "2026-03-02") == "0.088, 0.16"
  expect office.totals(["assay", "cu"], "2026-03-01", "2026-03-02") == "1.030, 12.16"
}

fn lower_a_stock(office: Office) {
  expect office.totals(["pile"], "2026-03-01") == "5000.000"
  expect office.defining("pile", stock(0)) == "204"
  expect office.totals(["pile"], "2026-03-01") == "5000"
  expect answer(office.send_sheet("mill", "2026-03-02/2", `{"pile":4800.5}`))
    == "400 too_many_places values.pile"
  office.enter("mill", "2026-03-02/2", `{"pile":4800}`)
}

fn try_other_changes(office: Office) {
  measures = office.clerk.get("/measures").body
  expect office.defining("wet", quantity("flow", 2, from_march, unit: "kg")) == "409 conflict"
  expect office.defining("wet", flow(7)) == "400 bad_request places"
  expect office.defining("dry", portion("moisture", 1, rest: true)) == "409 conflict"
  expect office.clerk.put("/measures/wet", flow(2)).status() == 403
  wet = office.clerk.get("/measures/wet")
  expect (wet.int_at("places"), wet.text_at("unit")) == (1, "t")
  expect office.clerk.get("/measures").body == measures
}

test "places are raised and lowered under a chain of portions, and outlast a restart" {
  with_server(() => {
    office = after_first_day()
    raise_a_flow(office)
    enter_tenths(office)
    raise_an_assay(office)
    lower_a_stock(office)
    try_other_changes(office)

    kill()
    start([])
    expect office.totals(["wet", "dry", "assay", "cu", "pile"], "2026-03-01", "2026-03-02")
      == "1325.1, 1180, 1.030, 12.16, 4800"
  })
}

test "places aren't lowered past a stored value, until it's corrected or taken back" {
  with_server(() => {
    office = after_first_day()
    (name, finer, coarser) = each(
      (Text("wet"), flow(3), flow(2)),
      (Text("pile"), stock(3), stock(2)),
      (Text("assay"), weighted("dry", 3), weighted("dry", 2, max: "40")),
    )
    expect office.defining(name, finer) == "204"
    office.enter("mill", "2026-03-02/1", "\{\"{name}\":0.085\}")
    office.enter("mill", "2026-03-02/2", "\{\"{name}\":7\}")

    definition = office.clerk.get("/measures/{name}").body
    reply = office.engineer.put("/measures/{name}", coarser)
    expect reply.status() == 409 and reply.contains("more decimal places")
    expect office.clerk.get("/measures/{name}").body == definition
    expect office.sheet("mill", "2026-03-02/1").text_at("values.{name}.value") == "0.085"

    office.enter("mill", "2026-03-02/1", "\{\"{name}\":{each("0.090", "null")}\}")
    expect office.defining(name, coarser) == "204"
    expect office.sheet("mill", "2026-03-02/2").text_at("values.{name}.value") == "7.00"
  })
}

test "the largest and smallest values keep every digit, and a seventh place is never rounded" {
  with_server(() => {
    office = after_first_day()
    expect office.defining("wet", flow(6)) == "204"
    expect answer(office.send_sheet("mill", "2026-03-02/1", `{"wet":0.0000005}`))
      == "400 too_many_places values.wet"
    office.enter("mill", "2026-03-02/1", `{"wet":999999999999.999999}`)
    office.enter("mill", "2026-03-02/2", `{"wet":0.000001}`)

    // Their total is whole, but the values aren't.
    expect office.totals(["wet"], "2026-03-02") == "1000000000000.000000"
    expect office.defining("wet", flow(each(0, 5))) == "409 conflict"
  })
}

test "a weighted ratio's total is rounded to its new places, and its portion keeps its own" {
  with_server(() => {
    office = after_first_day()
    expect office.totals(["moisture"], "2026-03-01") == "11.1"
    expect office.defining("moisture", weighted("wet", 6)) == "204"
    expect office.defining("assay", weighted("dry", 0)) == "204"
    expect office.totals(["moisture", "dry", "assay", "cu"], "2026-03-01")
      == "11.111111, 1000, 1, 12.00"
  })
}

test "places and a collection change together, or not at all" {
  with_server(() => {
    office = after_first_day()
    late = quantity("flow", 1, `{"mill":{"from":"2026-03-02"}}`)
    expect office.defining("wet", late) == "409 conflict"
    expect office.totals(["wet"], "2026-03-01", "2026-03-02")
      == "incomplete 1125 at 2026-03-02/1 at 2026-03-02/2"
    one_day = quantity("flow", 1, `{"mill":{"from":"2026-03-01","through":"2026-03-01"}}`)
    expect office.defining("wet", one_day) == "204"
    expect office.totals(["wet"], "2026-03-01", "2026-03-02") == "1125.0"
  })
}

// The engineer lowers `pile` to 0 places, and gives it a max, as the clerk enters 4800.5.
fn race(office: Office) -> List<scenarios.Reply> {
  tasks.map_index(2, turn => if turn == 0 {
    office.engineer.put("/measures/pile", quantity("stock", 0, from_march, max: "9000"))
  } else {
    office.send_sheet("mill", "2026-03-01/2", `{"pile":4800.5}`)
  })
}

test "fewer places and a value with more that are sent at the same time aren't both accepted" {
  with_server(() => {
    office = after_first_day()
    statuses = simulate(only: [], () => race(office)).map(reply => reply.status())
    expect (statuses, office.totals(["pile"], "2026-03-01")) is ([204, 400], "5000")
      | ([409, 204], "4800.500")
  })
}

test "whatever fails, a change of places is saved whole or not at all, and no value is rounded" {
  with_server(() => {
    office = after_first_day()
    replies = simulate(() => race(office))

    shown = office.totals(["pile"], "2026-03-01")
    expect shown is "5000" | "5000.000" | "4800.500"
    expect office.clerk.get("/measures/pile").contains("9000") == (shown == "5000")
    if replies[0].end is :status(204) { expect shown == "5000" }
    if replies[0].end is :status(409) { expect shown == "4800.500" }
    if replies[1].end is :status(204) { expect shown == "4800.500" }
  })
}
