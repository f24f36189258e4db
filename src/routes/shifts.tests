import tasks
import server/scenarios { kill, start }
import /src/bodies { quantity, weighted }
import /src/mines { mill_and_pit, open_idle_pit, open_mill_and_pit, open_mine }
import /src/scenes { answer, define, hire, with_server }

with scenarios

const first_shift = "/sites/north/shifts/2027-01-01/1"
const last_shift = "/sites/north/shifts/2027-01-01/2"

test "a clerk enters, corrects and takes back values, which outlast a crash" {
  with_server(() => {
    office = open_mine()
    office.enter("north", "2027-01-01/2", `{"rock":1000,"copper":"12.5","pile":0}`)
    office.enter("north", "2027-01-01/2", `{"rock":1100,"pile":null}`)
    kill()
    start([])

    sheet = office.manager.get(last_shift)
    expect sheet.text_at("values.rock.value") == "1100"
    expect sheet.text_at("values.copper.value") == "12.500"
    expect sheet.text_at("values.copper.entered_by") == "cal"
    expect sheet.json_at("missing") == `["assay","pile"]`
  })
}

test "a sheet works out its ratios, and asks for no assay of no rock" {
  with_server(() => {
    office = open_mine()
    expect office.clerk.get(first_shift).text_at("ratios.grade.status") == "incomplete"
    office.enter("north", "2027-01-01/1", `{"rock":900,"copper":9}`)
    expect office.clerk.get(first_shift).text_at("ratios.grade.value") == "1.00"

    office.enter("north", "2027-01-01/1", `{"rock":0,"copper":0}`)
    sheet = office.clerk.get(first_shift)
    expect sheet.text_at("ratios.grade.status") == "no_weight"
    expect sheet.json_at("missing") == "[]"
  })
}

test "a sheet only asks for a stock at the day's last shift, and takes it at any" {
  with_server(() => {
    (office, day) = (open_idle_pit(), "/sites/north/shifts/2026-02-26")
    expect office.clerk.get("{day}/1").json_at("missing") == `["cu","rock"]`
    expect office.clerk.get("{day}/2").json_at("missing") == `["cu","pile","pile_cu","rock"]`

    define(office.engineer, "/measures/assay", weighted("pile"))
    office.enter("north", "2026-02-26/1", `{"rock":1,"cu":0,"pile":9}`)
    expect office.clerk.get("{day}/1").json_at("missing") == "[]"
    expect office.clerk.get("{day}/1").text_at("values.pile.value") == "9"
    expect office.clerk.get("{day}/2").json_at("missing")
      == `["assay","cu","pile","pile_cu","rock"]`
  })
}

test "only a clerk enters values, and only for a rostered shift that has begun" {
  with_server(() => {
    (office, body) = (open_mine(), `{"values":{"rock":1}}`)
    expect office.engineer.patch(first_shift, body).status() == 403
    expect office.manager.patch(first_shift, body).status() == 403
    for shift in ["2027-01-01/0", "2027-01-01/3", "2026-12-31/1"] {
      expect office.clerk.patch("/sites/north/shifts/{shift}", body).text_at("error")
        == "not_rostered"
    }

    expect office.clerk.patch("/sites/west/shifts/2027-01-01/1", body).status() == 404
    expect office.clerk.patch("/sites/mill/shifts/2027-01-01/1", body).text_at("error") == "not_due"
    expect office.clerk.patch("/sites/north/shifts/2027-03-02/1", body).status() == 204
    expect office.clerk.patch("/sites/north/shifts/2027-03-03/1", body).text_at("error")
      == "in_the_future"
  })
}

test "one bad value saves none of the sheet" {
  with_server(() => {
    clerk = open_mine().clerk
    cases = [
      (`"fuel":1`, "unknown_measure"),
      (`"grade":1`, "worked_out"),
      (`"rock":1.5`, "too_many_places"),
      (`"rock":-1`, "out_of_range"),
      (`"assay":100.01`, "out_of_range"),
      (`"rock":1000000000001`, "bad_request"),
      (`"rock":1.0000001`, "too_many_places"),
      (`"rock":""`, "bad_request"),
    ]

    for (entry, code) in cases {
      reply = clerk.patch(first_shift, `{"values":{"pile":7,` + entry + "\}\}")
      expect (reply.status(), reply.text_at("error")) == (400, code)
    }

    expect clerk.get(first_shift).json_at("values") == "\{\}"
  })
}

test "clerks who fill in one sheet at the same time don't undo each other" {
  with_server(() => {
    clerks = [open_mine().clerk, hire("cy", ["clerk"])]
    bodies = [`{"values":{"rock":5}}`, `{"values":{"pile":6}}`]
    _ = simulate(only: [], () => tasks.map_index(2, i => clerks[i].patch(last_shift, bodies[i])))
    expect clerks[0].get(last_shift).json_at("missing") == `["assay","copper"]`
  })
}

test "a value with seven or more places is refused as one with three is" {
  with_server(() => {
    office = open_mill_and_pit()
    define(office.engineer, "/measures/wet", quantity("flow", 2, mill_and_pit))
    define(office.engineer, "/measures/moisture", weighted("wet", 1))
    usual = office.send_sheet("mill", "2026-03-02/1", `{"moisture":10,"wet":0.123}`)
    expect (usual.text_at("error"), usual.text_at("field")) == ("too_many_places", "values.wet")
    for wet in ["0.1234567", `"0.1234567"`, "0.30000000000000004", "1e-7", `"1e-7"`] {
      reply = office.send_sheet("mill", "2026-03-02/1", `{"moisture":10,"wet":` + "{wet}\}")
      expect (reply.status(), reply.body) == (400, usual.body)
    }

    for wet in [`"abc"`, "1000000000001"] {
      expect answer(office.send_sheet("mill", "2026-03-02/1", `{"moisture":10,"wet":` + "{wet}\}"))
        == "400 bad_request values.wet"
    }

    expect office.sheet("mill", "2026-03-02/1").json_at("values") == "\{\}"
    office.enter("mill", "2026-03-02/1", `{"moisture":10,"wet":0.30000000000}`)
    expect office.sheet("mill", "2026-03-02/1").text_at("values.wet.value") == "0.30"
  })
}
