import tasks
import server/scenarios { kill, start }
import /src/scenes { hire, open_mine, record, with_server }

with scenarios

const first_shift = "/sites/north/shifts/2027-01-01/1"

test "a clerk enters, corrects and takes back values, which outlast a crash" {
  with_server(() => {
    office = open_mine()
    record(office, "north", "2027-01-01/1", `{"rock":1000,"copper":"12.5","pile":0}`)
    record(office, "north", "2027-01-01/1", `{"rock":1100,"pile":null}`)
    kill()
    start([])

    sheet = office.manager.get(first_shift)
    expect sheet.text_at("values.rock.value") == "1100"
    expect sheet.text_at("values.copper.value") == "12.500"
    expect sheet.text_at("values.copper.entered_by") == "cal"
    expect sheet.json_at("missing") == `["assay","pile"]`
  })
}

test "only a clerk enters values, and only for a rostered shift that has begun" {
  with_server(() => {
    (office, body) = (open_mine(), `{"values":{"rock":1}}`)
    expect office.engineer.patch(first_shift, body).status() == 403
    expect office.manager.patch(first_shift, body).status() == 403
    for shift in ["2027-01-01/0", "2027-01-01/3", "2026-12-31/1"] {
      expect office.clerk.patch("/sites/north/shifts/{shift}", body).text_at("error")
        == "not_rostered"
    }

    expect office.clerk.patch("/sites/west/shifts/2027-01-01/1", body).status() == 404
    expect office.clerk.patch("/sites/mill/shifts/2027-01-01/1", body).text_at("error") == "not_due"
    expect office.clerk.patch("/sites/north/shifts/2027-03-02/1", body).status() == 204
    expect office.clerk.patch("/sites/north/shifts/2027-03-03/1", body).text_at("error")
      == "in_the_future"
  })
}

test "one bad value saves none of the sheet" {
  with_server(() => {
    clerk = open_mine().clerk
    cases = [
      (`"fuel":1`, "unknown_measure"),
      (`"grade":1`, "worked_out"),
      (`"rock":1.5`, "too_many_places"),
      (`"rock":-1`, "out_of_range"),
      (`"assay":100.01`, "out_of_range"),
      (`"rock":1000000000001`, "bad_request"),
      (`"rock":1.0000001`, "bad_request"),
      (`"rock":""`, "bad_request"),
    ]

    for (entry, code) in cases {
      reply = clerk.patch(first_shift, `{"values":{"pile":7,` + entry + "\}\}")
      expect (reply.status(), reply.text_at("error")) == (400, code)
    }

    expect clerk.get(first_shift).json_at("values") == "\{\}"
  })
}

test "clerks who fill in one sheet at the same time don't undo each other" {
  with_server(() => {
    clerks = [open_mine().clerk, hire("cy", ["clerk"])]
    bodies = [`{"values":{"rock":5}}`, `{"values":{"pile":6}}`]
    _ = simulate(only: [], () => tasks.map_index(2, i => clerks[i].patch(first_shift, bodies[i])))
    expect clerks[0].get(first_shift).json_at("missing") == `["assay","copper"]`
  })
}
