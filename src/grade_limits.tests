// A ratio's `max`, which keeps an impossible grade from being entered by way of its parts.
import server/scenarios { kill, start }
import ./scenes { Office, define, open_idle_pit, percent, record, with_server }

with scenarios

const accepted: (Int, Text) = (204, "")
const too_rich: (Int, Text) = (400, "out_of_range")

fn limited_pit() -> Office {
  office = open_idle_pit()
  define(office.engineer, "/measures/grade", percent("cu", "rock", `,"max":40`))
  office
}

test "a sheet that puts a grade above its max is refused whole, by the grade's name" {
  with_server(() => {
    (clerk, path) = (limited_pit().clerk, "/sites/north/shifts/2026-02-26/1")
    reply = clerk.patch(path, `{"values":{"pile":7,"rock":100,"cu":500}}`)
    expect (reply.status(), reply.text_at("error")) == too_rich
    expect reply.text_at("message") == "ratios.grade: would be above its max"
    expect clerk.get(path).json_at("values") == "\{\}"
  })
}

test "a grade is compared exactly, and one part may have been entered earlier" {
  with_server(() => {
    office = limited_pit()
    kill()
    start([])
    cases = [
      (`{"rock":100,"cu":40}`, accepted),
      (`{"rock":99}`, too_rich),
      (`{"rock":0}`, too_rich),
      (`{"cu":40.01}`, too_rich),
      (`{"rock":100000,"cu":40000.01}`, too_rich),
      (`{"rock":1000000000000,"cu":400000000000.01}`, too_rich),
      (`{"rock":1000000000000,"cu":400000000000}`, accepted),
      (`{"rock":0,"cu":0}`, accepted),
      (`{"cu":500,"rock":null}`, accepted),
    ]

    for (values, answer) in cases { expect office.refusal("2026-02-26/1", values) == answer }
  })
}

test "a new max only applies to new entries, and a value can always be taken back" {
  with_server(() => {
    (office, shift) = (limited_pit(), "2026-02-26/2")
    record(office, "north", "2026-02-26/1", `{"rock":0,"cu":0}`)
    record(office, "north", shift, `{"cu":500}`)
    expect office.refusal(shift, `{"rock":100}`) == too_rich
    record(office, "north", shift, `{"rock":2000}`)

    define(office.engineer, "/measures/grade", percent("cu", "rock", `,"max":10`))
    expect office.clerk.get("/measures/grade").json_at("max") == "10.000000"
    expect office.figure("grade", "02-26") == "25.00"
    record(office, "north", shift, `{"pile":5000}`)
    expect office.refusal(shift, each(`{"rock":2001}`, `{"rock":2000}`)) == too_rich
    record(office, "north", shift, `{"rock":null}`)

    define(office.engineer, "/measures/grade", percent("cu", "rock"))
    record(office, "north", shift, `{"rock":1}`)
  })
}

test "a stockpile's grade has its max at a survey too" {
  with_server(() => {
    office = open_idle_pit()
    define(office.engineer, "/measures/pile_grade", percent("pile_cu", "pile", `,"max":"2.5"`))
    record(office, "north", "2026-03-03/0", `{"pile":1000,"pile_cu":25}`)
    expect office.refusal("2026-03-03/0", `{"pile":999}`) == too_rich
    record(office, "north", "2026-03-04/0", `{"pile":999}`)
  })
}
