// Ordinary requests at one small mill, as its people would send them.
import json
import server/scenarios { anonymous, wait }
import ./bodies { quantity, weighted }
import ./mines { from_march }
import ./samples { day }
import ./scenes { Office, admin, answer, define, hire, hire_office, with_server }

with scenarios

const one_shift = `[{"from":"2026-03-01","shifts":1}]`
const first_shift = "2026-03-01/1"
const report = "/tables/t/report?from=2026-03-01&through=2026-03-01"

fn site(kind: Str, roster: Str) -> Text {
  json.object().put("kind", kind).raw("roster", roster).finish()
}

fn one_shift_mill() -> Office {
  office = hire_office()
  define(office.engineer, "/sites/mill", site("plant", one_shift))
  define(office.engineer, "/measures/wet", quantity("flow", 1, from_march))
  define(office.engineer, "/measures/moisture", weighted("wet", 1))
  define(office.manager, "/tables/t", `{"measures":["wet","moisture"]}`)
  office.enter("mill", first_shift, `{"wet":100,"moisture":10}`)
  office
}

// A second clerk corrects `wet` a minute later.
fn correct_wet(office: Office) {
  wait(1m)
  Office { ..office, clerk: hire("cy", ["clerk"]) }.enter("mill", first_shift, `{"wet":120}`)
}

test "a correction takes its clerk's name, and the sheet's other values keep their own" {
  with_server(() => {
    office = one_shift_mill()
    before = office.sheet("mill", first_shift)
    correct_wet(office)

    sheet = office.sheet("mill", first_shift)
    expect (sheet.text_at("values.wet.value"), sheet.text_at("values.wet.entered_by"))
      == ("120.0", "cy")
    expect sheet.text_at("values.wet.entered_at") != before.text_at("values.wet.entered_at")
    expect sheet.text_at("values.moisture.entered_by") == "cal"
    expect sheet.json_at("values.moisture") == before.json_at("values.moisture")
  })
}

test "a site's kind can change, which changes its tag and no report" {
  with_server(() => {
    office = one_shift_mill()
    correct_wet(office)
    (tag, before) = (office.engineer.get("/sites/mill").header("etag"), office.manager.get(report))

    define(office.engineer, "/sites/mill", site("pit", one_shift))
    expect office.engineer.get("/sites/mill").header("etag") != tag
    expect office.manager.get(report).body == before.body
    expect before.text_at("rows.0.cells.wet.0.value") == "120.0"
  })
}

// A roster with a stretch for each day.
fn roster_of(stretches: Int, shifts: Int) -> Text {
  each_day = List.filled_by(stretches, at => {
    json.object().put("from", "{day(at)}").put("shifts", shifts).finish()
  })

  "[{each_day.join(",")}]"
}

test "a site has up to 24 shifts a day and 2,000 stretches" {
  with_server(() => {
    engineer = one_shift_mill().engineer
    for (stretches, shifts, status) in [
      (1, 24, 204),
      (1, 25, 400),
      (2_000, 1, 204),
      (2_001, 1, 400),
    ] {
      body = site("pit", roster_of(stretches, shifts))
      expect engineer.put("/sites/spare", body).status() == status
    }

    expect engineer.delete("/sites/spare").status() == 204
  })
}

test "a table has up to four calendars" {
  with_server(() => {
    manager = one_shift_mill().manager
    names: List<Text> = ["a", "b", "c", "d", "e"]
    for name in names {
      define(manager, "/calendars/{name}", `{"kind":"days","start":"2026-03-01","length":1}`)
    }

    for (count, status) in [(4, 204), (5, 400)] {
      body = json.object().texts("measures", ["wet"]).texts("calendars", names[..count])
      expect manager.put("/tables/other", body.finish()).status() == status
    }
  })
}

test "a body that can't be read is refused ahead of a stale tag" {
  with_server(() => {
    engineer = one_shift_mill().engineer
    stale = engineer.with_header("if-match", `"another"`)
    for (most, wanted) in [("500.1234567", "400 bad_request max"), ("500", "412 changed")] {
      expect answer(stale.put("/measures/wet", quantity("flow", 1, from_march, max: most)))
        == wanted
    }

    expect not engineer.get("/measures/wet").body.contains("max")
  })
}

test "a report refuses a date that's sent twice, and a list ignores its parameters" {
  with_server(() => {
    manager = one_shift_mill().manager
    expect answer(manager.get("{report}&from=2026-03-01")) == "400 bad_request from"

    // The mill no longer fits the parameter, and is still listed.
    define(hire("ed", ["engineer"]), "/sites/mill", site("pit", one_shift))
    sites = manager.get("/sites?kind=plant")
    expect sites.body == manager.get("/sites").body and sites.text_at("mill.kind") == "pit"
  })
}

test "an admin has no duty until they give it to themselves, and then has just that one" {
  with_server(() => {
    (office, root) = (one_shift_mill(), admin())
    expect answer(root.put("/sites/spare", site("pit", one_shift))) == "403 not_your_duty"

    people = root.get("/people")
    own = List
      .filled_by(people.int_at("people.size"), at => "people.{at}")
      .first_where(person => people.text_at("{person}.name") == "root")
    id = people.text_at("{own else panic("the admin is listed")}.id")
    define(root, "/people/{id}", `{"duties":["engineer"],"disabled":false}`)

    expect answer(root.put("/sites/spare", site("pit", one_shift))) == "204"
    expect answer(Office { ..office, clerk: root }.send_sheet("mill", first_shift, `{"wet":1}`))
      == "403 not_your_duty"
  })
}

test "a stranger may ask whether the server is up, but not for a report" {
  with_server(() => {
    _ = one_shift_mill()
    expect anonymous().get("/healthz").status() == 200
    expect anonymous().get(report).status() == 401
  })
}
