import tasks
import server/scenarios { anonymous }
import /src/mines { open_mine }
import /src/scenes { hire, with_server }

with scenarios

const pit = `{"kind":"pit","roster":[{"from":"2027-01-01","shifts":2}]}`

test "an engineer defines a site, and the others can only read it" {
  with_server(() => {
    (engineer, other) = (hire("eve", ["engineer"]), hire("cal", ["clerk", "manager"]))
    expect other.put("/sites/north", pit).text_at("error") == "not_your_duty"
    expect engineer.put("/sites/north", pit).status() == 204
    expect other.get("/sites/north").body == pit
    expect other.get("/sites").json_at("north") == pit
    expect anonymous().get("/sites").status() == 401

    expect other.delete("/sites/north").status() == 403
    expect engineer.delete("/sites/north").status() == 204
    expect engineer.delete("/sites/north").status() == 404
    expect other.get("/sites/north").status() == 404
  })
}

test "a roster has to be in order of date" {
  with_server(() => {
    engineer = hire("eve", ["engineer"])
    for second in ["2026-12-31", "2027-01-01"] {
      roster = `[{"from":"2027-01-01","shifts":2},{"from":"` + second + `","shifts":0}]`
      reply = engineer.put("/sites/north", `{"kind":"pit","roster":` + roster + "\}")
      expect reply.status() == 400 and reply.text_at("field") == "roster"
    }
  })
}

fn north_with(roster: Str) -> Text { `{"kind":"pit","roster":[` + roster + "]\}" }

test "a roster can change, unless it would drop a shift that has values" {
  with_server(() => {
    office = open_mine()
    office.enter("north", "2027-01-01/1", `{"rock":1,"pile":1}`)
    office.enter("north", "2027-01-05/2", `{"rock":1}`)
    office.enter("south", "2027-01-09/1", `{"rock":1}`)
    two_shifts = `{"from":"2027-01-01","shifts":2}`
    cases: List<(Text, Int)> = [
      ("", 409),
      (`{"from":"2027-01-02","shifts":2}`, 409),
      (two_shifts + `,{"from":"2027-01-05","shifts":1}`, 409),
      (two_shifts + `,{"from":"2027-01-06","shifts":0}`, 204),
      (`{"from":"2027-01-01","shifts":1},{"from":"2027-01-05","shifts":3}`, 204),
    ]

    for (roster, status) in cases {
      expect office.engineer.put("/sites/north", north_with(roster)).status() == status
    }
  })
}

test "a value and a roster change that drops its shift are never both accepted" {
  with_server(() => {
    office = open_mine()
    statuses = simulate(only: [], () => tasks.map_index(2, i => {
      if i == 0 {
        office.send_sheet("north", "2027-01-01/1", `{"rock":5}`).status()
      } else {
        office.engineer.put("/sites/north", north_with("")).status()
      }
    }))

    expect statuses == [204, 409] or statuses == [404, 204]
  })
}
