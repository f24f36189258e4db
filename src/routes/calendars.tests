import server/scenarios
import /src/scenes { hire, with_server }

with scenarios

const weeks = `{"kind":"days","start":"2027-01-04","length":7}`

test "a manager defines a calendar, and the others can only read it" {
  with_server(() => {
    (manager, other) = (hire("meg", ["manager"]), hire("cal", ["clerk", "engineer"]))
    expect other.put("/calendars/weeks", weeks).status() == 403
    expect manager.put("/calendars/weeks", weeks).status() == 204
    expect other.get("/calendars/weeks").body == weeks
    expect other.get("/calendars").json_at("weeks") == weeks
    expect other.delete("/calendars/weeks").status() == 403
    expect manager.delete("/calendars/weeks").status() == 204
    expect other.get("/calendars/weeks").status() == 404
  })
}

test "periods can't overlap, run backward or be empty" {
  with_server(() => {
    manager = hire("meg", ["manager"])
    first = `{"name":"P1","from":"2027-01-01","through":"2027-01-28"}`
    for second in [
      `{"name":"P2","from":"2027-01-28","through":"2027-02-28"}`,
      `{"name":"P2","from":"2027-02-28","through":"2027-02-01"}`,
    ] {
      body = `{"kind":"listed","periods":[` + "{first},{second}]\}"
      expect manager.put("/calendars/own", body).status() == 400
    }

    expect manager.put("/calendars/own", weeks.replace(":7", ":0")).status() == 400
  })
}
