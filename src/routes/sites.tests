import server/scenarios { anonymous }
import /src/scenes { hire, with_server }

with scenarios

const pit = `{"kind":"pit","roster":[{"from":"2027-01-01","shifts":2}]}`

test "an engineer defines a site, and the others can only read it" {
  with_server(() => {
    (engineer, other) = (hire("eve", ["engineer"]), hire("cal", ["clerk", "manager"]))
    expect other.put("/sites/north", pit).text_at("error") == "not_your_duty"
    expect engineer.put("/sites/north", pit).status() == 204
    expect other.get("/sites/north").body == pit
    expect other.get("/sites").json_at("north") == pit
    expect anonymous().get("/sites").status() == 401

    expect other.delete("/sites/north").status() == 403
    expect engineer.delete("/sites/north").status() == 204
    expect engineer.delete("/sites/north").status() == 404
    expect other.get("/sites/north").status() == 404
  })
}

test "a roster has to be in order of date" {
  with_server(() => {
    engineer = hire("eve", ["engineer"])
    for second in ["2026-12-31", "2027-01-01"] {
      roster = `[{"from":"2027-01-01","shifts":2},{"from":"` + second + `","shifts":0}]`
      reply = engineer.put("/sites/north", `{"kind":"pit","roster":` + roster + "\}")
      expect reply.status() == 400 and reply.text_at("field") == "roster"
    }
  })
}
