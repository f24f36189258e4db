import server/scenarios
import /src/bodies { percent, quantity, weighted }
import /src/mines { open_mine }
import /src/scenes { with_server }

with scenarios

test "an engineer defines measures, and the others can only read them" {
  with_server(() => {
    office = open_mine()
    expect office.clerk.get("/measures/grade").text_at("numerator") == "copper"
    expect office.manager.get("/measures").text_at("pile.kind") == "stock"
    expect office.clerk.put("/measures/fuel", quantity("flow", 0)).status() == 403
    expect office.manager.delete("/measures/grade").status() == 403
    expect office.engineer.delete("/measures/grade").status() == 204
    expect office.clerk.get("/measures/grade").status() == 404
  })
}

test "a definition that couldn't be combined is refused" {
  with_server(() => {
    engineer = open_mine().engineer
    scenes.define(engineer, "/measures/survey", quantity("flow", 0, `{}`, min: "-5"))
    cases: List<(Text, Text)> = [
      (percent("copper", "nothing"), "unknown_part"),
      (percent("grade", "rock"), "unknown_part"),
      (percent("new", "rock"), "unknown_part"),
      (percent("copper", "pile"), "mixed_parts"),
      (percent("copper", "survey"), "negative_weight"),
      (weighted("rock", max: "-1"), "empty_range"),
      (quantity("flow", 0, `{"north":{"from":"2027-01-02","through":"2027-01-01"}}`), "no_days"),
      (quantity("flow", 0, `{"west":{"from":"2027-01-01"}}`), "unknown_site"),
      (quantity("average", 0), "bad_request"),
      (quantity("flow", 7), "bad_request"),
    ]

    for (body, code) in cases {
      reply = engineer.put("/measures/new", body)
      expect (reply.status(), reply.text_at("error")) == (400, code)
    }

    expect engineer.get("/measures/new").status() == 404
  })
}

test "what a measure is made from can't be removed or made unfit" {
  with_server(() => {
    engineer = open_mine().engineer
    expect engineer.delete("/measures/copper").status() == 409
    expect engineer.put("/measures/copper", quantity("stock", 3)).status() == 409
    expect engineer.delete("/sites/north").status() == 409
    expect engineer.delete("/sites/mill").status() == 204
  })
}
