import tasks
import server/scenarios
import /src/bodies { percent, quantity, weighted }
import /src/mines { open_mine }
import /src/scenes { with_server }

with scenarios

test "an engineer defines measures, and the others can only read them" {
  with_server(() => {
    office = open_mine()
    expect office.clerk.get("/measures/grade").text_at("numerator") == "copper"
    expect office.manager.get("/measures").text_at("pile.kind") == "stock"
    expect office.clerk.put("/measures/fuel", quantity("flow", 0)).status() == 403
    expect office.manager.delete("/measures/grade").status() == 403
    expect office.engineer.delete("/measures/grade").status() == 204
    expect office.clerk.get("/measures/grade").status() == 404
  })
}

test "a definition that couldn't be combined is refused" {
  with_server(() => {
    engineer = open_mine().engineer
    scenes.define(engineer, "/measures/survey", quantity("flow", 0, `{}`, min: "-5"))
    cases: List<(Text, Text)> = [
      (percent("copper", "nothing"), "unknown_part"),
      (percent("grade", "rock"), "unknown_part"),
      (percent("new", "rock"), "unknown_part"),
      (percent("copper", "pile"), "mixed_parts"),
      (percent("copper", "survey"), "negative_weight"),
      (weighted("rock", max: "-1"), "empty_range"),
      (quantity("flow", 0, `{"north":{"from":"2027-01-02","through":"2027-01-01"}}`), "no_days"),
      (quantity("flow", 0, `{"west":{"from":"2027-01-01"}}`), "unknown_site"),
      (quantity("average", 0), "bad_request"),
      (quantity("flow", 7), "bad_request"),
    ]

    for (body, code) in cases {
      reply = engineer.put("/measures/new", body)
      expect (reply.status(), reply.text_at("error")) == (400, code)
    }

    expect engineer.get("/measures/new").status() == 404
  })
}

test "what a measure is made from can't be removed or made unfit" {
  with_server(() => {
    engineer = open_mine().engineer
    expect engineer.delete("/measures/copper").status() == 409
    expect engineer.put("/measures/copper", quantity("stock", 3)).status() == 409
    expect engineer.delete("/sites/north").status() == 409
    expect engineer.delete("/sites/mill").status() == 204
  })
}

test "a measure can be redefined until it has values, and then keeps them and their meaning" {
  with_server(() => {
    office = open_mine()
    scenes.define(office.engineer, "/measures/pile", quantity("flow", 1))
    for day in ["02", "04", "06"] { office.enter("north", "2027-01-{day}/1", `{"pile":1.5}`) }
    cases: List<(Text, Int)> = [
      (quantity("stock", 1), 409),
      (quantity("flow", 0), 409),
      (quantity("flow", 1, unit: "kg"), 409),
      (quantity("flow", 1, `{"south":{"from":"2027-01-01"}}`), 409),
      (quantity("flow", 1, `{"north":{"from":"2027-01-03"}}`), 409),
      (quantity("flow", 1, `{"north":{"from":"2027-01-01","through":"2027-01-05"}}`), 409),
      (quantity("flow", 1, `{"north":{"from":"2027-01-02","through":"2027-01-06"}}`), 204),
    ]

    for (body, status) in cases {
      expect office.engineer.put("/measures/pile", body).status() == status
    }

    expect office.engineer.delete("/measures/pile").status() == 409
  })
}

test "an assay isn't dropped or changed by way of its weight" {
  with_server(() => {
    office = open_mine()
    expect office.engineer.delete("/measures/grade").status() == 204
    office.enter("north", "2027-01-01/1", `{"assay":0.8}`)
    later = quantity("flow", 0, `{"north":{"from":"2027-01-02"}}`)
    expect office.engineer.put("/measures/rock", later).status() == 409
    expect office.engineer.put("/measures/rock", quantity("stock", 0)).status() == 409
  })
}

test "a value and a change to its measure's collection that drops it are never both accepted" {
  with_server(() => {
    office = open_mine()
    later = quantity("stock", 0, `{"north":{"from":"2027-01-02"}}`)
    statuses = simulate(only: [], () => tasks.map_index(2, i => {
      if i == 0 {
        office.send_sheet("north", "2027-01-01/1", `{"pile":5}`).status()
      } else {
        office.engineer.put("/measures/pile", later).status()
      }
    }))

    expect statuses == [204, 409] or statuses == [400, 204]
  })
}
