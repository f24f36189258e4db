import server/scenarios
import /src/mines { open_mine }
import /src/scenes { with_server }

with scenarios

const plants = `{"groups":[{"name":"Plants","sites":["mill"]}]}`

test "a manager defines a grouping, whose sites then can't be removed" {
  with_server(() => {
    office = open_mine()
    expect office.engineer.put("/groupings/kind", plants).status() == 403
    expect office.manager.put("/groupings/kind", plants).status() == 204
    expect office.clerk.get("/groupings/kind").body == plants
    expect office.clerk.get("/groupings").json_at("kind") == plants
    expect office.engineer.delete("/sites/mill").status() == 409

    expect office.clerk.delete("/groupings/kind").status() == 403
    expect office.manager.delete("/groupings/kind").status() == 204
    expect office.engineer.delete("/sites/mill").status() == 204
  })
}

test "a grouping can't list a site twice, or one that doesn't exist" {
  with_server(() => {
    manager = open_mine().manager
    for body in [
      `{"groups":[{"name":"A","sites":["mill"]},{"name":"B","sites":["north","mill"]}]}`,
      `{"groups":[{"name":"A","sites":["mill","mill"]}]}`,
      `{"groups":[{"name":"A","sites":["mill"]},{"name":"A","sites":["north"]}]}`,
      `{"groups":[{"name":"A","sites":["west"]}]}`,
    ] {
      expect manager.put("/groupings/kind", body).status() == 400
    }
  })
}
