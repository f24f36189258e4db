import server/scenarios
import /src/scenes { Office, open_mine, with_server }

with scenarios

const daily =
  `{"measures":["rock","grade","assay","pile"],"groupings":["kind"],"calendars":["days"]}`

fn mine_with_table() -> Office {
  office = open_mine()
  pits = `{"groups":[{"name":"Pits","sites":["north","south"]}]}`
  scenes.define(office.manager, "/groupings/kind", pits)
  scenes.define(
    office.manager,
    "/calendars/days",
    `{"kind":"days","start":"2027-01-01","length":1}`,
  )
  scenes.define(office.manager, "/tables/daily", daily)
  office
}

test "a manager builds a table, whose parts then can't be removed" {
  with_server(() => {
    office = mine_with_table()
    expect office.clerk.get("/tables/daily").body == daily
    expect office.clerk.get("/tables").json_at("daily") == daily
    expect office.engineer.put("/tables/daily", daily).status() == 403
    expect office.clerk.delete("/tables/daily").status() == 403

    remove_parts = [
      (office.engineer, "/measures/pile"),
      (office.manager, "/groupings/kind"),
      (office.manager, "/calendars/days"),
    ]

    for (client, path) in remove_parts { expect client.delete(path).status() == 409 }
    expect office.manager.delete("/tables/daily").status() == 204
    for (client, path) in remove_parts { expect client.delete(path).status() == 204 }
  })
}

test "a table is made of things that are defined" {
  with_server(() => {
    manager = mine_with_table().manager
    for body in [
      `{"measures":[]}`,
      `{"measures":["rock","rock"]}`,
      `{"measures":["fuel"]}`,
      `{"measures":["rock"],"groupings":["days"]}`,
      `{"measures":["rock"],"calendars":["kind"]}`,
    ] {
      expect manager.put("/tables/other", body).status() == 400
    }
  })
}
