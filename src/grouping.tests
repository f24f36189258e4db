test "sites follow their groups' order, and those that are left come last" {
  grouping = Grouping {
    groups: [
      Group { name: "Plants", sites: ["mill"] },
      Group { name: "Closed", sites: [] },
      Group { name: "Pits", sites: ["south", "north"] },
    ],
  }

  expect grouping.split(["east", "mill", "north", "south"]) == [
    Part { name: "Plants", sites: ["mill"] },
    Part { name: "Pits", sites: ["north", "south"] },
    Part { name: none, sites: ["east"] },
  ]
  expect grouping.split([]).is_empty()
}
