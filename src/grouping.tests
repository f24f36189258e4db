test "sites follow their groups' order, and those that are left come last" {
  grouping = Grouping {
    groups: [
      Group { name: "Plants", sites: ["mill"] },
      Group { name: "Closed", sites: [] },
      Group { name: "Pits", sites: ["south", "north"] },
    ],
  }

  expect grouping.split(["east", "mill", "north", "south"]) == [
    GroupSites { name: "Plants", sites: ["mill"] },
    GroupSites { name: "Pits", sites: ["north", "south"] },
    GroupSites { name: none, sites: ["east"] },
  ]
  expect grouping.split([]).is_empty()
}

type Letter = a | b | c | d

test "groups are refused just when a name or a site is repeated" (
  drawn: List<(Letter, List<Letter>)>,
) {
  groups =
    drawn.map(((name, sites)) => Group { name: name.name, sites: sites.map(it => Name(it.name)) })
  is_plain = Letter.all.all(letter => {
    drawn.count(it => it.0 == letter) <= 1
      and drawn.sum(it => it.1.count(site => site == letter)) <= 1
  })

  expect has_no_repeats(groups) == is_plain
}
