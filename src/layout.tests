import random
import ./calendar { Cycle }
import ./grouping { Group }
import ./plain_calendars { any_calendar, plain_columns }
import ./samples { day }

fn heading(names: [Text?]) -> Text { names.map(name => name else "other").join("/") }

test "rows nest one grouping inside another, down to sites" {
  kind = Grouping { groups: [Group { name: "Pits", sites: ["a", "b"] }] }
  area = Grouping { groups: [Group { name: "East", sites: ["b", "c"] }] }
  found = rows(["a", "b", "c"], [kind, area])
  expect found.map(row => "{heading(row.groups)} {row.site else "all"} {row.sites.join("")}") == [
    " all abc",
    "Pits all ab",
    "Pits/East all b",
    "Pits/East b b",
    "Pits/other all a",
    "Pits/other a a",
    "other all c",
    "other/East all c",
    "other/East c c",
  ]
}

test "a week is cut in two at the end of its month" {
  months = Calendar.months(Cycle { start: day(1), length: 1 })
  weeks = Calendar.days(Cycle { start: day(1), length: 7 })
  found = columns(Span { from: day(29), through: day(36) }, [months, weeks])
  expect found.map(it => "{heading(it.periods)} {it.span.from} {it.span.through}") == [
    " 2027-01-29 2027-02-05",
    "2027-01-01 2027-01-29 2027-01-31",
    "2027-01-01/2027-01-29 2027-01-29 2027-01-31",
    "2027-02-01 2027-02-01 2027-02-05",
    "2027-02-01/2027-01-29 2027-02-01 2027-02-04",
    "2027-02-01/2027-02-05 2027-02-05 2027-02-05",
  ]
}

test "columns agree with a model that goes a day at a time" (seed: u64) {
  var rng = random.new(seed)
  from = day(rng.below(800))  // 2028 is a leap year.
  span = Span { from, through: from.plus(rng.below(500)) }
  calendars = List.filled_by(rng.below(5), _ => any_calendar(edit rng, from, 60))
  expect columns(span, calendars) == plain_columns(span, calendars)
}
