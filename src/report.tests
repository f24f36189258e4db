// Compares reports on made-up mines with a slow model, which is written from the spec and calls
// none of the report's code. Sites and days are small numbers here, and values are whole.
import random
import ./calendar { Cycle }
import ./grouping { Group, Grouping }
import ./measure { Collection, Quantity, Ratio, Weighted }
import ./samples { day }
import ./site { Site, Stretch }
import ./state { Reading }

const site_count = 4
const last_day = 9

// A ratio has the names of its two parts, and one that's entered is its own first part.
table Kind   | is_stock: Bool | top: Str     | weight: Str? {
  copper     | false          | "copper"     | none
  rock       | false          | "rock"       | none
  held       | true           | "held"       | none
  pile       | true           | "pile"       | none
  grade      | false          | "copper"     | "rock"
  assay      | false          | "assay"      | "rock"
  pile_grade | true           | "held"       | "pile"
  pile_assay | true           | "pile_assay" | "pile"
}

type Mine {
  shifts: Map<(Int, Int), Int> = Map(),             // by site and day
  collected: Map<(Text, Int), (Int, Int)> = Map(),  // first and last day, by measure and site
  values: Map<(Text, Int, Int, Int), Int> = Map(),  // by measure, site, day and shift
  group: Map<(Int, Int), Text> = Map(),             // by level and site
}

fn Mine.is_due(self, kind: Kind, site: Int, on: Int) -> Bool {
  [kind.top, kind.weight else kind.top].any(name => {
    @collected.get((name, site)) is some((first, last)) and first <= on <= last
  })
}

// Each shift, as its site, day and number, that a figure for these sites and days needs.
fn Mine.needed(self, kind: Kind, sites: [Int], first: Int, last: Int) -> List<(Int, Int, Int)> {
  var needed = List<(Int, Int, Int)>()
  for site in sites {
    var worked = List<(Int, Int, Int)>()
    for on in 0..=last {
      for number in 1..=@shifts[(site, on)] { worked.push((site, on, number)) }
    }

    if not kind.is_stock {
      needed.append(worked.filter(it => it.1 >= first and @is_due(kind, site, it.1)))
    } else if @is_due(kind, site, last) {
      needed.extend(worked.last_items(1))
    }
  }

  needed
}

// A shift's quantity, or for a ratio its copper in hundredths and its rock. None if it's missing.
fn Mine.entry(self, kind: Kind, shift: (Int, Int, Int)) -> (Int, Int)? {
  top = @values.get((kind.top, shift.0, shift.1, shift.2))
  weight_name = kind.weight else return (try top, 0)
  rock = try @values.get((weight_name, shift.0, shift.1, shift.2))
  if kind.top != kind.name { return (100 * try top, rock) }
  if rock == 0 { (0, 0) } else { (rock * try top, rock) }
}

fn Mine.expected(self, kind: Kind, needed: [(Int, Int, Int)]) -> Cell {
  entries = needed.filter_map(shift => @entry(kind, shift))
  (top, rock) = (entries.sum(it => it.0), entries.sum(it => it.1))
  var figure: Text? = none
  if kind.weight is none and entries.size > 0 { figure = "{top}" }
  if rock > 0 {
    hundredths = (200 * top + rock) / (2 * rock)
    figure = "{hundredths / 100}.{(hundredths % 100).zero_pad(2)}"
  }

  (reported, missing) = (entries.size, needed.size - entries.size)
  if needed.is_empty() { return Cell { status: :not_due, reported, missing } }
  if missing > 0 {
    return Cell { status: :incomplete, partial: figure, reported, missing }
  }

  Cell {
    status: if figure is none { :no_weight } else { :complete },
    value: figure,
    reported,
    missing,
  }
}

fn add_sites(edit mine: Mine, edit state: State, edit rng: random.Rng) {
  for site in 0..site_count {
    var roster = List<Stretch>(), shifts = 0
    for on in 0..=last_day {
      if rng.below(3) == 0 {
        shifts = rng.below(4)
        roster.push(Stretch { from: day(on), shifts })
      }

      mine.shifts[(site, on)] = shifts
    }

    state.sites.put("{site}", Site { kind: :pit, roster })
  }
}

fn add_measure(edit mine: Mine, edit state: State, edit rng: random.Rng, kind: Kind) {
  if kind.weight is some(weight) {
    return state.measures.put(
      kind.name,
      if kind.top == kind.name {
        :weighted(Weighted { unit: "%", places: 2, weight })
      } else {
        :ratio(Ratio { unit: "%", places: 2, numerator: kind.top, weight, scale: 100 })
      },
    )
  }

  var collected = Map<Name, Collection>()
  for site in 0..site_count {
    if rng.below(10) == 0 { continue }
    (first, last) = if rng.below(5) == 0 { (rng.below(4), 3 + rng.below(6)) } else { (0, last_day) }
    mine.collected[(kind.name, site)] = (first, last)
    collected["{site}"] = Collection { from: day(first), through: day(last) }
  }

  quantity = Quantity { unit: "t", places: 0, collected }
  state.measures.put(kind.name, if kind.is_stock { :stock(quantity) } else { :flow(quantity) })
}

fn add_values(edit mine: Mine, edit state: State, edit rng: random.Rng, kind: Kind) {
  percent_missing = [0, 0, 5, 50][rng.below(4)]
  for (site, on), shifts in copy mine.shifts {
    for number in 1..=shifts {
      if not mine.is_due(kind, site, on) or rng.below(100) < percent_missing { continue }
      value = if rng.below(4) == 0 { 0 } else { rng.below(1_000) }
      mine.values[(kind.name, site, on, number)] = value
      reading = Reading {
        value: amounts.Millionths(value),
        entered_by: "",
        entered_at: Moment.epoch(),
      }

      state.readings.put((kind.name, "{site}", day(on), number), reading)
    }
  }
}

fn add_level(edit mine: Mine, edit state: State, edit rng: random.Rng, level: Int) {
  var groups: List<Group> = [Group { name: "A", sites: [] }, Group { name: "B", sites: [] }]
  for site in 0..site_count {
    edit group = groups.get(rng.below(3)) else continue
    group.sites.push("{site}")
    mine.group[(level, site)] = group.name
  }

  state.groupings.put("{level}", Grouping { groups })
  state.calendars.put("{level}", :days(Cycle {
    start: day(rng.below(5)),
    length: 1 + rng.below(5),
  }))
}

fn Mine.sites_in(self, row: Row) -> List<Int> {
  List.filled_by(site_count, site => site).filter(site => {
    (row.site is none or row.site == "{site}")
      and every level in 0..row.groups.size { @group.get((level, site)) == row.groups[level] }
  })
}

fn number_of(on: Day) -> Int { on.number - day(0).number }

fn so_far(cell: Cell) -> Int { (cell.value else cell.partial)?.to_int() else 0 }

test "a report agrees with the model, and its flows add up at every level" (seed: u64) {
  var mine = Mine {}, state = State {}, rng = random.new(seed)
  add_sites(edit mine, edit state, edit rng)
  for kind in Kind.all { add_measure(edit mine, edit state, edit rng, kind) }
  for kind in Kind.all.filter(it => it.top == it.name) {
    add_values(edit mine, edit state, edit rng, kind)
  }

  for level in 0..2 { add_level(edit mine, edit state, edit rng, level) }

  levels: List<Name> = ["0", "1"]
  table = Layout {
    measures: Kind.all.map(kind => Name(kind.name)),
    groupings: levels[..rng.below(3)],
    calendars: levels[..rng.below(3)],
  }

  report = build(state, table, Span { from: day(rng.below(5)), through: day(4 + rng.below(6)) })
  var missing = Set<(Text, Text, Day, Int)>()
  for row in report.rows {
    for kind in Kind.all {
      for at, column in report.columns {
        needed =
          mine.needed(kind, mine.sites_in(row), number_of(column.from), number_of(column.through))
        expect row.cells[kind.name][at] == mine.expected(kind, needed)
        for (site, on, number) in needed.filter(shift => mine.entry(kind, shift) is none) {
          missing.add((kind.name, "{site}", day(on), number))
        }
      }
    }
  }

  expect Set.of(report.missing.map(it => (it.measure, it.site, it.day, it.shift))) == missing
  expect report.missing.size == missing.size

  total = so_far(report.rows[0].cells["rock"][0])
  for depth in 0..=table.groupings.size + 1 {
    rows =
      report.rows.filter(row => row.groups.size + (if row.site is none { 0 } else { 1 }) == depth)
    for time_depth in 0..=table.calendars.size {
      var added = 0
      for at, column in report.columns {
        if column.periods.size == time_depth {
          added += rows.sum(row => so_far(row.cells["rock"][at]))
        }
      }

      expect added == total
    }
  }
}

// Sites that work 24 shifts a day, and flows that aren't collected at any of them.
fn build_sized(sites: Int, measures: Int, days: Int, calendars: List<Name>) -> Report {
  var state = State {}
  names = List.filled_by(measures, n => Name("m{n}"))
  roster: List<Stretch> = [Stretch { from: day(0), shifts: 24 }]
  for site in 0..sites { state.sites.put("{site}", Site { kind: :pit, roster }) }
  for name in names {
    state.measures.put(name, :flow(Quantity { unit: "t", places: 0, collected: Map() }))
  }

  state.calendars.put("daily", :days(Cycle { start: day(0), length: 1 }))
  build(state, Layout { measures: names, calendars }, Span { from: day(1), through: day(days) })
}

test "a report is made at each of its limits, and refused just past it" {
  expect build_sized(1, 1, 3_660, []) succeeds
  expect build_sized(1, 1, 3_661, []) fails :too_many_days
  expect build_sized(1, 100, 833, []) succeeds
  expect build_sized(1, 100, 834, []) fails :too_many_shifts
  expect build_sized(0, 100, 1_999, ["daily"]) succeeds
  expect build_sized(0, 100, 2_000, ["daily"]) fails :too_many_cells
}
