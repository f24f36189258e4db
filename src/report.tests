// Compares reports on made-up mines with a slow model, which is written from the spec and calls
// none of the report's code. Sites and days are small numbers here, and values are in millionths.
import big { Integer }
import random
import ./amounts { Amount, Millionths }
import ./calendar { Calendar, Cycle }
import ./grouping { Group }
import ./measure { Collection, Quantity, Weighted }
import ./plain_calendars { any_calendar, plain_columns }
import ./portion { Portion }
import ./samples { day }
import ./site { Site, Stretch }
import ./state { Reading }

const site_count = 4
const last_day = 9

// A ratio has the names of its two parts, and one that's entered is its own first part. So is a
// portion, which also has the name of its ratio.
table Kind      | is_stock: Bool | top: Str        | weight: Str? | ratio: Str? {
  copper        | false          | "copper"        | none         | none
  rock          | false          | "rock"          | none         | none
  held          | true           | "held"          | none         | none
  pile          | true           | "pile"          | none         | none
  grade         | false          | "copper"        | "rock"       | none
  assay         | false          | "assay"         | "rock"       | none
  pile_grade    | true           | "held"          | "pile"       | none
  pile_assay    | true           | "pile_assay"    | "pile"       | none
  moisture      | false          | "moisture"      | "rock"       | none
  dry           | false          | "dry"           | none         | "moisture"
  sizing        | false          | "sizing"        | "dry"        | none
  fines         | false          | "fines"         | none         | "sizing"
  fines_assay   | false          | "fines_assay"   | "fines"      | none
  metal         | false          | "metal"         | none         | "fines_assay"
  recovery      | false          | "copper"        | "metal"      | none
  dry_grade     | false          | "metal"         | "dry"        | none
  pile_moisture | true           | "pile_moisture" | "pile"       | none
  pile_dry      | true           | "pile_dry"      | none         | "pile_moisture"
  dry_assay     | true           | "dry_assay"     | "pile_dry"   | none
  pile_metal    | true           | "pile_metal"    | none         | "dry_assay"
  held_share    | true           | "held"          | "pile_dry"   | none
  wet_grade     | true           | "pile_metal"    | "pile"       | none
}

fn kind_of(name: Str) -> Kind { Kind.from_name(name) else panic("it's a measure's name") }
fn Kind.is_entered(self) -> Bool { @top == @name and @ratio is none }

type Mine {
  shifts: Map<(Int, Int), Int> = Map(),             // by site and day
  surveys: Set<(Int, Int)> = Set(),                 // the sites and days that have a shift 0
  collected: Map<(Text, Int), (Int, Int)> = Map(),  // first and last day, by measure and site
  places: Map<Text, Places> = Map(),                // by measure
  scale: Map<Text, Int> = Map(),                    // by ratio or portion
  rests: Set<Text> = Set(),                         // the portions that take the rest
  values: Map<(Text, Int, Int, Int), Int> = Map(),  // by measure, site, day and shift
  headings: List<List<Text?>> = [],                 // each level's groups, in order
  group: Map<(Int, Int), Text> = Map(),             // by level and site
  calendars: List<Calendar> = [],
}

// The entered measures that it rests on, at any depth.
fn Kind.parts(self) -> List<Text> {
  if @ratio is some(ratio) { return kind_of(ratio).parts() }
  var found: List<Text> = if @top == @name { [@name] } else { kind_of(@top).parts() }
  if @weight is some(weight) { found.append(kind_of(weight).parts()) }
  found
}

fn Mine.is_due(self, kind: Kind, site: Int, on: Int) -> Bool {
  kind.parts().any(name => {
    @collected.get((name, site)) is some((first, last)) and first <= on <= last
  })
}

// Each shift, as its site, day and number, that a figure for these sites and days needs.
fn Mine.needed(self, kind: Kind, sites: [Int], first: Int, last: Int) -> List<(Int, Int, Int)> {
  var needed = List<(Int, Int, Int)>()
  for site in sites {
    // The shifts that were worked, and the surveys that have any part.
    var sheets = List<(Int, Int, Int)>()
    for on in 0..=last {
      if kind.parts().any(name => @values.has((name, site, on, 0))) { sheets.push((site, on, 0)) }
      for number in 1..=@shifts[(site, on)] { sheets.push((site, on, number)) }
    }

    if not kind.is_stock {
      needed.append(sheets.filter(it => it.1 >= first and @is_due(kind, site, it.1)))
    } else if @is_due(kind, site, last) {
      needed.extend(sheets.last_items(1))
      if sheets.is_empty() and @surveys.has((site, last)) { needed.push((site, last, 0)) }
    }
  }

  needed
}

// What a report calls a shift that's missing from a period which ends on the `last` day.
fn Mine.named(self, kind: Kind, shift: (Int, Int, Int), last: Int) -> (Int, Int, Int) {
  (site, on, _) = shift
  is_early = kind.parts().any(name => @collected.get((name, site)) is some(days) and on < days.0)
  if kind.is_stock and is_early and @surveys.has((site, last)) { (site, last, 0) } else { shift }
}

fn exact(n: Int) -> Integer { Integer.from_int(n) }
fn ten_to(power: Int) -> Int { Int(10).pow(power) }

// What was entered or worked out for a shift, unless it's a stock that's no longer collected on the
// `last` day.
fn Mine.value(self, name: Str, shift: (Int, Int, Int), last: Int) -> Int? {
  kind = kind_of(name)
  if kind.is_stock and not @is_due(kind, shift.0, last) { return none }
  ratio = kind.ratio else return @values.get((name, shift.0, shift.1, shift.2))
  weight = try @value(kind_of(ratio).weight else panic("a ratio has a weight"), shift, last)
  if weight == 0 { return 0 }
  (scale, given) = (@scale[name], try @value(ratio, shift, last))
  share = if @rests.has(name) { scale - given } else { given }
  text = quotient_text(exact(weight).mul_int(share), exact(scale).mul_int(1_000_000), @places[name])
  Millionths.read(text)?.units else panic("that's a number")
}

// A shift's quantity, or for a ratio its scaled copper and its rock. None if it's missing.
fn Mine.entry(self, kind: Kind, shift: (Int, Int, Int), last: Int) -> (Integer, Int)? {
  top = @value(kind.top, shift, last)
  weight_name = kind.weight else return (exact(try top), 0)
  rock = try @value(weight_name, shift, last)
  if kind.top != kind.name { return (exact(try top).mul_int(@scale[kind.name]), rock) }
  if rock == 0 { (exact(0), 0) } else { (exact(try top).mul_int(rock), rock) }
}

// Writes top ÷ bottom to this many places, with a half going away from zero.
fn quotient_text(top: Integer, bottom: Integer, places: Int) -> Text {
  doubled = top.abs().mul_int(2 * ten_to(places)).add(bottom)
  steps = doubled.div_rem_floor(bottom.mul_int(2))?.quotient else panic("it isn't zero")
  parts = steps.div_rem_floor(exact(ten_to(places))) else panic("it isn't zero")
  sign = if top.negative and not steps.is_zero() { "-" } else { "" }
  fraction = if places == 0 { "" } else { ".{parts.remainder.decimal().pad_start(places, '0')}" }
  "{sign}{parts.quotient}{fraction}"
}

fn Mine.expected(self, kind: Kind, needed: [(Int, Int, Int)], last: Int) -> Cell {
  entries = needed.filter_map(shift => @entry(kind, shift, last))
  var top = exact(0), rock = exact(0)
  for (amount, weight) in entries { (top, rock) = (top.add(amount), rock.add_int(weight)) }

  places = @places[kind.name]
  var figure: Text? = none
  if kind.weight is none and entries.size > 0 {
    figure = quotient_text(top, exact(1_000_000), places)
  }

  if not rock.is_zero() { figure = quotient_text(top, rock.mul_int(1_000_000), places) }

  (reported, missing) = (entries.size, needed.size - entries.size)
  if needed.is_empty() { return Cell { status: :not_due, reported, missing } }
  if missing > 0 {
    return Cell { status: :incomplete, partial: figure, reported, missing }
  }

  Cell {
    status: if figure is none { :no_weight } else { :complete },
    value: figure,
    reported,
    missing,
  }
}

fn add_sites(edit mine: Mine, edit state: State, edit rng: random.Rng) {
  for site in 0..site_count {
    var roster = List<Stretch>(), shifts = 0
    for on in 0..=last_day {
      if rng.below(3) == 0 {
        shifts = max(rng.below(5) - 1, 0)
        roster.push(Stretch { from: day(on), shifts })
      }

      mine.shifts[(site, on)] = shifts
      if shifts == 0 and not roster.is_empty() { mine.surveys.add((site, on)) }
    }

    state.sites.put("{site}", Site { kind: :pit, roster })
  }
}

// Copper may be corrected downward, but a weight is never below zero.
fn least_of(kind: Kind) -> Amount {
  if kind is :rock | :pile { 0 } else { -1_000_000_000_000 }
}

// A number of millionths with these places. It's one of the ends of the range, or has few enough
// digits that ratios land on halves, or has any number of digits.
fn any_size(edit rng: random.Rng, places: Int, is_small: Bool) -> Int {
  most = ten_to(12 + places)
  steps = match rng.below(8) {
    0 => 0
    _ if is_small => rng.below(9)
    1 => most
    else => rng.below(ten_to(1 + rng.below(12 + places)))
  }

  steps * ten_to(6 - places)
}

fn any_scale(edit rng: random.Rng) -> Int {
  [1_000_000, 100_000_000, max(any_size(edit rng, 6, false), 1)][rng.below(3)]
}

fn add_measure(edit mine: Mine, edit state: State, edit rng: random.Rng, kind: Kind) {
  places: Places = rng.below(7)
  mine.places[kind.name] = places
  (unit, least) = (Text("unit of {kind}"), least_of(kind))
  if kind.ratio is some(ratio) {
    (scale, rest) = (any_scale(edit rng), rng.below(2) == 0)
    mine.scale[kind.name] = scale
    if rest { mine.rests.add(kind.name) }
    portion = Portion { unit, places, by: ratio, scale: Millionths.units(scale), rest }
    return state.measures.put(kind.name, :portion(portion))
  }

  if kind.weight is some(weight) {
    if kind.top == kind.name {
      return state.measures.put(kind.name, :weighted(Weighted { unit, places, weight, min: least }))
    }

    scale = any_scale(edit rng)
    mine.scale[kind.name] = scale
    ratio = Ratio { unit, places, numerator: kind.top, weight, scale: Millionths.units(scale) }
    return state.measures.put(kind.name, :ratio(ratio))
  }

  var collected = Map<Name, Collection>()
  for site in 0..site_count {
    if rng.below(10) == 0 { continue }
    (first, last) = if rng.below(5) == 0 { (rng.below(4), 3 + rng.below(6)) } else { (0, last_day) }
    mine.collected[(kind.name, site)] = (first, last)
    through = if last == last_day and rng.below(2) == 0 { none } else { some(day(last)) }
    collected["{site}"] = Collection { from: day(first), through }
  }

  quantity = Quantity { unit, places, min: least, collected }
  state.measures.put(kind.name, if kind.is_stock { :stock(quantity) } else { :flow(quantity) })
}

fn add_values(
  edit mine: Mine,
  edit state: State,
  edit rng: random.Rng,
  kind: Kind,
  is_small: Bool,
) {
  percent_missing = [0, 0, 5, 50][rng.below(4)]
  percent_unsurveyed = [100, 70, 30, 0][rng.below(4)]
  for (site, on), shifts in copy mine.shifts {
    is_surveyed = kind.is_stock and mine.surveys.has((site, on))
    for number in (if is_surveyed { 0 } else { 1 })..=shifts {
      percent_left_out = if is_surveyed { percent_unsurveyed } else { percent_missing }
      if not mine.is_due(kind, site, on) or rng.below(100) < percent_left_out { continue }
      sign = if least_of(kind) < 0 and rng.below(4) == 0 { -1 } else { 1 }
      var value = sign * any_size(edit rng, mine.places[kind.name], is_small)

      // A sheet refuses a value below 0 or above the scale of a portion that uses it.
      if Kind.all.first_where(it => it.ratio == kind.name) is some(portion) {
        step = ten_to(6 - mine.places[kind.name])
        value = value.abs() / step % (mine.scale[portion.name] / step + 1) * step
      }

      mine.values[(kind.name, site, on, number)] = value
      reading = Reading {
        value: Millionths.units(value),
        entered_by: "",
        entered_at: Moment.epoch(),
      }

      state.readings.put((kind.name, "{site}", day(on), number), reading)
    }
  }
}

fn add_level(edit mine: Mine, edit state: State, edit rng: random.Rng, level: Int) {
  var groups: List<Group> = [Group { name: "A", sites: [] }, Group { name: "B", sites: [] }]
  rng.shuffle(edit groups)
  mine.headings.push(groups.map(group => some(Text(group.name))) + [none])
  for site in 0..site_count {
    edit group = groups.get(rng.below(3)) else continue
    group.sites.push("{site}")
    mine.group[(level, site)] = group.name
  }

  state.groupings.put("{level}", Grouping { groups })
  calendar = any_calendar(edit rng, day(2), 5)
  mine.calendars.push(calendar)
  state.calendars.put("{level}", calendar)
}

data PlainRow { groups: List<Text?>, site: Text?, sites: List<Int> }

// It makes every path of headings that has a site, and sorts those so that a subtotal comes first.
fn Mine.rows(self, levels: Int) -> List<PlainRow> {
  var by_path = Map<List<Int>, PlainRow>()
  for site in 0..site_count {
    groups = List.filled_by(levels, level => @group.get((level, site)))
    path = List.filled_by(
      levels,
      level => @headings[level].find(groups[level]) else panic("it's a heading"),
    )
    for depth in 0..=levels {
      by_path.get_or_insert(path[..depth], PlainRow {
        groups: groups[..depth],
        site: none,
        sites: [],
      }).sites.push(site)
    }

    by_path[path + [site]] = PlainRow { groups, site: "{site}", sites: [site] }
  }

  by_path.keys().sorted().map(path => by_path[path])
}

fn number_of(on: Day) -> Int { on.number - day(0).number }

// In steps of the measure's last place.
fn so_far(cell: Cell) -> Integer {
  text = (cell.value else cell.partial) else return exact(0)
  Integer.parse_decimal(text.replace(".", "")) else panic("that's a number")
}

// What a reader with a calculator would check, from the cells beside each grade.
fn Mine.check_grades_match_parts(self, row: Row) {
  for name, scale in @scale {
    kind = kind_of(name)
    if kind.ratio is not none { continue }
    weight = kind.weight else panic("a ratio has a weight")
    for at, grade in row.cells[name] {
      if grade.value is none { continue }
      copper = so_far(row.cells[kind.top][at]).mul_int(ten_to(6 - @places[kind.top]))
      rock = so_far(row.cells[weight][at]).mul_int(ten_to(6 - @places[weight]))
      expect not rock.is_zero()
      expect grade.value
        == quotient_text(copper.mul_int(scale), rock.mul_int(1_000_000), @places[name])
    }
  }
}

test "a report agrees with the model, and its flows add up at every level" (seed: u64) {
  var mine = Mine {}, state = State {}, rng = random.new(seed)
  add_sites(edit mine, edit state, edit rng)
  for kind in Kind.all { add_measure(edit mine, edit state, edit rng, kind) }
  is_small = rng.below(2) == 0
  for kind in Kind.all.filter(it => it.is_entered()) {
    add_values(edit mine, edit state, edit rng, kind, is_small)
  }

  levels: List<Name> = ["0", "1", "2", "3"]
  for level in 0..levels.size { add_level(edit mine, edit state, edit rng, level) }

  table = Layout {
    measures: Kind.all.map(kind => Name(kind.name)),
    groupings: levels[..rng.below(5)],
    calendars: levels[..rng.below(5)],
  }

  span = Span { from: day(rng.below(5)), through: day(4 + rng.below(6)) }
  report = build(state, table, span)
  rows = mine.rows(table.groupings.size)
  columns = plain_columns(span, mine.calendars[..table.calendars.size])
  expect report.rows.map(it => (it.groups, it.site)) == rows.map(it => (it.groups, it.site))
  expect report.columns.map(it => (it.periods, it.from, it.through))
    == columns.map(it => (it.periods, it.span.from, it.span.through))

  var missing = Set<(Text, Text, Day, Int)>()
  for kind in Kind.all {
    expect report.units[kind.name] == "unit of {kind}"
    for row_at, row in rows {
      for at, column in columns {
        last = number_of(column.span.through)
        needed = mine.needed(kind, row.sites, number_of(column.span.from), last)
        expect report.rows[row_at].cells[kind.name][at] == mine.expected(kind, needed, last)
        for shift in needed.filter(it => mine.entry(kind, it, last) is none) {
          (site, on, number) = mine.named(kind, shift, last)
          missing.add((kind.name, "{site}", day(on), number))
        }
      }
    }
  }

  expect Set.of(report.missing.map(it => (it.measure, it.site, it.day, it.shift))) == missing
  expect report.missing.size == missing.size

  for row in report.rows { mine.check_grades_match_parts(row) }

  for flow in ["rock", "dry", "metal"] { check_adds_up(report, table, flow) }
}

fn check_adds_up(report: Report, table: Layout, flow: Str) {
  total = so_far(report.rows[0].cells[flow][0])
  for depth in 0..=table.groupings.size + 1 {
    level =
      report.rows.filter(row => row.groups.size + (if row.site is none { 0 } else { 1 }) == depth)
    for time_depth in 0..=table.calendars.size {
      var sum = exact(0)
      for at, column in report.columns {
        if column.periods.size != time_depth { continue }
        for row in level { sum = sum.add(so_far(row.cells[flow][at])) }
      }

      expect sum == total
    }
  }
}

// Sites that work 24 shifts a day, and flows that are collected at all of them.
fn build_sized(sites: Int, measures: Int, days: Int, calendars: List<Name>) -> Report {
  var state = State {}
  names = List.filled_by(measures, n => Name("m{n}"))
  roster: List<Stretch> = [Stretch { from: day(0), shifts: 24 }]
  for site in 0..sites { state.sites.put("{site}", Site { kind: :pit, roster }) }
  collected = Map.of(state.sites.all().keys(), site => (Name(site), Collection { from: day(0) }))
  for name in names {
    state.measures.put(name, :flow(Quantity { unit: "t", places: 0, collected }))
  }

  state.calendars.put("daily", :days(Cycle { start: day(0), length: 1 }))
  build(state, Layout { measures: names, calendars }, Span { from: day(1), through: day(days) })
}

test "a report is made at each of its limits, and refused just past it" {
  expect build_sized(1, 1, 3_660, []) succeeds
  expect build_sized(1, 1, 3_661, []) fails :too_many_days
  expect build_sized(1, 100, 833, []) succeeds
  expect build_sized(1, 100, 834, []) fails :too_many_shifts
  expect build_sized(0, 100, 1_999, ["daily"]) succeeds
  expect build_sized(0, 100, 2_000, ["daily"]) fails :too_many_cells
}

test "a report is refused for its shifts just when too many are due in it" (seed: u64) {
  set_time_limit(120s)
  var rng = random.new(seed), state = State {}, collected = Map<Name, Collection>()
  (is_stock, first, last) = (rng.below(4) == 0, rng.below(500), 3_000 + rng.below(500))
  var shifts_a_measure = 0
  for site in 0..site_count {
    roster = List.filled_by(8, at => Stretch { from: day(500 * at), shifts: rng.below(25) })
    state.sites.put("{site}", Site { kind: :pit, roster })
    (from, through, is_listed) = (rng.below(1_000), 2_000 + rng.below(2_000), rng.below(4) > 0)
    if is_listed {
      collected["{site}"] = Collection { from: day(from), through: day(through) }
    }

    for on in first..=last {
      is_flowing = is_listed and not is_stock and from <= on <= through
      shifts_a_measure += if is_flowing { max(Int(roster[on / 500].shifts), 1) } else { 1 }
    }
  }

  names = List.filled_by(2_000_000 / shifts_a_measure + 1, n => Name("m{n}"))
  quantity = Quantity { unit: "t", places: 0, collected }
  for name in names {
    state.measures.put(name, if is_stock { :stock(quantity) } else { :flow(quantity) })
  }

  span = Span { from: day(first), through: day(last) }
  expect build(state, Layout { measures: names[1..] }, span) succeeds
  expect build(state, Layout { measures: names }, span) fails :too_many_shifts
}
