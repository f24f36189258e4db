// Sends the server a made-up run of entries, corrections, and changes to rosters and measures. A
// plain model says which it has to accept, and which values a 409 may name. The values have to
// count as they did after each.
import json
import random
import server/scenarios { Reply, TestClient, kill, start }
import ./samples { day }
import ./scenes { define, hire, in_the_way, with_server }

with scenarios

const last_day = 4
const site_names: List<Text> = ["north", "south"]
const measure_names: List<Text> = ["rock", "ore", "assay"]

type Kind = flow | stock | weighted(Text)

// The parts of a definition that can't change once it has values, and those that can.
data Fixed { kind: Kind, unit: Text = "t", min: Int = 0 }

data Definition {
  fixed: Fixed,
  places: Int = 0,
  max: Int = 99,
  days: Map<Text, (Int, Int)> = Map(),
}

data Key { measure: Text, site: Text, on: Int, shift: Int }

type Mine {
  rosters: Map<Text, List<Int>> = Map(),  // each day's shifts, from day 0
  starts: Map<Text, Int> = Map(),         // each roster's first day, if it's after day 0
  measures: Map<Text, Definition> = Map(),
  values: Map<Key, Int> = Map(),  // in hundredths
}

// A value as it's written with 0 to 2 places, unless it needs more.
fn written(hundredths: Int, places: Int) -> Text? {
  (sign, size) = (if hundredths < 0 { "-" } else { "" }, hundredths.abs())
  digits = (size % 100).zero_pad(2)
  if digits[places..] != "0".repeat(2 - places) { return none }
  if places == 0 { "{sign}{size / 100}" } else { "{sign}{size / 100}.{digits[..places]}" }
}

// The flow or stock that the measure is entered with.
fn Mine.basis(self, name: Str) -> Definition? {
  own = try @measures.get(name)
  found = if own.fixed.kind is :weighted(weight) { try @measures.get(weight) } else { own }
  if found.fixed.kind is :weighted(_) { none } else { found }
}

fn Mine.can_be_read(self, name: Str) -> Bool {
  basis = @basis(name) else return false
  @measures[name].fixed.kind is not :weighted(_) or basis.fixed.min >= 0
}

fn Mine.is_sound(self, name: Str) -> Bool {
  @can_be_read(name) and @measures[name].days.all((site, _) => @rosters.has(site))
}

fn Mine.has_sheet(self, key: Key) -> Bool {
  count = @rosters.get(key.site)?.get(key.on) else return false
  key.on >= (@starts.get(key.site) else 0)
    and if key.shift == 0 { count == 0 } else { key.shift <= count }
}

fn Mine.is_due(self, key: Key) -> Bool {
  basis = @basis(key.measure) else return false
  (key.shift > 0 or basis.fixed.kind is :stock)
    and basis.days.get(key.site) is some((first, last))
    and first <= key.on <= last
}

// It tries every value, where the server only seeks a few.
fn Mine.values_in_way_of(self, next: Mine) -> List<Text> {
  @values.filter_map((key, value) => {
    is_kept = next.has_sheet(key)
      and next.is_due(key)
      and next.can_be_read(key.measure)
      and next.measures[key.measure].fixed == @measures[key.measure].fixed
      and written(value, next.measures[key.measure].places) is not none
      and next.basis(key.measure)?.fixed.kind == @basis(key.measure)?.fixed.kind
    if is_kept { return none }
    Text("{key.measure} at {key.site} on {day(key.on)}, shift {key.shift}")
  })
}

fn Mine.may_become(self, next: Mine) -> Bool {
  next.measures.all((name, _) => next.is_sound(name)) and @values_in_way_of(next).is_empty()
}

fn roster_body(shifts: [Int], first: Int = 0) -> Text {
  changes = List
    .filled_by(shifts.size - first, at => first + at)
    .filter(on => on == first or shifts[on] != shifts[on - 1])
  stretches =
    changes.map(on => json.object().put("from", "{day(on)}").put("shifts", shifts[on]).finish())
  `{"kind":"pit","roster":[` + stretches.join(",") + "]\}"
}

fn Definition.body(self) -> Text {
  var collected = json.object()
  for site, (first, last) in @days {
    collected = collected.object(
      site,
      json.object().put("from", "{day(first)}").put("through", "{day(last)}"),
    )
  }

  common = json.object()
    .put("unit", @fixed.unit)
    .put("places", @places)
    .put("min", @fixed.min)
    .put("max", @max)
  match @fixed.kind {
    :flow => common.put("kind", "flow").object("collected", collected).finish()
    :stock => common.put("kind", "stock").object("collected", collected).finish()
    :weighted(weight) => common.put("kind", "weighted").put("weight", weight).finish()
  }
}

fn pick(edit rng: random.Rng, names: [Text]) -> Text { names[rng.below(names.size)] }
fn sheet_path(key: Key) -> Text { "/sites/{key.site}/shifts/{day(key.on)}/{key.shift}" }

fn Mine.enter(edit self, client: TestClient, edit rng: random.Rng) {
  var key = Key {
    measure: pick(edit rng, measure_names),
    site: pick(edit rng, site_names),
    on: rng.below(last_day + 1),
    shift: 1 + rng.below(2),
  }

  // Most entries for an idle day go to its survey, and a few others try one.
  is_idle = @rosters.get(key.site)?.get(key.on) == 0
  if (rng.below(8) > 0) == is_idle { key.shift = 0 }

  fraction = [0, 0, 10 * rng.below(10), rng.below(100)][rng.below(4)]
  var value: Int? = 100 * (rng.below(12) - 1) + fraction
  if rng.below(3) == 0 and rng.choice(@values.keys()) is some(entered) {
    key = entered
    if rng.below(2) == 0 { value = none }
  }

  sent = (if value is some(number) { written(number, 2) } else { none }) else "null"
  status = client.patch(sheet_path(key), "\{\"values\":\{\"{key.measure}\":{sent}\}\}").status()
  if not @has_sheet(key) {
    expect status == 404
    return
  }

  fits = @is_due(key)
    and (value is none
      or (value is some(number)
        and written(number, @measures[key.measure].places) is not none
        and 100 * @measures[key.measure].fixed.min <= number <= 100 * @measures[key.measure].max))
  expect status == if fits { 204 } else { 400 }
  if not fits { return }
  if value is some(number) { @values[key] = number } else { _ = @values.swap_remove(key) }
}

// Each of these makes a change to the model and sends it, and returns the reply.
fn Mine.change_site(edit self, client: TestClient, edit rng: random.Rng) -> Reply {
  name = pick(edit rng, site_names)
  if rng.below(8) == 0 and @rosters.swap_remove(name) is not none {
    return client.delete("/sites/{name}")
  }

  edit shifts = @rosters.get_or_insert(name, List.filled(last_day + 1, 2))
  (first, count) = (rng.below(last_day + 1), rng.below(4))
  for on in first..=min(first + rng.below(3), last_day) { shifts[on] = count }
  if rng.below(4) == 0 { @starts[name] = rng.below(4) }
  client.put("/sites/{name}", roster_body(shifts, @starts.get(name) else 0))
}

fn Mine.change_measure(edit self, client: TestClient, edit rng: random.Rng, name: Str) -> Reply {
  if rng.below(8) == 0 and @measures.swap_remove(name) is not none {
    return client.delete("/measures/{name}")
  }

  edit it = @measures.get_or_insert(name, collected_everywhere(:flow))
  match rng.below(13) {
    0 => it.fixed.unit = pick(edit rng, ["t", "kg"])
    1 | 10..=12 => it.places = rng.below(3)
    2 => it.fixed.min = -rng.below(2)
    3 => it.max = 5 + rng.below(10)
    4 | 5 => it.fixed.kind = [Kind.flow, :stock, :weighted("rock"), :weighted("ore")][rng.below(4)]
    6 => _ = it.days.swap_remove(pick(edit rng, site_names))
    else => it.days[pick(edit rng, site_names)] = (rng.below(3), 2 + rng.below(3))
  }

  if it.fixed.kind is :weighted(_) { it.days.clear() }
  client.put("/measures/{name}", it.body())
}

fn collected_everywhere(kind: Kind) -> Definition {
  Definition { fixed: Fixed { kind }, days: Map.of(site_names, site => (site, (0, last_day))) }
}

// A table would keep its measure from being removed, so this one only lasts for the report.
fn daily_report(client: TestClient, name: Str) -> Reply {
  define(client, "/tables/daily", "\{\"measures\":[\"{name}\"],\"calendars\":[\"daily\"]\}")
  reply = client.get("/tables/daily/report?from={day(0)}&through={day(last_day)}")
  expect client.delete("/tables/daily").status() == 204
  reply
}

fn Mine.check_values_count(self, client: TestClient) {
  for name, definition in @measures {
    own = @values.filter((key, _) => key.measure == name)
    if own.is_empty() { continue }
    report = daily_report(client, name)
    for key, value in own {
      expect client.get(sheet_path(key)).text_at("values.{name}.value")
        == written(value, definition.places)

      // The rows are the total and then the sites. The columns are the total and then the days.
      row = 1 + @rosters.count((site, _) => site < key.site)
      cell = "rows.{row}.cells.{name}.{1 + key.on}"
      (top, bottom) = @day_figure(key) else continue
      shown = report.text_at(
        if report.int_at("{cell}.missing") > 0 { "{cell}.partial" } else { "{cell}.value" }
      )
      expect (shown.cut('.').1?.size else 0) == definition.places
      steps = shown.replace(".", "").to_int()
      expect steps == top.mul_div(Int(10).pow(definition.places), bottom, :half_up)
    }
  }
}

// What the values come to for this one's measure, site and day, as a fraction.
fn Mine.day_figure(self, key: Key) -> (Int, Int)? {
  count = @rosters[key.site][key.on]
  first = if @basis(key.measure)?.fixed.kind == :stock { count } else { 1 }
  var top = 0, bottom = 0
  for shift in first..=count {
    value = @values.get(Key { ..key, shift }) else continue
    if @measures[key.measure].fixed.kind is :weighted(measure) {
      weight = @values.get(Key { ..key, measure, shift }) else continue
      (top, bottom) = (top + value * weight, bottom + weight)
    } else {
      (top, bottom) = (top + value, 1)
    }
  }

  if bottom == 0 { none } else { (top, 100 * bottom) }
}

// A sheet asks for a measure just when it has no value there, and a report needs one. A survey is
// optional, so it asks for whatever would complete it.
fn Mine.check_what_sheet_asks_for(self, client: TestClient, key: Key) {
  asked = json.decode<List<Text>>(client.get(sheet_path(key)).json_at("missing"))
  for measure, definition in @measures {
    own = Key { ..key, measure }
    is_needed = if key.shift == 0 {
      has_no_weight = definition.fixed.kind is :weighted(weight)
        and @values.get(Key { ..key, measure: weight }) == 0
      @is_due(own) and not has_no_weight
    } else {
      gap = json.object()
        .put("measure", measure)
        .put("site", key.site)
        .put("day", "{day(key.on)}")
        .put("shift", key.shift)
      daily_report(client, measure).json_at("missing").contains(gap.finish())
    }

    expect asked.has(measure) == (is_needed and not @values.has(own))
  }
}

fn open_mine(client: TestClient, edit rng: random.Rng) -> Mine {
  var mine = Mine {}
  mine.rosters["north"] = [2, 2, 2, 2, 2]
  mine.rosters["south"] = [0, 2, 0, 0, 2]
  mine.measures["rock"] = collected_everywhere(if rng.below(2) == 0 { :flow } else { :stock })
  mine.measures["ore"] = collected_everywhere(:flow)
  mine.measures["assay"] = Definition { fixed: Fixed { kind: :weighted("rock") } }
  for _, edit it in mine.measures { it.places = rng.below(3) }
  for site, shifts in mine.rosters { define(client, "/sites/{site}", roster_body(shifts)) }
  for name, it in mine.measures { define(client, "/measures/{name}", it.body()) }
  define(client, "/calendars/daily", `{"kind":"days","start":"2026-01-01","length":1}`)
  mine
}

test "a change is accepted just when it keeps every value, and they count as they did" (seed: u64) {
  set_time_limit(120s)
  with_server(() => {
    var rng = random.new(seed)
    client = hire("ann", ["engineer", "clerk", "manager"])
    var mine = open_mine(client, edit rng)
    entries_in_ten = 1 + rng.below(7)
    for _ in 0..60 {
      if rng.below(10) < entries_in_ten {
        mine.enter(client, edit rng)
        continue
      }

      var next = copy mine
      name = if rng.below(3) == 0 { none } else { some(pick(edit rng, measure_names)) }
      reply = if name is some(it) {
        next.change_measure(client, edit rng, it)
      } else {
        next.change_site(client, edit rng)
      }

      if name is some(it) and next.measures.has(it) and not next.is_sound(it) {
        expect reply.status() == 400
      } else if mine.may_become(next) {
        expect reply.status() == 204
        mine = next
        mine.check_values_count(client)
      } else {
        values = mine.values_in_way_of(next)
        expect if in_the_way(reply) is some(named) { values.has(named) } else { values.is_empty() }
      }
    }

    kill()
    start([])
    mine.check_values_count(client)
    for _ in 0..12 {
      key = Key {
        measure: "",
        site: pick(edit rng, site_names),
        on: rng.below(last_day + 1),
        shift: rng.below(4),
      }

      if mine.has_sheet(key) { mine.check_what_sheet_asks_for(client, key) }
    }
  })
}
