// Sends the server a made-up run of entries and definitions, which build chains of portions and
// break them. A plain model, written from README.md, says how each is answered and what the sheet
// then shows. There's one sheet, and every number is whole.
import json
import random
import server/scenarios { TestClient }
import ./bodies { percent, portion, quantity, weighted }
import ./scenes { define, hire, in_the_way, with_server }

with scenarios

const sheet_path = "/sites/north/shifts/2027-01-01/1"

type Definition =
  | flow(unit: Text)
  | stock(unit: Text)
  | weighted(weight: Text)
  | portion(ratio: Text, rest: Bool, scale: Int)
  | ratio(numerator: Text, weight: Text, most: Int)

type Mine { measures: Map<Text, Definition> = Map(), values: Map<Text, Int> = Map() }

// The places are only for a measure that's entered. Its values are whole, so any will do.
fn Definition.body(self, places: Int = 0) -> Text {
  collected = `{"north":{"from":"2027-01-01"}}`
  match self {
    :flow(unit) => quantity("flow", places, collected, unit)
    :stock(unit) => quantity("stock", places, collected, unit)
    :weighted(weight) => weighted(weight, places, min: "-1")
    :portion(ratio, rest, scale) => portion(ratio, 0, rest, scale)
    :ratio(numerator, weight, most) => percent(numerator, weight, max: "{most}")
  }
}

fn Definition.names(self) -> List<Text> {
  match self {
    :flow(_) | :stock(_) => []
    :weighted(name) | :portion(name, _, _) => [name]
    :ratio(numerator, weight, _) => [numerator, weight]
  }
}

// A measure and all that it rests on.
fn Mine.chain(self, name: Str) -> List<Text> {
  var found: List<Text> = [name], at = 0
  while at < found.size {
    for next in (@measures.get(found[at])?.names() else []) { found.push_unique(next) }
    at += 1
  }

  found
}

fn Mine.is_portion(self, name: Str) -> Bool { @measures.get(name) is some(:portion(_, _, _)) }

// The codes of all that's wrong with a definition.
fn Mine.flaws(self, name: Str) -> List<Text> {
  var flaws = List<Text>()
  for part in @measures[name].names() {
    fits = match @measures.get(part) {
      some(:weighted(_)) => @is_portion(name)
      some(:flow(_) | :stock(_) | :portion(_, _, _)) => not @is_portion(name)
      some(:ratio(_, _, _)) | none => false
    }

    portions = @chain(part).count(it => @is_portion(it)) + if @is_portion(name) { 1 } else { 0 }
    if not fits {
      flaws.push("unknown_part")
    } else if portions > 3 or @chain(part).has(name) {
      flaws.push("too_deep")
    }
  }

  kinds = @chain(name).filter_map(it => @measures.get(it))
  if flaws.is_empty() and kinds.any(it => it is :flow(_)) and kinds.any(it => it is :stock(_)) {
    flaws.push("mixed_parts")
  }

  flaws
}

fn Mine.has_in_scale(self, name: Str) -> Bool {
  @measures.all((_, it) => {
    if it is :portion(ratio, _, scale) and ratio == name {
      0 <= @values[name] <= scale
    } else {
      true
    }
  })
}

fn Mine.is_in_scale(self) -> Bool { @values.all((name, _) => @has_in_scale(name)) }

// Whether this measure's value lets the change through.
fn Mine.value_allows(self, name: Str, next: Mine) -> Bool {
  if next.measures.get(name) != @measures[name] or not next.has_in_scale(name) { return false }
  :weighted(weight) = @measures[name] else return true
  if @is_portion(weight) {
    return @chain(weight).all(it => next.measures.get(it) == @measures[it])
  }

  (@measures[weight], next.measures.get(weight)) is (:flow(_), some(:flow(_)))
    | (:stock(_), some(:stock(_)))
}

fn Mine.may_become(self, next: Mine) -> Bool {
  @values.all((name, _) => @value_allows(name, next))
    and next.measures.all((name, _) => next.flaws(name).is_empty())
}

fn Mine.figure(self, name: Str) -> Int? {
  :portion(ratio, rest, scale) = @measures[name] else return @values.get(name)
  weight = try @figure(@measures[ratio].names()[0])
  if weight == 0 { return 0 }
  value = try @values.get(ratio)
  share = if rest { scale - value } else { value }
  expect 0 <= share <= scale and weight > 0
  weight.mul_div(share, scale, :half_up)
}

fn Mine.is_above_a_max(self, entered: Str) -> Bool {
  @measures.any((name, it) => {
    it is :ratio(numerator, weight, most)
      and @chain(name).has(entered)
      and @figure(numerator) is some(top)
      and @figure(weight) is some(bottom)
      and 100 * top > most * bottom
  })
}

// A name usually keeps to its kind, which is q for a quantity, w for weighted, p for a portion and
// r for a ratio.
fn any_name(edit rng: random.Rng, kinds: Str) -> Text {
  choices = if rng.below(12) == 0 { "qwpr" } else { kinds }
  kind = choices[rng.below(choices.size)]
  "{Char(kind)}{rng.below(if kind is 'w' | 'p' { 4 } else { 2 })}"
}

fn any_definition(edit rng: random.Rng, name: Str) -> Definition {
  match if rng.below(4) == 0 { "qwpr"[rng.below(4)] } else { name[0] } {
    'q' => {
      unit: Text = if rng.below(2) == 0 { "t" } else { "kg" }
      if rng.below(4) == 0 { :stock(unit) } else { :flow(unit) }
    }
    'w' => :weighted(any_name(edit rng, "qpp"))
    'p' => :portion(any_name(edit rng, "w"), rng.below(2) == 0, 3 + rng.below(4))
    else => :ratio(any_name(edit rng, "qpp"), any_name(edit rng, "qpp"), 50 * rng.below(5))
  }
}

fn Mine.change(edit self, client: TestClient, edit rng: random.Rng) {
  var next = copy self
  name = any_name(edit rng, "qwwppr")
  reply = if rng.below(8) == 0 and next.measures.swap_remove(name) is not none {
    client.delete("/measures/{name}")
  } else {
    // Some changes are to nothing but the places.
    if not @measures.has(name) or rng.below(5) > 0 {
      next.measures[name] = any_definition(edit rng, name)
    }

    client.put("/measures/{name}", next.measures[name].body(rng.below(7)))
  }

  if next.measures.has(name) and not next.flaws(name).is_empty() {
    expect reply.status() == 400 and next.flaws(name).has(reply.text_at("error"))
  } else if @may_become(next) {
    expect reply.status() == 204
    @measures = next.measures
  } else if in_the_way(reply) is some(named) {
    measure = named.cut(' ').0
    expect @values.has(measure) and not @value_allows(measure, next)
  } else {
    expect @values.all((measure, _) => @value_allows(measure, next))
  }
}

fn Mine.enter(edit self, client: TestClient, edit rng: random.Rng) {
  name = any_name(edit rng, "qww")
  kind = @measures.get(name) else return
  var next = copy self
  value = if kind is :weighted(_) { rng.below(8) - 1 } else { rng.below(30) }
  is_taken_back = rng.below(4) == 0
  if is_taken_back { _ = next.values.swap_remove(name) } else { next.values[name] = value }

  sent = if is_taken_back { "null" } else { "{value}" }
  reply = client.patch(sheet_path, "\{\"values\":\{\"{name}\":{sent}\}\}")
  if not is_taken_back and kind is :portion(_, _, _) | :ratio(_, _, _) {
    expect (reply.status(), reply.text_at("error")) == (400, "worked_out")
  } else if not is_taken_back and (not next.is_in_scale() or next.is_above_a_max(name)) {
    expect (reply.status(), reply.text_at("error")) == (400, "out_of_range")
  } else {
    expect reply.status() == 204
    @values = next.values
  }
}

fn Mine.check_sheet(self, client: TestClient) {
  sheet = client.get(sheet_path)
  asked = json.decode<List<Text>>(sheet.json_at("missing"))
  for name, it in @measures {
    if @is_portion(name) {
      expect sheet.json_at("portions.{name}.value")
        == if @figure(name) is some(figure) { "\"{figure}\"" } else { "null" }
    }

    is_needed = match it {
      :flow(_) | :stock(_) => true
      :weighted(weight) => @figure(weight) != 0
      :portion(_, _, _) | :ratio(_, _, _) => false
    }

    expect asked.has(name) == (is_needed and not @values.has(name))
  }
}

// Two flows, the longest chain from one of them, and a ratio of its end.
fn open_mine(client: TestClient) -> Mine {
  var mine = Mine {}
  for name in ["q0", "q1"] { mine.measures[name] = :flow("t") }
  for depth in 0..3 {
    mine.measures["w{depth}"] = :weighted(if depth == 0 { "q0" } else { "p{depth - 1}" })
    mine.measures["p{depth}"] = :portion("w{depth}", depth == 0, 5)
  }

  mine.measures["w3"] = :weighted("p2")
  mine.measures["r0"] = :ratio("p2", "q1", 50)
  define(client, "/sites/north", `{"kind":"pit","roster":[{"from":"2027-01-01","shifts":1}]}`)
  for name, it in mine.measures { define(client, "/measures/{name}", it.body()) }
  mine
}

test "portions follow the model, whatever the order of entries and changes" (seed: u64) {
  set_time_limit(120s)
  with_server(() => {
    var rng = random.new(seed)
    client = hire("ann", ["engineer", "clerk"])
    var mine = open_mine(client)
    entries_in_ten = 1 + rng.below(8)
    for _ in 0..60 {
      if rng.below(10) < entries_in_ten {
        mine.enter(client, edit rng)
      } else {
        mine.change(client, edit rng)
      }

      mine.check_sheet(client)
    }
  })
}
