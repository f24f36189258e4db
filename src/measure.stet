// A measure is a figure that an engineer defines. Its kind says how it combines.
import json { Json }
import ./amounts { Amount, Places, Scale }
import ./days { Day }
import ./names { Label, Name }
import ./portion { Portion }
import ./sent { Sent }

pub type Measure =
  | flow(Quantity)
  | stock(Quantity)
  | ratio(Ratio)
  | weighted(Weighted)
  | portion(Portion)

pub Measure is Json { tag = :member("kind") }

// A flow or a stock. It's due from each site in `collected`, on the days that are given there.
pub data Quantity is Json {
  unit: Label,
  places: Places,
  min: Amount = 0,
  max: Amount? = none,
  collected: Map<Name, Collection>,
}

pub data Collection is Json { from: Day, through: Day? = none }

// Worked out as scale × numerator ÷ weight, so nobody enters it. Its `max` limits what may be
// entered for those two on one sheet.
pub data Ratio is Json {
  unit: Label,
  places: Places,
  numerator: Name,
  weight: Name,
  scale: Scale = 1,
  max: Amount? = none,
}

// A ratio that's entered, as an assay is, and counts for as much as its shift's weight.
pub data Weighted is Json {
  unit: Label,
  places: Places,
  weight: Name,
  min: Amount = 0,
  max: Amount? = none,
}

// The sites that its own definition names.
pub fn Measure.sites(self) -> List<Text> {
  match self {
    :flow(quantity) | :stock(quantity) => quantity.collected.map((site, _) => Text(site))
    :ratio(_) | :weighted(_) | :portion(_) => []
  }
}

pub fn Measure.places(self) -> Places {
  match self {
    :flow(it) | :stock(it) => it.places
    :ratio(it) => it.places
    :weighted(it) => it.places
    :portion(it) => it.places
  }
}

// Whether values that were entered for this measure mean the same under the other definition.
pub fn Measure.means_the_same(self, other: Measure) -> Bool { @meaning() == other.meaning() }

// The definition without the parts that only say what may be entered next, or how it's shown. A
// portion keeps its places, since what's worked from it uses the rounded figure.
fn Measure.meaning(self) -> Measure {
  match self {
    :flow(it) => :flow(Quantity { ..it, places: 0, max: none, collected: Map() })
    :stock(it) => :stock(Quantity { ..it, places: 0, max: none, collected: Map() })
    :weighted(it) => :weighted(Weighted { ..it, places: 0, max: none })
    :ratio(it) => :ratio(Ratio { ..it, max: none })
    :portion(it) => :portion(it)
  }
}

pub table Refusal | code: Literal     | message: Literal {
  unknown_measure | "unknown_measure" | "isn't a measure"
  not_due         | "not_due"         | "isn't collected at this site on that day"
  not_surveyed    | "not_due"         | "isn't entered at a survey"
  worked_out      | "worked_out"      | "is worked out from other measures, and can't be entered"
  too_many_places | "too_many_places" | "has more decimal places than its measure"
  out_of_range    | "out_of_range"    | "is outside its measure's min and max"
  outside_scale   | "out_of_range"    | "is below 0, or above the scale of a portion that uses it"
}

pub spec fn Measure.takes(self, value: Amount) -> Bool {
  match self {
    :flow(it) | :stock(it) => is_within(value, it.places, it.min, it.max)
    :weighted(it) => is_within(value, it.places, it.min, it.max)
    :ratio(_) | :portion(_) => false
  }
}

spec fn is_within(value: Amount, places: Places, least: Amount, most: Amount?) -> Bool {
  value.units % amounts.step(places) == 0
    and least <= value
    and if most is some(limit) { value <= limit }
}

// Why this value can't be entered, if it can't.
pub fn Measure.refusal(self, sent: Sent) -> Refusal? {
  claim (result is none) == (sent is :exact(value) and @takes(value))

  (places, least, most) = match self {
    :flow(it) | :stock(it) => (it.places, it.min, it.max)
    :weighted(it) => (it.places, it.min, it.max)
    :ratio(_) | :portion(_) => return :worked_out
  }

  :exact(value) = sent else return :too_many_places
  if not amounts.fits(value, places) { return :too_many_places }
  if value < least or value > (most else value) { return :out_of_range }
  none
}

// It multiplies out, so nothing is rounded, and any copper in no rock is above the max.
pub fn Ratio.is_above_max(self, numerator: Amount, weight: Amount) -> Bool {
  most = @max else return false
  i128(@scale.units) * i128(numerator.units) > i128(most.units) * i128(weight.units)
}

// Which shifts of a period count: all of them, or just the last.
pub type Timing = whole_period | period_end

// How many portions a chain may have. state/portions_spec.stet spells out this many steps.
pub const max_portions = 3

// A flow, a stock or a portion, traced to the flow or stock that's entered. The first of `portions`
// is its own, and each is taken from the next. The last is taken from `base`.
pub data Chain { base: Text, portions: List<Portion> = [] }

// It stops after the longest chain that's allowed, so a longer one or a loop has a portion as base.
pub fn trace_chain(name: Str, find: fn(Str) -> Measure?) -> Chain {
  var found = Chain { base: name }
  for _ in 0..max_portions {
    some(:portion(portion)) = find(found.base) else break
    some(:weighted(ratio)) = find(portion.by) else break
    found.portions.push(portion)
    found.base = ratio.weight
  }

  found
}

// What's read for each shift.
pub type Terms =
  | quantity(Chain)
  | ratio(numerator: Chain, weight: Chain, scale: Amount)
  | weighted(value: Text, weight: Chain)

// A measure whose parts have been looked up and found to fit together.
pub type Formula {
  pub readonly timing: Timing,
  pub readonly terms: Terms,
  pub readonly unit: Text,
  pub readonly places: Places,
  collections: List<Map<Name, Collection>>,
}

// Whether a clerk gives its values. A `ratio` and a portion are worked out from other measures.
pub fn Formula.is_entered(self) -> Bool {
  match @terms {
    :quantity(own) => own.portions.is_empty()
    :ratio(_, _, _) => false
    :weighted(_, _) => true
  }
}

// A ratio is due wherever either of its parts is. So it's never shown for less rock than the copper
// and the dry weight beside it cover.
pub fn Formula.is_due(self, site: Str, day: Day) -> Bool {
  claim result == @is_due_spec(site, day)

  @collections.any(collected => is_collecting(collected, site, day))
}

pub fn Formula.has_every_part(self, site: Str, day: Day) -> Bool {
  claim result == @has_every_part_spec(site, day)

  @collections.all(collected => is_collecting(collected, site, day))
}

// Whether one of its parts is first collected at the site on a later day than this.
pub fn Formula.begins_after(self, site: Str, day: Day) -> Bool {
  @collections.any(collected => collected.get(site) is some(days) and day < days.from)
}

fn is_collecting(collected: Map<Name, Collection>, site: Str, day: Day) -> Bool {
  collected.get(site) is some(days) and days.from <= day and day <= (days.through else day)
}

pub spec fn Formula.is_due_spec(self, site: Str, day: Day) -> Bool {
  any collected in @collections { is_collecting_spec(collected, site, day) }
}

pub spec fn Formula.has_every_part_spec(self, site: Str, day: Day) -> Bool {
  every collected in @collections { is_collecting_spec(collected, site, day) }
}

spec fn is_collecting_spec(collected: Map<Name, Collection>, site: Str, day: Day) -> Bool {
  collected.get(site) is some(days)
    and days.from.number <= day.number
    and if days.through is some(last) { day.number <= last.number }
}

// Whether this is a flow or a stock that's collected at the site on that day.
pub spec fn is_collected(measure: Measure?, site: Str, day: Day) -> Bool {
  measure is some(:flow(it) | :stock(it)) and is_collecting_spec(it.collected, site, day)
}

pub table Flaw    | message: Literal {
  unknown_part    | "a ratio's parts have to be flows, stocks or portions, and a portion has to be by a weighted ratio"
  too_deep        | "a chain can have at most three portions, and can't be a loop"
  mixed_parts     | "a ratio can't mix a flow with a stock"
  negative_weight | "a ratio's weight can't have a min below 0"
  empty_range     | "max is below min"
  no_days         | "a collection ends before it begins"
}

// `find` has to give `measure` for `name`, even if that isn't saved yet.
pub fn formula(name: Str, measure: Measure, find: fn(Str) -> Measure?) -> Formula {
  match measure {
    :flow(quantity) => quantity_formula(name, :whole_period, quantity)
    :stock(quantity) => quantity_formula(name, :period_end, quantity)
    :ratio(ratio) => {
      weight = as_weight(ratio.weight, find)
      numerator = as_part(ratio.numerator, find)
      if numerator.timing != weight.timing { fail Flaw.mixed_parts }
      Formula {
        timing: weight.timing,
        terms: :ratio(numerator.chain, weight.chain, ratio.scale),
        unit: ratio.unit,
        places: ratio.places,
        collections: [numerator.base.collected, weight.base.collected],
      }
    }
    :weighted(weighted) => {
      weight = as_weight(weighted.weight, find)
      check_range(weighted.min, weighted.max)
      Formula {
        timing: weight.timing,
        terms: :weighted(name, weight.chain),
        unit: weighted.unit,
        places: weighted.places,
        collections: [weight.base.collected],
      }
    }
    :portion(portion) => {
      if find(portion.by) is not some(:weighted(_)) { fail Flaw.unknown_part }
      own = as_weight(name, find)
      Formula {
        timing: own.timing,
        terms: :quantity(own.chain),
        unit: portion.unit,
        places: portion.places,
        collections: [own.base.collected],
      }
    }
  }
}

fn quantity_formula(name: Str, timing: Timing, quantity: Quantity) -> Formula {
  check_range(quantity.min, quantity.max)
  for _, days in quantity.collected {
    if days.through is some(last) and last < days.from { fail Flaw.no_days }
  }

  Formula {
    timing,
    terms: :quantity(Chain { base: name }),
    unit: quantity.unit,
    places: quantity.places,
    collections: [quantity.collected],
  }
}

fn check_range(least: Amount, most: Amount?) {
  if most is some(limit) and limit < least { fail Flaw.empty_range }
}

// A part that can be used, and the flow or stock that says when it's due.
data SoundPart { chain: Chain, timing: Timing, base: Quantity }

fn as_part(name: Str, find: fn(Str) -> Measure?) -> SoundPart {
  chain = trace_chain(name, find)
  match find(chain.base) {
    some(:flow(base)) => SoundPart { chain, timing: :whole_period, base }
    some(:stock(base)) => SoundPart { chain, timing: :period_end, base }
    some(:ratio(_) | :weighted(_)) | none if chain.portions.is_empty() => fail Flaw.unknown_part
    // What's saved is sound, so its chains only end badly if they're too long, or lead back to the
    // measure that's being defined.
    else => fail Flaw.too_deep
  }
}

// Weights of both signs could cancel, and put a combined grade outside its shifts' grades.
fn as_weight(name: Str, find: fn(Str) -> Measure?) -> SoundPart {
  weight = as_part(name, find)
  if weight.base.min < 0 { fail Flaw.negative_weight }
  weight
}
