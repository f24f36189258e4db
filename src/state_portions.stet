// What a portion rests on, said straight from the stored definitions. A chain has at most three
// portions, so these spell out each of them, and the proofs about definitions need no induction.
part of state

// A portion's definition, if its ratio is one that's entered.
pub spec fn State.portion_named(self, name: Text) -> Portion? {
  if @measures.row(name) is some(:portion(it)) and @measures.row(it.by) is some(:weighted(_)) {
    return it
  }

  none
}

// The weight that a portion is taken from. Any other name stands for itself.
pub spec fn State.under(self, name: Text) -> Text {
  if @measures.row(name) is some(:portion(it)) and @measures.row(it.by) is some(:weighted(ratio)) {
    return ratio.weight
  }

  name
}

// The flow or stock that a chain of portions starts from.
pub spec fn State.base_of(self, name: Text) -> Text { @under(@under(@under(name))) }

pub spec fn State.base_row(self, name: Text) -> Measure? { @measures.row(@base_of(name)) }

// The portions from this one down to its base. A flow or a stock has none.
pub spec fn State.portions_of(self, name: Text) -> [Portion] {
  outer = @portion_named(name) else return []
  middle = @portion_named(@under(name)) else return [outer]
  inner = @portion_named(@under(@under(name))) else return [outer, middle]
  [outer, middle, inner]
}

// Whether this is a portion whose ratio or weight is the source.
spec fn State.is_taken_from(self, name: Text, source: Text) -> Bool {
  @portion_named(name) is some(it) and (it.by == source or @under(name) == source)
}

// Whether it's the source, or a portion that's worked from the source at any depth.
pub spec fn State.rests_on(self, name: Text, source: Text) -> Bool {
  name == source
    or @is_taken_from(name, source)
    or @is_taken_from(@under(name), source)
    or @is_taken_from(@under(@under(name)), source)
}

pub spec fn State.is_part(self, found: Part, name: Text) -> Bool {
  found.base == @base_of(name) and found.portions == @portions_of(name)
}

// Whether the formula reads what this definition names, and shows the result as it says.
pub spec fn State.is_formula_of(self, found: Formula, name: Text, measure: Measure) -> Bool {
  match measure {
    :flow(it) | :stock(it) => found.terms is :quantity(own)
      and @is_part(own, name)
      and (found.unit, found.places) == (it.unit, it.places)
    :portion(it) => found.terms is :quantity(own)
      and @is_part(own, name)
      and (found.unit, found.places) == (it.unit, it.places)
    :ratio(it) => found.terms is :ratio(numerator, weight, scale)
      and @is_part(numerator, it.numerator)
      and @is_part(weight, it.weight)
      and scale == it.scale
      and (found.unit, found.places) == (it.unit, it.places)
    :weighted(it) => found.terms is :weighted(own, weight)
      and own == name
      and @is_part(weight, it.weight)
      and (found.unit, found.places) == (it.unit, it.places)
  }
}

// What these portions of a flow or a stock come to, from the values on one sheet.
pub spec fn State.worked_out(
  self,
  base: Text,
  portions: [Portion],
  site: Text,
  shift: Shift,
) -> Amount? {
  outer = portions.first() else return @value_of(base, site, shift)
  outer.figure(@worked_out(base, portions[1..], site, shift), @value_of(outer.by, site, shift))
}

// A flow's, a stock's or a portion's figure for one shift, unless it's missing.
pub spec fn State.figure_of(self, name: Text, site: Text, shift: Shift) -> Amount? {
  @worked_out(@base_of(name), @portions_of(name), site, shift)
}
