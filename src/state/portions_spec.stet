// What a portion rests on, said straight from the stored definitions. These spell out a step for
// each of the three that `max_portions` allows, so the proofs about definitions need no induction.
part of state

// A portion's definition, if its ratio is one that's entered.
pub spec fn State.portion_named(self, name: Text) -> Portion? {
  if @measures.row(name) is some(:portion(it)) and @measures.row(it.by) is some(:weighted(_)) {
    return it
  }

  none
}

// The weight that a portion is taken from. Any other name stands for itself.
pub spec fn State.under(self, name: Text) -> Text {
  if @measures.row(name) is some(:portion(it)) and @measures.row(it.by) is some(:weighted(ratio)) {
    return ratio.weight
  }

  name
}

// The flow or stock that a chain of portions starts from.
pub spec fn State.base_of(self, name: Text) -> Text { @under(@under(@under(name))) }

pub spec fn State.base_row(self, name: Text) -> Measure? { @measures.row(@base_of(name)) }

// The portions from this one down to its base. A flow or a stock has none.
pub spec fn State.portions_of(self, name: Text) -> [Portion] {
  outer = @portion_named(name) else return []
  middle = @portion_named(@under(name)) else return [outer]
  inner = @portion_named(@under(@under(name))) else return [outer, middle]
  [outer, middle, inner]
}

// Whether this is a portion whose ratio or weight is the source.
spec fn State.is_taken_from(self, name: Text, source: Text) -> Bool {
  @portion_named(name) is some(it) and (it.by == source or @under(name) == source)
}

// Whether it's the source, or a portion that's worked from the source at any depth.
pub spec fn State.rests_on(self, name: Text, source: Text) -> Bool {
  name == source
    or @is_taken_from(name, source)
    or @is_taken_from(@under(name), source)
    or @is_taken_from(@under(@under(name)), source)
}

// What these portions of a flow or a stock come to, from the values on one sheet.
pub spec fn State.figure_spec(
  self,
  base: Text,
  portions: [Portion],
  site: Text,
  shift: Shift,
) -> Amount? {
  claim if @value_spec(Slot { measure: base, site, shift }) is none { result is none }

  outer = portions.first() else return @value_spec(Slot { measure: base, site, shift })
  outer.figure_spec(
    @figure_spec(base, portions[1..], site, shift),
    @value_spec(Slot { measure: outer.by, site, shift }),
  )
}

// A flow's, a stock's or a portion's figure for one shift, unless it's missing.
pub spec fn State.figure_of_spec(self, name: Text, site: Text, shift: Shift) -> Amount? {
  @figure_spec(@base_of(name), @portions_of(name), site, shift)
}

// The harms, which are stated of a portion's own weight and value, and not of the chain.

// A portion is missing just if its weight is, or its value is and there's some weight. Otherwise
// it's from none of that weight to all of it, and is then rounded.
pub proof fn State.portion_is_a_share(
  self,
  name: Text,
  portion: Portion,
  weight: Text,
  site: Text,
  shift: Shift,
) {
  require @is_in_range(), @is_sound(name), @measures.row(name) == :portion(portion)
  require @measures.row(portion.by) is some(:weighted(ratio)) and ratio.weight == weight
  claim match (
    @figure_of_spec(weight, site, shift),
    @value_spec(Slot { measure: portion.by, site, shift }),
  ) {
    (some(whole), some(value)) => {
      0 <= whole.units * portion.share(value) <= whole.units * portion.scale.units
        and @figure_of_spec(name, site, shift) is some(figure)
        and portion.rounds_to(whole, value, figure)
    }
    (some(whole), none) if whole == 0 => @figure_of_spec(name, site, shift) == 0
    else => @figure_of_spec(name, site, shift) is none
  }

  prove @base_of(name) == @base_of(weight) and @portions_of(name)[1..] == @portions_of(weight)
  prove @figure_of_spec(name, site, shift) == portion.figure_spec(
    @figure_of_spec(weight, site, shift),
    @value_spec(Slot { measure: portion.by, site, shift }),
  )
  prove if @figure_of_spec(weight, site, shift) is some(whole) { whole >= 0 }
  prove if @value_spec(Slot { measure: portion.by, site, shift }) is some(value) {
    portion.allows(value)
  }
}
