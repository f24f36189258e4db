// Which definitions make sense, and what a formula has to say of one.
part of state

// Whether there's such a measure, and its definition makes sense.
pub spec fn State.is_sound(self, name: Text) -> Bool {
  match @measures.row(name) {
    some(:flow(it) | :stock(it)) => it.min <= (it.max else it.min)
      and every _, days in it.collected { days.from.number <= (days.through else days.from).number }
    some(:ratio(it)) => match (@base_row(it.numerator), @base_row(it.weight)) {
      (some(:flow(_)), some(:flow(weight))) | (some(:stock(_)), some(:stock(weight))) =>
        weight.min >= 0
      else => false
    }
    some(:weighted(it)) => it.min <= (it.max else it.min) and @may_weigh(it.weight)
    some(:portion(_)) => @may_weigh(name)
    none => false
  }
}

spec fn State.may_weigh(self, name: Text) -> Bool {
  @base_row(name) is some(:flow(weight) | :stock(weight)) and weight.min >= 0
}

// The flows, stocks or portions that a measure is made from. Each of those is its own only part.
pub spec fn State.parts_of(self, name: Text) -> [Text] {
  match @measures.row(name) {
    some(:ratio(it)) => [it.numerator, it.weight]
    some(:weighted(it)) => [it.weight]
    some(:flow(_) | :stock(_) | :portion(_)) | none => [name]
  }
}

pub spec fn State.is_chain_of(self, found: Chain, name: Text) -> Bool {
  found.base == @base_of(name) and found.portions == @portions_of(name)
}

// Whether the formula reads what this definition names, and shows the result as it says.
pub spec fn State.is_formula_of(self, found: Formula, name: Text, measure: Measure) -> Bool {
  match measure {
    :flow(it) | :stock(it) => found.terms is :quantity(own)
      and @is_chain_of(own, name)
      and (found.unit, found.places) == (it.unit, it.places)
    :portion(it) => found.terms is :quantity(own)
      and @is_chain_of(own, name)
      and (found.unit, found.places) == (it.unit, it.places)
    :ratio(it) => found.terms is :ratio(numerator, weight, scale)
      and @is_chain_of(numerator, it.numerator)
      and @is_chain_of(weight, it.weight)
      and scale == it.scale
      and (found.unit, found.places) == (it.unit, it.places)
    :weighted(it) => found.terms is :weighted(own, weight)
      and own == name
      and @is_chain_of(weight, it.weight)
      and (found.unit, found.places) == (it.unit, it.places)
  }
}
