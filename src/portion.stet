// A share of a weight, such as the dry tonnes in wet ones, or the copper in those.
import json { Json }
import ./amounts { Amount, Millionths, Places, Scale, step }
import ./names { Label, Name }

// Worked out from the weighted ratio `by`, as its weight × its value ÷ scale, so nobody enters it.
// With `rest`, it's what that leaves of the weight.
pub data Portion is Json { unit: Label, places: Places, by: Name, scale: Scale, rest: Bool = false }

// Whether this value of its ratio stands for somewhere from none of the weight to all of it.
pub fn Portion.allows(self, value: Amount) -> Bool { 0 <= value <= @scale }

// How much of `scale` it takes, in millionths.
pub spec fn Portion.share(self, value: Amount) -> Int {
  if @rest { @scale.units - value.units } else { value.units }
}

// Whether this is weight × share ÷ scale to the nearest step, with a half going up.
pub spec fn Portion.rounds_to(self, weight: Amount, value: Amount, figure: Amount) -> Bool {
  error = 2 * (figure.units * @scale.units - weight.units * @share(value))
  limit = step(@places) * @scale.units
  figure.units % step(@places) == 0 and -limit < error <= limit
}

type Units = Int where 0 <= it <= 1_000_000_000_000_000_000

// Its figure for one shift, from that shift's weight and value. A none is missing.
pub spec fn Portion.figure_spec(self, weight: Amount?, value: Amount?) -> Amount? {
  opaque

  claim if weight is none or (value is none and weight != 0) { result is none }
  claim if weight == 0 { result == 0 }
  claim if result is some(figure) { figure >= 0 }
  claim if weight is some(whole) and value is some(given) and whole >= 0 and @allows(given) {
    result is some(figure) and @rounds_to(whole, given, figure)
  }

  whole = try weight
  if whole == 0 { return 0 }
  given = try value
  if whole < 0 or not @allows(given) { return none }
  divisor = @scale.units * step(@places)
  steps = (2 * whole.units * @share(given) + divisor) / (2 * divisor)
  Millionths.units(try Units.of(steps * step(@places)))
}

pub fn Portion.figure(self, weight: Amount?, value: Amount?) -> Amount? {
  claim result == @figure_spec(weight, value)

  whole = try weight
  if whole == 0 { return 0 }
  given = try value
  if whole < 0 or not @allows(given) { panic("a stored weight or value is in range") }

  share = if @rest { @scale.units - given.units } else { given.units }
  divisor = i128(@scale.units) * i128(step(@places))
  steps = (2 * i128(whole.units) * i128(share) + divisor) / (2 * divisor)
  Millionths.units(Int(steps) * step(@places))
}
