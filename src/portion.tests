import big { Integer }

fn percent(places: Places, rest: Bool = false) -> Portion {
  Portion { unit: "t", places, by: "assay", scale: 100, rest }
}

test "a portion is a share of the weight, or the rest of it, with a half going up" {
  expect percent(2).figure(900, 1) == 9
  expect percent(0, rest: true).figure(1000, 10) == 900
  expect percent(0, rest: true).figure(105, 10) == 95
  expect percent(2).figure(95, 0.5) == 0.48
  expect percent(0).figure(0.6, 100) == 1
}

test "it's missing if the weight or the value is, but no weight needs no value" {
  portion = percent(0, each(false, true))
  expect portion.figure(none, 0) is none and portion.figure(none, none) is none
  expect portion.figure(0.000001, none) is none
  expect portion.figure(0, none) == 0
}

test "the largest weight and scale don't overflow" {
  most: Amount = 1_000_000_000_000
  portion = Portion { ..percent(each(0..=6)), scale: most }
  expect portion.figure(most, most) == most
  expect Portion { ..portion, rest: true }.figure(most, most) == 0
}

test "it agrees with big numbers" (portion: Portion, one: Amount, other: Amount) {
  (weight, value) = (one.abs(), other.units.abs() % (portion.scale.units + 1))
  share = if portion.rest { portion.scale.units - value } else { value }
  divisor = Integer.from_int(portion.scale.units).mul_int(step(portion.places))
  steps = Integer.from_int(weight.units).mul_int(share).div_rounded(divisor, :half_up)
  expect portion.figure(weight, Millionths.units(value)).map(it => Integer.from_int(it.units))
    == steps?.mul_int(step(portion.places))
}
