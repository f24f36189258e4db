fn shown(samples: [Sample], display: Display) -> Text {
  places = if display is :ratio(it) { it } else { 0 }
  match figure(sum(samples.map(of_shift)), display) {
    :complete(value) => amounts.text(value, places)
    :incomplete(some(value)) => "incomplete, {amounts.text(value, places)} so far"
    :incomplete(none) => "incomplete"
    :no_weight => "no weight"
    :not_due => "not due"
  }
}

test "900 t at 1% and 100 t at 3% blend to 1.2%, and not 2%" {
  expect shown([:weighted(1, 900), :weighted(3, 100)], :ratio(2)) == "1.20"
  expect shown([:ratio(9, 900, 100), :ratio(3, 100, 100)], :ratio(2)) == "1.20"
}

test "a half is rounded away from zero" {
  expect shown([:ratio(1, 8, 1)], :ratio(2)) == "0.13"
  expect shown([:ratio(-1, 8, 1)], :ratio(2)) == "-0.13"
  expect shown([:ratio(-1, 1000, 1)], :ratio(2)) == "0.00"
}

test "zero, missing and not due are three things" {
  expect shown([:quantity(0)], :quantity) == "0"
  expect shown([:quantity(none)], :quantity) == "incomplete"
  expect shown([:quantity(5), :quantity(none)], :quantity) == "incomplete, 5 so far"
  expect shown([], :quantity) == "not due"
}

test "rock with no assay doesn't dilute the grade, and copper with no weight doesn't raise it" {
  gap: Sample =
    each(:ratio(none, 500, 100), :ratio(5, none, 100), :weighted(none, 500), :weighted(5, none))
  expect shown([:weighted(2, 100), gap], :ratio(1)) == "incomplete, 2.0 so far"
}

test "a shift that moved no rock needs no assay" {
  expect shown([:weighted(2, 100), :weighted(none, 0)], :ratio(1)) == "2.0"
  expect shown([:weighted(none, 0)], :ratio(1)) == "no weight"
}

test "the largest amounts add up exactly" {
  most: Amount = 1_000_000_000_000
  expect shown(List.filled(10_000, Sample.quantity(most)), :quantity) == "10000000000000000"
  expect shown(List.filled(10_000, Sample.weighted(most, most)), :ratio(0)) == "1000000000000"
}
