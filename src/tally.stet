// How figures combine. Everything is combined as a tally of exact sums, and a ratio is only divided
// out at the end, so there's never a ratio to add or average.
import big { Integer }
import ./amounts { Amount, Places, step }

// What was entered for one shift. A none wasn't entered.
pub type Sample =
  | quantity(Amount?)
  | ratio(numerator: Amount?, weight: Amount?, scale: Amount)
  | weighted(value: Amount?, weight: Amount?)

// A flow or a stock is `amount` millionths, and a ratio is `amount / weight` millionths. A missing
// shift is only counted in `missing`.
pub type Tally {
  pub readonly amount: Integer = Integer.from_int(0),
  pub readonly weight: Integer = Integer.from_int(0),
  pub readonly reported: Int = 0,
  pub readonly missing: Int = 0,
}
  claim @reported >= 0 and @missing >= 0

pub spec fn amount_of(tally: Tally) -> Int { tally.amount.value() }
pub spec fn weight_of(tally: Tally) -> Int { tally.weight.value() }

// A tally's four numbers, which claims can add up without limit.
pub spec data Sums { amount: Int = 0, weight: Int = 0, reported: Int = 0, missing: Int = 0 }

pub spec fn Tally.sums(self) -> Sums {
  Sums { amount: amount_of(self), weight: weight_of(self), reported: @reported, missing: @missing }
}

pub spec fn added<T: Exact>(items: [T], sums: fn(T) -> Sums) -> Sums {
  Sums {
    amount: items.sum(item => sums(item).amount),
    weight: items.sum(item => sums(item).weight),
    reported: items.sum(item => sums(item).reported),
    missing: items.sum(item => sums(item).missing),
  }
}

// No count is negative, and there's only an amount if some shift reported it.
pub spec fn Sums.is_possible(self) -> Bool {
  @reported >= 0 and @missing >= 0 and if @reported == 0 { @amount == 0 }
}

pub proof fn added_is_possible<T: Exact>(items: [T], sums: fn(T) -> Sums) {
  require every item in items { sums(item).is_possible() }
  claim added(items, sums).is_possible()
  claim every item in items { sums(item).missing <= added(items, sums).missing }

  if items.size > 0 { added_is_possible(items[..items.size - 1], sums) }
}

// Lists that agree item by item add up to the same.
pub proof fn added_alike<A: Exact, B: Exact>(a: [A], f: fn(A) -> Sums, b: [B], g: fn(B) -> Sums) {
  require a.size == b.size, every at in 0..a.size { f(a[at]) == g(b[at]) }
  claim added(a, f) == added(b, g)

  if a.size > 0 { added_alike(a[..a.size - 1], f, b[..b.size - 1], g) }
}

// What one shift counts for.
pub spec fn Sample.sums(self) -> Sums {
  match self {
    :quantity(some(value)) => Sums { amount: value.units, reported: 1 }
    :ratio(some(copper), some(rock), scale) => {
      Sums { amount: copper.units * scale.units, weight: rock.units, reported: 1 }
    }
    :weighted(some(grade), some(rock)) => {
      Sums { amount: grade.units * rock.units, weight: rock.units, reported: 1 }
    }
    // A shift that moved no rock has no grade to enter, and no grade could change what it adds.
    :weighted(none, some(rock)) if rock.units == 0 => Sums { reported: 1 }
    else => Sums { missing: 1 }
  }
}

pub fn of_shift(sample: Sample) -> Tally {
  claim result.sums() == sample.sums()

  match sample {
    :quantity(some(value)) => Tally { amount: exact(value), reported: 1 }
    :ratio(some(numerator), some(weight), scale) => {
      Tally { amount: exact(numerator).mul(exact(scale)), weight: exact(weight), reported: 1 }
    }
    :weighted(some(value), some(weight)) => {
      Tally { amount: exact(value).mul(exact(weight)), weight: exact(weight), reported: 1 }
    }
    :weighted(none, some(weight)) if weight == 0 => Tally { reported: 1 }
    else => Tally { missing: 1 }
  }
}

pub fn of_missing(shifts: Size) -> Tally {
  claim result.sums() == Sums { missing: shifts }

  Tally { missing: shifts }
}

fn exact(amount: Amount) -> Integer { Integer.from_int(amount.units) }

pub spec fn is_sum(total: Tally, parts: [Tally]) -> Bool {
  total.sums() == added(parts, part => part.sums())
}

// Adds up the shifts of a day, the days of a flow's period, or the sites of a group.
pub fn sum(parts: [Tally]) -> Tally {
  claim is_sum(result, parts)

  var total = Tally {}
  for part in parts {
    total = Tally {
      amount: total.amount.add(part.amount),
      weight: total.weight.add(part.weight),
      reported: total.reported + part.reported,
      missing: total.missing + part.missing,
    }
  }

  total
}

// What a report shows. Its numbers are counts of millionths.
pub type Figure =
  | complete(Integer)
  | incomplete(partial: Integer?)  // what the reported shifts come to, if anything
  | no_weight                      // a ratio of no rock
  | not_due

// A quantity is shown exactly, and a ratio is rounded once, to these places.
pub type Display = quantity | ratio(Places)

// A ratio is the nearest multiple of the step to amount / weight, and a half goes away from zero.
pub spec fn is_shown_as(shown: Int, sums: Sums, display: Display) -> Bool {
  match display {
    :quantity => shown == sums.amount
    :ratio(places) => {
      (error, limit) =
        (2 * (shown * sums.weight - sums.amount).abs(), step(places) * sums.weight.abs())
      sums.weight != 0
        and shown % step(places) == 0
        and error <= limit
        and if error == limit { (shown * sums.weight).abs() > sums.amount.abs() }
    }
  }
}

pub fn figure(tally: Tally, display: Display) -> Figure {
  claim (result is :incomplete(_)) == (tally.missing > 0)
  claim (result is :not_due) == (tally.missing == 0 and tally.reported == 0)
  claim (result is :no_weight)
    == (tally.missing == 0
      and tally.reported > 0
      and display is :ratio(_)
      and weight_of(tally) == 0)
  claim if result is :complete(shown) { is_shown_as(shown.value(), tally.sums(), display) }
  claim if result is :incomplete(some(shown)) {
    tally.reported > 0 and is_shown_as(shown.value(), tally.sums(), display)
  }

  claim if result is :incomplete(none) {
    tally.reported == 0 or (display is :ratio(_) and weight_of(tally) == 0)
  }

  if tally.reported == 0 {
    return if tally.missing > 0 { :incomplete(none) } else { :not_due }
  }

  shown = match display {
    :quantity => some(tally.amount)
    :ratio(places) => rounded_ratio(tally, places)
  }

  if tally.missing > 0 { return :incomplete(shown) }
  :complete(shown else return :no_weight)
}

// Halves are rounded away from zero, as in a spreadsheet.
fn rounded_ratio(tally: Tally, places: Places) -> Integer? {
  claim (result is none) == (weight_of(tally) == 0)
  claim if result is some(shown) { is_shown_as(shown.value(), tally.sums(), :ratio(places)) }

  steps = try tally.amount.div_rounded(tally.weight.mul_int(step(places)), :half_up)
  steps.mul_int(step(places))
}
