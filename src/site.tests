import ./samples { day }

// A site that works each day's given number of shifts, from day 0 on.
fn site_working(counts: [ShiftCount]) -> Site {
  var roster = List<Stretch>()
  for at, shifts in counts.first_items(100) {
    if roster.last()?.shifts != shifts { roster.push(Stretch { from: day(at), shifts }) }
  }

  Site { kind: :pit, roster }
}

test "a site works no shift before its roster begins, and then keeps its last pattern" {
  site = site_working([2, 0, 3])
  expect [-1, 0, 1, 2, 9_999].map(n => Int(site.shifts_on(day(n)))) == [0, 2, 0, 3, 3]
  expect site.works(Shift { day: day(0), number: each(1, 2) })
  expect not site.works(Shift { day: day(0), number: each(0, 3) })
}

test "the closing shift is the last one that was worked" (counts: List<ShiftCount>) {
  site = site_working(counts)
  expect site.closing_shift(day(-1)) is none

  var last: Shift? = none
  for at, count in counts.first_items(100) {
    if count > 0 { last = Shift { day: day(at), number: count } }
    expect site.closing_shift(day(at)) == last
  }
}
