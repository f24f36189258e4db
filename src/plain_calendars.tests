// Made-up calendars, and a slow model of their columns that goes a day at a time.
import random
import ./calendar { Calendar, Cycle, Listing, NamedPeriod }
import ./days { Day, Span }
import ./layout { Column }

// A calendar of any kind, whose periods begin near this day. `size` is the most days in one, apart
// from months.
pub fn any_calendar(edit rng: random.Rng, near: Day, size: Int) -> Calendar {
  match rng.below(3) {
    0 => :days(Cycle {
      start: near.plus(rng.below(4 * size) - 2 * size),
      length: 1 + rng.below(size),
    })
    1 => {
      var start = near.plus(size - rng.below(400))

      // Half begin on a day that some months lack.
      if rng.below(2) == 0 {
        wanted = 29 + rng.below(3)
        while start.date().day != wanted { start = start.plus(-1) }
      }

      :months(Cycle { start, length: [1, 1, 2, 3, 12][rng.below(5)] })
    }
    else => {
      var periods = List<NamedPeriod>(), from = near.plus(rng.below(2 * size) - size)
      for _ in 0..rng.below(5) {
        through = from.plus(rng.below(size))
        periods.push(NamedPeriod { name: "P{rng.below(3)}", from, through })
        from = through.plus(1 + rng.below(2) * rng.below(size))
      }

      :listed(Listing { periods })
    }
  }
}

fn begins_month(start: Day, day: Day) -> Bool {
  (wanted, found) = (start.date().day, day.date().day)
  found == wanted or (found < wanted and day.plus(1).date().day == 1)
}

// For each day of the span, a number that's only shared with the days of its period, and its name.
fn periods_by_day(calendar: Calendar, span: Span) -> List<(Int, Text?)> {
  var found = List<(Int, Text?)>()
  match calendar {
    :days(cycle) | :months(cycle) => {
      var begun = 0, current: (Int, Text?) = (0, none)
      for number in min(cycle.start.number, span.from.number)..=span.through.number {
        day = Day { number }
        if day >= cycle.start and (calendar is :days(_) or begins_month(cycle.start, day)) {
          if begun % cycle.length == 0 { current = (begun + 1, "{day}") }
          begun += 1
        }

        if day >= span.from { found.push(current) }
      }
    }
    :listed(listing) => for number in span.from.number..=span.through.number {
      day = Day { number }
      edges =
        listing.periods.count(it => it.from <= day) + listing.periods.count(it => it.through < day)
      name = listing.periods.first_where(it => it.from <= day and day <= it.through)?.name
      found.push((edges, name.map(it => Text(it))))
    }
  }

  found
}

// A column begins on each day whose periods, down to the column's depth, aren't the day before's.
pub fn plain_columns(span: Span, calendars: [Calendar]) -> List<Column> {
  levels = calendars.map(calendar => periods_by_day(calendar, span))
  count = span.through.number - span.from.number + 1
  var columns = List<Column>()
  for first in 0..count {
    for depth in 0..=levels.size {
      outer = levels[..depth]
      if first > 0 and outer.all(level => level[first - 1] == level[first]) { continue }
      var last = first
      while last + 1 < count and outer.all(level => level[last + 1] == level[first]) { last += 1 }
      columns.push(Column {
        periods: outer.map(level => level[first].1),
        span: Span { from: span.from.plus(first), through: span.from.plus(last) },
      })
    }
  }

  columns
}
