// A production calendar cuts time into periods, such as months that end on the 25th.
import json { Json }
import ./days { Day, Span }
import ./names { Label }

pub type Calendar = days(Cycle) | months(Cycle) | listed(Listing)
pub Calendar is Json { tag = :member("kind") }

// Periods of this many days or months, one after another from `start`.
pub data Cycle is Json { start: Day, length: CycleLength }
pub type CycleLength = Int where 1 <= it <= 10_000

pub data Listing is Json { periods: NamedPeriods }
pub data NamedPeriod is Json { name: Label, from: Day, through: Day }

pub type NamedPeriods = List<NamedPeriod>
  where is_in_order(it), "must be in order of date, and can't overlap or end before they begin"

fn is_in_order(periods: [NamedPeriod]) -> Bool {
  periods.all(period => period.from <= period.through)
    and every at in 1..periods.size { periods[at - 1].through < periods[at].from }
}

// The name is none for days that the calendar doesn't cover. A cycle's periods are named by their
// first day.
pub data Period { name: Text?, span: Span }

// The name of the period that has this day, and its last day, which is none if it never ends.
fn Calendar.period_at(self, day: Day) -> (Text?, Day?) {
  match self {
    :days(cycle) | :months(cycle) if day < cycle.start => (none, cycle.start.plus(-1))
    :days(cycle) => {
      first = day.plus(-((day.number - cycle.start.number) % cycle.length))
      ("{first}", first.checked_plus(cycle.length - 1))
    }
    :months(cycle) => {
      (start, date) = (cycle.start.date(), day.date())
      months = (date.year - start.year) * 12 + date.month - start.month
      var begun = months / cycle.length
      if cycle.month_start(begun) is some(first) and first > day { begun -= 1 }
      first = cycle.month_start(begun) else panic("it's between the start and the day")
      ("{first}", cycle.month_start(begun + 1)?.plus(-1))
    }
    :listed(listing) => {
      ended = listing.periods.partition_point(period => period.through < day)
      next = listing.periods.get(ended) else return (none, none)
      if next.from <= day { (Text(next.name), next.through) } else { (none, next.from.plus(-1)) }
    }
  }
}

// Each is counted from the start, so a cycle from the 31st goes back to the 31st after February.
fn Cycle.month_start(self, index: Int) -> Day? {
  Day.of(try @start.date().plus_months(index * @length))
}

// Each period begins the day after the one before it, and together they run from `first` up to,
// but not including, `end`.
pub spec fn runs_on(periods: [Period], first: Int, end: Int) -> Bool {
  if periods.size == 0 { return first == end }
  periods[0].span.from.number == first
    and periods[periods.size - 1].span.through.number + 1 == end
    and every at in 1..periods.size {
      periods[at].span.from.number == periods[at - 1].span.through.number + 1
    }
}

// Cuts a span where the calendar's periods end. The first and last may be parts of periods.
pub fn Calendar.split(self, span: Span) -> List<Period> {
  claim runs_on(result, span.from.number, span.through.number + 1)

  var periods = List<Period>(), from = span.from
  loop {
    invariant runs_on(periods, span.from.number, from.number) and from.number <= span.through.number

    (name, last) = @period_at(from)
    through = if last is some(day) and day.number < span.through.number {
      day
    } else {
      span.through
    }

    periods.push(Period { name, span: Span { from, through } })
    if through.number == span.through.number { return periods }
    from = through.plus(1)
  }
}
