// One measure at one site: which of its shifts count, and what was entered for them.
import ./amounts { Amount }
import ./days { Day, Span }
import ./measure { Formula }
import ./site { Shift, Site }
import ./state { State, reading_key }
import ./tally { Sample, Tally }

pub data Series { state: read State, formula: read Formula, site_name: Str, site: read Site }

// The shifts that a day's figure is made from. A stock that wasn't read at the day's closing shift
// is missing, and an earlier reading never stands in for it.
fn Series.shifts_for(self, day: Day) -> List<Shift> {
  if not @formula.is_due(@site_name, day) { return [] }
  match @formula.timing {
    :whole_period => List.filled_by(@site.shifts_on(day), at => Shift { day, number: at + 1 })
    :period_end => [@site.closing_shift(day) else return []]
  }
}

fn Series.entered(self, measure: Str, shift: Shift) -> Amount? {
  @state.readings.read(reading_key(measure, @site_name, shift), reading => reading.value)
}

pub fn Series.shift_tally(self, shift: Shift) -> Tally {
  sample: Sample = match @formula.terms {
    :quantity(name) => :quantity(@entered(name, shift))
    :ratio(numerator, weight, scale) =>
      :ratio(@entered(numerator, shift), @entered(weight, shift), scale)
    :weighted(name, weight) => :weighted(@entered(name, shift), @entered(weight, shift))
  }

  tally.of_shift(sample)
}

// A tally for each period, all of which are within `whole`.
pub fn Series.tallies(self, whole: Span, periods: [Span]) -> List<Tally> {
  days = whole.days().map(day => tally.sum(@shifts_for(day).map(shift => @shift_tally(shift))))
  first = whole.from.number
  periods.map(period => {
    tally.over_time(
      @formula.timing,
      days[period.from.number - first..period.through.number - first + 1],
    )
  })
}

// The missing shifts that those tallies need, in order. A stock only needs each period's last.
pub fn Series.missing_shifts(self, whole: Span, periods: [Span]) -> List<Shift> {
  days = match @formula.timing {
    :whole_period => whole.days()
    :period_end => periods.map(period => period.through).sorted()
  }

  var shifts = days.flat_map(day => @shifts_for(day))
  shifts.dedup()
  shifts.filter(shift => @shift_tally(shift).missing > 0)
}
