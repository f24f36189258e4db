// One measure at one site: which of its shifts count, and what was entered for them.
import ./amounts { Amount }
import ./days { Day, Span, day_numbered, later }
import ./measure { Chain, Formula }
import ./site { Shift, Site, shift_at, survey_on }
import ./state { Slot, State }
import ./tally { Sample, Sums, Tally, added, added_alike, added_is_possible }

pub data Series { state: read State, formula: read Formula, site_name: Str, site: read Site }

// What a site's figure for a period should be made of, straight from the stored values.
pub spec fn Series.period_sums(self, period: Span) -> Sums {
  claim result.is_possible()

  proof added_is_possible(period.numbers(), number => @day_sums(day_numbered(number)))

  match @formula.timing {
    :whole_period => added(period.numbers(), number => @day_sums(day_numbered(number)))
    :period_end => @day_sums(period.through)
  }
}

pub spec fn Series.day_sums(self, day: Day) -> Sums {
  claim result.is_possible()

  proof added_is_possible(@due_shifts_spec(day), shift => @sample(shift).sums())

  if @lacks_a_part(day) { return Sums { missing: @due_shifts_spec(day).size } }
  added(@due_shifts_spec(day), shift => @sample(shift).sums())
}

pub spec fn Series.due_shifts_spec(self, day: Day) -> [Shift] {
  if not @formula.is_due_spec(@site_name, day) { return [] }
  match @formula.timing {
    :whole_period => range_list(0, @site.shifts_on(day)).map(at => shift_at(day, at))
    :period_end => if @closing_sheet_spec(day) is some(shift) { [shift] } else { [] }
  }
}

// The one sheet that a stock, or a ratio of stocks, is read from as this day ends.
pub spec fn Series.closing_sheet_spec(self, day: Day) -> Shift? {
  claim if @site.has_survey(day) { result is some(sheet) and @is_latest_by(day, sheet) }

  worked = @site.closing_shift(day)
  if not @site.has_survey(day) { return worked }
  surveyed = match @formula.terms {
    :quantity(own) => @latest_input_survey_spec(own, day)
    :ratio(copper, rock, _) =>
      later(@latest_input_survey_spec(copper, day), @latest_input_survey_spec(rock, day))
    :weighted(grade, rock) =>
      later(@state.latest_survey_spec(grade, @site_name, day), @latest_input_survey_spec(rock, day))
  }

  match (surveyed, worked) {
    (some(on), some(shift)) => if shift.day.number < on.number { survey_on(on) } else { shift }
    (some(on), none) => survey_on(on)
    (none, some(shift)) => shift
    (none, none) => survey_on(day)
  }
}

// Whether a figure may be read from this sheet: it was worked, or it's a survey with any of the
// entered measures that the figure rests on.
pub spec fn Series.may_read(self, sheet: Shift) -> Bool {
  if not sheet.is_survey() { return @site.works(sheet) }
  match @formula.terms {
    :quantity(own) => @has_input(own, sheet)
    :ratio(copper, rock, _) => @has_input(copper, sheet) or @has_input(rock, sheet)
    :weighted(grade, rock) => @value_spec(grade, sheet) is not none or @has_input(rock, sheet)
  }
}

spec fn Series.has_input(self, chain: Chain, sheet: Shift) -> Bool {
  @state.has_input(chain.base, chain.portions, @site_name, sheet)
}

spec fn Series.latest_input_survey_spec(self, chain: Chain, day: Day) -> Day? {
  @state.latest_input_survey_spec(chain.base, chain.portions, @site_name, day)
}

// Whether it's the last such sheet by the day's end, or that day's survey if there are none.
pub spec fn Series.is_latest_by(self, day: Day, sheet: Shift) -> Bool {
  sheet.day.number <= day.number
    and (@may_read(sheet) or sheet == survey_on(day))
    and every other: Shift {
      if other.day.number <= day.number and @may_read(other) {
        @may_read(sheet)
          and other.day.number <= sheet.day.number
          and if @site.works(other) {
            (other.day.number, other.number) <= (sheet.day.number, sheet.number)
          }
      }
    }
}

pub spec fn Series.sample(self, shift: Shift) -> Sample {
  match @formula.terms {
    :quantity(own) => :quantity(@figure_spec(own, shift))
    :ratio(copper, rock, scale) =>
      :ratio(@figure_spec(copper, shift), @figure_spec(rock, shift), scale)
    :weighted(grade, rock) => :weighted(@value_spec(grade, shift), @figure_spec(rock, shift))
  }
}

spec fn Series.value_spec(self, measure: Text, shift: Shift) -> Amount? {
  @state.value_spec(Slot { measure, site: @site_name, shift })
}

spec fn Series.figure_spec(self, chain: Chain, shift: Shift) -> Amount? {
  @state.figure_spec(chain.base, chain.portions, @site_name, shift)
}

// In a shutdown, a stock is read from the latest survey with anything that it rests on, or else the
// last shift worked. A site that has neither is waiting for the day's own survey.
fn Series.closing_sheet(self, day: Day) -> Shift? {
  claim result == @closing_sheet_spec(day)

  worked = @site.closing_shift(day)
  if not @site.has_survey(day) { return worked }

  surveyed = match @formula.terms {
    :quantity(own) => @latest_input_survey(own, day)
    :ratio(numerator, weight, _) =>
      later(@latest_input_survey(numerator, day), @latest_input_survey(weight, day))
    :weighted(name, weight) =>
      later(@state.latest_survey(name, @site_name, day), @latest_input_survey(weight, day))
  }

  if worked is some(shift) and (surveyed else shift.day) <= shift.day { return shift }
  survey_on(surveyed else day)
}

fn Series.latest_input_survey(self, chain: Chain, day: Day) -> Day? {
  @state.latest_input_survey(chain, @site_name, day)
}

// The shifts that a day's figure is made from. A stock that isn't on the day's closing sheet is
// missing, and an earlier reading never stands in for it.
fn Series.due_shifts(self, day: Day) -> List<Shift> {
  claim result == @due_shifts_spec(day)

  if not @formula.is_due(@site_name, day) { return [] }
  match @formula.timing {
    :whole_period => List.filled_by(@site.shifts_on(day), at => Shift { day, number: at + 1 })
    :period_end => [@closing_sheet(day) else return []]
  }
}

// In a shutdown, a stock's closing sheet may be an earlier day's. Its reading only stands while the
// stock is collected, so a ratio can't go on using it after that.
fn Series.lacks_a_part(self, day: Day) -> Bool {
  @formula.timing is :period_end and not @formula.has_every_part(@site_name, day)
}

fn Series.value(self, measure: Str, shift: Shift) -> Amount? {
  @state.value(Slot { measure, site: @site_name, shift })
}

fn Series.figure(self, chain: Chain, shift: Shift) -> Amount? {
  @state.figure(chain, @site_name, shift)
}

pub fn Series.shift_tally(self, shift: Shift) -> Tally {
  claim result.sums() == @sample(shift).sums()

  sample: Sample = match @formula.terms {
    :quantity(own) => :quantity(@figure(own, shift))
    :ratio(numerator, weight, scale) =>
      :ratio(@figure(numerator, shift), @figure(weight, shift), scale)
    :weighted(name, weight) => :weighted(@value(name, shift), @figure(weight, shift))
  }

  tally.of_shift(sample)
}

fn Series.day_tally(self, day: Day) -> Tally {
  claim result.sums() == @day_sums(day)

  shifts = @due_shifts(day)
  if @lacks_a_part(day) { return tally.of_missing(shifts.size) }
  parts = shifts.map(shift => @shift_tally(shift))
  proof added_alike(parts, part => part.sums(), shifts, shift => @sample(shift).sums())
  tally.sum(parts)
}

// How many shifts `period_tallies` may read for this span. A day with none is work too, and counts
// as one.
pub fn Series.cost(self, whole: Span) -> Int {
  if @formula.timing is :period_end { return whole.day_count() }
  whole.days().sum(day => {
    if @formula.is_due(@site_name, day) { max(Int(@site.shifts_on(day)), 1) } else { 1 }
  })
}

// A tally for each period, all of which are within `whole`.
pub fn Series.period_tallies(self, whole: Span, periods: [Span]) -> List<Tally> {
  claim result.size == periods.size
  claim every at, period in periods { result[at].sums() == @period_sums(period) }

  if @formula.timing is :period_end { return periods.map(period => @day_tally(period.through)) }

  days = whole.days().map(day => @day_tally(day))
  first = whole.from.number
  periods.map(period => {
    own = days[period.from.number - first..period.through.number - first + 1]
    proof added_alike(
      own,
      day => day.sums(),
      period.numbers(),
      number => @day_sums(day_numbered(number)),
    )
    tally.sum(own)
  })
}

// Whether a figure for this whole span, or for one of these periods, is made from that day's.
pub spec fn Series.needs(self, whole: Span, periods: [Span], day: Day) -> Bool {
  match @formula.timing {
    :whole_period => whole.from.number <= day.number <= whole.through.number
    :period_end => any period in periods { period.through == day }
  }
}

// Whether the day's figure needs a shift that it has nothing from, and asks for this one.
pub spec fn Series.misses(self, day: Day, shift: Shift) -> Bool {
  any due in @due_shifts_spec(day) {
    (@lacks_a_part(day) or @sample(due).sums().missing > 0) and shift == @asked_for(day, due)
  }
}

// A stock can't be entered for a shift from before it was collected, so the day's survey is asked
// for in its place.
fn Series.asked_for(self, day: Day, missing: Shift) -> Shift {
  is_too_early = @site.has_survey(day) and @formula.begins_after(@site_name, missing.day)
  if is_too_early { survey_on(day) } else { missing }
}

fn Series.missing_on(self, day: Day) -> List<Shift> {
  claim every shift: Shift { result.has(shift) == @misses(day, shift) }

  @due_shifts(day)
    .filter(shift => @lacks_a_part(day) or @shift_tally(shift).missing > 0)
    .map(shift => @asked_for(day, shift))
}

// The missing shifts that those tallies need, in order. A stock only needs each period's last.
pub fn Series.missing_shifts(self, whole: Span, periods: [Span]) -> List<Shift> {
  claim every shift in result {
    any day: Day { @needs(whole, periods, day) and @misses(day, shift) }
  }

  claim every day: Day, shift: Shift {
    if @needs(whole, periods, day) and @misses(day, shift) { result.has(shift) }
  }

  days = match @formula.timing {
    :whole_period => whole.days()
    :period_end => periods.map(period => period.through).sorted()
  }

  prove every day in days { @needs(whole, periods, day) }
  prove every day: Day {
    if @formula.timing is :whole_period and @needs(whole, periods, day) {
      days[day.number - whole.from.number] == day
    }
  }

  var shifts = days.flat_map(day => @missing_on(day))
  prove every shift in shifts {
    any day in days { @misses(day, shift) }
  }

  prove every day in days {
    every shift: Shift {
      if @misses(day, shift) { shifts.has(shift) }
    }
  }

  shifts.dedup()
  shifts
}

pub proof fn Series.gap_is_counted(self, period: Span, shift: Shift) {
  require @formula.timing is :whole_period,
    @formula.is_due_spec(@site_name, shift.day),
    @site.works(shift)
  require period.from.number <= shift.day.number <= period.through.number
  claim @period_sums(period).missing >= @sample(shift).sums().missing

  prove @due_shifts_spec(shift.day)[shift.number - 1] == shift

  added_is_possible(@due_shifts_spec(shift.day), it => @sample(it).sums())
  prove day_numbered(period.numbers()[shift.day.number - period.from.number]) == shift.day
  added_is_possible(period.numbers(), number => @day_sums(day_numbered(number)))
}
