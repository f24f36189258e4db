// Plain totals of the stored values, and of the portions that each shift's values come to, for the
// proofs to compare a report's cells with.
part of report

// A flow's totals know nothing of rosters or collections, so no slip in finding the due shifts
// could be in both.
spec fn stored_total(state: State, name: Text, sites: [Text], period: Span) -> Int {
  sites.sum(site => site_total(state, name, site, period))
}

spec fn site_total(state: State, name: Text, site: Text, period: Span) -> Int {
  period.numbers()
    .sum(number => day_total(state, name, site, day_numbered(number), max_shifts_a_day))
}

// The total of a day's first `count` shifts.
spec fn day_total(state: State, name: Text, site: Text, day: Day, count: Int) -> Int {
  range_list(0, count).sum(at => state.figure_of_spec(name, site, shift_at(day, at))?.units else 0)
}

proof fn only_due_shifts_have_values(series: Series, name: Text, day: Day) {
  require series.state.hides_nothing(), series.formula.timing is :whole_period
  require series.state.sites.row(series.site_name) is some(site) and identical(site, series.site)
  require series.state.base_row(name) is some(:flow(_))
  require if is_collected(series.state.base_row(name), series.site_name, day) {
    series.formula.is_due_spec(series.site_name, day)
  }

  claim day_total(series.state, name, series.site_name, day, series.due_shifts_spec(day).size)
    == day_total(series.state, name, series.site_name, day, max_shifts_a_day)

  prove every at in series.due_shifts_spec(day).size..max_shifts_a_day {
    series.state.value_spec(Slot {
      measure: series.state.base_of(name),
      site: series.site_name,
      shift: shift_at(day, at),
    }) is none
  }

  prove every at in series.due_shifts_spec(day).size..max_shifts_a_day {
    series.state.figure_of_spec(name, series.site_name, shift_at(day, at)) is none
  }
}

// A stock's level at one site as this day ends.
spec fn closing_level(state: State, name: Text, site: Text, day: Day) -> Int {
  if not is_collected(state.base_row(name), site, day) { return 0 }
  roster = state.sites.row(site) else return 0
  worked = roster.closing_shift(day)
  if roster.has_survey(day)
      and state.latest_input_survey_spec(state.base_of(name), state.portions_of(name), site, day)
        is some(surveyed)
      and (if worked is some(shift) { shift.day.number < surveyed.number }) {
    return state.figure_of_spec(name, site, survey_on(surveyed))?.units else 0
  }

  if worked is some(shift) { state.figure_of_spec(name, site, shift)?.units else 0 } else { 0 }
}
