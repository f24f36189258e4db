// The harms that SPEC.md names, as a reader of a whole report would see them.
part of report

spec fn Report.cell_at(self, name: Text, row: Int, column: Int) -> Cell? {
  @rows.get(row)?.cells.get(name)?.get(column)
}

// The number in a cell, in millionths. That's its value, or what has been reported so far.
spec fn Report.number_at(self, name: Text, row: Int, column: Int) -> Int {
  found = @cell_at(name, row, column) else return 0
  if (found.value else found.partial) is some(text) { millionths_in(text) } else { 0 }
}

// The sum of a measure's cells in the rows at one depth and the columns at one depth.
spec fn Report.level_sum(self, name: Text, row_depth: Int, column_depth: Int) -> Int {
  range_list(0, @rows.size).sum(row => {
    if @rows.get(row) is some(it)
        and it.groups.size + (if it.site is none { 0 } else { 1 }) == row_depth {
      @row_sum(name, row, column_depth)
    } else {
      0
    }
  })
}

spec fn Report.row_sum(self, name: Text, row: Int, depth: Int) -> Int {
  range_list(0, @columns.size).sum(column => {
    if @columns.get(column)?.periods.size == depth { @number_at(name, row, column) } else { 0 }
  })
}

// What the whole mine reported of a flow in a span. No table comes into it.
spec fn mine_total(state: State, name: Text, span: Span) -> Int {
  formula = state.formula(name) else return 0
  amount_in(state, formula, site_names(state), span)
}

spec fn site_names(state: State) -> [Text] { state.sites.entries().map(entry => entry.0) }

spec fn amount_in(state: State, formula: Formula, sites: [Text], period: Span) -> Int {
  sites.sum(site => site_sums(state, formula, site, period).amount)
}

proof fn number_is_its_amount(
  report: Report,
  grid: Grid,
  state: State,
  name: Text,
  formula: Formula,
  row: Int,
  column: Int,
) {
  require report.has_figures(grid, state, name), formula.terms is :quantity(_)
  require state.formula(name) is some(found) and identical(found, formula)
  require 0 <= row < grid.rows.size, 0 <= column < grid.columns.size
  claim report.number_at(name, row, column)
    == amount_in(state, formula, grid.rows[row].sites, grid.columns[column].span)

  period = grid.columns[column].span
  added_is_possible(grid.rows[row].sites, site => site_sums(state, formula, site, period))
}

// In any table, a flow's cells at any depth of rows and of columns add up to the same total. So do
// those of a portion of a flow.
pub proof fn flows_add_up(
  state: State,
  table: Layout,
  span: Span,
  name: Name,
  row_depth: Int,
  column_depth: Int,
) {
  require table.measures.has(name), state.base_row(name) is some(:flow(_))
  require 0 <= row_depth <= table.groupings.size + 1, 0 <= column_depth <= table.calendars.size
  claim if build(state, table, span) returns report {
    report.level_sum(name, row_depth, column_depth) == mine_total(state, name, span)
  }

  if build(state, table, span) returns report and state.formula(name) is some(formula) {
    grid = grid_for(state, table, span)
    prove every row, it in grid.rows {
      report.row_sum(name, row, column_depth) == amount_in(state, formula, it.sites, span)
    } by {
      row_adds_up(report, grid, state, name, formula, span, row, column_depth)
    }

    prove report.level_sum(name, row_depth, column_depth)
      == grid.rows.sum(row => if row.depth() == row_depth {
        amount_in(state, formula, row.sites, span)
      } else {
        0
      })

    site_names_are_distinct(state)
    layout.rows_add_up(
      grid.rows,
      row_depth,
      site_names(state),
      site => site_sums(state, formula, site, span).amount,
    )
  }
}

proof fn row_adds_up(
  report: Report,
  grid: Grid,
  state: State,
  name: Text,
  formula: Formula,
  span: Span,
  row: Int,
  depth: Int,
) {
  require report.has_headings(grid),
    report.has_figures(grid, state, name),
    0 <= row < grid.rows.size
  require state.formula(name) is some(found) and identical(found, formula)
  require formula.timing is :whole_period, formula.terms is :quantity(_)
  require days_at(grid.columns, depth) == span.numbers()
  claim report.row_sum(name, row, depth) == amount_in(state, formula, grid.rows[row].sites, span)

  sites = grid.rows[row].sites
  prove every at, column in grid.columns {
    report.number_at(name, row, at) == amount_in(state, formula, sites, column.span)
  } by {
    period = column.span
    added_is_possible(sites, site => site_sums(state, formula, site, period))
  }

  sites_add_up_over_time(grid.columns, state, formula, sites, span, depth)
}

proof fn sites_add_up_over_time(
  columns: [layout.Column],
  state: State,
  formula: Formula,
  sites: [Text],
  span: Span,
  depth: Int,
) {
  require formula.timing is :whole_period, days_at(columns, depth) == span.numbers()
  claim columns.sum(column => if column.periods.size == depth {
    amount_in(state, formula, sites, column.span)
  } else {
    0
  }) == amount_in(state, formula, sites, span)

  if sites.last() is some(site_name) {
    sites_add_up_over_time(columns, state, formula, sites[..sites.size - 1], span, depth)
    prove columns.sum(column => if column.periods.size == depth {
      site_sums(state, formula, site_name, column.span).amount
    } else {
      0
    }) == site_sums(state, formula, site_name, span).amount by {
      if state.sites.row(site_name) is some(site) {
        layout.columns_add_up(
          columns,
          depth,
          number => Series { state, formula, site_name, site }.day_sums(
            day_numbered(number)
          ).amount,
        )
      }
    }
  }
}

proof fn site_names_are_distinct(state: State) {
  claim every site: Text {
    site_names(state).count_of(site) == if state.sites.row(site) is none { 0 } else { 1 }
  }
}

// A stock's cell adds up one reading for each site: its latest survey in a shutdown, or else the
// one at the last shift worked. A portion's survey is the latest with anything that it rests on.
pub proof fn stock_is_its_closing_level(
  state: State,
  table: Layout,
  span: Span,
  name: Name,
  row: Int,
  column: Int,
) {
  require table.measures.has(name), state.base_row(name) is some(:stock(_))
  claim if build(state, table, span) returns report {
    grid = grid_for(state, table, span)
    if grid.rows.get(row) is some(heading) and grid.columns.get(column) is some(period) {
      report.number_at(name, row, column)
        == heading.sites.sum(site => closing_level(state, name, site, period.span.through))
    }
  }

  if build(state, table, span) returns report and state.formula(name) is some(formula) {
    grid = grid_for(state, table, span)
    if grid.rows.get(row) is some(heading) and grid.columns.get(column)?.span is some(period) {
      number_is_its_amount(report, grid, state, name, formula, row, column)
      prove report.number_at(name, row, column) == amount_in(state, formula, heading.sites, period)
      prove every site in heading.sites {
        site_sums(state, formula, site, period).amount
          == closing_level(state, name, site, period.through)
      }
    }
  }
}

spec fn closing_level(state: State, name: Text, site: Text, day: Day) -> Int {
  if not is_collected(state.base_row(name), site, day) { return 0 }
  roster = state.sites.row(site) else return 0
  worked = roster.closing_shift(day)
  if roster.has_survey(day)
      and state.latest_input_survey_spec(state.base_of(name), state.portions_of(name), site, day)
        is some(surveyed)
      and (if worked is some(shift) { shift.day.number < surveyed.number }) {
    return state.figure_of_spec(name, site, survey_on(surveyed))?.units else 0
  }

  if worked is some(shift) { state.figure_of_spec(name, site, shift)?.units else 0 } else { 0 }
}

// A stockpile's grade is the copper over the rock that those stocks' own cells show, rounded once.
pub proof fn stock_grade_is_copper_over_rock(
  state: State,
  table: Layout,
  span: Span,
  name: Name,
  grade: Ratio,
  row: Int,
  column: Int,
) {
  require table.measures.has(name), state.measures.row(name) == :ratio(grade)
  require state.base_row(grade.weight) is some(:stock(_))
  claim if build(state, table, span) returns report {
    grid = grid_for(state, table, span)
    if grid.rows.get(row)?.sites is some(sites)
        and grid.columns.get(column)?.span is some(period)
        and report.cell_at(name, row, column)?.value is some(text) {
      copper = sites.sum(site => closing_level(state, grade.numerator, site, period.through))
      rock = sites.sum(site => closing_level(state, grade.weight, site, period.through))
      is_shown_as(
        millionths_in(text),
        Sums { amount: grade.scale.units * copper, weight: rock },
        :ratio(grade.places),
      )
    }
  }

  if build(state, table, span) returns report and state.formula(name) is some(formula) {
    grid = grid_for(state, table, span)
    if grid.rows.get(row)?.sites is some(sites)
        and grid.columns.get(column)?.span is some(period)
        and report.cell_at(name, row, column)?.value is not none {
      added_is_possible(sites, site => site_sums(state, formula, site, period))
      prove every site in sites {
        site_sums(state, formula, site, period).amount
            == grade.scale.units * closing_level(state, grade.numerator, site, period.through)
          and site_sums(state, formula, site, period).weight
            == closing_level(state, grade.weight, site, period.through)
      } by {
        stock_grade_at_site(state, name, grade, formula, site, period)
      }

      scaled_sum(
        sites,
        site => site_sums(state, formula, site, period).amount,
        site => closing_level(state, grade.numerator, site, period.through),
        grade.scale.units,
      )
      prove added(sites, site => site_sums(state, formula, site, period)).weight
        == sites.sum(site => closing_level(state, grade.weight, site, period.through))
      sums = added(sites, site => site_sums(state, formula, site, period))
      prove sums.amount
        == grade.scale.units
          * sites.sum(site => closing_level(state, grade.numerator, site, period.through))
      prove report.cell_at(name, row, column)?.value is some(text)
        and is_shown_as(millionths_in(text), sums, :ratio(grade.places))
    }
  }
}

proof fn stock_grade_at_site(
  state: State,
  name: Text,
  grade: Ratio,
  formula: Formula,
  site: Text,
  period: Span,
) {
  require state.measures.row(name) == :ratio(grade)
  require state.base_row(grade.weight) is some(:stock(_))
  require state.formula(name) is some(found) and identical(found, formula)
  require site_sums(state, formula, site, period).missing == 0
  claim site_sums(state, formula, site, period).amount
    == grade.scale.units * closing_level(state, grade.numerator, site, period.through)
  claim site_sums(state, formula, site, period).weight
    == closing_level(state, grade.weight, site, period.through)

  prove formula.timing is :period_end and state.base_row(grade.numerator) is some(:stock(_))
}

// If a flow or a portion of one is missing at a shift, then no cell that covers the shift has a
// value, either for that or for a ratio that's made from it.
pub proof fn gap_leaves_no_value(
  state: State,
  table: Layout,
  span: Span,
  name: Name,
  flow: Text,
  site_name: Text,
  shift: Shift,
  row: Int,
  column: Int,
) {
  require table.measures.has(name), state.parts_of(name).has(flow)
  require state.base_row(flow) is some(:flow(_)),
    is_collected(state.base_row(flow), site_name, shift.day)
  require state.sites.row(site_name)?.works(shift) == true,
    state.figure_of_spec(flow, site_name, shift) is none
  claim if build(state, table, span) returns report {
    grid = grid_for(state, table, span)
    if grid.rows.get(row)?.sites.has(site_name) == true
        and grid.columns.get(column)?.span is some(period)
        and period.from.number <= shift.day.number <= period.through.number {
      report.cell_at(name, row, column) is some(found) and found.value is none and found.missing > 0
    }
  }

  if build(state, table, span) returns _
      and state.formula(name) is some(formula)
      and state.sites.row(site_name) is some(site) {
    grid = grid_for(state, table, span)
    if grid.rows.get(row) is some(heading)
        and grid.columns.get(column)?.span is some(period)
        and period.from.number <= shift.day.number <= period.through.number {
      Series { state, formula, site_name, site }.gap_is_counted(period, shift)
      added_is_possible(heading.sites, it => site_sums(state, formula, it, period))
    }
  }
}

// A report never asks for a reading that would be refused. While a stock, or each stock of a ratio,
// is collected, all that the figure rests on can be entered at the shift that's named as missing.
pub proof fn missing_stock_can_be_entered(series: Series, name: Text, day: Day, shift: Shift) {
  require series.state.hides_nothing(), series.formula.timing is :period_end
  require series.state.formula(name) is some(found) and identical(found, series.formula)
  require series.state.sites.row(series.site_name) is some(site) and identical(site, series.site)
  require series.formula.has_every_part_spec(series.site_name, day), series.misses(day, shift)
  claim every part in series.state.parts_of(name) {
    every source: Text {
      if series.state.rests_on(part, source)
          and series.state.is_sound(source)
          and series.state.measures.row(source) is not some(:portion(_)) {
        series.state.is_open((source, series.site_name, shift.day, shift.number))
      }
    }
  }

  claim if series.formula.terms is :weighted(_, _) {
    series.state.is_open((name, series.site_name, shift.day, shift.number))
  }

  named_shift_has_a_sheet(series, day, shift)
  prove every part in series.state.parts_of(name) {
    is_collected(series.state.base_row(part), series.site_name, shift.day)
  }
}

proof fn named_shift_has_a_sheet(series: Series, day: Day, shift: Shift) {
  require series.state.hides_nothing(), series.formula.timing is :period_end
  require series.state.sites.row(series.site_name) is some(site) and identical(site, series.site)
  require series.formula.has_every_part_spec(series.site_name, day), series.misses(day, shift)
  claim series.site.has_sheet(shift)
    and series.formula.has_every_part_spec(series.site_name, shift.day)
}

// What a site adds to a stock, a portion of one or either kind of stockpile grade is all from one
// sheet, and that isn't from after the period's end.
pub proof fn stock_is_from_one_sheet(series: Series, period: Span) {
  require series.formula.timing is :period_end
  claim series.period_sums(period) == Sums {}
    or series.period_sums(period) == Sums { missing: 1 }
    or any sheet: Shift {
      sheet.day.number <= period.through.number
        and series.period_sums(period) == series.sample(sheet).sums()
    }
}
