// Flows add up to exactly the same total under every grouping, and that total has every value.
part of report

// The sum of a measure's cells in the rows at one depth and the columns at one depth.
spec fn Report.level_sum(self, name: Text, row_depth: Int, column_depth: Int) -> Int {
  range_list(0, @rows.size).sum(row => {
    if @rows.get(row) is some(it)
        and it.groups.size + (if it.site is none { 0 } else { 1 }) == row_depth {
      @row_sum(name, row, column_depth)
    } else {
      0
    }
  })
}

spec fn Report.row_sum(self, name: Text, row: Int, depth: Int) -> Int {
  range_list(0, @columns.size).sum(column => {
    if @columns.get(column)?.periods.size == depth { @number_at(name, row, column) } else { 0 }
  })
}

// What the whole mine reported of a flow in a span. No table comes into it.
spec fn mine_total(state: State, name: Text, span: Span) -> Int {
  formula = state.formula(name) else return 0
  amount_in(state, formula, site_names(state), span)
}

spec fn site_names(state: State) -> [Text] { state.sites.entries().map(entry => entry.0) }

// In any table, a flow's cells at any depth of rows and of columns add up to the same total. So do
// those of a portion of a flow.
pub proof fn flows_add_up(
  state: State,
  table: Layout,
  span: Span,
  name: Name,
  row_depth: Int,
  column_depth: Int,
) {
  require table.measures.has(name), state.base_row(name) is some(:flow(_))
  require 0 <= row_depth <= table.groupings.size + 1, 0 <= column_depth <= table.calendars.size
  claim if build(state, table, span) returns report {
    report.level_sum(name, row_depth, column_depth) == mine_total(state, name, span)
  }

  if build(state, table, span) returns report and state.formula(name) is some(formula) {
    grid = grid_for(state, table, span)
    prove every row, it in grid.rows {
      report.row_sum(name, row, column_depth) == amount_in(state, formula, it.sites, span)
    } by {
      row_adds_up(report, grid, state, name, formula, span, row, column_depth)
    }

    prove report.level_sum(name, row_depth, column_depth)
      == grid.rows.sum(row => if row.depth() == row_depth {
        amount_in(state, formula, row.sites, span)
      } else {
        0
      })

    site_names_are_distinct(state)
    layout.rows_add_up(
      grid.rows,
      row_depth,
      site_names(state),
      site => site_sums(state, formula, site, span).amount,
    )
  }
}

proof fn row_adds_up(
  report: Report,
  grid: Grid,
  state: State,
  name: Text,
  formula: Formula,
  span: Span,
  row: Int,
  depth: Int,
) {
  require report.has_headings(grid),
    report.has_figures(grid, state, name),
    0 <= row < grid.rows.size
  require state.formula(name) is some(found) and identical(found, formula)
  require formula.timing is :whole_period, formula.terms is :quantity(_)
  require days_at(grid.columns, depth) == span.numbers()
  claim report.row_sum(name, row, depth) == amount_in(state, formula, grid.rows[row].sites, span)

  sites = grid.rows[row].sites
  prove every at, column in grid.columns {
    report.number_at(name, row, at) == amount_in(state, formula, sites, column.span)
  } by {
    period = column.span
    added_is_possible(sites, site => site_sums(state, formula, site, period))
  }

  sites_add_up_over_time(grid.columns, state, formula, sites, span, depth)
}

proof fn sites_add_up_over_time(
  columns: [layout.Column],
  state: State,
  formula: Formula,
  sites: [Text],
  span: Span,
  depth: Int,
) {
  require formula.timing is :whole_period, days_at(columns, depth) == span.numbers()
  claim columns.sum(column => if column.periods.size == depth {
    amount_in(state, formula, sites, column.span)
  } else {
    0
  }) == amount_in(state, formula, sites, span)

  if sites.last() is some(site_name) {
    sites_add_up_over_time(columns, state, formula, sites[..sites.size - 1], span, depth)
    prove columns.sum(column => if column.periods.size == depth {
      site_sums(state, formula, site_name, column.span).amount
    } else {
      0
    }) == site_sums(state, formula, site_name, span).amount by {
      if state.sites.row(site_name) is some(site) {
        layout.columns_add_up(
          columns,
          depth,
          number => Series { state, formula, site_name, site }.day_sums(
            day_numbered(number)
          ).amount,
        )
      }
    }
  }
}

proof fn site_names_are_distinct(state: State) {
  claim every site: Text {
    site_names(state).count_of(site) == if state.sites.row(site) is none { 0 } else { 1 }
  }
}

// A flow's cell counts every value that's stored for its sites and days, once. A portion's counts
// each shift's rounded figure in the same way.
pub proof fn flow_counts_every_value(
  state: State,
  table: Layout,
  span: Span,
  name: Name,
  row: Int,
  column: Int,
) {
  require state.hides_nothing(), table.measures.has(name), state.base_row(name) is some(:flow(_))
  claim if build(state, table, span) returns report {
    grid = grid_for(state, table, span)
    if grid.rows.get(row)?.sites is some(sites) and grid.columns.get(column)?.span is some(period) {
      report.number_at(name, row, column) == stored_total(state, name, sites, period)
    }
  }

  if build(state, table, span) returns report and state.formula(name) is some(formula) {
    grid = grid_for(state, table, span)
    if grid.rows.get(row)?.sites is some(sites) and grid.columns.get(column)?.span is some(period) {
      number_is_its_amount(report, grid, state, name, formula, row, column)
      prove every site in sites {
        site_sums(state, formula, site, period).amount == site_total(state, name, site, period)
      } by {
        flow_at_site(state, name, formula, site, period)
      }
    }
  }
}

proof fn flow_at_site(state: State, name: Text, formula: Formula, site_name: Text, period: Span) {
  require state.hides_nothing(),
    state.sites.row(site_name) is not none,
    state.base_row(name) is some(:flow(_))
  require state.formula(name) is some(found) and identical(found, formula)
  claim site_sums(state, formula, site_name, period).amount
    == site_total(state, name, site_name, period)

  if state.sites.row(site_name) is some(site) {
    series = Series { state, formula, site_name, site }
    prove every day: Day {
      series.day_sums(day).amount == day_total(state, name, site_name, day, max_shifts_a_day)
    } by {
      shifts = series.due_shifts_spec(day)
      only_due_shifts_have_values(series, name, day)
      prove every at, shift in shifts {
        series.sample(shift).sums().amount
          == (state.figure_of_spec(name, site_name, shift_at(day, at))?.units else 0)
      }

      prove series.day_sums(day).amount == day_total(state, name, site_name, day, shifts.size)
    }
  }
}
