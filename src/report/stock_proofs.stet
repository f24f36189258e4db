// Stock levels are never summed across time.
part of report

// A stock's cell adds up one reading for each site: its latest survey in a shutdown, or else the
// one at the last shift worked. A portion's survey is the latest with anything that it rests on.
pub proof fn stock_is_its_closing_level(
  state: State,
  table: Layout,
  span: Span,
  name: Name,
  row: Int,
  column: Int,
) {
  require table.measures.has(name), state.base_row(name) is some(:stock(_))
  claim if build(state, table, span) returns report {
    grid = grid_for(state, table, span)
    if grid.rows.get(row) is some(heading) and grid.columns.get(column) is some(period) {
      report.number_at(name, row, column)
        == heading.sites.sum(site => closing_level(state, name, site, period.span.through))
    }
  }

  if build(state, table, span) returns report and state.formula(name) is some(formula) {
    grid = grid_for(state, table, span)
    if grid.rows.get(row) is some(heading) and grid.columns.get(column)?.span is some(period) {
      number_is_its_amount(report, grid, state, name, formula, row, column)
      prove report.number_at(name, row, column) == amount_in(state, formula, heading.sites, period)
      prove every site in heading.sites {
        site_sums(state, formula, site, period).amount
          == closing_level(state, name, site, period.through)
      }
    }
  }
}

// What a site adds to a stock, a portion of one or either kind of stockpile grade is all from one
// sheet, and that isn't from after the period's end.
pub proof fn stock_is_from_one_sheet(series: Series, period: Span) {
  require series.formula.timing is :period_end
  claim series.period_sums(period) == Sums {}
    or series.period_sums(period) == Sums { missing: 1 }
    or any sheet: Shift {
      sheet.day.number <= period.through.number
        and series.period_sums(period) == series.sample(sheet).sums()
    }
}
