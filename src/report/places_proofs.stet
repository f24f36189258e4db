// A report's figures have the places that their measure has now, whenever the values were entered.
part of report

// A flow's, a stock's or a weighted ratio's figure has just its measure's places, and no more.
pub proof fn figure_has_its_places(
  state: State,
  table: Layout,
  span: Span,
  name: Name,
  measure: Measure,
  row: Int,
  column: Int,
) {
  require state.is_exact(), table.measures.has(name), state.measures.row(name) == measure
  require measure is :flow(_) | :stock(_) | :weighted(_)
  claim if build(state, table, span) returns report
      and report.cell_at(name, row, column) is some(found)
      and (found.value else found.partial) is some(text) {
    places_in(text) == measure.places()
  }

  if build(state, table, span) returns _ and state.formula(name) is some(formula) {
    grid = grid_for(state, table, span)
    if grid.rows.get(row)?.sites is some(sites)
        and grid.columns.get(column)?.span is some(period)
        and measure is not :weighted(_) {
      prove every site in sites {
        site_sums(state, formula, site, period).amount % step(formula.places) == 0
      } by {
        if state.sites.row(site) is some(roster) {
          period_is_whole_steps(Series { state, formula, site_name: site, site: roster }, period)
        }
      }

      sum_is_whole_steps(
        sites,
        site => site_sums(state, formula, site, period).amount,
        formula.places,
      )
    }
  }
}

proof fn period_is_whole_steps(series: Series, period: Span) {
  require every shift: Shift {
    series.sample(shift).sums().amount % step(series.formula.places) == 0
  }

  claim series.period_sums(period).amount % step(series.formula.places) == 0

  places = series.formula.places
  prove every day: Day { series.day_sums(day).amount % step(places) == 0 } by {
    sum_is_whole_steps(
      series.due_shifts_spec(day),
      shift => series.sample(shift).sums().amount,
      places,
    )
  }

  sum_is_whole_steps(
    period.numbers(),
    number => series.day_sums(day_numbered(number)).amount,
    places,
  )
}

proof fn sum_is_whole_steps<T: Exact>(items: [T], amount: fn(T) -> Int, places: Places) {
  require every item in items { amount(item) % step(places) == 0 }
  claim items.sum(amount) % step(places) == 0

  if items.size > 0 { sum_is_whole_steps(items[..items.size - 1], amount, places) }
}
