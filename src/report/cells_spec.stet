// What a report has to say, in terms of the stored rows. The claims in report.stet use these.
part of report

// The total comes first, each depth has every site or day once, and a row has the sites that belong
// under its heading.
pub spec fn Grid.is_laid_out(self, state: State, table: Layout, span: Span) -> Bool {
  groupings = table.groupings.map(name => state.groupings.row(name) else Grouping { groups: [] })
  @rows.size > 0
    and @rows[0].depth() == 0
    and @columns.size > 0
    and @columns[0].span == span
    and (every depth in 0..=table.groupings.size + 1 {
      every site: Text {
        times_counted(@rows, depth, site) == if state.sites.row(site) is none { 0 } else { 1 }
      }
    })
    and (every depth in 0..=table.calendars.size { days_at(@columns, depth) == span.numbers() })
    and every row in @rows {
      every site: Text {
        row.sites.has(site) == (state.sites.row(site) is not none and row.heads(site, groupings, 0))
      }
    }
}

pub spec fn Report.has_headings(self, grid: Grid) -> Bool {
  @rows.size == grid.rows.size
    and @columns.size == grid.columns.size
    and (every at, row in grid.rows {
      @rows[at].groups == row.groups and @rows[at].site == row.site
    })
    and every at, column in grid.columns {
      @columns[at].periods == column.periods
        and @columns[at].from == column.span.from
        and @columns[at].through == column.span.through
    }
}

// Whether each of the measure's cells shows what its row's sites come to in its column's period.
pub spec fn Report.has_figures(self, grid: Grid, state: State, name: Text) -> Bool {
  state.formula(name) is some(formula) and every at, row in grid.rows {
    @rows.get(at)?.cells.get(name) is some(cells)
      and are_figures(cells, state, formula, row.sites, grid.columns.map(column => column.span))
  }
}

spec fn are_figures(
  cells: [Cell],
  state: State,
  formula: Formula,
  sites: [Text],
  periods: [Span],
) -> Bool {
  cells.size == periods.size and every at, period in periods {
    cells[at].shows(added(sites, site => site_sums(state, formula, site, period)), formula)
  }
}

spec fn are_site_tallies(
  by_site: Map<Text, List<Tally>>,
  state: State,
  formula: Formula,
  periods: [Span],
) -> Bool {
  every site, tallies in by_site {
    tallies.size == periods.size and every at, period in periods {
      tallies[at].sums() == site_sums(state, formula, site, period)
    }
  }
}

spec fn site_sums(state: State, formula: Formula, site_name: Text, period: Span) -> Sums {
  site = state.sites.row(site_name) else return Sums {}
  Series { state, formula, site_name, site }.period_sums(period)
}

// Whether the cell says just what these sums come to, by the table of statuses in README.md.
pub spec fn Cell.shows(self, sums: Sums, formula: Formula) -> Bool {
  display: Display = if formula.terms is :quantity(_) { :quantity } else { :ratio(formula.places) }
  has_figure = sums.reported > 0 and (display is :quantity or sums.weight != 0)
  status: Status = if sums.missing > 0 {
    :incomplete
  } else if has_figure {
    :complete
  } else if sums.reported > 0 {
    :no_weight
  } else {
    :not_due
  }

  (figure, unused) = if sums.missing > 0 { (@partial, @value) } else { (@value, @partial) }
  (@status, @reported, @missing) == (status, sums.reported, sums.missing)
    and unused is none
    and match figure {
      some(text) => has_figure
        and is_numeral(text, formula.places)
        and is_shown_as(millionths_in(text), sums, display)
        and if millionths_in(text) % step(formula.places) == 0 { places_in(text) == formula.places }
      none => not has_figure
    }
}

spec fn Report.cell_at(self, name: Text, row: Int, column: Int) -> Cell? {
  @rows.get(row)?.cells.get(name)?.get(column)
}

// The number in a cell, in millionths. That's its value, or what has been reported so far.
spec fn Report.number_at(self, name: Text, row: Int, column: Int) -> Int {
  found = @cell_at(name, row, column) else return 0
  if (found.value else found.partial) is some(text) { millionths_in(text) } else { 0 }
}

spec fn amount_in(state: State, formula: Formula, sites: [Text], period: Span) -> Int {
  sites.sum(site => site_sums(state, formula, site, period).amount)
}

proof fn number_is_its_amount(
  report: Report,
  grid: Grid,
  state: State,
  name: Text,
  formula: Formula,
  row: Int,
  column: Int,
) {
  require report.has_figures(grid, state, name), formula.terms is :quantity(_)
  require state.formula(name) is some(found) and identical(found, formula)
  require 0 <= row < grid.rows.size, 0 <= column < grid.columns.size
  claim report.number_at(name, row, column)
    == amount_in(state, formula, grid.rows[row].sites, grid.columns[column].span)

  period = grid.columns[column].span
  added_is_possible(grid.rows[row].sites, site => site_sums(state, formula, site, period))
}
