// Fills in a table for a span of days.
part report/cells_spec, report/totals_spec
part report/flow_proofs, report/grade_proofs, report/missing_proofs
part report/places_proofs, report/stock_proofs

import json { Json }
import ./amounts { Places, is_numeral, millionths_in, places_in, step }
import ./days { Day, Span, day_numbered }
import ./grouping { Grouping }
import ./layout { Layout, days_at, times_counted }
import ./measure { Formula, Measure, Ratio, is_collected }
import ./names { Name }
import ./series { Series }
import ./site { Shift, Site, max_shifts_a_day, shift_at, survey_on }
import ./state { Slot, State }
import ./tally {
  Display, Sums, Tally, added, added_alike, added_is_possible, amount_of, is_shown_as, weight_of,
}

pub type Status = complete | incomplete | no_weight | not_due

// Figures are text, since many JSON readers would round a long number.
pub data Cell {
  status: Status,
  value: Text? = none,
  partial: Text? = none,
  reported: Int,
  missing: Int,
}

pub data Column { periods: List<Text?>, from: Day, through: Day }

// Each measure has a cell for each column.
pub data Row { groups: List<Text?>, site: Text?, cells: Map<Text, List<Cell>> = Map() }

pub data MissingShift { measure: Text, site: Text, day: Day, shift: Int }

// `more_missing` is true if `missing` was cut short. The cells' counts never are.
pub data Report {
  units: Map<Text, Text> = Map(),
  columns: List<Column>,
  rows: List<Row>,
  missing: List<MissingShift> = [],
  more_missing: Bool = false,
}

pub Cell is Json { writes_null = true }
pub Row is Json { writes_null = true }
pub Report is Json

pub table TooLarge | message: Literal {
  too_many_days    | "a report can cover at most 3,660 days"
  too_many_cells   | "a report can have at most 200,000 cells"
  too_many_shifts  | "a report can read at most 2,000,000 shifts and idle days, over all its sites and measures"
}

const max_days = 3_660
const max_cells = 200_000
const max_shifts = 2_000_000
const max_listed_missing = 10_000

// A report's rows and columns, before they have any figures.
pub data Grid { rows: List<layout.Row>, columns: List<layout.Column> }

pub fn grid_for(state: State, table: Layout, span: Span) -> Grid {
  claim result.is_laid_out(state, table, span)

  sites = state.sites.all().keys()
  groupings =
    table.groupings.map(name => state.groupings.get(name) else panic("a table's parts exist"))
  calendars =
    table.calendars.map(name => state.calendars.get(name) else panic("a table's parts exist"))
  Grid { rows: layout.rows(sites, groupings), columns: layout.columns(span, calendars) }
}

pub fn build(state: State, table: Layout, span: Span) -> Report {
  claim if succeeds { grid_for(state, table, span) returns _ }
  claim if succeeds { result.has_headings(grid_for(state, table, span)) }
  claim if succeeds {
    every name in table.measures {
      result.has_figures(grid_for(state, table, span), state, name)
    }
  }

  if span.day_count() > max_days { fail TooLarge.too_many_days }

  grid = grid_for(state, table, span)
  if grid.rows.size * grid.columns.size * table.measures.size > max_cells {
    fail TooLarge.too_many_cells
  }

  sites = state.sites.all().to_map()
  if reads_too_much(state, sites, table.measures, span) { fail TooLarge.too_many_shifts }

  var report = Report {
    columns: grid.columns.map(it => Column {
      periods: it.periods,
      from: it.span.from,
      through: it.span.through,
    }),
    rows: grid.rows.map(row => Row { groups: row.groups, site: row.site }),
  }

  periods = grid.columns.map(column => column.span)
  for done, name in table.measures {
    invariant report.has_headings(grid)
    invariant every at in 0..done { report.has_figures(grid, state, table.measures[at]) }

    formula = state.formula(name) else panic("a table's parts exist")
    report.units[name] = formula.unit

    // Each site is combined over time first, so that a group's stock adds up closing levels.
    var by_site = Map<Text, List<Tally>>()
    spec headed = report
    for site_name, site in sites {
      invariant are_site_tallies(by_site, state, formula, periods)
      invariant identical(report.rows, headed.rows) and identical(report.columns, headed.columns)

      series = Series { state, formula, site_name, site }
      tallies = series.period_tallies(span, periods)
      if not report.more_missing and tallies.any(it => it.missing > 0) {
        report.mark_missing(name, site_name, series.missing_shifts(span, periods))
      }

      by_site[site_name] = tallies
    }

    cells = grid.rows.map(row => row_cells(row.sites, periods, by_site, formula, state))
    report.put_cells(name, cells)
  }

  report
}

fn reads_too_much(state: State, sites: Map<Text, Site>, measures: [Name], span: Span) -> Bool {
  // Every day counts for one or more, so this keeps the counting itself short.
  if measures.size * sites.size * span.day_count() > max_shifts { return true }

  count = measures.sum(name => {
    formula = state.formula(name) else panic("a table's parts exist")
    sites.map((site_name, site) => Series { state, formula, site_name, site }.cost(span)).sum()
  })

  count > max_shifts
}

// `_state` is only for the claims.
fn row_cells(
  sites: [Text],
  periods: [Span],
  by_site: Map<Text, List<Tally>>,
  formula: Formula,
  _state: State,
) -> List<Cell> {
  proved require are_site_tallies(by_site, _state, formula, periods)
  claim are_figures(result, _state, formula, sites, periods)

  List.filled_by(periods.size, column => {
    parts = sites.map(site => by_site[site][column])
    spec period = periods[column]
    proof added_alike(
      parts,
      part => part.sums(),
      sites,
      site => site_sums(_state, formula, site, period),
    )
    cell(tally.sum(parts), formula)
  })
}

// Gives each row its cells for this measure.
fn Report.put_cells(edit self, name: Str, take cells: List<List<Cell>>) {
  require cells.size == @rows.size
  claim identical(@columns, old @columns) and @rows.size == old @rows.size
  claim every at, row in @rows {
    row.groups == (old @rows)[at].groups
      and row.site == (old @rows)[at].site
      and row.cells.get(name) == (old cells)[at]
      and every other: Text {
        other == name or row.cells.get(other) == (old @rows)[at].cells.get(other)
      }
  }

  for at, own in take cells { @rows[at].cells[name] = own }
}

fn Report.mark_missing(edit self, measure: Str, site: Str, shifts: [Shift]) {
  for shift in shifts {
    if @missing.size == max_listed_missing {
      @more_missing = true
      return
    }

    @missing.push(MissingShift { measure, site, day: shift.day, shift: shift.number })
  }
}

pub fn cell(total: Tally, formula: Formula) -> Cell {
  claim result.shows(total.sums(), formula)
  claim if total.missing > 0 { result.status is :incomplete and result.value is none }
  claim (result.value is not none) == (result.status is :complete)
  claim result.missing == total.missing and result.reported == total.reported

  places = formula.places
  display: Display = if formula.terms is :quantity(_) { :quantity } else { :ratio(places) }
  (reported, missing) = (total.reported, total.missing)
  match tally.figure(total, display) {
    :complete(value) => Cell {
      status: :complete,
      value: amounts.text(value, places),
      reported,
      missing,
    }
    :incomplete(so_far) => {
      Cell {
        status: :incomplete,
        partial: so_far.map(it => amounts.text(it, places)),
        reported,
        missing,
      }
    }
    :no_weight => Cell { status: :no_weight, reported, missing }
    :not_due => Cell { status: :not_due, reported, missing }
  }
}
