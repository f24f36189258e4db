// Fills in a table for a span of days.
import json { Json }
import ./amounts { Places, is_numeral, millionths_in }
import ./days { Day, Span }
import ./layout { Layout }
import ./measure { Formula }
import ./series { Series }
import ./site { Shift }
import ./state { State }
import ./tally { Display, Sums, Tally, is_shown_as }

pub type Status = complete | incomplete | no_weight | not_due

// Figures are text, since many JSON readers would round a long number.
pub data Cell {
  status: Status,
  value: Text? = none,
  partial: Text? = none,
  reported: Int,
  missing: Int,
}

pub data Column { periods: List<Text?>, from: Day, through: Day }

// Each measure has a cell for each column.
pub data Row { groups: List<Text?>, site: Text?, cells: Map<Text, List<Cell>> = Map() }

pub data MissingShift { measure: Text, site: Text, day: Day, shift: Int }

// `more_missing` is true if `missing` was cut short. The cells' counts never are.
pub data Report {
  units: Map<Text, Text> = Map(),
  columns: List<Column>,
  rows: List<Row>,
  missing: List<MissingShift> = [],
  more_missing: Bool = false,
}

pub Cell is Json { writes_null = true }
pub Row is Json { writes_null = true }
pub Report is Json

pub table TooLarge | message: Literal {
  too_many_days    | "a report can cover at most 3,660 days"
  too_many_cells   | "a report can have at most 200,000 cells"
  too_many_shifts  | "a report can read at most 2,000,000 shifts, counting each measure's apart"
}

const max_days = 3_660
const max_cells = 200_000
const max_shifts = 2_000_000
const max_listed_missing = 10_000

pub fn build(state: State, table: Layout, span: Span) -> Report {
  if span.day_count() > max_days { fail TooLarge.too_many_days }

  sites = state.sites.all().to_map()
  groupings =
    table.groupings.map(name => state.groupings.get(name) else panic("a table's parts exist"))
  calendars =
    table.calendars.map(name => state.calendars.get(name) else panic("a table's parts exist"))
  (rows, columns) = (layout.rows(sites.keys(), groupings), layout.columns(span, calendars))
  if rows.size * columns.size * table.measures.size > max_cells { fail TooLarge.too_many_cells }

  shifts_a_day = sites.values().sum(site => max(site.most_shifts(), 1))
  if shifts_a_day * span.day_count() * table.measures.size > max_shifts {
    fail TooLarge.too_many_shifts
  }

  var report = Report {
    columns: columns.map(it => Column {
      periods: it.periods,
      from: it.span.from,
      through: it.span.through,
    }),
    rows: rows.map(row => Row { groups: row.groups, site: row.site }),
  }

  periods = columns.map(column => column.span)
  for name in table.measures {
    formula = state.formula(name) else panic("a table's parts exist")
    report.units[name] = formula.unit

    // Each site is combined over time first, so that a group's stock adds up closing levels.
    var by_site = Map<Text, List<Tally>>()
    for site_name, site in sites {
      series = Series { state, formula, site_name, site }
      tallies = series.tallies(span, periods)
      if not report.more_missing and tallies.any(it => it.missing > 0) {
        report.mark_missing(name, site_name, series.missing_shifts(span, periods))
      }

      by_site[site_name] = tallies
    }

    for at, row in rows {
      report.rows[at].cells[name] = List.filled_by(periods.size, column => {
        cell(tally.sum(row.sites.map(site => by_site[site][column])), formula)
      })
    }
  }

  report
}

fn Report.mark_missing(edit self, measure: Str, site: Str, shifts: [Shift]) {
  for shift in shifts {
    if @missing.size == max_listed_missing {
      @more_missing = true
      return
    }

    @missing.push(MissingShift { measure, site, day: shift.day, shift: shift.number })
  }
}

// Whether the cell says just what these sums come to, by the table of statuses in README.md.
pub spec fn Cell.shows(self, sums: Sums, formula: Formula) -> Bool {
  display: Display = if formula.terms is :quantity(_) { :quantity } else { :ratio(formula.places) }
  has_figure = sums.reported > 0 and (display is :quantity or sums.weight != 0)
  status: Status = if sums.missing > 0 {
    :incomplete
  } else if has_figure {
    :complete
  } else if sums.reported > 0 {
    :no_weight
  } else {
    :not_due
  }

  (figure, unused) = if sums.missing > 0 { (@partial, @value) } else { (@value, @partial) }
  (@status, @reported, @missing) == (status, sums.reported, sums.missing)
    and unused is none
    and match figure {
      some(text) => has_figure
        and is_numeral(text, formula.places)
        and is_shown_as(millionths_in(text), sums, display)
      none => not has_figure
    }
}

pub fn cell(total: Tally, formula: Formula) -> Cell {
  claim result.shows(total.sums(), formula)
  claim if total.missing > 0 { result.status is :incomplete and result.value is none }
  claim (result.value is not none) == (result.status is :complete)
  claim result.missing == total.missing and result.reported == total.reported

  places = formula.places
  display: Display = if formula.terms is :quantity(_) { :quantity } else { :ratio(places) }
  (reported, missing) = (total.reported, total.missing)
  match tally.figure(total, display) {
    :complete(value) => Cell {
      status: :complete,
      value: amounts.text(value, places),
      reported,
      missing,
    }
    :incomplete(so_far) => {
      Cell {
        status: :incomplete,
        partial: so_far.map(it => amounts.text(it, places)),
        reported,
        missing,
      }
    }
    :no_weight => Cell { status: :no_weight, reported, missing }
    :not_due => Cell { status: :not_due, reported, missing }
  }
}
