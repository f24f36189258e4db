// A missing shift is never treated as zero, and one that a report asks for can be entered.
part of report

// If a flow or a portion of one is missing at a shift, then no cell that covers the shift has a
// value, either for that or for a ratio that's made from it.
pub proof fn gap_leaves_no_value(
  state: State,
  table: Layout,
  span: Span,
  name: Name,
  flow: Text,
  site_name: Text,
  shift: Shift,
  row: Int,
  column: Int,
) {
  require table.measures.has(name), state.parts_of(name).has(flow)
  require state.base_row(flow) is some(:flow(_)),
    is_collected(state.base_row(flow), site_name, shift.day)
  require state.sites.row(site_name)?.works(shift) == true,
    state.figure_of_spec(flow, site_name, shift) is none
  claim if build(state, table, span) returns report {
    grid = grid_for(state, table, span)
    if grid.rows.get(row)?.sites.has(site_name) == true
        and grid.columns.get(column)?.span is some(period)
        and period.from.number <= shift.day.number <= period.through.number {
      report.cell_at(name, row, column) is some(found) and found.value is none and found.missing > 0
    }
  }

  if build(state, table, span) returns _
      and state.formula(name) is some(formula)
      and state.sites.row(site_name) is some(site) {
    grid = grid_for(state, table, span)
    if grid.rows.get(row) is some(heading)
        and grid.columns.get(column)?.span is some(period)
        and period.from.number <= shift.day.number <= period.through.number {
      Series { state, formula, site_name, site }.gap_is_counted(period, shift)
      added_is_possible(heading.sites, it => site_sums(state, formula, it, period))
    }
  }
}

// One missing shift anywhere leaves a total without a value. Unlike the proof above, this
// covers a missing stock or assay too.
pub proof fn gap_reaches_the_total(parts: [Tally], at: Int, display: Display) {
  require 0 <= at < parts.size
  claim if tally.figure(parts[at], display) is :incomplete(_) {
    tally.figure(tally.sum(parts), display) is :incomplete(_)
  }
}

// A report never asks for a reading that would be refused. While a stock, or each stock of a ratio,
// is collected, all that the figure rests on can be entered at the shift that's named as missing.
pub proof fn missing_stock_can_be_entered(series: Series, name: Text, day: Day, shift: Shift) {
  require series.state.hides_nothing(), series.formula.timing is :period_end
  require series.state.formula(name) is some(found) and identical(found, series.formula)
  require series.state.sites.row(series.site_name) is some(site) and identical(site, series.site)
  require series.formula.has_every_part_spec(series.site_name, day), series.misses(day, shift)
  claim every part in series.state.parts_of(name) {
    every source: Text {
      if series.state.rests_on(part, source)
          and series.state.is_sound(source)
          and series.state.measures.row(source) is not some(:portion(_)) {
        series.state.is_open(Slot { measure: source, site: series.site_name, shift })
      }
    }
  }

  claim if series.formula.terms is :weighted(_, _) {
    series.state.is_open(Slot { measure: name, site: series.site_name, shift })
  }

  named_shift_has_a_sheet(series, day, shift)
  prove every part in series.state.parts_of(name) {
    is_collected(series.state.base_row(part), series.site_name, shift.day)
  }
}

proof fn named_shift_has_a_sheet(series: Series, day: Day, shift: Shift) {
  require series.state.hides_nothing(), series.formula.timing is :period_end
  require series.state.sites.row(series.site_name) is some(site) and identical(site, series.site)
  require series.formula.has_every_part_spec(series.site_name, day), series.misses(day, shift)
  claim series.site.has_sheet(shift)
    and series.formula.has_every_part_spec(series.site_name, shift.day)

  prove every measure: Text, sheet: Shift {
    if series.state.value_spec(Slot { measure, site: series.site_name, shift: sheet }) is not none {
      series.site.has_sheet(sheet)
    }
  }
}
