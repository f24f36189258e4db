// A combined grade is total copper over total weight, both for flows and for stocks.
part of report

// A grade's value is the total of the stored copper over the total of the stored rock, rounded
// once.
pub proof fn grade_is_copper_over_rock(
  state: State,
  table: Layout,
  span: Span,
  name: Name,
  grade: Ratio,
  row: Int,
  column: Int,
) {
  require state.hides_nothing(), table.measures.has(name), state.measures.row(name) == :ratio(grade)
  require state.base_row(grade.weight) is some(:flow(_))
  claim if build(state, table, span) returns report {
    grid = grid_for(state, table, span)
    if grid.rows.get(row)?.sites is some(sites)
        and grid.columns.get(column)?.span is some(period)
        and report.cell_at(name, row, column)?.value is some(text) {
      copper = stored_total(state, grade.numerator, sites, period)
      rock = stored_total(state, grade.weight, sites, period)
      is_shown_as(
        millionths_in(text),
        Sums { amount: grade.scale.units * copper, weight: rock },
        :ratio(grade.places),
      )
    }
  }

  if build(state, table, span) returns report and state.formula(name) is some(formula) {
    grid = grid_for(state, table, span)
    if grid.rows.get(row)?.sites is some(sites)
        and grid.columns.get(column)?.span is some(period)
        and report.cell_at(name, row, column)?.value is not none {
      grade_is_shown(report, grid, state, name, grade, formula, row, column)
      added_is_possible(sites, site => site_sums(state, formula, site, period))
      prove every site in sites {
        site_sums(state, formula, site, period).amount
            == grade.scale.units * site_total(state, grade.numerator, site, period)
          and site_sums(state, formula, site, period).weight
            == site_total(state, grade.weight, site, period)
      } by {
        grade_at_site(state, name, grade, formula, site, period)
      }

      scaled_sum(
        sites,
        site => site_sums(state, formula, site, period).amount,
        site => site_total(state, grade.numerator, site, period),
        grade.scale.units,
      )
      prove added(sites, site => site_sums(state, formula, site, period)).weight
        == stored_total(state, grade.weight, sites, period)
    }
  }
}

proof fn grade_is_shown(
  report: Report,
  grid: Grid,
  state: State,
  name: Text,
  grade: Ratio,
  formula: Formula,
  row: Int,
  column: Int,
) {
  require report.has_figures(grid, state, name), state.measures.row(name) == :ratio(grade)
  require state.formula(name) is some(found) and identical(found, formula)
  claim if grid.rows.get(row)?.sites is some(sites)
      and grid.columns.get(column)?.span is some(period)
      and report.cell_at(name, row, column)?.value is some(text) {
    sums = added(sites, site => site_sums(state, formula, site, period))
    sums.missing <= 0 and is_shown_as(millionths_in(text), sums, :ratio(grade.places))
  }
}

proof fn grade_at_site(
  state: State,
  name: Text,
  grade: Ratio,
  formula: Formula,
  site_name: Text,
  period: Span,
) {
  require state.hides_nothing(),
    state.sites.row(site_name) is not none,
    state.measures.row(name) == :ratio(grade)
  require state.base_row(grade.weight) is some(:flow(_))
  require state.formula(name) is some(found) and identical(found, formula)
  require site_sums(state, formula, site_name, period).missing == 0
  claim site_sums(state, formula, site_name, period).amount
    == grade.scale.units * site_total(state, grade.numerator, site_name, period)
  claim site_sums(state, formula, site_name, period).weight
    == site_total(state, grade.weight, site_name, period)

  if state.sites.row(site_name) is some(site) {
    series = Series { state, formula, site_name, site }
    (copper, rock, scale) = (grade.numerator, grade.weight, grade.scale.units)
    prove formula.timing is :whole_period and state.base_row(copper) is some(:flow(_))
    added_is_possible(period.numbers(), number => series.day_sums(day_numbered(number)))
    prove every number in period.numbers() {
      series.day_sums(day_numbered(number)).amount
          == scale * day_total(state, copper, site_name, day_numbered(number), max_shifts_a_day)
        and series.day_sums(day_numbered(number)).weight
          == day_total(state, rock, site_name, day_numbered(number), max_shifts_a_day)
    } by {
      day = day_numbered(number)
      only_due_shifts_have_values(series, copper, day)
      only_due_shifts_have_values(series, rock, day)
      grade_on_day(series, grade, day)
    }

    scaled_sum(
      period.numbers(),
      number => series.day_sums(day_numbered(number)).amount,
      number => day_total(state, copper, site_name, day_numbered(number), max_shifts_a_day),
      scale,
    )
  }
}

proof fn grade_on_day(series: Series, grade: Ratio, day: Day) {
  require series.formula.timing is :whole_period, series.day_sums(day).missing == 0
  require series.formula.terms is :ratio(copper, rock, scale)
    and series.state.is_chain_of(copper, grade.numerator)
    and series.state.is_chain_of(rock, grade.weight)
    and scale == grade.scale
  claim series.day_sums(day).amount
    == grade.scale.units * day_total(
      series.state,
      grade.numerator,
      series.site_name,
      day,
      series.due_shifts_spec(day).size,
    )
  claim series.day_sums(day).weight == day_total(
    series.state,
    grade.weight,
    series.site_name,
    day,
    series.due_shifts_spec(day).size,
  )

  shifts = series.due_shifts_spec(day)
  added_is_possible(shifts, shift => series.sample(shift).sums())
  prove every at, shift in shifts {
    shift == shift_at(day, at) and series.sample(shift).sums().missing == 0
  }

  prove series.day_sums(day).amount
    == range_list(0, shifts.size).sum(at => series.sample(shift_at(day, at)).sums().amount)
  scaled_sum(
    range_list(0, shifts.size),
    at => series.sample(shift_at(day, at)).sums().amount,
    at => series.state.figure_of_spec(grade.numerator, series.site_name, shift_at(day, at))?.units
      else 0,
    grade.scale.units,
  )
}

// A stockpile's grade is the copper over the rock that those stocks' own cells show, rounded once.
pub proof fn stock_grade_is_copper_over_rock(
  state: State,
  table: Layout,
  span: Span,
  name: Name,
  grade: Ratio,
  row: Int,
  column: Int,
) {
  require table.measures.has(name), state.measures.row(name) == :ratio(grade)
  require state.base_row(grade.weight) is some(:stock(_))
  claim if build(state, table, span) returns report {
    grid = grid_for(state, table, span)
    if grid.rows.get(row)?.sites is some(sites)
        and grid.columns.get(column)?.span is some(period)
        and report.cell_at(name, row, column)?.value is some(text) {
      copper = sites.sum(site => closing_level(state, grade.numerator, site, period.through))
      rock = sites.sum(site => closing_level(state, grade.weight, site, period.through))
      is_shown_as(
        millionths_in(text),
        Sums { amount: grade.scale.units * copper, weight: rock },
        :ratio(grade.places),
      )
    }
  }

  if build(state, table, span) returns report and state.formula(name) is some(formula) {
    grid = grid_for(state, table, span)
    if grid.rows.get(row)?.sites is some(sites)
        and grid.columns.get(column)?.span is some(period)
        and report.cell_at(name, row, column)?.value is not none {
      added_is_possible(sites, site => site_sums(state, formula, site, period))
      prove every site in sites {
        site_sums(state, formula, site, period).amount
            == grade.scale.units * closing_level(state, grade.numerator, site, period.through)
          and site_sums(state, formula, site, period).weight
            == closing_level(state, grade.weight, site, period.through)
      } by {
        stock_grade_at_site(state, name, grade, formula, site, period)
      }

      scaled_sum(
        sites,
        site => site_sums(state, formula, site, period).amount,
        site => closing_level(state, grade.numerator, site, period.through),
        grade.scale.units,
      )
      prove added(sites, site => site_sums(state, formula, site, period)).weight
        == sites.sum(site => closing_level(state, grade.weight, site, period.through))
      sums = added(sites, site => site_sums(state, formula, site, period))
      prove sums.amount
        == grade.scale.units
          * sites.sum(site => closing_level(state, grade.numerator, site, period.through))
      prove report.cell_at(name, row, column)?.value is some(text)
        and is_shown_as(millionths_in(text), sums, :ratio(grade.places))
    }
  }
}

proof fn stock_grade_at_site(
  state: State,
  name: Text,
  grade: Ratio,
  formula: Formula,
  site: Text,
  period: Span,
) {
  require state.measures.row(name) == :ratio(grade)
  require state.base_row(grade.weight) is some(:stock(_))
  require state.formula(name) is some(found) and identical(found, formula)
  require site_sums(state, formula, site, period).missing == 0
  claim site_sums(state, formula, site, period).amount
    == grade.scale.units * closing_level(state, grade.numerator, site, period.through)
  claim site_sums(state, formula, site, period).weight
    == closing_level(state, grade.weight, site, period.through)

  prove formula.timing is :period_end and state.base_row(grade.numerator) is some(:stock(_))
}

proof fn scaled_sum<T: Exact>(items: [T], scaled: fn(T) -> Int, plain: fn(T) -> Int, scale: Int) {
  require every item in items { scaled(item) == scale * plain(item) }
  claim items.sum(scaled) == scale * items.sum(plain)
}

// Blending can't make rock richer than its richest part, or poorer than its poorest.
pub proof fn blend_is_between_its_parts(parts: [Tally], low: Int, high: Int) {
  require every part in parts {
    low * weight_of(part) <= amount_of(part) <= high * weight_of(part)
  }

  claim low * weight_of(tally.sum(parts))
    <= amount_of(tally.sum(parts))
    <= high * weight_of(tally.sum(parts))

  sums_stay_between(parts, low, high)
}

proof fn sums_stay_between(parts: [Tally], low: Int, high: Int) {
  require every part in parts {
    low * weight_of(part) <= amount_of(part) <= high * weight_of(part)
  }

  claim low * parts.sum(weight_of) <= parts.sum(amount_of) <= high * parts.sum(weight_of)

  if parts.size > 0 { sums_stay_between(parts[..parts.size - 1], low, high) }
}
