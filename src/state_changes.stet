// Changes to sites and measures, which are refused if they'd hide a value or change its meaning.
part of state

// Defines a site, or removes it if it's none.
pub fn State.set_site(edit self, name: Str, site: Site?) {
  claim if succeeds { identical(@sites.row(name), site) }
  claim @sites.differs_only_at(old @sites, name)
  claim if succeeds and (old self).hides_nothing() {
    @hides_nothing() and @keeps_meanings(old self)
  }

  if not @keeps_entered_shifts(name, @sites.get(name) else no_site, site else no_site) {
    fail error.conflict("Values were entered for a shift that this would drop.")
  }

  if site is some(it) { @sites.put(name, it) } else { @sites.remove(name) }
}

// Defines a measure, or removes it if it's none. If this fails, the caller has to discard the edit.
pub fn State.set_measure(edit self, name: Str, measure: Measure?) {
  claim if succeeds { identical(@measures.row(name), measure) }
  claim @measures.differs_only_at(old @measures, name)
  claim if succeeds and (old self).hides_nothing() {
    @hides_nothing() and @keeps_meanings(old self)
  }

  claim if succeeds and (old self).hides_nothing() and (old self).is_in_range() { @is_in_range() }
  claim if succeeds and (old self).hides_nothing() and (old self).is_exact() { @is_exact() }

  before = copy self
  if measure is some(it) { @measures.put(name, it) } else { @measures.remove(name) }
  if not change_keeps_values(before, self, name) {
    fail error.conflict("Values were entered that this would drop, or give another meaning.")
  }

  if not @has_values_in_scale(measure) {
    fail error.conflict("A value was entered that's below 0, or above this portion's scale.")
  }

  if not @keeps_digits(name, before.measures.get(name), measure) {
    fail error.conflict("A value was entered that has more decimal places than this.")
  }
}

// Whether a measure's new places are enough for each of its values. They fit the old ones, so it
// only reads them if there are now fewer.
fn State.keeps_digits(self, name: Str, was: Measure?, now: Measure?) -> Bool {
  claim every key: ReadingKey {
    if result
        and key.0 == name
        and @readings.row(key) is some(reading)
        and has_places_for(was, reading.value)
        and now is some(:flow(_) | :stock(_) | :weighted(_)) {
      has_places_for(now, reading.value)
    }
  }

  // It only refuses for a value that the new places can't show.
  claim result or any key: ReadingKey {
    key.0 == name and @readings.row(key) is some(reading) and not has_places_for(now, reading.value)
  }

  (some(had), some(places)) = (was?.places(), now?.places()) else return true
  places >= had or @readings.all().under(name).all(row => amounts.fits(row.value().value, places))
}

// Whether a portion allows each value that's stored for its ratio. Any other definition passes.
fn State.has_values_in_scale(self, measure: Measure?) -> Bool {
  claim every key: ReadingKey {
    if result
        and measure is some(:portion(it))
        and key.0 == it.by
        and @readings.row(key) is some(reading) {
      0 <= reading.value.units <= it.scale.units
    }
  }

  some(:portion(portion)) = measure else return true
  @readings.all().under(portion.by).all(row => portion.allows(row.value().value))
}

// Stands for a site before it's defined, or after it's removed.
const no_site = Site { kind: :pit, roster: [] }

// Whether a site's new roster has each of the old one's shifts that has values. It only looks at
// the days that lose a shift or a survey, so the work doesn't grow with the number of measures.
fn State.keeps_entered_shifts(self, site: Str, was: Site, now: Site) -> Bool {
  claim every key: ReadingKey {
    if result
        and key.1 == site
        and @readings.row(key) is not none
        and was.has_sheet(shift_of(key)) {
      now.has_sheet(shift_of(key))
    }
  }

  first = @first_entered_day(site) else return true
  last = @last_entered_day(site) else return true
  for number in first.number..last.number + 1 {
    invariant every key: ReadingKey {
      if key.1 == site
          and key.2.number < number
          and @readings.row(key) is not none
          and was.has_sheet(shift_of(key)) {
        now.has_sheet(shift_of(key))
      }
    }

    day = Day { number }
    kept = now.shifts_on(day)
    if kept < was.shifts_on(day) and @last_entered_shift(site, day) is some(it) and it > kept {
      return false
    }

    loses_survey = was.has_survey(day) and not now.has_survey(day)
    if loses_survey and @last_entered_shift(site, day) is not none { return false }
  }

  true
}

fn State.first_entered_day(self, site: Str) -> Day? {
  claim every key: ReadingKey {
    if key.1 == site and @readings.row(key) is not none {
      result is some(day) and day.number <= key.2.number
    }
  }

  @readings.all_by(it => it.shift).under(site).limit(1).keys().first()?.2
}

fn State.last_entered_day(self, site: Str) -> Day? {
  claim every key: ReadingKey {
    if key.1 == site and @readings.row(key) is not none {
      result is some(day) and day.number >= key.2.number
    }
  }

  @readings.all_by(it => it.shift).under(site).reversed().limit(1).keys().first()?.2
}

fn State.last_entered_shift(self, site: Str, day: Day) -> Int? {
  claim every key: ReadingKey {
    if key.1 == site and key.2 == day and @readings.row(key) is not none {
      result is some(last) and key.3 <= last
    }
  }

  keys = @readings.all_by(it => it.shift).under((site, day)).reversed().limit(1).keys()
  prove every key in keys { key.1 == site and key.2 == day }
  prove every key: ReadingKey {
    if key.1 == site and key.2 == day and @readings.row(key) is not none {
      keys.size > 0 and (key.1, key.2, key.3) <= (keys[0].1, keys[0].2, keys[0].3)
    }
  }

  keys.first()?.3
}

// Whether a change to this measure keeps its own values, and those whose weight rests on it.
fn change_keeps_values(before: State, after: State, changed: Str) -> Bool {
  claim every key: ReadingKey {
    if result
        and after.readings.row(key) is not none
        and before.is_rostered(key)
        and before.is_wanted(key)
        and (key.0 == changed
          or (before.measures.row(key.0) is some(:weighted(it))
            and before.rests_on(it.weight, changed))) {
      after.is_wanted(key)
        and after.keeps_meaning(before, key.0)
        and after.holds_source(before, key.0, changed)
    }
  }

  weights = before.resting_on(changed)
  is_alike = means_the_same(before, after, changed)
  before.measures.all().all(row => {
    if row.value() is :weighted(it) and weights.has(it.weight) {
      // A weight that's worked out is part of what these values mean.
      is_held = (before.is_portion(it.weight) or after.is_portion(it.weight))
        and after.readings.count_under(row.key()) > 0
      (is_alike or not is_held) and keeps_values(before, after, row.key())
    } else {
      row.key() != changed or keeps_values(before, after, changed)
    }
  })
}

fn State.is_portion(self, name: Str) -> Bool { @measures.get(name) is some(:portion(_)) }

fn means_the_same(before: State, after: State, name: Str) -> Bool {
  claim if result {
    are_alike(before.measures.row(name), after.measures.row(name))
  }

  before.measures.get(name) is some(was)
    and after.measures.get(name) is some(now)
    and was.means_the_same(now)
}

// Whether reports count this measure's values after a change as they did before it.
fn keeps_values(before: State, after: State, name: Str) -> Bool {
  claim every key: ReadingKey {
    if result
        and key.0 == name
        and after.readings.row(key) is not none
        and before.is_rostered(key)
        and before.is_wanted(key) {
      after.is_wanted(key) and after.keeps_meaning(before, name)
    }
  }

  if after.readings.count_under(name) == 0 { return true }
  if not means_the_same(before, after, name) { return false }

  formula = after.formula(name) else return false
  proof due_days_are_one_run(after, name, formula)
  before.formula(name)?.timing == formula.timing
    and before.sites.all().keys().all(site => after.stays_due(name, site, formula))
}

proof fn due_days_are_one_run(state: State, name: Text, formula: Formula) {
  require state.formula(name) is some(found) and identical(found, formula)
  claim every site: Text, day: Day {
    if state.basis(name) is not none
        and (any first: Day { first.number <= day.number and formula.covers(site, first) })
        and any last: Day { day.number <= last.number and formula.covers(site, last) } {
      is_collected(state.basis(name), site, day)
    }
  }
}

// Whether a measure is due on each day that it has values for at this site. One that's entered is
// due for one run of days, so the first and the last are enough.
fn State.stays_due(self, name: Str, site: Str, formula: Formula) -> Bool {
  claim every key: ReadingKey {
    if result and key.0 == name and key.1 == site and @readings.row(key) is not none {
      (any day: Day { day.number <= key.2.number and formula.covers(site, day) })
        and any day: Day { key.2.number <= day.number and formula.covers(site, day) }
    }
  }

  [(_, _, first, _)] = @readings.all().under((name, site)).limit(1).keys() else return true
  [(_, _, last, _)] =
    @readings.all().under((name, site)).reversed().limit(1).keys() else return true
  formula.is_due(site, first) and formula.is_due(site, last)
}
