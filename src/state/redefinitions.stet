// Changes to sites and measures, which are refused if they'd hide a value or change its meaning.
// Each check returns a value that's in the way, or none if the change may go ahead.
part of state

// Defines a site, or removes it if it's none.
pub fn State.set_site(edit self, name: Str, site: Site?) {
  claim if succeeds { identical(@sites.row(name), site) }
  claim @sites.differs_only_at(old @sites, name)
  claim if succeeds and (old self).hides_nothing() {
    @hides_nothing() and @keeps_meanings(old self)
  }

  if @value_off_roster(name, @sites.get(name) else no_site, site else no_site) is some(slot) {
    fail conflicts.over_value(slot, "Values were entered for a shift that this would drop.")
  }

  if site is some(it) { @sites.put(name, it) } else { @sites.remove(name) }
}

// Defines a measure, or removes it if it's none. If this fails, the caller has to discard the edit.
pub fn State.set_measure(edit self, name: Str, measure: Measure?) {
  claim if succeeds { identical(@measures.row(name), measure) }
  claim @measures.differs_only_at(old @measures, name)
  claim if succeeds and (old self).hides_nothing() {
    @hides_nothing() and @keeps_meanings(old self)
  }

  claim if succeeds and (old self).hides_nothing() and (old self).is_in_range() { @is_in_range() }
  claim if succeeds and (old self).hides_nothing() and (old self).is_exact() { @is_exact() }

  before = copy self
  if measure is some(it) { @measures.put(name, it) } else { @measures.remove(name) }
  if value_lost_by_change(before, self, name) is some(slot) {
    fail conflicts.over_value(
      slot,
      "Values were entered that this would drop, or give another meaning.",
    )
  }

  if @value_outside_scale(measure) is some(slot) {
    fail conflicts.over_value(
      slot,
      "A value was entered that's below 0, or above this portion's scale.",
    )
  }

  if @value_past_places(name, before.measures.get(name), measure) is some(slot) {
    fail conflicts.over_value(slot, "A value was entered that has more decimal places than this.")
  }
}

// A value that a measure's new places aren't enough for. They all fit the old ones, so it only
// reads them if there are now fewer.
fn State.value_past_places(self, name: Str, was: Measure?, now: Measure?) -> Slot? {
  claim every slot: Slot {
    if result is none
        and slot.measure == name
        and @reading_at(slot) is some(reading)
        and has_places_for(was, reading.value)
        and now is some(:flow(_) | :stock(_) | :weighted(_)) {
      has_places_for(now, reading.value)
    }
  }

  // It only refuses for a value that the new places can't show.
  claim if result is some(slot) {
    slot.measure == name
      and @reading_at(slot) is some(reading)
      and not has_places_for(now, reading.value)
  }

  (some(had), some(places)) = (was?.places(), now?.places()) else return none
  if places >= had { return none }
  for row in @readings.all().under(name) {
    if not amounts.fits(row.value().value, places) { return slot_of(row.key()) }
  }

  none
}

// A value of a portion's ratio that the portion doesn't allow. Any other definition passes.
fn State.value_outside_scale(self, measure: Measure?) -> Slot? {
  claim every slot: Slot {
    if result is none
        and measure is some(:portion(it))
        and slot.measure == it.by
        and @reading_at(slot) is some(reading) {
      0 <= reading.value.units <= it.scale.units
    }
  }

  claim if result is some(slot) {
    measure is some(:portion(it))
      and slot.measure == it.by
      and @reading_at(slot) is some(reading)
      and not 0 <= reading.value.units <= it.scale.units
  }

  some(:portion(portion)) = measure else return none
  for row in @readings.all().under(portion.by) {
    if not portion.allows(row.value().value) { return slot_of(row.key()) }
  }

  none
}

// Stands for a site before it's defined, or after it's removed.
const no_site = Site { kind: :pit, roster: [] }

// A value on one of a site's old shifts that its new roster lacks. It only looks at the days that
// lose a shift or a survey, so the work doesn't grow with the number of measures.
fn State.value_off_roster(self, site: Str, was: Site, now: Site) -> Slot? {
  claim every slot: Slot {
    if result is none and slot.site == site and @has_value(slot) and was.has_sheet(slot.shift) {
      now.has_sheet(slot.shift)
    }
  }

  claim if result is some(slot) {
    slot.site == site
      and @has_value(slot)
      and if was.has_sheet(slot.shift) { not now.has_sheet(slot.shift) }
  }

  first = @first_entered_day(site) else return none
  last = @last_entered_day(site) else return none
  for number in first.number..last.number + 1 {
    invariant every slot: Slot {
      if slot.site == site
          and slot.shift.day.number < number
          and @has_value(slot)
          and was.has_sheet(slot.shift) {
        now.has_sheet(slot.shift)
      }
    }

    day = Day { number }
    kept = now.shifts_on(day)
    if kept < was.shifts_on(day)
        and @last_value_on(site, day) is some(slot)
        and slot.shift.number > kept {
      return slot
    }

    loses_survey = was.has_survey(day) and not now.has_survey(day)
    if loses_survey and @last_value_on(site, day) is some(slot) { return slot }
  }

  none
}

fn State.first_entered_day(self, site: Str) -> Day? {
  claim every slot: Slot {
    if slot.site == site and @has_value(slot) {
      result is some(day) and day.number <= slot.shift.day.number
    }
  }

  first_slot(@readings.all_by(it => it.shift).under(site).limit(1).keys())?.shift.day
}

fn State.last_entered_day(self, site: Str) -> Day? {
  claim every slot: Slot {
    if slot.site == site and @has_value(slot) {
      result is some(day) and day.number >= slot.shift.day.number
    }
  }

  first_slot(@readings.all_by(it => it.shift).under(site).reversed().limit(1).keys())?.shift.day
}

// A value from the last of the day's shifts that has any.
fn State.last_value_on(self, site: Str, day: Day) -> Slot? {
  claim every slot: Slot {
    if slot.site == site and slot.shift.day == day and @has_value(slot) {
      result is some(last) and slot.shift.number <= last.shift.number
    }
  }

  claim if result is some(slot) {
    slot.site == site and slot.shift.day == day and @has_value(slot)
  }

  last = first_slot(@readings.all_by(it => it.shift).under((site, day)).reversed().limit(1).keys())
  prove if last is some(found) { found.site == site and found.shift.day == day }
  prove every slot: Slot {
    if slot.site == site and slot.shift.day == day and @has_value(slot) {
      last is some(found)
        and (slot.site, slot.shift.day, slot.shift.number)
          <= (found.site, found.shift.day, found.shift.number)
    }
  }

  last
}

// A value that a change to this measure would drop or give another meaning. It may be its own, or
// one whose weight rests on it.
fn value_lost_by_change(before: State, after: State, changed: Str) -> Slot? {
  claim every slot: Slot {
    if result is none
        and after.has_value(slot)
        and before.is_rostered(slot)
        and before.is_entry_due(slot)
        and (slot.measure == changed
          or (before.measures.row(slot.measure) is some(:weighted(it))
            and before.rests_on(it.weight, changed))) {
      after.is_entry_due(slot)
        and after.keeps_meaning(before, slot.measure)
        and after.holds_source(before, slot.measure, changed)
    }
  }

  claim if result is some(slot) {
    after.has_value(slot)
      and if before.is_entry_due(slot) {
        not (after.is_entry_due(slot)
          and after.keeps_meaning(before, slot.measure)
          and after.holds_source(before, slot.measure, changed))
      }
  }

  weights = before.resting_on(changed)
  is_alike = means_the_same(before, after, changed)
  for row in before.measures.all() {
    if row.value() is :weighted(it) and weights.has(it.weight) {
      // A weight that's worked out is part of what these values mean.
      is_held = before.is_portion(it.weight) or after.is_portion(it.weight)
      if is_held and not is_alike and after.first_value(row.key()) is some(slot) { return slot }
    } else if row.key() != changed {
      continue
    }

    if value_lost(before, after, row.key()) is some(slot) { return slot }
  }

  none
}

fn State.first_value(self, measure: Str) -> Slot? {
  claim if result is some(slot) { slot.measure == measure and @has_value(slot) }
  claim every slot: Slot {
    if result is none and slot.measure == measure { not @has_value(slot) }
  }

  first_slot(@readings.all().under(measure).limit(1).keys())
}

fn State.is_portion(self, name: Str) -> Bool { @measures.get(name) is some(:portion(_)) }

fn means_the_same(before: State, after: State, name: Str) -> Bool {
  claim if result {
    means_the_same_spec(before.measures.row(name), after.measures.row(name))
  }

  claim if before.measures.row(name) is some(:flow(_) | :stock(_) | :weighted(_) | :portion(_)) {
    result == means_the_same_spec(before.measures.row(name), after.measures.row(name))
  }

  before.measures.get(name) is some(was)
    and after.measures.get(name) is some(now)
    and was.means_the_same(now)
}

// A value of this measure that reports don't count after a change as they did before it.
fn value_lost(before: State, after: State, name: Str) -> Slot? {
  claim every slot: Slot {
    if result is none
        and slot.measure == name
        and after.has_value(slot)
        and before.is_rostered(slot)
        and before.is_entry_due(slot) {
      after.is_entry_due(slot) and after.keeps_meaning(before, name)
    }
  }

  claim if result is some(slot) {
    slot.measure == name
      and after.has_value(slot)
      and if before.is_entry_due(slot) {
        not (after.is_entry_due(slot) and after.keeps_meaning(before, name))
      }
  }

  first = try after.first_value(name)
  if not means_the_same(before, after, name) { return first }

  formula = after.formula(name) else return first
  if before.formula(name)?.timing != formula.timing { return first }

  proof due_days_are_one_run(after, name, formula)
  for site in before.sites.all().keys() {
    if after.value_not_due(name, site, formula) is some(slot) { return slot }
  }

  none
}

proof fn due_days_are_one_run(state: State, name: Text, formula: Formula) {
  require state.formula(name) is some(found) and identical(found, formula)
  claim every site: Text, day: Day {
    if state.basis(name) is not none
        and (any first: Day {
          first.number <= day.number and formula.is_due_spec(site, first)
        })
        and any last: Day {
          day.number <= last.number and formula.is_due_spec(site, last)
        } {
      is_collected(state.basis(name), site, day)
    }
  }
}

// A value at this site on a day that its measure isn't due. One that's entered is due for one run
// of days, so the first and the last are enough to look at.
fn State.value_not_due(self, name: Str, site: Str, formula: Formula) -> Slot? {
  claim every slot: Slot {
    if result is none and slot.measure == name and slot.site == site and @has_value(slot) {
      (any day: Day {
        day.number <= slot.shift.day.number and formula.is_due_spec(site, day)
      })
        and any day: Day {
          slot.shift.day.number <= day.number and formula.is_due_spec(site, day)
        }
    }
  }

  claim if result is some(slot) {
    slot.measure == name
      and slot.site == site
      and @has_value(slot)
      and not formula.is_due_spec(site, slot.shift.day)
  }

  first = try first_slot(@readings.all().under((name, site)).limit(1).keys())
  last = try first_slot(@readings.all().under((name, site)).reversed().limit(1).keys())
  if not formula.is_due(site, first.shift.day) { return first }
  if not formula.is_due(site, last.shift.day) { return last }
  none
}
