// Finding the latest survey that has a value.
part of state

// The latest day, up to this one, whose survey has a value for the measure.
pub fn State.latest_survey(self, measure: Str, site: Str, day: Day) -> Day? {
  claim result == @latest_survey_spec(measure, site, day)

  surveys = @readings.all_by(it => it.survey).under((measure, site)).through((measure, site, day))
  last = first_slot(surveys.reversed().limit(1).keys())
  prove if last is some(found) { found.shift.is_survey() and @has_value(found) }
  prove if last is some(found) { found.measure == measure and found.site == site }
  prove if last is some(found) {
    is_through((measure, site, day), (found.measure, found.site, found.shift.day))
  }

  prove every slot: Slot {
    if slot.measure == measure
        and slot.site == site
        and is_through((measure, site, day), (slot.measure, slot.site, slot.shift.day))
        and slot.shift.is_survey()
        and @has_value(slot) {
      last is some(found)
        and (slot.measure, slot.site, slot.shift.day)
          <= (found.measure, found.site, found.shift.day)
    }
  }

  prove every other: Day {
    is_through((measure, site, day), (measure, site, other)) == (other.number <= day.number)
  } by {
    surveys_are_in_order_of_date(measure, site, day, other)
  }

  prove if last is some(found) { found.shift.day.number <= day.number }
  last?.shift.day
}

// The same for any of the entered measures that a chain rests on.
pub fn State.latest_input_survey(self, chain: Chain, site: Str, day: Day) -> Day? {
  claim result == @latest_input_survey_spec(chain.base, chain.portions, site, day)

  var last = @latest_survey(chain.base, site, day)
  for at, portion in reverse chain.portions {
    invariant last == @latest_input_survey_spec(chain.base, chain.portions[at..], site, day)

    last = later(last, @latest_survey(portion.by, site, day))
  }

  last
}
