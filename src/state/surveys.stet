// Finding the latest survey that has a value.
part of state

// The latest day, up to this one, whose survey has a value for the measure.
pub fn State.latest_survey(self, measure: Str, site: Str, day: Day) -> Day? {
  claim result == @latest_survey_spec(measure, site, day)

  surveys = @readings.all_by(it => it.survey).under((measure, site)).through((measure, site, day))
  keys = surveys.reversed().limit(1).keys()
  prove every key in keys { key.3 == 0 and @readings.row(key) is not none }
  prove every key in keys { key.0 == measure and key.1 == site }
  prove every key in keys { is_through((measure, site, day), (key.0, key.1, key.2)) }
  prove every key: ReadingKey {
    if key.0 == measure
        and key.1 == site
        and is_through((measure, site, day), (key.0, key.1, key.2))
        and key.3 == 0
        and @readings.row(key) is not none {
      keys.size > 0 and (key.0, key.1, key.2) <= (keys[0].0, keys[0].1, keys[0].2)
    }
  }

  prove every other: Day {
    is_through((measure, site, day), (measure, site, other)) == (other.number <= day.number)
  } by {
    surveys_are_in_order_of_date(measure, site, day, other)
  }

  prove every key in keys { key.2.number <= day.number }
  keys.first()?.2
}

// The same for any of the entered measures that a chain rests on.
pub fn State.latest_input_survey(self, chain: Chain, site: Str, day: Day) -> Day? {
  claim result == @latest_input_survey_spec(chain.base, chain.portions, site, day)

  var last = @latest_survey(chain.base, site, day)
  for at, portion in reverse chain.portions {
    invariant last == @latest_input_survey_spec(chain.base, chain.portions[at..], site, day)

    last = later(last, @latest_survey(portion.by, site, day))
  }

  last
}
