// Which survey is the latest, said without the index that finds it.
part of state

pub spec fn State.latest_survey_spec(self, measure: Text, site: Text, day: Day) -> Day? {
  claim if result is some(last) {
    last.number <= day.number
      and @value_spec(Slot { measure, site, shift: survey_on(last) }) is not none
  }

  claim every other: Day {
    if other.number <= day.number
        and @value_spec(Slot { measure, site, shift: survey_on(other) }) is not none {
      result is some(last) and other.number <= last.number
    }
  }

  earliest = -719_528  // the lowest DayNumber
  numbers = range_list(earliest, day.number + 1)
  prove every other: Day {
    if other.number <= day.number { day_numbered(numbers[other.number - earliest]) == other }
  }

  at = numbers.find_last_where(
    number => @value_spec(Slot { measure, site, shift: survey_on(day_numbered(number)) })
      is not none
  ) else return none
  day_numbered(numbers[at])
}

// Whether a sheet has a value for the flow or stock, or for the ratio of one of these portions.
pub spec fn State.has_input(
  self,
  base: Text,
  portions: [Portion],
  site: Text,
  sheet: Shift,
) -> Bool {
  @value_spec(Slot { measure: base, site, shift: sheet }) is not none or any portion in portions {
    @value_spec(Slot { measure: portion.by, site, shift: sheet }) is not none
  }
}

// The latest survey that has any of those.
pub spec fn State.latest_input_survey_spec(
  self,
  base: Text,
  portions: [Portion],
  site: Text,
  day: Day,
) -> Day? {
  claim if result is some(last) {
    last.number <= day.number and @has_input(base, portions, site, survey_on(last))
  }

  claim every other: Day {
    if other.number <= day.number and @has_input(base, portions, site, survey_on(other)) {
      result is some(last) and other.number <= last.number
    }
  }

  outer = portions.first() else return @latest_survey_spec(base, site, day)
  later(
    @latest_input_survey_spec(base, portions[1..], site, day),
    @latest_survey_spec(outer.by, site, day),
  )
}

// Whether a walk of the surveys `through` this end has that key, in the store's own terms.
spec fn is_through(end: store.Prefix<(Text, Text, Day)>, key: (Text, Text, Day)) -> Bool {
  end.follows(key) or end.covers(key)
}

// The prover only works out the order of keys with three parts in a lemma of its own.
proof fn surveys_are_in_order_of_date(measure: Text, site: Text, day: Day, other: Day) {
  claim is_through((measure, site, day), (measure, site, other)) == (other.number <= day.number)
}
