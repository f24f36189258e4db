// Looking up a stored measure's parts, to get the formula that sheets and reports use.
part of state

// Returns none if there's no such measure. The rules keep one that's flawed from being saved.
pub fn State.formula(self, name: Str) -> Formula? {
  claim (result is not none) == @is_sound(name)

  // A stock, or a ratio of stocks, is read at a period's end, and anything else covers all of it.
  claim if result is some(found) {
    every part in @parts_of(name) {
      match found.timing {
        :whole_period => @base_row(part) is some(:flow(_))
        :period_end => @base_row(part) is some(:stock(_))
      }
    }
  }

  // It reads the values that its definition names, each in its place.
  claim if result is some(found) {
    @measures.row(name) is some(measure) and @is_formula_of(found, name, measure)
  }

  // It's due wherever one of its parts is collected.
  claim every site: Text, day: Day {
    if result is some(found) {
      found.is_due_spec(site, day)
        == any part in @parts_of(name) { is_collected(@base_row(part), site, day) }
    }
  }

  claim every site: Text, day: Day {
    if result is some(found) {
      found.has_every_part_spec(site, day)
        == every part in @parts_of(name) { is_collected(@base_row(part), site, day) }
    }
  }

  formula(name, try @measures.get(name), part => @measures.get(part)) catch _ { none }
}
