// Where a value may be entered and what it has to fit, said without the checks that see to it.
part of state

spec fn shift_of(key: ReadingKey) -> Shift { Shift { day: key.2, number: key.3 } }

// Whether a clerk may enter a value here.
pub spec fn State.is_open(self, key: ReadingKey) -> Bool {
  @is_rostered(key) and @is_entry_due(key)
}

spec fn State.is_rostered(self, key: ReadingKey) -> Bool {
  @sites.row(key.1) is some(site) and site.has_sheet(shift_of(key))
}

// Whether its measure is one that's entered, and is due there. A survey only takes stocks and the
// ratios that they weigh.
spec fn State.is_entry_due(self, key: ReadingKey) -> Bool {
  @is_sound(key.0)
    and is_collected(@basis(key.0), key.1, key.2)
    and if key.3 == 0 { @basis(key.0) is some(:stock(_)) }
}

// The flow or stock that says when a measure is entered, and how it combines over time.
spec fn State.basis(self, name: Text) -> Measure? {
  match @measures.row(name) {
    some(:flow(_) | :stock(_)) => @measures.row(name)
    some(:weighted(it)) => @base_row(it.weight)
    some(:ratio(_) | :portion(_)) | none => none
  }
}

pub spec fn has_places_for(measure: Measure?, value: Amount) -> Bool {
  match measure {
    some(:flow(it) | :stock(it)) => value.units % step(it.places) == 0
    some(:weighted(it)) => value.units % step(it.places) == 0
    some(:ratio(_) | :portion(_)) | none => false
  }
}

spec fn State.is_within_scales_spec(self, ratio: Text, value: Amount) -> Bool {
  every name: Text {
    if @measures.row(name) is some(:portion(it)) and it.by == ratio {
      0 <= value.units <= it.scale.units
    }
  }
}

// Whether this ratio has a part that rests on that measure, and the shift puts it above its max.
pub spec fn State.exceeds_max(self, ratio: Text, entered: Text, site: Text, shift: Shift) -> Bool {
  @measures.row(ratio) is some(:ratio(it))
    and (@rests_on(it.numerator, entered) or @rests_on(it.weight, entered))
    and @is_above_max_spec(ratio, site, shift)
}

spec fn State.is_above_max_spec(self, ratio: Text, site: Text, shift: Shift) -> Bool {
  @measures.row(ratio) is some(:ratio(it))
    and it.max is some(most)
    and @figure_of_spec(it.numerator, site, shift) is some(copper)
    and @figure_of_spec(it.weight, site, shift) is some(rock)
    and it.scale.units * copper.units > most.units * rock.units
}
