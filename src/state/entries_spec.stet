// Where a value may be entered and what it has to fit, said without the checks that see to it.
part of state

// Whether a clerk may enter a value here.
pub spec fn State.is_open(self, slot: Slot) -> Bool { @is_rostered(slot) and @is_entry_due(slot) }

spec fn State.is_rostered(self, slot: Slot) -> Bool {
  @sites.row(slot.site) is some(site) and site.has_sheet(slot.shift)
}

// Whether its measure is one that's entered, and is due there. A survey only takes stocks and the
// ratios that they weigh.
spec fn State.is_entry_due(self, slot: Slot) -> Bool {
  @is_sound(slot.measure)
    and is_collected(@basis(slot.measure), slot.site, slot.shift.day)
    and if slot.shift.is_survey() { @basis(slot.measure) is some(:stock(_)) }
}

// The flow or stock that says when a measure is entered, and how it combines over time.
spec fn State.basis(self, name: Text) -> Measure? {
  match @measures.row(name) {
    some(:flow(_) | :stock(_)) => @measures.row(name)
    some(:weighted(it)) => @base_row(it.weight)
    some(:ratio(_) | :portion(_)) | none => none
  }
}

pub spec fn has_places_for(measure: Measure?, value: Amount) -> Bool {
  match measure {
    some(:flow(it) | :stock(it)) => value.units % step(it.places) == 0
    some(:weighted(it)) => value.units % step(it.places) == 0
    some(:ratio(_) | :portion(_)) | none => false
  }
}

spec fn State.is_within_scales_spec(self, ratio: Text, value: Amount) -> Bool {
  every name: Text {
    if @measures.row(name) is some(:portion(it)) and it.by == ratio {
      0 <= value.units <= it.scale.units
    }
  }
}

// Whether this ratio has a part that rests on the slot's measure, and is above its max on that
// sheet.
pub spec fn State.exceeds_max(self, ratio: Text, entered: Slot) -> Bool {
  @measures.row(ratio) is some(:ratio(it))
    and (@rests_on(it.numerator, entered.measure) or @rests_on(it.weight, entered.measure))
    and @is_above_max_spec(ratio, entered.site, entered.shift)
}

spec fn State.is_above_max_spec(self, ratio: Text, site: Text, shift: Shift) -> Bool {
  @measures.row(ratio) is some(:ratio(it))
    and it.max is some(most)
    and @figure_of_spec(it.numerator, site, shift) is some(copper)
    and @figure_of_spec(it.weight, site, shift) is some(rock)
    and it.scale.units * copper.units > most.units * rock.units
}
