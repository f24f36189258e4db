// What is true of every stored value, in a new State and after every change.
part of state

// Every value is where sheets and reports look: its shift is rostered, and its measure is due then.
pub spec fn State.hides_nothing(self) -> Bool {
  every slot: Slot {
    if @has_value(slot) { @is_rostered(slot) and @is_entry_due(slot) }
  }
}

pub proof fn new_state_hides_nothing() { claim State {}.hides_nothing() }

// No value is below its measure's min, or outside the scale of a portion that uses it.
pub spec fn State.is_in_range(self) -> Bool {
  every slot: Slot {
    if @reading_at(slot) is some(reading) { @is_in_range_of(slot.measure, reading.value) }
  }
}

pub spec fn State.is_in_range_of(self, name: Text, value: Amount) -> Bool {
  @min_of(name) <= value and @is_within_scales_spec(name, value)
}

pub proof fn new_state_is_in_range() { claim State {}.is_in_range() }

// No value has more places than its measure has now, so each is shown in full with just those.
pub spec fn State.is_exact(self) -> Bool {
  every slot: Slot {
    if @reading_at(slot) is some(reading) {
      has_places_for(@measures.row(slot.measure), reading.value)
    }
  }
}

pub proof fn new_state_is_exact() { claim State {}.is_exact() }

spec fn State.min_of(self, name: Text) -> Amount {
  match @measures.row(name) {
    some(:flow(it) | :stock(it)) => it.min
    some(:weighted(it)) => it.min
    some(:ratio(_) | :portion(_)) | none => 0
  }
}
