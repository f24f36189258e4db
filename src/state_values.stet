// What it takes for an accepted value to be kept, said without the checks that see to it.
part of state

// Every value is where sheets and reports look: its shift is rostered, and its measure is due then.
pub spec fn State.hides_nothing(self) -> Bool {
  every key: ReadingKey {
    if @readings.row(key) is not none { @is_rostered(key) and @is_wanted(key) }
  }
}

pub proof fn new_state_hides_nothing() { claim State {}.hides_nothing() }

spec fn shift_of(key: ReadingKey) -> Shift { Shift { day: key.2, number: key.3 } }

// Whether a clerk may enter a value here.
pub spec fn State.is_open(self, key: ReadingKey) -> Bool { @is_rostered(key) and @is_wanted(key) }

spec fn State.is_rostered(self, key: ReadingKey) -> Bool {
  @sites.row(key.1) is some(site) and site.has_sheet(shift_of(key))
}

spec fn State.is_wanted(self, key: ReadingKey) -> Bool {
  @is_sound(key.0)
    and is_collected(@basis(key.0), key.1, key.2)
    and if key.3 == 0 { @basis(key.0) is some(:stock(_)) }
}

// The flow or stock that says when a measure is entered, and how it combines over time.
spec fn State.basis(self, name: Text) -> Measure? {
  match @measures.row(name) {
    some(:flow(_) | :stock(_)) => @measures.row(name)
    some(:weighted(it)) => @base_row(it.weight)
    some(:ratio(_) | :portion(_)) | none => none
  }
}

// All that gives an entered number its meaning.
spec data Meaning { unit: Text, places: Int, is_level: Bool, weight: Text? }

spec fn State.meaning_of(self, name: Text) -> Meaning? {
  is_level = @basis(name) is some(:stock(_))
  match @measures.row(name) {
    some(:flow(it) | :stock(it)) => Meaning {
      unit: it.unit,
      places: it.places,
      is_level,
      weight: none,
    }
    some(:weighted(it)) => Meaning { unit: it.unit, places: it.places, is_level, weight: it.weight }
    some(:ratio(_) | :portion(_)) | none => none
  }
}

// Whether each measure that has values means what it did in the earlier state.
spec fn State.keeps_meanings(self, before: State) -> Bool {
  every key: ReadingKey {
    if before.readings.row(key) is not none { @meaning_of(key.0) == before.meaning_of(key.0) }
  }
}
