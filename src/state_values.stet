// What it takes for an accepted value to be kept, said without the checks that see to it.
part of state

// Every value is where sheets and reports look: its shift is rostered, and its measure is due then.
pub spec fn State.hides_nothing(self) -> Bool {
  every key: ReadingKey {
    if @readings.row(key) is not none { @is_rostered(key) and @is_entry_due(key) }
  }
}

pub proof fn new_state_hides_nothing() { claim State {}.hides_nothing() }

// No value is below its measure's min, or outside the scale of a portion that uses it.
pub spec fn State.is_in_range(self) -> Bool {
  every key: ReadingKey {
    if @readings.row(key) is some(reading) { @is_in_range_of(key.0, reading.value) }
  }
}

pub spec fn State.is_in_range_of(self, name: Text, value: Amount) -> Bool {
  @min_of(name) <= value and @is_within_scales_spec(name, value)
}

pub proof fn new_state_is_in_range() { claim State {}.is_in_range() }

// No value has more places than its measure has now, so each is shown in full with just those.
pub spec fn State.is_exact(self) -> Bool {
  every key: ReadingKey {
    if @readings.row(key) is some(reading) { has_places_for(@measures.row(key.0), reading.value) }
  }
}

pub proof fn new_state_is_exact() { claim State {}.is_exact() }

pub spec fn has_places_for(measure: Measure?, value: Amount) -> Bool {
  match measure {
    some(:flow(it) | :stock(it)) => value.units % step(it.places) == 0
    some(:weighted(it)) => value.units % step(it.places) == 0
    some(:ratio(_) | :portion(_)) | none => false
  }
}

spec fn State.is_within_scales_spec(self, ratio: Text, value: Amount) -> Bool {
  every name: Text {
    if @measures.row(name) is some(:portion(it)) and it.by == ratio {
      0 <= value.units <= it.scale.units
    }
  }
}

spec fn State.min_of(self, name: Text) -> Amount {
  match @measures.row(name) {
    some(:flow(it) | :stock(it)) => it.min
    some(:weighted(it)) => it.min
    some(:ratio(_) | :portion(_)) | none => 0
  }
}

spec fn shift_of(key: ReadingKey) -> Shift { Shift { day: key.2, number: key.3 } }

// Whether a clerk may enter a value here.
pub spec fn State.is_open(self, key: ReadingKey) -> Bool {
  @is_rostered(key) and @is_entry_due(key)
}

spec fn State.is_rostered(self, key: ReadingKey) -> Bool {
  @sites.row(key.1) is some(site) and site.has_sheet(shift_of(key))
}

// Whether its measure is one that's entered, and is due there. A survey only takes stocks and the
// ratios that they weigh.
spec fn State.is_entry_due(self, key: ReadingKey) -> Bool {
  @is_sound(key.0)
    and is_collected(@basis(key.0), key.1, key.2)
    and if key.3 == 0 { @basis(key.0) is some(:stock(_)) }
}

// The flow or stock that says when a measure is entered, and how it combines over time.
spec fn State.basis(self, name: Text) -> Measure? {
  match @measures.row(name) {
    some(:flow(_) | :stock(_)) => @measures.row(name)
    some(:weighted(it)) => @base_row(it.weight)
    some(:ratio(_) | :portion(_)) | none => none
  }
}

// All that gives an entered number its meaning.
spec data Meaning { unit: Text, is_level: Bool, weight: Text? }

spec fn State.meaning_of(self, name: Text) -> Meaning? {
  is_level = @basis(name) is some(:stock(_))
  match @measures.row(name) {
    some(:flow(it) | :stock(it)) => Meaning { unit: it.unit, is_level, weight: none }
    some(:weighted(it)) => Meaning { unit: it.unit, is_level, weight: it.weight }
    some(:ratio(_) | :portion(_)) | none => none
  }
}

// Whether each measure that has values means what it did in the earlier state.
spec fn State.keeps_meanings(self, before: State) -> Bool {
  every key: ReadingKey {
    if before.readings.row(key) is not none {
      @keeps_meaning(before, key.0) and every source: Text { @holds_source(before, key.0, source) }
    }
  }
}

spec fn State.keeps_meaning(self, before: State, name: Text) -> Bool {
  @meaning_of(name) == before.meaning_of(name) and @min_of(name) == before.min_of(name)
}

// If this is a weighted ratio whose weight was or is a portion, then what that weight rested on is
// defined as it was.
spec fn State.holds_source(self, before: State, name: Text, source: Text) -> Bool {
  if before.measures.row(name) is some(:weighted(it))
      and before.rests_on(it.weight, source)
      and (before.measures.row(it.weight) is some(:portion(_))
        or @measures.row(it.weight) is some(:portion(_))) {
    means_the_same_spec(before.measures.row(source), @measures.row(source))
  }
}

// Whether they only differ in `collected`, `max` and an entered measure's `places`.
spec fn means_the_same_spec(was: Measure?, now: Measure?) -> Bool {
  match (was, now) {
    (some(:flow(a)), some(:flow(b))) | (some(:stock(a)), some(:stock(b))) =>
      (a.unit, a.min) == (b.unit, b.min)
    (some(:weighted(a)), some(:weighted(b))) =>
      (a.unit, a.min, a.weight) == (b.unit, b.min, b.weight)
    (some(:portion(a)), some(:portion(b))) => a == b
    (some(:ratio(_)), some(:ratio(_))) | (none, none) => true
    else => false
  }
}
