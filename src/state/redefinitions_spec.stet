// What a change to a definition has to leave alone, said without the checks that see to it.
part of state

// All that gives an entered number its meaning.
spec data Meaning { unit: Text, is_level: Bool, weight: Text? }

spec fn State.meaning_of(self, name: Text) -> Meaning? {
  is_level = @basis(name) is some(:stock(_))
  match @measures.row(name) {
    some(:flow(it) | :stock(it)) => Meaning { unit: it.unit, is_level, weight: none }
    some(:weighted(it)) => Meaning { unit: it.unit, is_level, weight: it.weight }
    some(:ratio(_) | :portion(_)) | none => none
  }
}

// Whether each measure that has values means what it did in the earlier state.
spec fn State.keeps_meanings(self, before: State) -> Bool {
  every slot: Slot {
    if before.has_value(slot) {
      @keeps_meaning(before, slot.measure)
        and every source: Text { @holds_source(before, slot.measure, source) }
    }
  }
}

spec fn State.keeps_meaning(self, before: State, name: Text) -> Bool {
  @meaning_of(name) == before.meaning_of(name) and @min_of(name) == before.min_of(name)
}

// If this is a weighted ratio whose weight was or is a portion, then what that weight rested on is
// defined as it was.
spec fn State.holds_source(self, before: State, name: Text, source: Text) -> Bool {
  if before.measures.row(name) is some(:weighted(it))
      and before.rests_on(it.weight, source)
      and (before.measures.row(it.weight) is some(:portion(_))
        or @measures.row(it.weight) is some(:portion(_))) {
    means_the_same_spec(before.measures.row(source), @measures.row(source))
  }
}

// Whether they only differ in `collected`, `max` and an entered measure's `places`.
spec fn means_the_same_spec(was: Measure?, now: Measure?) -> Bool {
  match (was, now) {
    (some(:flow(a)), some(:flow(b))) | (some(:stock(a)), some(:stock(b))) =>
      (a.unit, a.min) == (b.unit, b.min)
    (some(:weighted(a)), some(:weighted(b))) =>
      (a.unit, a.min, a.weight) == (b.unit, b.min, b.weight)
    (some(:portion(a)), some(:portion(b))) => a == b
    (some(:ratio(_)), some(:ratio(_))) | (none, none) => true
    else => false
  }
}
