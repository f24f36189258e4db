// Judging a value that a clerk sends.
part of state

// Why this value can't be entered for a rostered shift, or taken back if it's none.
pub fn State.refusal(self, slot: Slot, value: Sent?) -> Refusal? {
  // The rules and the routes both call this, so only this claim would notice a mistake in it.
  claim if value is some(:exact(amount)) {
    (result is none)
      == (@is_entry_due(slot)
        and @measures.row(slot.measure)?.takes(amount) == true
        and @is_within_scales_spec(slot.measure, amount))
  }

  // One with too many places is always refused, and wherever its measure is due, it's for those.
  claim if value is some(:too_fine) { result is not none }
  claim if value is some(sent) and @is_entry_due(slot) {
    (result == :too_many_places)
      == not (sent is :exact(amount) and has_places_for(@measures.row(slot.measure), amount))
  }

  // Any value that was accepted can be taken back.
  claim if value is none and @is_entry_due(slot) { result is none }

  formula = @formula(slot.measure) else return :unknown_measure
  if not formula.is_due(slot.site, slot.shift.day) { return :not_due }
  if slot.shift.is_survey() and (formula.timing is :whole_period or not formula.is_entered()) {
    return :not_surveyed
  }

  sent = try value
  if @measures.get(slot.measure)?.refusal(sent) is some(refusal) { return refusal }
  if sent is :exact(amount) and @is_within_scales(slot.measure, amount) {
    none
  } else {
    :outside_scale
  }
}

fn State.is_within_scales(self, name: Str, value: Amount) -> Bool {
  claim result == @is_within_scales_spec(name, value)

  @portions_by(name).all(portion => {
    @measures.get(portion) is some(:portion(it)) and it.allows(value)
  })
}

// The name of a ratio that rests on this slot's measure and is above its max on that sheet, if
// there is one.
pub fn State.ratio_above_max(self, entered: Slot) -> Text? {
  // The rules and the routes both call this, so only these claims would notice a mistake in it.
  claim if result is some(ratio) { @exceeds_max(ratio, entered) }
  claim every ratio: Text {
    if result is none { not @exceeds_max(ratio, entered) }
  }

  for part in @resting_on(entered.measure) {
    if @ratio_of_part_above_max(part, entered.site, entered.shift) is some(ratio) { return ratio }
  }

  none
}

fn State.ratio_of_part_above_max(self, part: Str, site: Str, shift: Shift) -> Text? {
  claim if result is some(ratio) {
    @parts_of(ratio).has(part) and @is_above_max_spec(ratio, site, shift)
  }

  claim every ratio: Text {
    if result is none and @parts_of(ratio).has(part) { not @is_above_max_spec(ratio, site, shift) }
  }

  for name in @measures.all_with_key(it => it.limited_part, part).keys() {
    if @measures.get(name) is some(:ratio(ratio))
        and @figure_of(ratio.numerator, site, shift) is some(numerator)
        and @figure_of(ratio.weight, site, shift) is some(weight)
        and ratio.is_above_max(numerator, weight) {
      return name
    }
  }

  none
}
