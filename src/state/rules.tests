// These tests break each rule in `State.rules` on purpose, since the routes never do.
import /src/calendar { Cycle }
import /src/measure { Collection, Quantity, Ratio, Weighted }
import /src/names { Name }
import /src/samples { day }
import /src/site { Stretch }

fn is_allowed(before: State, user_id: Str, make_edit: fn(edit State)) -> Bool {
  var after = copy before, tx = saved_state.fake_tx(user_id, Moment.epoch())
  make_edit(edit after)
  saved_state.run_rules(before, after, edit tx)
  tx.broken_rule is none
}

test "people can't give themselves a duty" {
  expect not is_allowed(State {}, "ann", state => state.duties.put("ann", [:engineer]))
}

// Each person is named for their duty.
fn staffed() -> State {
  var state = State {}
  for duty in Duty.all { state.duties.put(duty.name, [duty]) }
  state
}

const pit = Site { kind: :pit, roster: [] }
const flow: Measure = :flow(Quantity { unit: "t", places: 0, collected: Map() })

test "only an engineer defines sites and measures" {
  duty = each(Duty.all)
  expect is_allowed(staffed(), duty.name, state => state.measures.put("a", flow))
    == (duty is :engineer)
  expect is_allowed(staffed(), duty.name, state => state.sites.put("a", pit)) == (duty is :engineer)
}

test "there are at most 1,000 sites" {
  n = each(1_000, 1_001)
  expect is_allowed(staffed(), "engineer", state => for i in 0..n { state.sites.put("{i}", pit) })
    == (n == 1_000)
}

// Site "a" works one shift a day from day 1, and has whole-number measure "m" from day 2.
fn producing() -> State {
  var state = staffed(), collected = Map<Name, Collection>()
  collected["a"] = Collection { from: day(2) }
  state.sites.put("a", Site { kind: :pit, roster: [Stretch { from: day(1), shifts: 1 }] })
  state.measures.put("m", :flow(Quantity { unit: "t", places: 0, collected }))
  state
}

fn slot_at(measure: Str, site: Str, on: Day, number: Int) -> Slot {
  Slot { measure, site, shift: Shift { day: on, number } }
}

fn may_enter(user_id: Str, entered: Slot, value: Amount) -> Bool {
  reading = Reading { value, entered_by: user_id, entered_at: Moment.epoch() }
  is_allowed(producing(), user_id, state => state.readings.put(entered.key(), reading))
}

test "only a clerk enters values" {
  duty = each(Duty.all)
  expect may_enter(duty.name, slot_at("m", "a", day(2), 1), 5) == (duty is :clerk)
}

test "a value fits its measure and a rostered shift" {
  expect not may_enter("clerk", slot_at("m", "a", day(2), 1), 5.5)
  expect not may_enter("clerk", slot_at("m", "a", day(2), 2), 5)
  expect not may_enter("clerk", slot_at("m", "a", day(1), 1), 5)
  expect not may_enter("clerk", slot_at("m", "b", day(2), 1), 5)
  expect not may_enter("clerk", slot_at("n", "a", day(2), 1), 5)
}

test "no entry puts a ratio above its max" {
  (most, value) = (each(1, 2), each(0, 5))
  var state = producing()
  ratio = Ratio { unit: "t", places: 0, numerator: "m", weight: "m", scale: 2, max: Amount(most) }
  state.measures.put("twice", :ratio(ratio))
  reading = Reading { value: Amount(value), entered_by: "clerk", entered_at: Moment.epoch() }
  expect is_allowed(
    state,
    "clerk",
    after => after.readings.put(slot_at("m", "a", day(2), 1).key(), reading),
  ) == (most == 2 or value == 0)
}

test "only a manager lays out reports" {
  duty = each(Duty.all)
  may = duty is :manager
  grouping = Grouping { groups: [] }
  calendar = Calendar.days(Cycle { start: day(1), length: 1 })
  expect is_allowed(staffed(), duty.name, state => state.groupings.put("g", grouping)) == may
  expect is_allowed(staffed(), duty.name, state => state.calendars.put("c", calendar)) == may
  expect is_allowed(producing(), duty.name, state => state.tables.put("t", Layout {
    measures: ["m"],
  })) == may
}

// As `producing`, with a value on day 2, and someone who is both an engineer and a clerk.
fn with_a_value() -> State {
  var state = producing()
  state.duties.put("both", [:engineer, :clerk])
  state.readings.put(slot_at("m", "a", day(2), 1).key(), Reading {
    value: 5,
    entered_by: "clerk",
    entered_at: Moment.epoch(),
  })

  state
}

fn pit_from(first: Int) -> Site {
  Site { kind: :pit, roster: [Stretch { from: day(first), shifts: 1 }] }
}

test "a roster keeps the shifts that have values" {
  first = each(2, 3)
  expect is_allowed(with_a_value(), "engineer", state => state.sites.put("a", pit_from(first)))
    == (first == 2)
}

test "a measure keeps its values and their meaning" {
  (first, unit) = (each(1, 3), each("t", "kg"))
  var collected = Map<Name, Collection>()
  collected["a"] = Collection { from: day(first) }
  changed: Measure = :flow(Quantity { unit, places: 0, collected })
  expect is_allowed(with_a_value(), "engineer", state => state.measures.put("m", changed))
    == (first == 1 and unit == "t")
  expect not is_allowed(with_a_value(), "engineer", state => state.measures.remove("m"))
}

test "a measure's places are enough for its values, whichever of them comes first" {
  (value, places) = (each(Amount(5), 5.5), each(0, 1, 3))
  some(:flow(whole)) = producing().measures.get("m") else panic("it's a flow")
  var state = producing()
  state.measures.put("m", :flow(Quantity { ..whole, places: 2 }))
  changed: Measure = :flow(Quantity { ..whole, places })
  key = slot_at("m", "a", day(2), 1).key()
  reading = Reading { value, entered_by: "clerk", entered_at: Moment.epoch() }
  fits = value == 5 or places > 0
  if each(false, true) {
    state.measures.put("m", changed)
    expect is_allowed(state, "clerk", after => after.readings.put(key, reading)) == fits
  } else {
    state.readings.put(key, reading)
    expect is_allowed(state, "engineer", after => after.measures.put("m", changed)) == fits
  }
}

test "a value can't be removed along with its measure, even by someone who may do either" {
  with_measure = each(false, true)
  is_saved = is_allowed(with_a_value(), "both", state => {
    state.readings.remove(slot_at("m", "a", day(2), 1).key())
    if with_measure { state.measures.remove("m") }
  })

  expect is_saved == not with_measure
}

test "a portion's ratio has no value above its scale, whichever of them comes first" {
  value = Amount(each(10, 11))
  var state = producing()
  state.measures.put("assay", :weighted(Weighted { unit: "%", places: 0, weight: "m" }))
  portion: Measure = :portion(Portion { unit: "t", places: 0, by: "assay", scale: 10 })
  key = slot_at("assay", "a", day(2), 1).key()
  reading = Reading { value, entered_by: "clerk", entered_at: Moment.epoch() }
  if each(false, true) {
    state.measures.put("cu", portion)
    expect is_allowed(state, "clerk", after => after.readings.put(key, reading)) == (value == 10)
  } else {
    state.readings.put(key, reading)
    expect is_allowed(state, "engineer", after => after.measures.put("cu", portion))
      == (value == 10)
  }
}
