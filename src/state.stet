// The stored data, and how to look up a row. Each part in state/ has one job, and its _spec file
// has the terms for its claims.
part state/entries, state/entries_spec
part state/formulas, state/formulas_spec
part state/portions, state/portions_spec
part state/redefinitions, state/redefinitions_spec
part state/rules, state/rules_spec
part state/surveys, state/surveys_spec

import json { Json }
import server/saved_state { Tx }
import server/store
import ./amounts { Amount, step }
import ./calendar { Calendar }
import ./conflicts
import ./days { Day, day_numbered, later }
import ./grouping { Grouping }
import ./layout { Layout }
import ./measure {
  Chain, Formula, Measure, Refusal, formula, is_collected, max_portions, trace_chain,
}
import ./portion { Portion }
import ./sent { Sent }
import ./site { Shift, Site, survey_on }

pub type Duty = engineer | clerk | manager
pub Duty is Json

// The member library's lowest role for those who manage people. Everyone else has role 0.
pub const admin_role = 1

// One measure's value for one shift. A shift that's missing has no row.
pub data Reading { value: Amount, entered_by: Text, entered_at: Moment }

// Where a value goes: one measure, on one site's sheet for a shift.
pub data Slot { measure: Text, site: Text, shift: Shift }

// A slot as it's saved. It's a flat tuple so that a walk can name its first parts, as in
// `under((measure, site))`. To read one, make it a Slot.
type ReadingKey = (Text, Text, Day, Int)

pub fn Slot.key(take self) -> ReadingKey {
  Slot { measure, site, shift } = take self
  (measure, site, shift.day, shift.number)
}

fn slot_of(take key: ReadingKey) -> Slot {
  (measure, site, day, number) = take key
  Slot { measure, site, shift: Shift { day, number } }
}

fn first_slot(keys: [ReadingKey]) -> Slot? { slot_of(try keys.first()) }

data ReadingIndexes { shift: store.Index<(Text, Day, Int)>, survey: store.Index<(Text, Text, Day)> }

ReadingIndexes is store.Indexes<ReadingKey, Reading> {
  fn add_keys(edit self, key: ReadingKey, _reading: Reading) {
    (measure, site, day, number) = key
    @shift.add((site, day, number))
    if (Shift { day, number }).is_survey() { @survey.add((measure, site, day)) }
  }
}

// These lead from a measure to those that are made from it, so that a sheet reads no others.
data MeasureIndexes {
  limited_part: store.Index<Text>,   // a ratio that has a max, by either part
  weighted_part: store.Index<Text>,  // a weighted ratio, by its own name or its weight
  portion_by: store.Index<Text>,     // a portion, by its ratio
}

MeasureIndexes is store.Indexes<Text, Measure> {
  fn add_keys(edit self, name: Text, measure: Measure) {
    if measure is :ratio(it) and it.max is not none {
      @limited_part.add(it.numerator)
      @limited_part.add(it.weight)
    }

    if measure is :weighted(it) {
      @weighted_part.add(name)
      @weighted_part.add(it.weight)
    }

    if measure is :portion(it) { @portion_by.add(it.by) }
  }
}

pub type State {
  pub duties: store.Table<Text, List<Duty>> = store.Table(),  // by member id
  pub sites: store.Table<Text, Site> = store.Table(),
  pub measures: store.Table<Text, Measure, store.InMemory, MeasureIndexes> = store.Table(),
  pub readings: store.Table<ReadingKey, Reading, store.InMemory, ReadingIndexes> = store.Table(),
  pub groupings: store.Table<Text, Grouping> = store.Table(),
  pub calendars: store.Table<Text, Calendar> = store.Table(),
  pub tables: store.Table<Text, Layout> = store.Table(),
}

pub State is store.Tables

pub const database = saved_state.Database<State>.new()

pub fn State.has_duty(self, member: Str, duty: Duty) -> Bool {
  // The rules and the routes both call this, so only this claim would notice a mistake in it.
  claim result == (@duties.row(member) is some(held) and any it in held { it == duty })

  @duties.get(member) is some(held) and held.has(duty)
}

pub fn State.has_sites(self, names: [Text]) -> Bool { names.all(name => @sites.has(name)) }

pub fn State.has_parts_of(self, layout: Layout) -> Bool {
  layout.measures.all(name => @measures.has(name))
    and layout.groupings.all(name => @groupings.has(name))
    and layout.calendars.all(name => @calendars.has(name))
}

pub spec fn State.reading_at(self, slot: Slot) -> Reading? { @readings.row(slot.key()) }
spec fn State.has_value(self, slot: Slot) -> Bool { @reading_at(slot) is not none }

// What was entered, if anything.
pub fn State.value(self, take slot: Slot) -> Amount? {
  @readings.read(slot.key(), reading => reading.value)
}

pub spec fn State.value_spec(self, slot: Slot) -> Amount? { @reading_at(slot)?.value }
