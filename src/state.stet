// The stored data, and the rules that every change to it has to pass.
part state_changes, state_portions, state_surveys, state_values

import json { Json }
import server/saved_state { Tx }
import server/store
import ./amounts { Amount, step }
import ./calendar { Calendar }
import ./conflicts
import ./days { Day, day_numbered, later }
import ./grouping { Grouping }
import ./layout { Layout }
import ./measure { Formula, Measure, Chain, Refusal, formula, is_collected, trace_chain }
import ./portion { Portion }
import ./sent { Sent }
import ./site { Shift, Site, survey_on }

pub type Duty = engineer | clerk | manager
pub Duty is Json

// The member library's lowest role for those who manage people. Everyone else has role 0.
pub const admin_role = 1

// How many definitions of each kind there may be.
const max_definitions = 1_000

// One measure's value for one shift. A shift that's missing has no row.
pub data Reading { value: Amount, entered_by: Text, entered_at: Moment }
pub type ReadingKey = (Text, Text, Day, Int)

pub fn reading_key(measure: Str, site: Str, shift: Shift) -> ReadingKey {
  (measure, site, shift.day, shift.number)
}

data ReadingIndexes { shift: store.Index<(Text, Day, Int)>, survey: store.Index<(Text, Text, Day)> }

ReadingIndexes is store.Indexes<ReadingKey, Reading> {
  fn add_keys(edit self, key: ReadingKey, _reading: Reading) {
    @shift.add((key.1, key.2, key.3))
    if key.3 == 0 { @survey.add((key.0, key.1, key.2)) }
  }
}

// These lead from a measure to those that are made from it, so that a sheet reads no others.
data MeasureIndexes {
  limited_part: store.Index<Text>,   // a ratio that has a max, by either part
  weighted_part: store.Index<Text>,  // a weighted ratio, by its own name or its weight
  portion_by: store.Index<Text>,     // a portion, by its ratio
}

MeasureIndexes is store.Indexes<Text, Measure> {
  fn add_keys(edit self, name: Text, measure: Measure) {
    if measure is :ratio(it) and it.max is not none {
      @limited_part.add(it.numerator)
      @limited_part.add(it.weight)
    }

    if measure is :weighted(it) {
      @weighted_part.add(name)
      @weighted_part.add(it.weight)
    }

    if measure is :portion(it) { @portion_by.add(it.by) }
  }
}

pub type State {
  pub duties: store.Table<Text, List<Duty>> = store.Table(),  // by member id
  pub sites: store.Table<Text, Site> = store.Table(),
  pub measures: store.Table<Text, Measure, store.InMemory, MeasureIndexes> = store.Table(),
  pub readings: store.Table<ReadingKey, Reading, store.InMemory, ReadingIndexes> = store.Table(),
  pub groupings: store.Table<Text, Grouping> = store.Table(),
  pub calendars: store.Table<Text, Calendar> = store.Table(),
  pub tables: store.Table<Text, Layout> = store.Table(),
}

pub State is store.Tables

pub const database = saved_state.Database<State>.new()

pub fn State.has_duty(self, member: Str, duty: Duty) -> Bool {
  // The rules and the routes both call this, so only this claim would notice a mistake in it.
  claim result == (@duties.row(member) is some(held) and any it in held { it == duty })

  @duties.get(member) is some(held) and held.has(duty)
}

pub fn State.has_sites(self, names: [Text]) -> Bool { names.all(name => @sites.has(name)) }

pub fn State.has_parts_of(self, layout: Layout) -> Bool {
  layout.measures.all(name => @measures.has(name))
    and layout.groupings.all(name => @groupings.has(name))
    and layout.calendars.all(name => @calendars.has(name))
}

// Returns none if there's no such measure. The rules keep one that's flawed from being saved.
pub fn State.formula(self, name: Str) -> Formula? {
  claim (result is not none) == @is_sound(name)

  // A stock, or a ratio of stocks, is read at a period's end, and anything else covers all of it.
  claim if result is some(found) {
    every part in @parts_of(name) {
      match found.timing {
        :whole_period => @base_row(part) is some(:flow(_))
        :period_end => @base_row(part) is some(:stock(_))
      }
    }
  }

  // It reads the values that its definition names, each in its place.
  claim if result is some(found) {
    @measures.row(name) is some(measure) and @is_formula_of(found, name, measure)
  }

  // It's due wherever one of its parts is collected.
  claim every site: Text, day: Day {
    if result is some(found) {
      found.is_due_spec(site, day)
        == any part in @parts_of(name) { is_collected(@base_row(part), site, day) }
    }
  }

  claim every site: Text, day: Day {
    if result is some(found) {
      found.has_every_part_spec(site, day)
        == every part in @parts_of(name) { is_collected(@base_row(part), site, day) }
    }
  }

  formula(name, try @measures.get(name), part => @measures.get(part)) catch _ { none }
}

// Whether there's such a measure, and its definition makes sense.
pub spec fn State.is_sound(self, name: Text) -> Bool {
  match @measures.row(name) {
    some(:flow(it) | :stock(it)) => it.min <= (it.max else it.min)
      and every _, days in it.collected { days.from.number <= (days.through else days.from).number }
    some(:ratio(it)) => match (@base_row(it.numerator), @base_row(it.weight)) {
      (some(:flow(_)), some(:flow(weight))) | (some(:stock(_)), some(:stock(weight))) =>
        weight.min >= 0
      else => false
    }
    some(:weighted(it)) => it.min <= (it.max else it.min) and @may_weigh(it.weight)
    some(:portion(_)) => @may_weigh(name)
    none => false
  }
}

spec fn State.may_weigh(self, name: Text) -> Bool {
  @base_row(name) is some(:flow(weight) | :stock(weight)) and weight.min >= 0
}

// The flows, stocks or portions that a measure is made from. Each of those is its own only part.
pub spec fn State.parts_of(self, name: Text) -> [Text] {
  match @measures.row(name) {
    some(:ratio(it)) => [it.numerator, it.weight]
    some(:weighted(it)) => [it.weight]
    some(:flow(_) | :stock(_) | :portion(_)) | none => [name]
  }
}

// What was entered, if anything.
pub spec fn State.value_spec(self, measure: Text, site: Text, shift: Shift) -> Amount? {
  @readings.row((measure, site, shift.day, shift.number))?.value
}

pub fn State.value(self, measure: Str, site: Str, shift: Shift) -> Amount? {
  @readings.read(reading_key(measure, site, shift), reading => reading.value)
}

// What was entered for a flow or a stock, or what a portion comes to.
pub fn State.figure(self, chain: Chain, site: Str, shift: Shift) -> Amount? {
  claim result == @figure_spec(chain.base, chain.portions, site, shift)

  var figure = @value(chain.base, site, shift)
  for at, portion in reverse chain.portions {
    invariant figure == @figure_spec(chain.base, chain.portions[at..], site, shift)

    figure = portion.figure(figure, @value(portion.by, site, shift))
  }

  figure
}

// The latest day, up to this one, whose survey has a value for the measure.
pub fn State.latest_survey(self, measure: Str, site: Str, day: Day) -> Day? {
  claim result == @latest_survey_spec(measure, site, day)

  surveys = @readings.all_by(it => it.survey).under((measure, site)).through((measure, site, day))
  keys = surveys.reversed().limit(1).keys()
  prove every key in keys { key.3 == 0 and @readings.row(key) is not none }
  prove every key in keys { key.0 == measure and key.1 == site }
  prove every key in keys { is_through((measure, site, day), (key.0, key.1, key.2)) }
  prove every key: ReadingKey {
    if key.0 == measure
        and key.1 == site
        and is_through((measure, site, day), (key.0, key.1, key.2))
        and key.3 == 0
        and @readings.row(key) is not none {
      keys.size > 0 and (key.0, key.1, key.2) <= (keys[0].0, keys[0].1, keys[0].2)
    }
  }

  prove every other: Day {
    is_through((measure, site, day), (measure, site, other)) == (other.number <= day.number)
  } by {
    surveys_are_in_order_of_date(measure, site, day, other)
  }

  prove every key in keys { key.2.number <= day.number }
  keys.first()?.2
}

// The same for any of the entered measures that a chain rests on.
pub fn State.latest_input_survey(self, chain: Chain, site: Str, day: Day) -> Day? {
  claim result == @latest_input_survey_spec(chain.base, chain.portions, site, day)

  var last = @latest_survey(chain.base, site, day)
  for at, portion in reverse chain.portions {
    invariant last == @latest_input_survey_spec(chain.base, chain.portions[at..], site, day)

    last = later(last, @latest_survey(portion.by, site, day))
  }

  last
}

// Why this value can't be entered for a rostered shift, or taken back if it's none.
pub fn State.refusal(self, name: Str, site: Str, shift: Shift, value: Sent?) -> Refusal? {
  // The rules and the routes both call this, so only this claim would notice a mistake in it.
  claim if value is some(:exact(amount)) {
    (result is none)
      == (@is_entry_due((name, site, shift.day, shift.number))
        and @measures.row(name)?.takes(amount) == true
        and @is_within_scales_spec(name, amount))
  }

  // One with too many places is always refused, and wherever its measure is due, it's for those.
  claim if value is some(:too_fine) { result is not none }
  claim if value is some(sent) and @is_entry_due((name, site, shift.day, shift.number)) {
    (result == :too_many_places)
      == not (sent is :exact(amount) and has_places_for(@measures.row(name), amount))
  }

  // Any value that was accepted can be taken back.
  claim if value is none and @is_entry_due((name, site, shift.day, shift.number)) { result is none }

  formula = @formula(name) else return :unknown_measure
  if not formula.is_due(site, shift.day) { return :not_due }
  if shift.is_survey() and (formula.timing is :whole_period or not formula.is_entered()) {
    return :not_surveyed
  }

  sent = try value
  if @measures.get(name)?.refusal(sent) is some(refusal) { return refusal }
  if sent is :exact(amount) and @is_within_scales(name, amount) { none } else { :outside_scale }
}

fn State.is_within_scales(self, name: Str, value: Amount) -> Bool {
  claim result == @is_within_scales_spec(name, value)

  @portions_by(name).all(portion => {
    @measures.get(portion) is some(:portion(it)) and it.allows(value)
  })
}

// This measure, and the portions that are worked from it at any depth.
fn State.resting_on(self, source: Str) -> List<Text> {
  claim every name: Text { result.has(name) == @rests_on(name, source) }

  first = @portions_from([source])
  second = @portions_from(first)
  [Text(source)] + first + second + @portions_from(second)
}

fn State.portions_from(self, sources: [Text]) -> List<Text> {
  claim every name: Text {
    result.has(name) == any source in sources { @is_taken_from(name, source) }
  }

  sources.flat_map(source => @portions_taken_from(source))
}

fn State.portions_taken_from(self, source: Text) -> List<Text> {
  claim every name: Text { result.has(name) == @is_taken_from(name, source) }

  ratios = @measures.all_with_key(it => it.weighted_part, source).keys()
  prove every ratio: Text {
    ratios.has(ratio)
      == (@measures.row(ratio) is some(:weighted(it)) and (ratio == source or it.weight == source))
  }

  ratios.flat_map(ratio => @portions_by(ratio))
}

fn State.portions_by(self, ratio: Text) -> List<Text> {
  claim every name: Text {
    result.has(name) == (@measures.row(name) is some(:portion(it)) and it.by == ratio)
  }

  @measures.all_with_key(it => it.portion_by, ratio).keys()
}

// Whether this ratio has a part that rests on that measure, and the shift puts it above its max.
pub spec fn State.exceeds_max(self, ratio: Text, entered: Text, site: Text, shift: Shift) -> Bool {
  @measures.row(ratio) is some(:ratio(it))
    and (@rests_on(it.numerator, entered) or @rests_on(it.weight, entered))
    and @is_above_max_spec(ratio, site, shift)
}

spec fn State.is_above_max_spec(self, ratio: Text, site: Text, shift: Shift) -> Bool {
  @measures.row(ratio) is some(:ratio(it))
    and it.max is some(most)
    and @figure_of_spec(it.numerator, site, shift) is some(copper)
    and @figure_of_spec(it.weight, site, shift) is some(rock)
    and it.scale.units * copper.units > most.units * rock.units
}

// The name of a ratio that rests on this measure and is above its max at the shift, if there is
// one.
pub fn State.ratio_above_max(self, entered: Str, site: Str, shift: Shift) -> Text? {
  // The rules and the routes both call this, so only these claims would notice a mistake in it.
  claim if result is some(ratio) { @exceeds_max(ratio, entered, site, shift) }
  claim every ratio: Text {
    if result is none { not @exceeds_max(ratio, entered, site, shift) }
  }

  for part in @resting_on(entered) {
    if @ratio_of_part_above_max(part, site, shift) is some(ratio) { return ratio }
  }

  none
}

fn State.ratio_of_part_above_max(self, part: Str, site: Str, shift: Shift) -> Text? {
  claim if result is some(ratio) {
    @parts_of(ratio).has(part) and @is_above_max_spec(ratio, site, shift)
  }

  claim every ratio: Text {
    if result is none and @parts_of(ratio).has(part) { not @is_above_max_spec(ratio, site, shift) }
  }

  for name in @measures.all_with_key(it => it.limited_part, part).keys() {
    if @measures.get(name) is some(:ratio(ratio))
        and @figure_of(ratio.numerator, site, shift) is some(numerator)
        and @figure_of(ratio.weight, site, shift) is some(weight)
        and ratio.is_above_max(numerator, weight) {
      return name
    }
  }

  none
}

fn State.figure_of(self, name: Str, site: Str, shift: Shift) -> Amount? {
  claim result == @figure_of_spec(name, site, shift)

  @figure(trace_chain(name, part => @measures.get(part)), site, shift)
}

pub State is saved_state.Stored {
  keeps_members = true

  // A rule with a message is one that a request may break, which then gets 409 and that text.
  fn rules(before: State, after: State, edit tx: Tx) {
    // A new table won't compile until it's listed here.
    State { duties: _, sites, measures, readings: _, groupings, calendars, tables } = after

    // Who may change what. These are proved for every route, including any that's added later.
    by_admin = after.duties.all_changes(before.duties, (_, _, _) => tx.role >= admin_role)
    kept_by_admin = tx.keeps_rule("only an admin gives out duties", by_admin)
    proved require kept_by_admin

    is_engineer = before.has_duty(tx.user_id, :engineer)
    by_engineer = after.sites.all_changes(before.sites, (_, _, _) => is_engineer)
      and after.measures.all_changes(before.measures, (_, _, _) => is_engineer)
    kept_by_engineer = tx.keeps_rule("only an engineer defines sites and measures", by_engineer)
    proved require kept_by_engineer

    is_clerk = before.has_duty(tx.user_id, :clerk)
    by_clerk = after.readings.all_changes(before.readings, (_, _, _) => is_clerk)
    kept_by_clerk = tx.keeps_rule("only a clerk enters values", by_clerk)
    proved require kept_by_clerk

    is_manager = before.has_duty(tx.user_id, :manager)
    by_manager = after.groupings.all_changes(before.groupings, (_, _, _) => is_manager)
      and after.calendars.all_changes(before.calendars, (_, _, _) => is_manager)
      and after.tables.all_changes(before.tables, (_, _, _) => is_manager)
    kept_by_manager = tx.keeps_rule("only a manager lays out reports", by_manager)
    proved require kept_by_manager

    guard_references(before, after, edit tx)

    all_fit = values_fit(before, after)
    kept_all_fit = tx.keeps_rule("a value fits its measure and a rostered shift", all_fit)
    proved require kept_all_fit

    // A portion can only be worked out from values that fit.
    within_max = not all_fit
      or after.readings.all_changes(before.readings, ((name, site, day, number), _, new) => {
        new is none or after.ratio_above_max(name, site, Shift { day, number }) is none
      })

    kept_within_max = tx.keeps_rule("no entry puts a ratio above its max", within_max)
    proved require kept_within_max

    // So not even someone who is both an engineer and a clerk can drop values with a definition.
    only_by_entry = after.readings.all_changes(before.readings, (_, _, _) => false)
      or (after.sites.all_changes(before.sites, (_, _, _) => false)
        and after.measures.all_changes(before.measures, (_, _, _) => false))
    kept_only_by_entry =
      tx.keeps_rule("a change to a site or a measure edits no value", only_by_entry)
    proved require kept_only_by_entry

    still_rostered = after.sites.all_changes(before.sites, (name, was, now) => {
      after.value_off_roster(name, was else no_site, now else no_site) is none
    })

    tx.guard_rule("a roster has every shift that has values", still_rostered)

    still_counted = after.measures.all_changes(
      before.measures,
      (name, _, _) => value_lost_by_change(before, after, name) is none,
    )
    tx.guard_rule("a measure keeps its values and their meaning", still_counted)

    still_in_scale = after.measures.all_changes(
      before.measures,
      (_, _, now) => after.value_outside_scale(now) is none,
    )
    tx.guard_rule("a portion's scale covers its ratio's values", still_in_scale)

    still_exact = after.measures.all_changes(
      before.measures,
      (name, was, now) => after.value_past_places(name, was, now) is none,
    )
    tx.guard_rule("a measure's places are enough for its values", still_exact)

    // No route hides a value, gives it another meaning or leaves it out of range or with too many
    // places. This never runs.
    if not tx.skips_proof {
      proved require if before.hides_nothing() {
        after.hides_nothing() and after.keeps_meanings(before)
      }

      proved require if before.hides_nothing() and before.is_in_range() { after.is_in_range() }
      proved require if before.hides_nothing() and before.is_exact() { after.is_exact() }
    }

    tx.guard_rule(
      "definitions are limited",
      [sites.size(), measures.size(), groupings.size(), calendars.size(), tables.size()].all(
        count => count <= max_definitions
      ),
      message: "There can be at most 1,000 definitions of each kind.",
    )
  }
}

fn guard_references(before: State, after: State, edit tx: Tx) {
  parts_fit = after.measures.all_changes(before.measures, (_, _, _) => false)
    or after.measures.all().keys().all(name => after.formula(name) is not none)
  tx.guard_rule(
    "a ratio's parts fit together",
    parts_fit,
    message: "A ratio or a portion is made from this measure, and needs it as it is.",
  )

  sites_exist = after.measures.all_new_values(
    before.measures,
    it => it.sites(),
    it => after.has_sites(it),
  )
    and after.groupings.all_new_values(
      before.groupings,
      it => it.sites(),
      it => after.has_sites(it),
    )
    and after.sites.all_changes(
      before.sites,
      (name, _, site) => site is not none or not after.names_site(name),
    )
  tx.guard_rule("a site that's named exists", sites_exist, message: "This site is in use.")

  none_removed = after.measures.all_changes(before.measures, (_, _, new) => new is not none)
    and after.groupings.all_changes(before.groupings, (_, _, new) => new is not none)
    and after.calendars.all_changes(before.calendars, (_, _, new) => new is not none)
  tables_whole = after.tables.all_new_values(before.tables, it => it, it => after.has_parts_of(it))
    and (none_removed or after.tables.all().all(row => after.has_parts_of(row.value())))
  tx.guard_rule("a table's parts exist", tables_whole, message: "A table uses this.")
}

fn State.names_site(self, site: Str) -> Bool {
  @measures.all().any(row => row.value().sites().has(site))
    or @groupings.all().any(row => row.value().sites().has(site))
}

fn values_fit(before: State, after: State) -> Bool {
  after.readings.all_changes(before.readings, ((name, site, day, number), _, new) => {
    reading = new else return true
    shift = Shift { day, number }
    after.sites.get(site)?.has_sheet(shift) == true
      and after.refusal(name, site, shift, Sent.exact(reading.value)) is none
  })
}
