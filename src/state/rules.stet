// The rules that every change to the data has to pass.
part of state

// How many definitions of each kind there may be.
const max_definitions = 1_000

pub State is saved_state.Stored {
  keeps_members = true

  // A rule with a message is one that a request may break, which then gets 409 and that text.
  fn rules(before: State, after: State, edit tx: Tx) {
    // A new table won't compile until it's listed here.
    State { duties: _, sites, measures, readings: _, groupings, calendars, tables } = after

    keep_duties(before, after, edit tx)
    guard_references(before, after, edit tx)
    keep_entries(before, after, edit tx)
    guard_redefinitions(before, after, edit tx)

    // No route hides a value, gives it another meaning or leaves it out of range or with too many
    // places. This never runs.
    if not tx.skips_proof {
      proved require if before.hides_nothing() {
        after.hides_nothing() and after.keeps_meanings(before)
      }

      proved require if before.hides_nothing() and before.is_in_range() { after.is_in_range() }
      proved require if before.hides_nothing() and before.is_exact() { after.is_exact() }
    }

    tx.guard_rule(
      "definitions are limited",
      [sites.size(), measures.size(), groupings.size(), calendars.size(), tables.size()].all(
        count => count <= max_definitions
      ),
      message: "There can be at most 1,000 definitions of each kind.",
    )
  }
}

// Who may change what. These are proved for every route, including any that's added later.
inline fn keep_duties(before: State, after: State, edit tx: Tx) {
  by_admin = after.duties.all_changes(before.duties, (_, _, _) => tx.role >= admin_role)
  kept_by_admin = tx.keeps_rule("only an admin gives out duties", by_admin)
  proved require kept_by_admin

  is_engineer = before.has_duty(tx.user_id, :engineer)
  by_engineer = after.sites.all_changes(before.sites, (_, _, _) => is_engineer)
    and after.measures.all_changes(before.measures, (_, _, _) => is_engineer)
  kept_by_engineer = tx.keeps_rule("only an engineer defines sites and measures", by_engineer)
  proved require kept_by_engineer

  is_clerk = before.has_duty(tx.user_id, :clerk)
  by_clerk = after.readings.all_changes(before.readings, (_, _, _) => is_clerk)
  kept_by_clerk = tx.keeps_rule("only a clerk enters values", by_clerk)
  proved require kept_by_clerk

  is_manager = before.has_duty(tx.user_id, :manager)
  by_manager = after.groupings.all_changes(before.groupings, (_, _, _) => is_manager)
    and after.calendars.all_changes(before.calendars, (_, _, _) => is_manager)
    and after.tables.all_changes(before.tables, (_, _, _) => is_manager)
  kept_by_manager = tx.keeps_rule("only a manager lays out reports", by_manager)
  proved require kept_by_manager
}

// Nothing that's in use is removed, or changed so that it no longer fits.
fn guard_references(before: State, after: State, edit tx: Tx) {
  parts_fit = after.measures.all_changes(before.measures, (_, _, _) => false)
    or after.measures.all().keys().all(name => after.formula(name) is not none)
  tx.guard_rule(
    "a ratio's parts fit together",
    parts_fit,
    message: "A ratio or a portion is made from this measure, and needs it as it is.",
  )

  sites_exist = after.measures.all_new_values(
    before.measures,
    it => it.sites(),
    it => after.has_sites(it),
  )
    and after.groupings.all_new_values(
      before.groupings,
      it => it.sites(),
      it => after.has_sites(it),
    )
    and after.sites.all_changes(
      before.sites,
      (name, _, site) => site is not none or not after.names_site(name),
    )
  tx.guard_rule("a site that's named exists", sites_exist, message: "This site is in use.")

  none_removed = after.measures.all_changes(before.measures, (_, _, new) => new is not none)
    and after.groupings.all_changes(before.groupings, (_, _, new) => new is not none)
    and after.calendars.all_changes(before.calendars, (_, _, new) => new is not none)
  tables_whole = after.tables.all_new_values(before.tables, it => it, it => after.has_parts_of(it))
    and (none_removed or after.tables.all().all(row => after.has_parts_of(row.value())))
  tx.guard_rule("a table's parts exist", tables_whole, message: "A table uses this.")
}

fn State.names_site(self, site: Str) -> Bool {
  @measures.all().any(row => row.value().sites().has(site))
    or @groupings.all().any(row => row.value().sites().has(site))
}

// What a new value has to fit. These are proved for every route too.
inline fn keep_entries(before: State, after: State, edit tx: Tx) {
  all_fit = values_fit(before, after)
  kept_all_fit = tx.keeps_rule("a value fits its measure and a rostered shift", all_fit)
  proved require kept_all_fit

  // A portion can only be worked out from values that fit.
  within_max = not all_fit or after.readings.all_changes(before.readings, (key, _, new) => {
    new is none or after.ratio_above_max(slot_of(key)) is none
  })

  kept_within_max = tx.keeps_rule("no entry puts a ratio above its max", within_max)
  proved require kept_within_max
}

fn values_fit(before: State, after: State) -> Bool {
  after.readings.all_changes(before.readings, (key, _, new) => {
    reading = new else return true
    slot = slot_of(key)
    after.sites.get(slot.site)?.has_sheet(slot.shift) == true
      and after.refusal(slot, Sent.exact(reading.value)) is none
  })
}

// A change to a site or a measure leaves every value as it was, and where it counts.
inline fn guard_redefinitions(before: State, after: State, edit tx: Tx) {
  // So not even someone who is both an engineer and a clerk can drop values with a definition.
  only_by_entry = after.readings.all_changes(before.readings, (_, _, _) => false)
    or (after.sites.all_changes(before.sites, (_, _, _) => false)
      and after.measures.all_changes(before.measures, (_, _, _) => false))
  kept_only_by_entry =
    tx.keeps_rule("a change to a site or a measure edits no value", only_by_entry)
  proved require kept_only_by_entry

  still_rostered = after.sites.all_changes(before.sites, (name, was, now) => {
    after.value_off_roster(name, was else no_site, now else no_site) is none
  })

  tx.guard_rule("a roster has every shift that has values", still_rostered)

  still_counted = after.measures.all_changes(
    before.measures,
    (name, _, _) => value_lost_by_change(before, after, name) is none,
  )
  tx.guard_rule("a measure keeps its values and their meaning", still_counted)

  still_in_scale = after.measures.all_changes(
    before.measures,
    (_, _, now) => after.value_outside_scale(now) is none,
  )
  tx.guard_rule("a portion's scale covers its ratio's values", still_in_scale)

  still_exact = after.measures.all_changes(
    before.measures,
    (name, was, now) => after.value_past_places(name, was, now) is none,
  )
  tx.guard_rule("a measure's places are enough for its values", still_exact)
}
