// The routes for a shift's sheet, which has what was entered for one shift at one site.
import big
import error
import json { Json }
import time
import server/http { Request, Response, SignedIn }
import server/members
import server/saved_state { Tx }
import server/verbs { Verbs }
import /src/access
import /src/amounts
import /src/days { Day }
import /src/names { Name }
import /src/report { Cell }
import /src/sent { Sent }
import /src/series { Series }
import /src/site { Shift, Site }
import /src/state { database, Reading, ReadingKey, State, reading_key }

pub fn add_routes(edit router: http.Router<Text>) {
  router.read("GET /sites/:site/shifts/:day/:number", show)
  router.write("PATCH /sites/:site/shifts/:day/:number", enter)
}

fn site_with_sheet(state: State, name: Str, shift: Shift) -> Site {
  site = error.found(state.sites.get(name))
  if not site.has_sheet(shift) {
    fail error.new(404, "the site's roster has no such shift", code: "not_rostered")
  }

  site
}

data Entry { value: Text, entered_by: Text, entered_at: Moment }

// `missing` is what's left to enter, which only includes stocks as the day ends. `ratios` and
// `portions` are worked out from `values`.
data Sheet is Json {
  values: Map<Text, Entry> = Map(),
  missing: List<Text> = [],
  ratios: Map<Text, Cell> = Map(),
  portions: Map<Text, Cell> = Map(),
}

fn show(_: SignedIn<Text>, request: Request, site: Name, day: Day, number: Int) -> Sheet {
  database
    .read(request, state => {
      shift = Shift { day, number }
      found = site_with_sheet(state, site, shift)
      ends_the_day = number == found.shifts_on(day)  // A survey is shift 0 of 0.
      var sheet = Sheet {}
      for name in state.measures.all().keys() {
        formula = state.formula(name) else panic("a saved measure has a formula")
        if not formula.is_due(site, day) { continue }
        if shift.is_survey() and formula.timing is :whole_period { continue }
        tally = Series { state, formula, site_name: site, site: found }.shift_tally(shift)
        if formula.terms is :ratio(_, _, _) {
          sheet.ratios[name] = report.cell(tally, formula)
        } else if not formula.is_entered() {
          sheet.portions[name] = report.cell(tally, formula)
        } else if state.readings.get(reading_key(name, site, shift)) is some(reading) {
          sheet.values[name] = Entry {
            value: amounts.text(big.Integer.from_int(reading.value.units), formula.places),
            entered_by: reading.entered_by,
            entered_at: reading.entered_at,
          }
        } else if tally.missing > 0 and (formula.timing is :whole_period or ends_the_day) {
          sheet.missing.push(name)
        }
      }

      sheet
    })
    .with_names(database.members())
}

// Replaces each clerk's id by their name. `people` has to be read after the values, or it could
// lack a clerk who has just been added.
fn Sheet.with_names(take self, people: members.Members) -> Sheet {
  var named = self
  for _, edit entry in named.values {
    entry.entered_by = people.get(entry.entered_by)?.name else panic("people aren't removed")
  }

  named
}

// A null takes a value back, so that it's missing again.
data Entries is Json { values: Map<Name, Sent?> }

fn enter(
  caller: SignedIn<Text>,
  request: Request,
  site: Name,
  day: Day,
  number: Int,
  entries: Entries,
) -> Response {
  shift = Shift { day, number }
  database.write(request, caller, (state, tx) => {
    access.permit(state, tx, :clerk)
    _ = site_with_sheet(state, site, shift)

    // The mine's date may be a day ahead of UTC's.
    has_begun = day.number <= time.date(tx.now).day_number() + 1
    error.check(has_begun, "that day hasn't begun", code: "in_the_future")

    save_values(edit state, tx, site, shift, entries.values)
    http.empty(204)
  })
}

// If this fails, the caller has to discard the edit.
fn save_values(edit state: State, tx: Tx, site: Str, shift: Shift, values: Map<Name, Sent?>) {
  // A sheet is only refused for a value that can't be entered, or that puts a ratio above its max.
  claim succeeds
    == (each_fits(old state, site, shift, values) and every name, value in values {
      every ratio: Text {
        value is none or not state.exceeds_max(ratio, name, site, shift)
      }
    })

  // Each value is saved as it was sent, under the clerk's name, and no other is touched.
  claim every name, value in values {
    if each_fits(old state, site, shift, values) {
      state.value_spec(name, site, shift).map(it => Sent.exact(it)) == value
        and if state.readings.row(reading_key(name, site, shift)) is some(saved) {
          saved.entered_by == tx.user_id
        }
    }
  }

  claim every key: ReadingKey {
    (any name, _ in values { key == reading_key(name, site, shift) })
      or state.readings.row(key) == (old state).readings.row(key)
  }

  claim if succeeds and (old state).is_in_range() { state.is_in_range() }
  claim if succeeds and (old state).is_exact() { state.is_exact() }

  for name, value in values {
    if state.refusal(name, site, shift, value) is some(refusal) {
      fail error.with_field(
        error.bad_request("{refusal.message}", code: "{refusal.code}"),
        "values.{name}",
      )
    }
  }

  prove every name, value in values {
    if value is some(:exact(amount)) { state.is_in_range_of(name, amount) }
  }

  for name, value in values {
    key = reading_key(name, site, shift)
    match value {
      some(:exact(amount)) => state.readings.put(key, Reading {
        value: amount,
        entered_by: tx.user_id,
        entered_at: tx.now,
      })
      some(:too_fine) => panic("it has been refused")
      none => state.readings.remove(key)
    }
  }

  // This comes last, since a ratio's other part may be on this sheet or saved already.
  for name, value in values {
    if value is not none and state.ratio_above_max(name, site, shift) is some(ratio) {
      fail error.with_field(
        error.bad_request("would be above its max", code: "out_of_range"),
        "ratios.{ratio}",
      )
    }
  }
}

spec fn each_fits(state: State, site: Text, shift: Shift, values: Map<Name, Sent?>) -> Bool {
  every name, value in values { state.refusal(name, site, shift, value) is none }
}
