// The routes for a shift's sheet, which has what was entered for one shift at one site.
import error
import json { Json }
import time
import server/http { Request, Response, SignedIn }
import server/saved_state { Tx }
import server/verbs { Verbs }
import /src/access
import /src/days { Day }
import /src/names { Name }
import /src/sent { Sent }
import /src/sheet { Sheet }
import /src/site { Shift, Site }
import /src/state { Reading, Slot, State, database }

pub fn add_routes(edit router: http.Router<Text>) {
  router.read("GET /sites/:site/shifts/:day/:number", show)
  router.write("PATCH /sites/:site/shifts/:day/:number", enter)
}

fn site_with_sheet(state: State, name: Str, shift: Shift) -> Site {
  site = error.found(state.sites.get(name))
  if not site.has_sheet(shift) {
    fail error.new(404, "the site's roster has no such shift", code: "not_rostered")
  }

  site
}

fn show(_: SignedIn<Text>, request: Request, site: Name, day: Day, number: Int) -> Sheet {
  shift = Shift { day, number }
  database
    .read(request, state => sheet.build(state, site, site_with_sheet(state, site, shift), shift))
    .with_names(database.members())
}

// A null takes a value back, so that it's missing again.
data Entries is Json { values: Map<Name, Sent?> }

fn enter(
  caller: SignedIn<Text>,
  request: Request,
  site: Name,
  day: Day,
  number: Int,
  entries: Entries,
) -> Response {
  shift = Shift { day, number }
  database.write(request, caller, (state, tx) => {
    access.permit(state, tx, :clerk)
    _ = site_with_sheet(state, site, shift)

    // The mine's date may be a day ahead of UTC's.
    has_begun = day.number <= time.date(tx.now).day_number() + 1
    error.check(has_begun, "that day hasn't begun", code: "in_the_future")

    save_values(edit state, tx, site, shift, entries.values)
    http.empty(204)
  })
}

// If this fails, the caller has to discard the edit.
fn save_values(edit state: State, tx: Tx, site: Str, shift: Shift, values: Map<Name, Sent?>) {
  // A sheet is only refused for a value that can't be entered, or that puts a ratio above its max.
  claim succeeds
    == (each_fits(old state, site, shift, values) and every measure, value in values {
      every ratio: Text {
        value is none or not state.exceeds_max(ratio, Slot { measure, site, shift })
      }
    })

  // Each value is saved as it was sent, under the clerk's name, and no other is touched.
  claim every measure, value in values {
    if each_fits(old state, site, shift, values) {
      state.value_spec(Slot { measure, site, shift }).map(it => Sent.exact(it)) == value
        and if state.reading_at(Slot { measure, site, shift }) is some(saved) {
          saved.entered_by == tx.user_id
        }
    }
  }

  claim every slot: Slot {
    (any measure, _ in values { slot == Slot { measure, site, shift } })
      or state.reading_at(slot) == (old state).reading_at(slot)
  }

  claim if succeeds and (old state).is_in_range() { state.is_in_range() }
  claim if succeeds and (old state).is_exact() { state.is_exact() }

  for measure, value in values {
    if state.refusal(Slot { measure, site, shift }, value) is some(refusal) {
      fail error.with_field(
        error.bad_request("{refusal.message}", code: "{refusal.code}"),
        "values.{measure}",
      )
    }
  }

  prove every measure, value in values {
    if value is some(:exact(amount)) { state.is_in_range_of(measure, amount) }
  }

  for measure, value in values {
    key = Slot { measure, site, shift }.key()
    match value {
      some(:exact(amount)) => state.readings.put(key, Reading {
        value: amount,
        entered_by: tx.user_id,
        entered_at: tx.now,
      })
      some(:too_fine) => panic("it has been refused")
      none => state.readings.remove(key)
    }
  }

  // This comes last, since a ratio's other part may be on this sheet or saved already.
  for measure, value in values {
    if value is not none and state.ratio_above_max(Slot { measure, site, shift }) is some(ratio) {
      fail error.with_field(
        error.bad_request("would be above its max", code: "out_of_range"),
        "ratios.{ratio}",
      )
    }
  }
}

spec fn each_fits(state: State, site: Text, shift: Shift, values: Map<Name, Sent?>) -> Bool {
  every measure, value in values { state.refusal(Slot { measure, site, shift }, value) is none }
}
