// The routes for a shift's sheet, which has what was entered for one shift at one site.
import big
import error
import json { Json }
import time
import server/http { Request, Response, SignedIn }
import server/verbs { Verbs }
import /src/access
import /src/amounts { Amount }
import /src/days { Day }
import /src/names { Name }
import /src/site { Shift }
import /src/state { database, Reading, State, reading_key }

pub fn add_routes(edit router: http.Router<Text>) {
  router.read("GET /sites/:site/shifts/:day/:number", show)
  router.write("PATCH /sites/:site/shifts/:day/:number", enter)
}

fn check_rostered(state: State, site: Str, shift: Shift) {
  if not error.found(state.sites.get(site)).works(shift) {
    fail error.new(404, "the site's roster has no such shift", code: "not_rostered")
  }
}

data Entry { value: Text, entered_by: Text, entered_at: Moment }
data Sheet is Json { values: Map<Text, Entry> = Map(), missing: List<Text> = [] }

fn show(_: SignedIn<Text>, request: Request, site: Name, day: Day, number: Int) -> Sheet {
  (shift, people) = (Shift { day, number }, database.members())
  database.read(request, state => {
    check_rostered(state, site, shift)
    var sheet = Sheet {}
    for name in state.measures.all().keys() {
      formula = state.formula(name) else panic("a saved measure has a formula")
      if formula.terms is :ratio(_, _, _) or not formula.is_due(site, day) { continue }
      reading = state.readings.get(reading_key(name, site, shift)) else {
        sheet.missing.push(name)
        continue
      }

      sheet.values[name] = Entry {
        value: amounts.text(big.Integer.from_int(reading.value.units), formula.places),
        entered_by: people.get(reading.entered_by)?.name else panic("people aren't removed"),
        entered_at: reading.entered_at,
      }
    }

    sheet
  })
}

// A null takes a value back, so that it's missing again.
data Entries is Json { values: Map<Name, Amount?> }

fn enter(
  caller: SignedIn<Text>,
  request: Request,
  site: Name,
  day: Day,
  number: Int,
  entries: Entries,
) -> Response {
  shift = Shift { day, number }
  database.write(request, caller, (state, tx) => {
    access.permit(state, tx, :clerk)
    check_rostered(state, site, shift)

    // The mine's date may be a day ahead of UTC's.
    has_begun = day.number <= time.date(tx.now).day_number() + 1
    error.check(has_begun, "that day hasn't begun", code: "in_the_future")

    for name, value in entries.values {
      if state.refusal(name, site, shift, value) is some(refusal) {
        fail error.with_field(
          error.bad_request("{refusal.message}", code: "{refusal}"),
          "values.{name}",
        )
      }

      key = reading_key(name, site, shift)
      match value {
        some(amount) => state.readings.put(key, Reading {
          value: amount,
          entered_by: tx.user_id,
          entered_at: tx.now,
        })
        none => state.readings.remove(key)
      }
    }

    http.empty(204)
  })
}
