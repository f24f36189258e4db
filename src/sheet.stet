// A shift's sheet as it's shown: what was entered, what's worked out from that, and what's left.
import big
import json { Json }
import server/members
import ./amounts
import ./report { Cell }
import ./series { Series }
import ./site { Shift, Site }
import ./state { Slot, State }

pub data Entry { value: Text, entered_by: Text, entered_at: Moment }

// `missing` is what's left to enter, which only includes stocks as the day ends. `ratios` and
// `portions` are worked out from `values`.
pub data Sheet is Json {
  values: Map<Text, Entry> = Map(),
  missing: List<Text> = [],
  ratios: Map<Text, Cell> = Map(),
  portions: Map<Text, Cell> = Map(),
}

// The site has to have a sheet for this shift. Each clerk is given by their id.
pub fn build(state: State, site_name: Str, site: Site, shift: Shift) -> Sheet {
  ends_the_day = shift.number == site.shifts_on(shift.day)  // A survey is shift 0 of 0.
  var sheet = Sheet {}
  for name in state.measures.all().keys() {
    formula = state.formula(name) else panic("a saved measure has a formula")
    if not formula.is_due(site_name, shift.day) { continue }
    if shift.is_survey() and formula.timing is :whole_period { continue }
    tally = Series { state, formula, site_name, site }.shift_tally(shift)
    slot = Slot { measure: name, site: site_name, shift }
    if formula.terms is :ratio(_, _, _) {
      sheet.ratios[name] = report.cell(tally, formula)
    } else if not formula.is_entered() {
      sheet.portions[name] = report.cell(tally, formula)
    } else if state.readings.get(slot.key()) is some(reading) {
      sheet.values[name] = Entry {
        value: amounts.text(big.Integer.from_int(reading.value.units), formula.places),
        entered_by: reading.entered_by,
        entered_at: reading.entered_at,
      }
    } else if tally.missing > 0 and (formula.timing is :whole_period or ends_the_day) {
      sheet.missing.push(name)
    }
  }

  sheet
}

// Replaces each clerk's id by their name. `people` has to be read after the values, or it could
// lack a clerk who has just been added.
pub fn Sheet.with_names(take self, people: members.Members) -> Sheet {
  var named = self
  for _, edit entry in named.values {
    entry.entered_by = people.get(entry.entered_by)?.name else panic("people aren't removed")
  }

  named
}
