// A change that's refused because of a stored value says which.
import server/scenarios
import ./bodies { portion, quantity, weighted }
import ./mines { mill_and_pit, open_mill_and_pit }
import ./scenes { define, in_the_way, with_server }

with scenarios

test "a 409 names the value that fewer places, a collection or a roster would drop" {
  with_server(() => {
    office = open_mill_and_pit()
    office.enter("mill", "2026-03-02/2", `{"wet":100.5}`)
    ended = `{"mill":{"from":"2026-03-01","through":"2026-03-01"},"north":{"from":"2026-03-01"}}`
    roster = `[{"from":"2026-03-01","shifts":2},{"from":"2026-03-02","shifts":1}]`
    for reply in [
      office.engineer.put("/measures/wet", quantity("flow", 0, mill_and_pit)),
      office.engineer.put("/measures/wet", quantity("flow", 1, ended)),
      office.engineer.put("/sites/mill", `{"kind":"plant","roster":` + "{roster}\}"),
    ] {
      expect in_the_way(reply) == "wet at mill on 2026-03-02, shift 2"
      expect reply.text_at("error") == "conflict"
    }
  })
}

test "a 409 names the value that's outside a portion's scale" {
  with_server(() => {
    office = open_mill_and_pit()
    define(office.engineer, "/measures/moisture", weighted("wet", 1))
    office.enter("mill", "2026-03-01/1", `{"moisture":10}`)
    office.enter("north", "2026-03-01/1", `{"moisture":120}`)
    expect in_the_way(office.engineer.put("/measures/water", portion("moisture")))
      == "moisture at north on 2026-03-01, shift 1"

    office.enter("north", "2026-03-01/1", `{"moisture":12}`)
    define(office.engineer, "/measures/water", portion("moisture"))
  })
}

// history.tests and chains.tests draw the other changes, but neither has portions on many sheets.
type Assay = Int where -1 <= it <= 12

test "whichever sheets are outside a scale, the 409 names one of them" (assays: [Assay; 4]) {
  set_time_limit(120s)
  sheets = [("mill", "01", 1), ("mill", "02", 2), ("north", "01", 1), ("north", "03", 1)]
  with_server(() => {
    office = open_mill_and_pit()
    define(office.engineer, "/measures/assay", weighted("wet", 0, min: "-1"))
    var outside = List<Text>()
    for at, (site, day, shift) in sheets {
      office.enter(site, "2026-03-{day}/{shift}", "\{\"assay\":{assays[at]}\}")
      if not 0 <= assays[at] <= 10 {
        outside.push("assay at {site} on 2026-03-{day}, shift {shift}")
      }
    }

    reply = office.engineer.put("/measures/cu", portion("assay", scale: 10))
    if outside.is_empty() {
      expect reply.status() == 204
    } else {
      expect in_the_way(reply) is some(named) and outside.has(named)
    }
  })
}
