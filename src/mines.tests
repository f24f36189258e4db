// The small mines that tests start from.
import server/scenarios { TestClient }
import ./bodies { percent, portion, quantity, weighted }
import ./scenes { Office, define, hire_office }

// A mine with a north pit on two shifts a day, a south pit on one and a mill on three. Its
// measures are all collected at the two pits.
pub fn define_mine(engineer: TestClient) {
  define(engineer, "/sites/north", `{"kind":"pit","roster":[{"from":"2027-01-01","shifts":2}]}`)
  define(engineer, "/sites/south", `{"kind":"pit","roster":[{"from":"2027-01-01","shifts":1}]}`)
  define(engineer, "/sites/mill", `{"kind":"plant","roster":[{"from":"2027-01-01","shifts":3}]}`)
  define(engineer, "/measures/rock", quantity("flow", 0))
  define(engineer, "/measures/copper", quantity("flow", 3))
  define(engineer, "/measures/pile", quantity("stock", 0))
  define(engineer, "/measures/grade", percent("copper", "rock"))
  define(engineer, "/measures/assay", weighted("rock", max: "100"))
}

pub fn open_mine() -> Office {
  office = hire_office()
  define_mine(office.engineer)
  office
}

// A pit that works two shifts on 2026-02-26, and then none until 2026-03-09. Its stock `late` is
// first collected in that shutdown. The table `all` has every measure.
pub fn open_idle_pit() -> Office {
  office = hire_office()
  engineer = office.engineer
  define(engineer, "/sites/north", idle_until("2026-03-09"))
  collected = `{"north":{"from":"2026-02-26"}}`
  define(engineer, "/measures/rock", quantity("flow", 0, collected))
  define(engineer, "/measures/cu", quantity("flow", 2, collected))
  define(engineer, "/measures/pile", quantity("stock", 0, collected))
  define(engineer, "/measures/pile_cu", quantity("stock", 2, collected))
  define(engineer, "/measures/late", quantity("stock", 0, `{"north":{"from":"2026-03-01"}}`))
  define(engineer, "/measures/grade", percent("cu", "rock"))
  define(engineer, "/measures/pile_grade", percent("pile_cu", "pile"))
  measures = `{"measures":["rock","cu","pile","pile_cu","late","grade","pile_grade"]}`
  define(office.manager, "/tables/all", measures)
  office
}

pub fn idle_until(day: Str) -> Text {
  `{"kind":"pit","roster":[{"from":"2026-02-26","shifts":2},{"from":"2026-02-27","shifts":0},`
    + "\{\"from\":\"{day}\",\"shifts\":2\}]\}"
}

pub const from_march = `{"mill":{"from":"2026-03-01"}}`
pub const mill_and_pit = `{"mill":{"from":"2026-03-01"},"north":{"from":"2026-03-01"}}`

// The mill has two shifts, and the pit `north` has one. The table `t` has just the flow `wet`,
// which has 1 place, and was 100 at both of the mill's shifts on 03-01.
pub fn open_mill_and_pit(collected: Str = mill_and_pit) -> Office {
  office = hire_office()
  engineer = office.engineer
  define(engineer, "/sites/mill", `{"kind":"plant","roster":[{"from":"2026-03-01","shifts":2}]}`)
  define(engineer, "/sites/north", `{"kind":"pit","roster":[{"from":"2026-03-01","shifts":1}]}`)
  define(engineer, "/measures/wet", quantity("flow", 1, collected))
  define(office.manager, "/tables/t", `{"measures":["wet"]}`)
  for shift in 1..=2 { office.enter("mill", "2026-03-01/{shift}", `{"wet":100}`) }
  office
}

// A mill that works two shifts on 2026-03-01 and 2026-03-02, and then shuts down. Its chain is
// from the flow `wet`.
pub fn open_mill() -> Office {
  office = hire_office()
  roster = `[{"from":"2026-03-01","shifts":2},{"from":"2026-03-03","shifts":0}]`
  define(office.engineer, "/sites/mill", `{"kind":"plant","roster":` + "{roster}\}")
  define_chain(office.engineer, "wet", "flow", "")
  office
}

// A flow or a stock at the mill, and its `moisture`, `dry`, `assay` and `cu` after this prefix.
pub fn define_chain(engineer: TestClient, base: Str, kind: Str, prefix: Str) {
  define(engineer, "/measures/{base}", quantity(kind, 0, from_march))
  define(engineer, "/measures/{prefix}moisture", weighted(base, 1))
  define(engineer, "/measures/{prefix}dry", portion("{prefix}moisture", 0, rest: true))
  define(engineer, "/measures/{prefix}assay", weighted("{prefix}dry"))
  define(engineer, "/measures/{prefix}cu", portion("{prefix}assay"))
}
