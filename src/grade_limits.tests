// A ratio's `max`, which keeps an impossible grade from being entered by way of its parts.
import json
import random
import tasks
import server/scenarios { TestClient, kill, start }
import ./bodies { percent, quantity }
import ./mines { open_idle_pit }
import ./scenes { Office, answer, define, with_server }

with scenarios

const accepted = "204"
const too_rich = "400 out_of_range ratios.grade"

fn limited_pit() -> Office {
  office = open_idle_pit()
  define(office.engineer, "/measures/grade", percent("cu", "rock", max: "40"))
  office
}

test "a sheet that puts a grade above its max is refused whole, by the grade's name" {
  with_server(() => {
    office = limited_pit()
    reply = office.send_sheet("north", "2026-02-26/1", `{"pile":7,"rock":100,"cu":500}`)
    expect answer(reply) == too_rich
    expect reply.text_at("message") == "ratios.grade: would be above its max"
    expect office.sheet("north", "2026-02-26/1").json_at("values") == "\{\}"
  })
}

test "a grade is compared exactly, and one part may have been entered earlier" {
  with_server(() => {
    office = limited_pit()
    kill()
    start([])
    cases = [
      (`{"rock":100,"cu":40}`, accepted),
      (`{"rock":99}`, too_rich),
      (`{"rock":0}`, too_rich),
      (`{"cu":40.01}`, too_rich),
      (`{"rock":100000,"cu":40000.01}`, too_rich),
      (`{"rock":1000000000000,"cu":400000000000.01}`, too_rich),
      (`{"rock":1000000000000,"cu":400000000000}`, accepted),
      (`{"rock":0,"cu":0}`, accepted),
      (`{"cu":500,"rock":null}`, accepted),
    ]

    for (values, wanted) in cases {
      expect answer(office.send_sheet("north", "2026-02-26/1", values)) == wanted
    }
  })
}

test "a new max only applies to new entries, and a value can always be taken back" {
  with_server(() => {
    (office, shift) = (limited_pit(), "2026-02-26/2")
    office.enter("north", "2026-02-26/1", `{"rock":0,"cu":0}`)
    office.enter("north", shift, `{"cu":500}`)
    expect answer(office.send_sheet("north", shift, `{"rock":100}`)) == too_rich
    office.enter("north", shift, `{"rock":2000}`)

    define(office.engineer, "/measures/grade", percent("cu", "rock", max: "10"))
    expect office.clerk.get("/measures/grade").json_at("max") == "10.000000"
    expect office.totals(["grade"], "2026-02-26") == "25.00"
    office.enter("north", shift, `{"pile":5000}`)
    expect answer(office.send_sheet("north", shift, each(`{"rock":2001}`, `{"rock":2000}`)))
      == too_rich
    office.enter("north", shift, `{"rock":null}`)

    define(office.engineer, "/measures/grade", percent("cu", "rock"))
    office.enter("north", shift, `{"rock":1}`)
  })
}

test "a stockpile's grade has its max at a survey too" {
  with_server(() => {
    office = open_idle_pit()
    define(office.engineer, "/measures/pile_grade", percent("pile_cu", "pile", max: `"2.5"`))
    office.enter("north", "2026-03-03/0", `{"pile":1000,"pile_cu":25}`)
    expect answer(office.send_sheet("north", "2026-03-03/0", `{"pile":999}`))
      == "400 out_of_range ratios.pile_grade"
    office.enter("north", "2026-03-04/0", `{"pile":999}`)
  })
}

test "two clerks who each enter one part at the same time aren't both accepted" {
  with_server(() => {
    office = limited_pit()
    sheets = [`{"cu":500}`, `{"rock":100}`]
    answers = simulate(
      only: [],
      () => tasks.map_index(2, i => answer(office.send_sheet("north", "2026-02-26/1", sheets[i]))),
    )
    expect answers == [accepted, too_rich] or answers == [too_rich, accepted]
  })
}

// The model's numbers are small and whole, so that ties are common. Only `a` may be negative.
const parts: List<Text> = ["a", "b", "c"]
data PlainRatio { numerator: Text, weight: Text, scale: Int, max: Int? }

fn define_any_ratio(engineer: TestClient, name: Str, edit rng: random.Rng) -> PlainRatio {
  (numerator, weight, scale) = (parts[rng.below(3)], parts[1 + rng.below(2)], 1 + rng.below(3))
  most = if rng.below(4) == 0 { none } else { some(rng.below(7) - 1) }
  var body = json.object().put("kind", "ratio").put("unit", "%").put("places", 0)
  body = body.put("numerator", numerator).put("weight", weight).put("scale", scale)
  if most is some(limit) { body = body.put("max", limit) }
  define(engineer, "/measures/{name}", body.finish())
  PlainRatio { numerator, weight, scale, max: most }
}

test "a sheet is refused just when it enters a part of a ratio that's then too high" (seed: u64) {
  set_time_limit(120s)
  with_server(() => {
    var rng = random.new(seed), ratios = Map<Text, PlainRatio>()
    office = open_idle_pit()
    for name in parts {
      least = if name == "a" { "-1" } else { "" }
      stock = quantity("stock", 0, `{"north":{"from":"2026-02-26"}}`, min: least)
      define(office.engineer, "/measures/{name}", stock)
    }

    var sheets = Map.of(
      ["2026-02-26/1", "2026-02-26/2", "2026-02-27/0"],
      shift => (Text(shift), Map<Text, Int>()),
    )
    for step in 0..40 {
      if step % 5 == 0 {
        name = "r{rng.below(3)}"
        ratios[name] = define_any_ratio(office.engineer, name, edit rng)
      }

      shift = sheets.keys()[rng.below(sheets.size)]
      var next = copy sheets[shift], sent = List<Text>(), given = Set<Text>()
      for name in parts {
        match rng.below(5) {
          0 | 1 => {
            next[name] = rng.below(5) - if name == "a" { 1 } else { 0 }
            sent.push("\"{name}\":{next[name]}")
            given.add(name)
          }
          2 => {
            _ = next.swap_remove(name)
            sent.push("\"{name}\":null")
          }
          else => {}
        }
      }

      too_high = ratios.filter((_, it) => {
        (given.has(it.numerator) or given.has(it.weight))
          and it.max is some(most)
          and next.get(it.numerator) is some(top)
          and next.get(it.weight) is some(bottom)
          and it.scale * top > most * bottom
      })

      reply = office.send_sheet("north", shift, "\{{sent.join(",")}\}")
      if too_high.is_empty() {
        expect reply.status() == 204
        sheets[shift] = next
      } else {
        expect too_high.any((name, _) => answer(reply) == "400 out_of_range ratios.{name}")
      }

      shown = office.sheet("north", shift)
      for name in parts {
        if sheets[shift].get(name) is some(value) {
          expect shown.text_at("values.{name}.value") == "{value}"
        } else {
          expect not shown.json_at("values").contains("\"{name}\"")
        }
      }
    }
  })
}
