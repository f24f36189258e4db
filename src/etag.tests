// Changing a definition only if it's still the one that was read.
import random
import tasks
import server/scenarios { Reply, TestClient, kill, served_routes, start }
import ./bodies { quantity }
import ./mines { from_march, mill_and_pit, open_mill_and_pit }
import ./scenes { define, hire, with_server }

with scenarios

const wet = "/measures/wet"

fn capped(places: Int, most: Int = 500) -> Text {
  quantity("flow", places, mill_and_pit, max: "{most}")
}

fn if_match(client: TestClient, tag: Str) -> TestClient { client.with_header("if-match", tag) }

test "an engineer's stale copy doesn't undo another's change" {
  with_server(() => {
    office = open_mill_and_pit(from_march)
    stale = office.engineer.get(wet)
    define(hire("ed", ["engineer"]), wet, capped(1))
    current = office.engineer.get(wet).body

    changed = stale.body.replace(`"places":1`, `"places":2`)
    expect if_match(office.engineer, `"another"`).put(wet, changed).status() == 412
    expect if_match(office.engineer, stale.header("etag")).put(wet, changed).status() == 412
    expect office.engineer.get(wet).body == current
    expect office.totals(["wet"], "2026-03-01") == "incomplete 200.0 at 2026-03-01/1"
  })
}

test "a tag outlasts entries and a restart, but not a change" {
  with_server(() => {
    office = open_mill_and_pit()
    define(office.engineer, wet, capped(1))
    tag = office.engineer.get(wet).header("etag")
    office.enter("north", "2026-03-01/1", `{"wet":50}`)
    kill()
    start([])

    expect if_match(office.engineer, tag).put(wet, capped(2)).status() == 204
    expect office.totals(["wet"], "2026-03-01") == "250.00"
    expect if_match(office.engineer, tag).put(wet, capped(3)).status() == 412
    expect if_match(office.clerk, tag).put(wet, capped(3)).status() == 403
    define(office.engineer, wet, capped(3))
  })
}

// Two changes are sent at once with the current tag. They give `wet` a max of 600 and of 601.
fn race(engineer: TestClient, tag: Str) -> List<Reply> {
  tasks.map_index(2, turn => if_match(engineer, tag).put(wet, capped(2, 600 + turn)))
}

test "of two changes that are sent at once with one tag, just one is accepted" {
  with_server(() => {
    engineer = open_mill_and_pit().engineer
    tag = engineer.get(wet).header("etag")
    statuses = simulate(only: [], () => race(engineer, tag)).map(reply => reply.status())
    expect statuses == [204, 412] or statuses == [412, 204]
    expect engineer.get(wet).contains(if statuses[0] == 204 { `"max":600` } else { `"max":601` })
  })
}

test "whatever fails, a change that was accepted isn't undone by another with the same tag" {
  with_server(() => {
    engineer = open_mill_and_pit().engineer
    tag = engineer.get(wet).header("etag")
    for turn, reply in simulate(() => race(engineer, tag)) {
      is_saved = engineer.get(wet).contains("\"max\":{600 + turn}")
      if reply.end is :status(204) { expect is_saved }
      if reply.end is :status(412) { expect not is_saved }
    }
  })
}

// Each kind of definition, with two bodies that differ in one small part.
table Kind  | body: Str                                         | from: Str         | to: Str {
  sites     | `{"kind":"pit","roster":[{"from":"2026-03-01","shifts":2}]}` | `:2`   | `:3`
  measures  | `{"kind":"flow","unit":"t","places":1,"max":5,"collected":{}}` | `:5` | `:5.000001`
  groupings | `{"groups":[{"name":"A","sites":["mill","north"]}]}` | `"A"`          | `"a"`
  calendars | `{"kind":"days","start":"2026-03-01","length":1}` | `days`            | `months`
  tables    | `{"measures":["wet"],"calendars":[]}`             | `[]`              | `["daily"]`
}

fn Kind.changed(self) -> Text { @body.replace(@from, @to) }

// Returns someone who may change every kind.
fn open_office() -> TestClient {
  define(open_mill_and_pit().manager, "/calendars/daily", Kind.calendars.body)
  hire("ann", ["engineer", "manager"])
}

test "each kind of definition is only replaced or removed with its current tag" {
  kind = each(Kind.all)
  with_server(() => {
    (ann, path) = (open_office(), "/{kind}/spare")
    define(ann, path, kind.body)
    earlier = if_match(ann, ann.get(path).header("etag"))
    define(ann, path, kind.changed())
    expect earlier.put(path, kind.body).status() == 412
    expect earlier.delete(path).status() == 412

    current = if_match(ann, ann.get(path).header("etag"))
    expect current.delete(path).status() == 204
    expect current.put(path, kind.body).status() == 412
    expect ann.get(path).status() == 404
  })
}

// The next test would miss a kind that's added later.
test "these are all the kinds of definition" {
  with_server(() => {
    for (method, path) in served_routes() {
      if method is "PUT" | "DELETE" and not path.starts_with("/people/") {
        expect Kind.all.any(kind => path == "/{kind}/:name")
      }
    }
  })
}

// A definition as someone once read it.
data Seen { tag: Text, body: Text }

fn look_up(client: TestClient, path: Str) -> Seen? {
  reply = client.get(path)
  if reply.status() == 404 { none } else { Seen { tag: reply.header("etag"), body: reply.body } }
}

// An If-Match header that's made from what was seen, and whether it stands for what's there now.
fn any_condition(edit rng: random.Rng, seen: [Seen], now: Seen?) -> (Text, Bool) {
  (one, other) = (seen[rng.below(seen.size)], seen[rng.below(seen.size)])
  match rng.below(10) {
    0 => ("*", now is not none)
    1 => ("{one.tag}, {other.tag}", now?.body == one.body or now?.body == other.body)
    2 => ("W/{one.tag}", false)
    3 => (one.tag.replace(`"`, ""), false)
    4 => (" ", false)  // The client would leave out an empty header.
    else => (one.tag, now?.body == one.body)
  }
}

test "a change with If-Match is made just when the definition is as it was read" (seed: u64) {
  set_time_limit(120s)
  kind = each(Kind.all)
  with_server(() => {
    var rng = random.new(seed)
    (ann, path) = (open_office(), "/{kind}/spare")
    define(ann, path, kind.body)
    var seen = List<Seen>()
    for _ in 0..30 {
      before = look_up(ann, path)
      if before is some(now) {
        expect seen.all(it => (it.tag == now.tag) == (it.body == now.body))
        seen.push_unique(now)
      }

      (condition, holds) = any_condition(edit rng, seen, before)
      has_header = rng.below(4) > 0
      client = if has_header { if_match(ann, condition) } else { ann }
      removes = rng.below(5) == 0
      body: Text = if rng.below(2) == 0 { kind.body } else { kind.changed() }
      reply = if removes { client.delete(path) } else { client.put(path, body) }
      if removes and before is none {
        expect reply.status() == 404
      } else if has_header and not holds {
        expect reply.status() == 412 and look_up(ann, path) == before
      } else {
        expect reply.status() == 204 and (look_up(ann, path) is none) == removes
      }
    }
  })
}

test "a tag only changes with its own definition" {
  with_server(() => {
    office = open_mill_and_pit()
    define(office.manager, "/calendars/daily", Kind.calendars.body)
    define(office.manager, "/groupings/all", Kind.groupings.body)

    // This only changes the order of its sites.
    pit_first = `{"north":{"from":"2026-03-01"},"mill":{"from":"2026-03-01"}}`
    define(office.engineer, wet, quantity("flow", 1, pit_first))
    paths: List<Text> = ["/sites/mill", wet, "/groupings/all", "/calendars/daily", "/tables/t"]
    before = paths.map(path => look_up(office.clerk, path))

    office.enter("mill", "2026-03-02/1", `{"wet":5}`)
    ann = hire("ann", ["engineer", "manager"])
    for kind in Kind.all { define(ann, "/{kind}/spare", kind.body) }
    kill()
    start([])
    expect paths.map(path => look_up(office.clerk, path)) == before
  })
}

test "without If-Match, other conditions are ignored" {
  with_server(() => {
    engineer = open_mill_and_pit().engineer
    client =
      engineer.with_header("if-none-match", "*").with_header("if-unmodified-since", "yesterday")
    expect client.get(wet).status() == 200
    define(client, wet, capped(2))
    define(client, "/measures/new", capped(2))
  })
}

test "a stale tag is refused ahead of what the change would break" {
  with_server(() => {
    stale = if_match(open_mill_and_pit().engineer, `"another"`)
    expect stale.delete(wet).status() == 412
    expect stale.put(wet, capped(1).replace("north", "west")).status() == 412
  })
}
