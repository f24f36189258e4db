// The routes for the tables that managers build.
import error
import url
import server/http { Request, Response, SignedIn }
import server/verbs { Verbs }
import /src/days { Day, Span }
import /src/definitions
import /src/layout { Layout }
import /src/names { Name }
import /src/report { Report, TooLarge }
import /src/state { State, database }

pub fn add_routes(edit router: http.Router<Text>) {
  router.read("GET /tables", list)
  router.read("GET /tables/:name", show)
  router.read("GET /tables/:name/report", fill_in)

  // allow(mass-assignment): the manager sets every field of a definition.
  router.write("PUT /tables/:name", define)
  router.write("DELETE /tables/:name", remove)
}

fn list(_: SignedIn<Text>, request: Request) -> Map<Text, Layout> {
  database.read(request, state => state.tables.all().to_map())
}

fn show(_: SignedIn<Text>, name: Name) -> Response { definitions.show<Tables>(name) }

fn define(caller: SignedIn<Text>, request: Request, name: Name, layout: Layout) -> Response {
  definitions.change<Tables>(caller, request, name, layout)
}

fn remove(caller: SignedIn<Text>, request: Request, name: Name) -> Response {
  definitions.change<Tables>(caller, request, name, none)
}

type Tables {}

Tables is definitions.Kind {
  Definition = Layout
  duty = :manager
  fn stored(state: State, name: Str) -> Layout? { state.tables.get(name) }

  fn save(edit state: State, name: Str, layout: Layout?) {
    if layout is some(it) {
      error.check(
        state.has_parts_of(it),
        "a measure, grouping or calendar isn't defined",
        code: "unknown_part",
      )
      state.tables.put(name, it)
    } else {
      state.tables.remove(name)
    }
  }
}

data Dates is http.Query { from: Day, through: Day }

// The library ignores other parameters, so one that was meant as a filter would seem to have
// worked.
fn read_dates(request: Request, query: http.Later<Dates>) -> Dates {
  for param in url.parse_query(request.target().cut('?').1 else "") {
    if param.name is not "from" | "through" {
      unknown = error.bad_request("isn't a known parameter", code: "unknown_name")
      fail error.with_field(unknown, param.name)
    }
  }

  query.read()
}

fn fill_in(_: SignedIn<Text>, request: Request, name: Name, query: http.Later<Dates>) -> Report {
  dates = read_dates(request, query)
  error.check(dates.from.number <= dates.through.number, "through is before from", code: "no_days")
  span = Span { from: dates.from, through: dates.through }
  database.read(request, state => {
    layout = error.found(state.tables.get(name))
    report.build(state, layout, span) catch limit {
      fail error.bad_request("{limit.message}", code: "{limit}")
    }
  })
}
