// The routes for measures.
import error
import server/http { Request, Response, SignedIn }
import server/verbs { Verbs }
import /src/definitions
import /src/measure { Measure, formula }
import /src/names { Name }
import /src/state { State, database }

pub fn add_routes(edit router: http.Router<Text>) {
  router.read("GET /measures", list)
  router.read("GET /measures/:name", show)

  // allow(mass-assignment): the engineer sets every field of a definition.
  router.write("PUT /measures/:name", define)
  router.write("DELETE /measures/:name", remove)
}

fn list(_: SignedIn<Text>, request: Request) -> Map<Text, Measure> {
  database.read(request, state => state.measures.all().to_map())
}

fn show(_: SignedIn<Text>, name: Name) -> Response { definitions.show<Measures>(name) }

fn define(caller: SignedIn<Text>, request: Request, name: Name, measure: Measure) -> Response {
  definitions.change<Measures>(caller, request, name, measure)
}

fn remove(caller: SignedIn<Text>, request: Request, name: Name) -> Response {
  definitions.change<Measures>(caller, request, name, none)
}

type Measures {}

Measures is definitions.Kind {
  Definition = Measure
  duty = :engineer
  fn stored(state: State, name: Str) -> Measure? { state.measures.get(name) }

  fn save(edit state: State, name: Str, measure: Measure?) {
    if measure is some(it) {
      _ = formula(name, it, part => if part == name {
        it
      } else {
        state.measures.get(part)
      }) catch flaw {
        fail error.bad_request("{flaw.message}", code: "{flaw}")
      }

      error.check(state.has_sites(it.sites()), "there's no such site", code: "unknown_site")
    }

    state.set_measure(name, measure)
  }
}
