// The routes for measures.
import error
import server/http { Request, Response, SignedIn }
import server/verbs { Verbs }
import /src/access
import /src/etag
import /src/measure { Measure, formula }
import /src/names { Name }
import /src/state { database }

pub fn add_routes(edit router: http.Router<Text>) {
  router.read("GET /measures", list)
  router.read("GET /measures/:name", show)

  // allow(mass-assignment): the engineer sets every field of a definition.
  router.write("PUT /measures/:name", define)
  router.write("DELETE /measures/:name", remove)
}

fn list(_: SignedIn<Text>, request: Request) -> Map<Text, Measure> {
  database.read(request, state => state.measures.all().to_map())
}

fn show(_: SignedIn<Text>, name: Name) -> Response {
  etag.reply(error.found(database.state().measures.get(name)))
}

fn define(caller: SignedIn<Text>, request: Request, name: Name, measure: Measure) -> Response {
  database.write(request, caller, (state, tx) => {
    access.permit(state, tx, :engineer)
    etag.check_match(request, state.measures.get(name))
    _ = formula(name, measure, part => if part == name {
      measure
    } else {
      state.measures.get(part)
    }) catch flaw {
      fail error.bad_request("{flaw.message}", code: "{flaw}")
    }

    error.check(state.has_sites(measure.sites()), "there's no such site", code: "unknown_site")
    state.set_measure(name, measure)
    http.empty(204)
  })
}

fn remove(caller: SignedIn<Text>, request: Request, name: Name) -> Response {
  database.write(request, caller, (state, tx) => {
    access.permit(state, tx, :engineer)
    if not state.measures.has(name) { fail error.not_found() }
    etag.check_match(request, state.measures.get(name))
    state.set_measure(name, none)
    http.empty(204)
  })
}
