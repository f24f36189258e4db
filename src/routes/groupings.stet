// The routes for groupings of sites.
import error
import server/http { Request, Response, SignedIn }
import server/verbs { Verbs }
import /src/definitions
import /src/grouping { Grouping }
import /src/names { Name }
import /src/state { State, database }

pub fn add_routes(edit router: http.Router<Text>) {
  router.read("GET /groupings", list)
  router.read("GET /groupings/:name", show)

  // allow(mass-assignment): the manager sets every field of a definition.
  router.write("PUT /groupings/:name", define)
  router.write("DELETE /groupings/:name", remove)
}

fn list(_: SignedIn<Text>, request: Request) -> Map<Text, Grouping> {
  database.read(request, state => state.groupings.all().to_map())
}

fn show(_: SignedIn<Text>, name: Name) -> Response { definitions.show<Groupings>(name) }

fn define(caller: SignedIn<Text>, request: Request, name: Name, grouping: Grouping) -> Response {
  definitions.change<Groupings>(caller, request, name, grouping)
}

fn remove(caller: SignedIn<Text>, request: Request, name: Name) -> Response {
  definitions.change<Groupings>(caller, request, name, none)
}

type Groupings {}

Groupings is definitions.Kind {
  Definition = Grouping
  duty = :manager
  fn stored(state: State, name: Str) -> Grouping? { state.groupings.get(name) }

  fn save(edit state: State, name: Str, grouping: Grouping?) {
    if grouping is some(it) {
      error.check(state.has_sites(it.sites()), "there's no such site", code: "unknown_site")
      state.groupings.put(name, it)
    } else {
      state.groupings.remove(name)
    }
  }
}
