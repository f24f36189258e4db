// The routes for pits and plants.
import server/http { Request, Response, SignedIn }
import server/verbs { Verbs }
import /src/definitions
import /src/names { Name }
import /src/site { Site }
import /src/state { State, database }

pub fn add_routes(edit router: http.Router<Text>) {
  router.read("GET /sites", list)
  router.read("GET /sites/:name", show)

  // allow(mass-assignment): the engineer sets every field of a definition.
  router.write("PUT /sites/:name", define)
  router.write("DELETE /sites/:name", remove)
}

fn list(_: SignedIn<Text>, request: Request) -> Map<Text, Site> {
  database.read(request, state => state.sites.all().to_map())
}

fn show(_: SignedIn<Text>, name: Name) -> Response { definitions.show<Sites>(name) }

fn define(caller: SignedIn<Text>, request: Request, name: Name, site: Site) -> Response {
  definitions.change<Sites>(caller, request, name, site)
}

fn remove(caller: SignedIn<Text>, request: Request, name: Name) -> Response {
  definitions.change<Sites>(caller, request, name, none)
}

type Sites {}

Sites is definitions.Kind {
  Definition = Site
  duty = :engineer
  fn stored(state: State, name: Str) -> Site? { state.sites.get(name) }

  fn save(edit state: State, name: Str, site: Site?) { state.set_site(name, site) }
}
