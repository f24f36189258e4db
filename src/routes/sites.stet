// The routes for pits and plants.
import error
import server/http { Request, Response, SignedIn }
import server/verbs { Verbs }
import /src/access
import /src/etag
import /src/names { Name }
import /src/site { Site }
import /src/state { database }

pub fn add_routes(edit router: http.Router<Text>) {
  router.read("GET /sites", list)
  router.read("GET /sites/:name", show)

  // allow(mass-assignment): the engineer sets every field of a definition.
  router.write("PUT /sites/:name", define)
  router.write("DELETE /sites/:name", remove)
}

fn list(_: SignedIn<Text>, request: Request) -> Map<Text, Site> {
  database.read(request, state => state.sites.all().to_map())
}

fn show(_: SignedIn<Text>, name: Name) -> Response {
  etag.reply(error.found(database.state().sites.get(name)))
}

fn define(caller: SignedIn<Text>, request: Request, name: Name, site: Site) -> Response {
  database.write(request, caller, (state, tx) => {
    access.permit(state, tx, :engineer)
    etag.check_match(request, state.sites.get(name))
    state.set_site(name, site)
    http.empty(204)
  })
}

fn remove(caller: SignedIn<Text>, request: Request, name: Name) -> Response {
  database.write(request, caller, (state, tx) => {
    access.permit(state, tx, :engineer)
    if not state.sites.has(name) { fail error.not_found() }
    etag.check_match(request, state.sites.get(name))
    state.set_site(name, none)
    http.empty(204)
  })
}
