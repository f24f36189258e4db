// The routes for groupings of sites.
import error
import server/http { Request, Response, SignedIn }
import server/verbs { Verbs }
import /src/access
import /src/etag
import /src/grouping { Grouping }
import /src/names { Name }
import /src/state { database }

pub fn add_routes(edit router: http.Router<Text>) {
  router.read("GET /groupings", list)
  router.read("GET /groupings/:name", show)

  // allow(mass-assignment): the manager sets every field of a definition.
  router.write("PUT /groupings/:name", define)
  router.write("DELETE /groupings/:name", remove)
}

fn list(_: SignedIn<Text>, request: Request) -> Map<Text, Grouping> {
  database.read(request, state => state.groupings.all().to_map())
}

fn show(_: SignedIn<Text>, name: Name) -> Response {
  etag.reply(error.found(database.state().groupings.get(name)))
}

fn define(caller: SignedIn<Text>, request: Request, name: Name, grouping: Grouping) -> Response {
  database.write(request, caller, (state, tx) => {
    access.permit(state, tx, :manager)
    etag.check_match(request, state.groupings.get(name))
    error.check(state.has_sites(grouping.sites()), "there's no such site", code: "unknown_site")
    state.groupings.put(name, grouping)
    http.empty(204)
  })
}

fn remove(caller: SignedIn<Text>, request: Request, name: Name) -> Response {
  database.write(request, caller, (state, tx) => {
    access.permit(state, tx, :manager)
    if not state.groupings.has(name) { fail error.not_found() }
    etag.check_match(request, state.groupings.get(name))
    state.groupings.remove(name)
    http.empty(204)
  })
}
