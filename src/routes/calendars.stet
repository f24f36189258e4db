// The routes for production calendars.
import error
import server/http { Request, Response, SignedIn }
import server/verbs { Verbs }
import /src/access
import /src/calendar { Calendar }
import /src/etag
import /src/names { Name }
import /src/state { database }

pub fn add_routes(edit router: http.Router<Text>) {
  router.read("GET /calendars", list)
  router.read("GET /calendars/:name", show)

  // allow(mass-assignment): the manager sets every field of a definition.
  router.write("PUT /calendars/:name", define)
  router.write("DELETE /calendars/:name", remove)
}

fn list(_: SignedIn<Text>, request: Request) -> Map<Text, Calendar> {
  database.read(request, state => state.calendars.all().to_map())
}

fn show(_: SignedIn<Text>, name: Name) -> Response {
  etag.reply(error.found(database.state().calendars.get(name)))
}

fn define(caller: SignedIn<Text>, request: Request, name: Name, calendar: Calendar) -> Response {
  database.write(request, caller, (state, tx) => {
    access.permit(state, tx, :manager)
    etag.check_match(request, state.calendars.get(name))
    state.calendars.put(name, calendar)
    http.empty(204)
  })
}

fn remove(caller: SignedIn<Text>, request: Request, name: Name) -> Response {
  database.write(request, caller, (state, tx) => {
    access.permit(state, tx, :manager)
    if not state.calendars.has(name) { fail error.not_found() }
    etag.check_match(request, state.calendars.get(name))
    state.calendars.remove(name)
    http.empty(204)
  })
}
