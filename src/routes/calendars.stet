// The routes for production calendars.
import server/http { Request, Response, SignedIn }
import server/verbs { Verbs }
import /src/calendar { Calendar }
import /src/definitions
import /src/names { Name }
import /src/state { State, database }

pub fn add_routes(edit router: http.Router<Text>) {
  router.read("GET /calendars", list)
  router.read("GET /calendars/:name", show)

  // allow(mass-assignment): the manager sets every field of a definition.
  router.write("PUT /calendars/:name", define)
  router.write("DELETE /calendars/:name", remove)
}

fn list(_: SignedIn<Text>, request: Request) -> Map<Text, Calendar> {
  database.read(request, state => state.calendars.all().to_map())
}

fn show(_: SignedIn<Text>, name: Name) -> Response { definitions.show<Calendars>(name) }

fn define(caller: SignedIn<Text>, request: Request, name: Name, calendar: Calendar) -> Response {
  definitions.change<Calendars>(caller, request, name, calendar)
}

fn remove(caller: SignedIn<Text>, request: Request, name: Name) -> Response {
  definitions.change<Calendars>(caller, request, name, none)
}

type Calendars {}

Calendars is definitions.Kind {
  Definition = Calendar
  duty = :manager
  fn stored(state: State, name: Str) -> Calendar? { state.calendars.get(name) }

  fn save(edit state: State, name: Str, calendar: Calendar?) {
    if calendar is some(it) { state.calendars.put(name, it) } else { state.calendars.remove(name) }
  }
}
