// What the routes for sites, measures, groupings, calendars and tables have in common.
import error
import json { Json }
import server/http { Request, Response, SignedIn }
import ./access
import ./etag
import ./state { Duty, State, database }

// What sets one kind of definition apart.
pub trait Kind {
  type Definition: Json + Copy
  const duty: Duty
  stored(state: State, name: Str) -> Self.Definition?

  // Checks and saves a definition, or removes it if it's none.
  save(edit state: State, name: Str, definition: Self.Definition?) fails error.Error
}

pub fn show<K: Kind>(name: Str) -> Response {
  etag.reply(error.found(K.stored(database.state(), name)))
}

// Defines one, or removes it if `wanted` is none. The checks are in the order of their refusals.
pub fn change<K: Kind>(
  caller: SignedIn<Text>,
  request: Request,
  name: Str,
  wanted: K.Definition?,
) -> Response {
  database.write(request, caller, (state, tx) => {
    access.permit(state, tx, K.duty)
    current = K.stored(state, name)
    if wanted is none and current is none { fail error.not_found() }
    etag.check_match(request, current)
    K.save(edit state, name, wanted)
    http.empty(204)
  })
}
