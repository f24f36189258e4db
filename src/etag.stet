// ETag and If-Match, which keep a change to an old copy of a definition from undoing a newer one.
import codec
import error
import json { Json }
import sha256
import server/http { Request, Response }

// The tag is a hash of what a GET shows, so nothing else can change it, and it needn't be stored.
fn version<T: Json>(definition: T) -> http.Version {
  http.Version { tag: codec.hex(sha256.sha256(json.encode(definition))) }
}

pub fn reply<T: Json>(definition: T) -> Response {
  http.json_of(200, definition).header("etag", version(definition).etag())
}

// Call this inside the change, with the definition that it would replace or remove.
pub fn check_match<T: Json>(request: Request, current: T?) {
  // The library would also act on other If- headers, which a request without this one ignores.
  if request.header_bytes("if-match") is none { return }
  if request.check_preconditions(current.map(it => version(it))) is not :full {
    fail error.new(412, "it has been changed or removed since it was read", code: "changed")
  }
}
