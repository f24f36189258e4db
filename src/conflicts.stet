// A 409 that names the stored value that's in the way. An error's own message is logged, and can't
// hold a name that someone chose, so that's carried beside it until the reply is written.
import error
import json
import server/http { Request, Response }
import ./state { Slot }

pub fn over_value(slot: Slot, reason: error.Sentence) -> error.Error {
  value = "{slot.measure} at {slot.site} on {slot.shift.day}, shift {slot.shift.number}"
  error.with_sentence(error.conflict(reason), `See {in_the_way}.`, [("in_the_way", value)])
}

// Writes the reply for any failure.
pub fn error_reply(request: Request, failure: error.Error) -> Response {
  some((sentence, [("in_the_way", value)])) =
    failure.sentence() else return http.coded_errors(request, failure)
  message = "{failure.public_message()} {sentence.replace(`{in_the_way}`, value)}"
  http.json(409, json.object().put("error", "conflict").put("message", message).finish())
}
