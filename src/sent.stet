// A number as a clerk sent it. One with more places than an Amount has is still read, so that it's
// refused by its measure, like any other that has too many.
import decimal { Unbounded }
import format
import json { Json }
import ./amounts { Amount, Millionths }

// No measure takes one that's `too_fine`, so its digits aren't kept.
pub type Sent = exact(Amount) | too_fine

const largest = 1_000_000_000_000

// Whether this JSON value is a number, in quotes or not, that only its places keep from being an
// Amount.
fn is_too_fine(source: Str) -> Bool {
  written = json.try_decode<Text>(source) else source
  json.Number.of(written) is not none
    and Unbounded.read(written) is some(number)
    and number.to<Millionths>() is none
    and number.compare(Unbounded.of_int(-largest)) > 0
    and number.compare(Unbounded.of_int(largest)) < 0
}

pub Sent is Json {
  // Only the requests that tests make up are written.
  fn put_to(self, edit out: json.Out, depth: format.Levels) {
    written: Text = if self is :exact(amount) { amount.text() } else { "0.0000001" }
    Json.put_to(written, edit out, depth)
  }

  // It looks ahead for one that's too fine, and leaves the library to read or refuse anything else.
  fn get_from<I: format.Reader of json.In>(edit input: I, _depth: format.Levels) -> Sent? {
    input.own((edit own) => {
      var ahead = copy own
      if json.get<json.RawJson>(edit ahead) is some(raw) and is_too_fine(raw.text()) {
        own = ahead
        return some(Sent.too_fine)
      }

      some(Sent.exact(try json.get<Amount>(edit own)))
    })
  }
}
