// Sends made-up numbers, each written in one of its many ways. The answer goes by the number alone.
import random
import server/scenarios
import ./bodies { percent, quantity }
import ./mines { from_march, open_mill_and_pit }
import ./scenes { Office, define, with_server }

with scenarios

const largest = 1_000_000_000_000

// `fraction` is the digits after the point, and doesn't end in 0.
data Number { sign: Text, whole: Int, fraction: Text }

fn any_number(edit rng: random.Rng) -> Number {
  whole = [0, rng.below(1_000), largest - 1 + rng.below(3), 1 << 62][rng.below(4)]
  var fraction = ""
  for _ in 0..[rng.below(9), rng.below(9), rng.below(40)][rng.below(3)] {
    fraction.add("{[0, 9, rng.below(10)][rng.below(3)]}")
  }

  while fraction.ends_with("0") { _ = fraction.pop() }
  is_negative = rng.below(4) == 0 and (whole > 0 or not fraction.is_empty())
  Number { sign: if is_negative { "-" } else { "" }, whole, fraction }
}

// It may have zeros at the end, and its point may be moved by an exponent.
fn Number.written(self, zeros: Int, exponent: Int) -> Text {
  padding = "0".repeat(exponent.abs())
  digits = "{padding}{@whole}{@fraction}{padding}{"0".repeat(zeros)}"
  point = padding.size + "{@whole}".size - exponent
  first = digits[..point - 1].bytes.find_where(c => c != '0') else point - 1
  plain = "{@sign}{digits[first..point]}.{digits[point..]}".trim_suffix(".")
  if exponent == 0 { plain } else { "{plain}{if zeros % 2 == 0 { "e" } else { "E" }}{exponent}" }
}

expect Number { sign: "-", whole: 12, fraction: "5" }.written(0, 3) == "-0.0125000e3"

// The value that the sheet then shows, or else the refusal's code.
fn Office.outcome(self, sent: Str) -> Text {
  reply = @send_sheet("mill", "2026-03-02/1", "\{\"net\":{sent}\}")
  if reply.status() == 204 {
    return @sheet("mill", "2026-03-02/1").text_at("values.net.value")
  }

  expect (reply.status(), reply.text_at("field")) == (400, "values.net")
  reply.text_at("error")
}

test "a number is saved as it is or refused for its size or places, however it's written" (
  seed: u64,
) {
  set_time_limit(120s)
  with_server(() => {
    var rng = random.new(seed)
    (office, places) = (open_mill_and_pit(), rng.below(7))
    net = quantity("flow", places, from_march, min: "-{largest}")
    define(office.engineer, "/measures/net", net)
    for _ in 0..40 {
      number = any_number(edit rng)
      exponent = if rng.below(2) == 0 { 0 } else { rng.below(61) - 30 }
      (written, is_quoted) = (number.written(rng.below(12), exponent), rng.below(2) == 0)
      wanted: Text = if (number.whole, number.fraction.size) > (largest, 0) {
        "bad_request"
      } else if is_quoted and exponent != 0 and number.fraction.size <= 6 {
        "bad_request"
      } else if number.fraction.size > places {
        "too_many_places"
      } else {
        number.written(places - number.fraction.size, 0)
      }

      expect office.outcome(if is_quoted { "\"{written}\"" } else { written }) == wanted
    }
  })
}

test "the largest exponents are read too, and text that isn't a number is refused" {
  with_server(() => {
    office = open_mill_and_pit()
    define(office.engineer, "/measures/net", quantity("flow", 6, from_march))
    huge = "9".repeat(30)
    expect office.outcome("1e-{huge}") == "too_many_places"
    expect office.outcome("1e{huge}") == "bad_request"
    expect office.outcome("0e-{huge}") == "0.000000"
    for odd in ["+0.1234567", "00.1234567", ".1234567", " 1", "1.", "0.1234567x", "NaN", "null"] {
      expect office.outcome("\"{odd}\"") == "bad_request"
    }

    for odd in ["true", "[1]", `{}`] { expect office.outcome(odd) == "bad_request" }
  })
}

test "wherever it's sent, a seventh place gets the answer that a third does" {
  with_server(() => {
    office = open_mill_and_pit(from_march)
    define(office.engineer, "/measures/one", percent("wet", "wet"))
    for (client, sheet, values) in [
      (office.manager, "mill/shifts/2026-03-02/1", `"wet":0.123`),
      (office.clerk, "mill/shifts/2026-03-02/3", `"wet":0.123`),
      (office.clerk, "mill/shifts/2030-03-02/1", `"wet":0.123`),
      (office.clerk, "north/shifts/2026-03-02/1", `"wet":0.123`),
      (office.clerk, "mill/shifts/2026-03-02/1", `"wet":-0.123`),
      (office.clerk, "mill/shifts/2026-03-02/1", `"one":0.123`),
      (office.clerk, "mill/shifts/2026-03-02/1", `"fuel":0.123`),
      (office.clerk, "mill/shifts/2026-03-02/1", `"fuel":1,"wet":0.123`),
      (office.clerk, "mill/shifts/2026-03-02/1", `"wet":0.123,"fuel":"abc"`),
    ] {
      body = "\{\"values\":\{{values}\}\}"
      usual = client.patch("/sites/{sheet}", body)
      finer = client.patch("/sites/{sheet}", body.replace("0.123", "0.1234567"))
      expect usual.status() >= 400 and (finer.status(), finer.body) == (usual.status(), usual.body)
    }
  })
}
