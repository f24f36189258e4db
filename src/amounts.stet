// The numbers that clerks enter. They're exact decimals, so no sum depends on its order.
import big

pub type Millionths = Decimal(6)
pub type Amount = Millionths where -1_000_000_000_000 <= it <= 1_000_000_000_000

// How many decimal places a measure has. A whole-number measure has 0.
pub type Places = Int where 0 <= it <= 6

// The smallest step of a number with this many places, in millionths.
pub table step(places: Places) -> Int {
  0 => 1_000_000
  1 => 100_000
  2 => 10_000
  3 => 1_000
  4 => 100
  5 => 10
  6 => 1
}

// Writes a count of millionths with at least this many places. It never rounds.
pub fn text(millionths: big.Integer, places: Places) -> Text {
  digits = millionths.abs().decimal().pad_start(7, '0')
  point = digits.size - 6
  var end = digits.size
  while end > point + places and digits[end - 1] == '0' { end -= 1 }

  sign = if millionths.negative { "-" } else { "" }
  if end == point {
    "{sign}{digits[..point]}"
  } else {
    "{sign}{digits[..point]}.{digits[point..end]}"
  }
}

expect text(big.Integer.from_int(0), 0) == "0"
expect text(big.Integer.from_int(100_000_000), 0) == "100"
expect text(big.Integer.from_int(-50_000), 3) == "-0.050"

test "an amount's text reads back as that amount" (amount: Amount, places: Places) {
  expect Millionths.read(text(big.Integer.from_int(amount.units), places)) == amount
}
