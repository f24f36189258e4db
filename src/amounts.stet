// The numbers that clerks enter. They're exact decimals, so no sum depends on its order.
import big

pub type Millionths = Decimal(6)
pub type Amount = Millionths where -1_000_000_000_000 <= it <= 1_000_000_000_000
pub type Scale = Amount where it > 0

// How many decimal places a measure has. A whole-number measure has 0.
pub type Places = Int where 0 <= it <= 6

// The smallest step of a number with this many places, in millionths.
pub table step(places: Places) -> Int {
  0 => 1_000_000
  1 => 100_000
  2 => 10_000
  3 => 1_000
  4 => 100
  5 => 10
  6 => 1
}

// The claims about rounding call `step` too, so only this one would notice a mistake in it.
claim every places: Places { step(places) == Int(10).power(6 - places) }

// Whether these places are enough to write it exactly.
pub fn fits(amount: Amount, places: Places) -> Bool { amount.units % step(places) == 0 }

// A figure's text, as a reader takes it apart.
spec data Numeral { is_negative: Bool, whole: List<u8>, fraction: List<u8> }

spec fn numeral(written: [u8]) -> Numeral {
  is_negative = written.first() == '-'
  rest = if is_negative { written[1..] } else { written }
  match rest.find_where(c => c == '.') {
    some(point) => Numeral { is_negative, whole: rest[..point], fraction: rest[point + 1..] }
    none => Numeral { is_negative, whole: rest, fraction: [] }
  }
}

// Whether it's a plain decimal number, with from `places` to six digits after its point.
pub spec fn is_numeral(written: [u8], places: Int) -> Bool {
  parts = numeral(written)
  parts.whole.size > 0
    and places <= parts.fraction.size <= 6
    and every c in parts.whole + parts.fraction { '0' <= c <= '9' }
}

pub spec fn places_in(written: [u8]) -> Int { numeral(written).fraction.size }

// What such a number comes to.
pub spec fn millionths_in(written: [u8]) -> Int {
  parts = numeral(written)
  zeros = repeated_byte('0', max(6 - parts.fraction.size, 0))
  size = value_of_digits(parts.whole + parts.fraction + zeros, 10)
  if parts.is_negative { -size } else { size }
}

// Writes a count of millionths with at least this many places. It never rounds.
pub fn text(millionths: big.Integer, places: Places) -> Text {
  claim is_numeral(result, places) and millionths_in(result) == millionths.value()
  claim if millionths.value() % step(places) == 0 { places_in(result) == places }

  digits = millionths.abs().decimal().pad_start(7, '0')
  point = digits.size - 6
  var end = digits.size
  while end > point + places and digits[end - 1] == '0' {
    invariant point + places <= end <= digits.size
    invariant every at in end..digits.size { digits[at] == '0' }

    end -= 1
  }

  spec size = millionths.value().abs()
  spec plain = decimal(size)
  spec padding = digits.size - plain.size
  proof decimal_back(size)
  prove every c in plain { '0' <= c <= '9' }
  prove digits == repeated_byte('0', padding) + plain
  proof leading_zeros_add_nothing(padding, plain)
  prove every c in digits.bytes { '0' <= c <= '9' }
  proof whole_steps_end_in_zeros(digits, places)
  prove digits[..point] + digits[point..end] + repeated_byte('0', digits.size - end) == digits

  sign = if millionths.negative { "-" } else { "" }
  proof numeral_reads_back(sign, digits[..point], digits[point..end])
  if end == point {
    "{sign}{digits[..point]}"
  } else {
    "{sign}{digits[..point]}.{digits[point..end]}"
  }
}

proof fn leading_zeros_add_nothing(count: Int, digits: [u8]) {
  require count >= 0
  claim value_of_digits(repeated_byte('0', count) + digits, 10) == value_of_digits(digits, 10)
}

proof fn whole_steps_end_in_zeros(digits: [u8], places: Places) {
  require digits.size >= 6 - places, every c in digits { '0' <= c <= '9' }
  claim if value_of_digits(digits, 10) % step(places) == 0 {
    every at in digits.size - (6 - places)..digits.size { digits[at] == '0' }
  }

  if places < 6 {
    whole_steps_end_in_zeros(digits[..digits.size - 1], places + 1)
  }
}

proof fn numeral_reads_back(sign: [u8], whole: [u8], fraction: [u8]) {
  require sign == "" or sign == "-", whole.size > 0, every c in whole { '0' <= c <= '9' }
  claim numeral(sign + whole) == Numeral { is_negative: sign == "-", whole, fraction: [] }
  claim numeral(sign + whole + "." + fraction)
    == Numeral { is_negative: sign == "-", whole, fraction }
}

expect text(big.Integer.from_int(0), 0) == "0"
expect text(big.Integer.from_int(100_000_000), 0) == "100"
expect text(big.Integer.from_int(-50_000), 3) == "-0.050"

test "an amount's text reads back as that amount" (amount: Amount, places: Places) {
  expect Millionths.read(text(big.Integer.from_int(amount.units), places)) == amount
}
