// The numbers that clerks enter. They're exact decimals, so no sum depends on its order.

pub type Millionths = Decimal(6)
pub type Amount = Millionths where -1_000_000_000_000 <= it <= 1_000_000_000_000

// How many decimal places a measure has. A whole-number measure has 0.
pub type Places = Int where 0 <= it <= 6

// The smallest step of a number with this many places, in millionths.
pub table step(places: Places) -> Int {
  0 => 1_000_000
  1 => 100_000
  2 => 10_000
  3 => 1_000
  4 => 100
  5 => 10
  6 => 1
}
