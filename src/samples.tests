// Plain values for tests.
import ./days { Day }

// Day 1 is 2027-01-01.
pub fn day(n: Int) -> Day { (Day.read("2026-12-31") else panic("that's a date")).plus(n) }
