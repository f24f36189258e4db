// Production days. They're numbers inside the program, and dates such as 2027-01-31 outside it.
import time { Date, DayNumber }

pub data Day { number: DayNumber }
pub Day is Ordered

pub Day is Shown, FromText {
  misfit = "must be a date, such as 2027-01-31"
  fn text(self) -> Text { "{@date()}" }
  fn read(text: Str) -> Day? { Day.of(try Date.read(text)) }
}

pub fn Day.of(date: Date) -> Day { Day { number: date.day_number() } }
pub fn Day.date(self) -> Date { Date.from_day_number(@number) }

// The caller has to know that there's such a day.
pub fn Day.plus(self, count: Int) -> Day { Day { number: @number + count } }

pub fn Day.checked_plus(self, count: Int) -> Day? {
  Day { number: try DayNumber.of(@number + count) }
}

pub fn later(one: Day?, other: Day?) -> Day? {
  if one is some(a) and other is some(b) and a < b { other } else { one else other }
}

// A run of days, including both ends.
pub data Span { from: Day, through: Day } where from.number <= through.number

pub fn Span.day_count(self) -> Int { @through.number - @from.number + 1 }
pub fn Span.days(self) -> List<Day> { List.filled_by(@day_count(), at => @from.plus(at)) }

// The numbers of its days, for a claim to add up over.
pub spec fn Span.numbers(self) -> [Int] { range_list(@from.number, @through.number + 1) }
pub spec fn day_numbered(number: Int) -> Day { Day { number: DayNumber.of(number) else 0 } }

test "a day reads back from its text" (day: Day) { expect Day.read("{day}") == day }
expect Day.read(each("2027-02-29", "2027-1-1", "")) is none
