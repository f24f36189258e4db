fn date(text: Str) -> Day { Day.read(text) else panic("that's a date") }

// Each period as its name and the days that it covers.
fn cut(calendar: Str, from: Str, through: Str) -> List<Text> {
  periods = json.decode<Calendar>(calendar).split(Span { from: date(from), through: date(through) })
  periods.map(period => "{period.name else "none"}: {period.span.from} {period.span.through}")
}

test "weeks are cut short at the ends of the span" {
  expect cut(`{"kind":"days","start":"2027-01-04","length":7}`, "2027-01-13", "2027-01-26") == [
    "2027-01-11: 2027-01-13 2027-01-17",
    "2027-01-18: 2027-01-18 2027-01-24",
    "2027-01-25: 2027-01-25 2027-01-26",
  ]
}

test "production months end on the 25th, and days before the first have no name" {
  expect cut(`{"kind":"months","start":"2026-12-26","length":1}`, "2026-12-01", "2027-02-26") == [
    "none: 2026-12-01 2026-12-25",
    "2026-12-26: 2026-12-26 2027-01-25",
    "2027-01-26: 2027-01-26 2027-02-25",
    "2027-02-26: 2027-02-26 2027-02-26",
  ]
}

test "months from the 31st begin on a short month's last day" {
  expect cut(`{"kind":"months","start":"2028-01-31","length":1}`, "2028-02-28", "2028-04-01") == [
    "2028-01-31: 2028-02-28 2028-02-28",
    "2028-02-29: 2028-02-29 2028-03-30",
    "2028-03-31: 2028-03-31 2028-04-01",
  ]
}

test "quarters are found from the middle of one" {
  expect cut(`{"kind":"months","start":"2020-07-15","length":3}`, "2027-01-14", "2027-04-15") == [
    "2026-10-15: 2027-01-14 2027-01-14",
    "2027-01-15: 2027-01-15 2027-04-14",
    "2027-04-15: 2027-04-15 2027-04-15",
  ]
}

test "days between listed periods get a period too" {
  first = `{"name":"P1","from":"2027-01-01","through":"2027-01-28"}`
  second = `{"name":"P2","from":"2027-02-01","through":"2027-02-28"}`
  expect cut(`{"kind":"listed","periods":[` + "{first},{second}]\}", "2027-01-28", "2027-03-09")
    == [
      "P1: 2027-01-28 2027-01-28",
      "none: 2027-01-29 2027-01-31",
      "P2: 2027-02-01 2027-02-28",
      "none: 2027-03-01 2027-03-09",
    ]
}

test "a cycle runs to both ends of time" {
  (start, length) = (date(each("0000-01-01", "9999-11-30", "9999-12-31")), each(1, 10_000))
  calendar: Calendar = each(:days(Cycle { start, length }), :months(Cycle { start, length }))
  (first, last) = (date("0000-01-01"), date("9999-12-31"))
  expect calendar.split(Span { from: first, through: first.plus(70) })[0].span.from == first
  expect calendar.split(Span { from: last.plus(-70), through: last }).last()?.span.through == last
}
