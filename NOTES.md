# Notes

## Open questions about the spec
None.

## Rules that must always hold
1. A combined grade is total copper over total dry weight, and never an average of grades.
2. Stock levels are never summed across time. A period shows the level at its end: a stock takes one reading from each site, never from after the period's end, and a stockpile's grade, a portion of a stock or a ratio that uses one never mixes two sheets of one site.
3. Flows, and portions of flows, add up to exactly the same total under every grouping and calendar.
4. A missing shift is never treated as zero, and nor is a missing weight or assay in anything that's worked from it.
5. A value that was accepted is never lost, and no change to a site or a measure hides it or changes what it means.
6. Only engineers define sites and measures, only clerks enter values, and only managers build tables.
7. No accepted sheet puts a ratio whose part it enters above that ratio's `max`. Giving a value to anything that a part is worked from counts as entering it.
8. Before it's rounded, a portion is never below 0 or above its weight, whatever the order of entries and changes.
9. A new entry never has more places than its measure has at that moment, and is never rounded to fit.
10. A request that's refused changes no part of a definition.
11. A request with `If-Match` never replaces or removes a definition that differs from the one that its tag came with.
12. A shift that a 409 names has a value that's in the way of that change.

## Other rules
- Each value belongs to one site, which is a pit or a plant. Ore from one pit to one plant needs a measure of its own.
- Every table covers every site. So if one measure is collected at both a pit and a plant, 100 t that's mined and then milled totals 200 t.
- A grade is either worked out, as a `ratio`, or entered, as a `weighted` ratio. Its dry weight is entered, or is a `portion` of a wet weight.
- A stockpile's grade is missing while just one of its parts is collected. The report names a shift for it, but no entry can cure that until an engineer makes the two collections match.
- A total with a missing shift has a null `value`. What the other shifts come to is sent apart, as `partial`.
- A later shift may be added to a past day. A stock's reading stays on its sheet, but it's no longer the closing one, so the stock is missing until the new shift is read.
- Everyone who is signed in reads everything but the list of people. Nobody signs up: an admin adds people.
- A shift is a production day and a number from 1, or 0 for a survey. The service knows no shift times or time zone.
- A shift that's due counts as missing until it's entered, even if it's in the future. For a month to date, end the report today.
- Values can't be entered for a day later than tomorrow in UTC.
- A correction replaces the value, and the last one wins. Only its clerk and time are kept, and no history.
- Any clerk may enter values for any site, and any manager may change any table.
- A stock that wasn't read at the last shift worked, or at a survey since, is missing, and an earlier reading never stands in. Readings at a day's other shifts are kept, but no report needs them.
- In a shutdown, a stock's reading stands until its collection ends, even if it's from before the period.
- A sheet shows a ratio or a portion of stocks at every shift, as `incomplete` if its parts weren't read there.
- A survey refuses a `ratio` or a `portion` as `not_due`, even one of stocks, and a name that isn't a measure as `unknown_measure`.
- Shift 0 is only named in place of an earlier shift if the period ends on a day that has one. A part that's never collected at the site has no beginning, so it doesn't change which shift is named.
- A `ratio` is due wherever either of its parts is, and a `weighted` ratio wherever its weight is. So one that's defined late shows its earlier shifts as missing.
- A shift counts toward a ratio only if it has both parts. But one whose weight was entered as 0 needs no `weighted` value.
- A portion is rounded at each shift, so one with fewer places than its weight may come to more than that weight. One that rounds to 0 is a weight of 0, so what it weighs needs no value.
- A definition that names a measure of the wrong kind gets `unknown_part`, even if that's itself. One that leads back to itself through a portion gets `too_deep`.
- A weight can't have a `min` below 0. A `ratio` has no `min`, so its `max` may be negative. A `portion` has neither.
- Sending a part's value again counts as entering it, so that's refused if the ratio's `max` has since been lowered past it. If a sheet puts several ratios too high, its refusal names one.
- A ratio is rounded once, with halves away from zero.
- Once a measure has values, only its `places`, `collected` and `max` may change, and it can't be removed. A new `max` only applies to new entries. If it's a `weighted` ratio whose weight is a portion, then that portion and any under it can't change at all, and the entered measures that it rests on may only change those three.
- `places` can't be lowered past a stored value. Zeros at a value's end don't count, so 5000.000 fits 0 places. A `weighted` ratio's combined figures are rounded to its new places, in old reports too.
- An entry with seven or more places is answered like any other with too many, however it's written, unless it's beyond 10^12. Any other number in quotes can't have an exponent, so "1e2" gets 400 `bad_request`. So does a `min`, a `max` or a `scale` with seven places.
- A roster or a collection can't drop a shift or a survey that has values, until a clerk takes them back.
- A 409 names one value, though others may be in the way too. It may be another measure's, such as an assay whose weight is being changed. If the change is to a unit, or to anything else that values fix, it names any of them.
- An `ETag` stands for what a `GET` shows, so a definition that's changed back has its old tag again. `If-Match` may list several tags, or be `*` for any definition that exists. A weak tag never matches. Sheets and people have no tags, and ignore the header.
- A body that can't be read (400), a missing duty (403) and a `DELETE` of what isn't there (404) come before 412. Other refusals come after it.
- A site's `kind` is only a label, and may change at any time.
- A report's unknown parameter is refused ahead of a missing or bad date, so `thru` in place of `through` is what's named. Other routes take no parameters, and ignore any.
- A group with no sites has no row.
- A report's first and last periods are cut to its dates, and an inner calendar's periods are cut where an outer one's end.
- A repeating calendar's periods are named by their first day. Months that start on a day that a month lacks start on its last day.
- Reports use today's definitions and values, so an old one changes after a correction.
- An admin sets a person's first password and can replace it, so an admin could act as anyone but a later admin. Admins can also give themselves any duty. People are disabled, and never removed.
- Sizes: values up to 10^12 either side of zero, 24 shifts a day, 2,000 stretches in a roster, 256 KiB in a definition, and 1,000 definitions of each kind. A report may have 3,660 days, 200,000 cells and 2,000,000 shifts over all of its sites and measures. That counts the shifts that are due on its days, and one for each day of a stock or with none due. A portion counts as one measure, whatever it rests on.
