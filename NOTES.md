# Notes

## Open questions about the spec
None.

## Rules that must always hold
1. A combined grade is total copper over total dry weight, and never an average of grades.
2. Stock levels are never summed across time. A period shows the level at its end: a stock takes one reading from each site, never from after the period's end, and a stockpile's grade, a portion of a stock or a ratio that uses one never mixes two sheets of one site.
3. Flows, and portions of flows, add up to exactly the same total under every grouping and calendar.
4. A missing shift is never treated as zero, and nor is a missing weight or assay in anything that's worked from it.
5. A value that was accepted is never lost, and no change to a site or a measure hides it or changes what it means.
6. Only engineers define sites and measures, only clerks enter values, and only managers build tables.
7. No accepted sheet puts a ratio whose part it enters above that ratio's `max`. Giving a value to anything that a part is worked from counts as entering it.
8. Before it's rounded, a portion is never below 0 or above its weight, whatever the order of entries and changes.
9. A new entry never has more places than its measure has at that moment, and is never rounded to fit.
10. A request that's refused changes no part of a definition.
11. A request with `If-Match` never replaces or removes a definition that differs from the one that its tag came with.
12. A shift that a 409 names has a value that's in the way of that change.

## Other rules

### Measures
- Each value belongs to one site, and every table covers every site. So if one measure is collected at both a pit and a plant, 100 t that's mined and then milled totals 200 t. Ore from one pit to one plant needs a measure of its own.
- A collection is one run of days at each site, so it can't pause and resume while its site works. The shifts in a gap are missing until they're entered.
- A `weighted` ratio can't be limited to some of its weight's sites, or start on a date. So an assay is missing at a pit that only weighs its rock, and one that's defined late shows its earlier shifts as missing.
- A shift counts toward a `ratio` only if it has both parts. So a stockpile's grade is missing while just one of them is collected. The report names a shift for it, but no entry can cure that until an engineer makes the two collections match.
- Copper with no rock raises a `ratio`, unless that has a `max`. 1 t in 100 t, and then 50 t in 0 t, is 51%.
- A portion's rounding errors add up, so give it enough places before it weighs any values. With 0 places, ten shifts of 100 t at 0.4% come to 0 t of copper, and 90% of 0.6 t is 1 t. One that rounds to 0 is a weight of 0, so what it weighs needs no value.
- A definition that names a measure of the wrong kind gets `unknown_part`, even if that's itself. One that leads back to itself through a portion gets `too_deep`.
- A weight can't have a `min` below 0. A `ratio` has no `min`, so its `max` may be negative. A `portion` has neither.

### Stocks
- A stock that wasn't read at the last shift worked, or at a survey since, is missing. Readings at a day's other shifts are kept, but never stand in. So adding a later shift to a past day makes its stocks missing until that shift is read.
- A stock's total can be stale or drop, and still be `complete`. In a shutdown, a reading stands however old it is, and the report doesn't say when it was taken. When a site's collection ends, its level leaves the total.
- Shift 0 is only named in place of an earlier shift if the period ends on a day that has one. A part that's never collected at the site has no beginning, so it doesn't change which shift is named.

### Sheets
- A shift that's due is missing even if it's in the future, so end a report for the month to date today. Values can't be entered for a day later than tomorrow in UTC.
- No history is kept. Any clerk may replace any site's value, which then has only their name and time, and any manager may change any table. Reports use today's definitions and values, so an old one can change with no trace.
- A sheet shows a ratio or a portion of stocks at every shift, as `incomplete` if its parts weren't read there.
- A survey refuses a `ratio` or a `portion` as `not_due`, even one of stocks, and a name that isn't a measure as `unknown_measure`.
- Sending a part's value again counts as entering it, so that's refused if the ratio's `max` has since been lowered past it. If a sheet puts several ratios too high, its refusal names one.
- An entry with seven or more places is answered like any other with too many, however it's written, unless it's beyond 10^12. Any other number in quotes can't have an exponent, so "1e2" gets 400 `bad_request`. So does a `min`, a `max` or a `scale` with seven places.

### Reports
- A group with no sites has no row.
- A report's first and last periods are cut to its dates, and an inner calendar's periods are cut where an outer one's end.
- A repeating calendar's periods are named by their first day. Months that start on a day that a month lacks start on its last day.

### Refusals
- A body that can't be read (400), a missing duty (403) and a `DELETE` of what isn't there (404) come before 412, and other refusals come after it. A report's unknown parameter is refused ahead of a missing or bad date.
- An `ETag` stands for what a `GET` shows, so a definition that's changed back has its old tag again. `If-Match` may list several tags, or be `*` for any definition that exists. A weak tag never matches.
- A 409 names one value, though others may be in the way too. It may be another measure's, such as an assay whose weight is being changed. If the change is to a unit, or to anything else that values fix, it names any of them.

### People and sizes
- An admin sets a person's first password and can replace it, so an admin could act as anyone but a later admin. Admins can also give themselves any duty. People are disabled, and never removed.
- Sizes: values up to 10^12 either side of zero, 24 shifts a day, 2,000 stretches in a roster, 256 KiB in a definition, and 1,000 definitions of each kind. A report may have 3,660 days, 200,000 cells and 2,000,000 shifts over all of its sites and measures. That counts the shifts that are due on its days, and one for each day of a stock or with none due. A portion counts as one measure, whatever it rests on.
