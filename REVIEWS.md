# Reviews

## 2027-01-07, at f23c938

**No bug was found.**

### What was tried, on the built server
- 90 generated mines against a separate model written from README.md and NOTES.md: about 34,000 sheets and 4,600 changes to rosters, collections and places, with chains of portions, surveys, a ratio's `max`, nested groupings and calendars over a leap day, and a kill. Every acceptance, sheet, cell and `missing` list agreed.
- Odd input: exponents, quoted and oversized numbers, repeated and misspelled fields, odd labels and people's names, and the years 0000 and 9999. Nothing was rounded to fit, and nothing panicked.
- Strangers, disabled people, old tokens, two admins, and a request resent with its `Idempotency-Key`.
- 300 races of an entry against fewer places, six kills while twelve callers wrote, a second server on the same folder, and data files cut short. No accepted value was lost, and a cut journal stops the server from starting.
- 1,000 sites with 1,000 measures: no request took a second. Ten years at nine sites, in a report of nearly 2,000,000 shifts of chained portions: 6 s, or up to 14 s with six at once.

### For the owner to decide
Each of these was seen, and follows from README.md or NOTES.md, but could hurt a user. The worst is first.

1. **`places` can't be lowered past a stored value.** After the ticket's case 3, changing `wet` to 0 places or `assay` to 2 gets 409, which doesn't say which value is in the way. The ticket says that places may be lowered and that nobody has to enter anything again. Today a clerk has to round each such value by hand, which loses its digits, clerk and time. This is NOTES.md's open question.
2. **A portion is rounded at each shift, and the error adds up.** Ten shifts of 100 t at 0.40%, with copper as a portion of 0 places, report 0 t of copper, and a `ratio` of the two reports 0.00%. Both are `complete`. The true figures are 4 t and 0.40%. And 0.6 t at 90% gives 1 t, or 166.67%. Once such a portion weighs a ratio that has values, its `places` can't be raised.
3. **Ore that's counted at two sites is added twice.** With one flow collected at both, 100 t at each totals 200 t, even if it's the same ore mined and then milled. No table can leave a site out.
4. **Old reports change with no trace.** Changing the `scale` of the ticket's `cu` to 1000 turns its 12.16 into 1.22. Any clerk can also overwrite any site's value, and the earlier one isn't kept.
5. **A stock's total can drop or go stale, and still be `complete`.** Ending one site's collection while it holds 5000 t takes the total from 5010 to 10 the next day. In a shutdown with no surveys, a reading from March 2026 is the level for January 2030, and the report doesn't say when it was read.
6. **Copper with no rock raises a grade, unless the ratio has a `max`.** 1 t in 100 t, and then 50 t in 0 t, reports 51.00%.
7. **A report can ask for a shift that no entry can cure.** If a site collects a stockpile's rock but not its copper, the whole mine's grade is `incomplete`, and the copper is refused as `not_due` at the shift that's named.
8. **Adding a shift to past days takes away their stock levels.** Changing the ticket's `mill` to 3 shifts from 03-01 is accepted, and `pile` goes from 4800 to `incomplete`.
9. **A value with seven or more places gets `bad_request`**, where the ticket and README.md say `too_many_places`. A spreadsheet's 0.30000000000000004 is one. It's refused either way.

### Also noticed
- Each restart with the same `ADMIN_NAME`, as in README.md's command, logs "WARNING: no working admin has the admin's name … To add an admin, give a new name". That admin still works. It's only a line in the log, but an operator who follows it adds an admin who outranks the real one.

## 2027-01-07, at 8f25aeb

A second review of the same code, which looked where the first didn't. **No bug was found.**

### What was tried, on the built server
- Redefining measures: about 39,000 generated changes of kind, unit, `min`, parts and `scale`, with removals, loops and reused names, among 19,000 sheets and 114 kills. A separate model agreed with every acceptance and refusal, and with each measure's total after every step.
- Upgrades: data saved by 8fb3f79, cb6d582 and 3dd7a6e, after a clean stop and after a kill. Reports, values, people and tokens were unchanged, and surveys, portions and new `places` worked on the old values. The two oldest builds won't start on upgraded data, and leave it whole.
- The data folder reached through a link, or swapped for a copy while in use, and running out of memory or of room for a file. A write that couldn't be saved got 503 or 507, and no accepted value was lost.
- Size: 1,971,000 values of each of two measures. Lowering `places` or adding a portion took under 0.5 s, and a restart 7 s. Twelve of the largest reports at once took up to 16 s, and kept no clerk waiting over 40 ms. The slowest change was 2.7 s, of the 3 s allowed, for a weight with 990 assays at 999 sites.
- People: a kill after a logout, a new password, a disabling or a lost duty, two clerks with one `Idempotency-Key`, and a list of 307. No access came back.
- Sending each kind of measure back as `GET` gave it, fields that belong to another kind, other spellings of numbers and dates, and invalid UTF-8. Nothing was misread.

### For the owner to decide
These are besides the nine above. Each was seen, and breaks no written rule, but could hurt a user. The worst is first.

1. **One engineer's change can silently undo another's.** One reads a flow, a second adds a pit and a `max` to it, and the first sends their copy back with new `places`. That's accepted, even with an `If-Match` header. The pit and the `max` are gone, and a total that was `incomplete` for the pit's shift becomes `complete`. A site that has values can't be dropped this way.
2. **A collection can't pause and resume while its site works.** Ore is collected at a pit through 03-01, and is wanted again from 03-04. A new `from` gets 409. Removing `through` is accepted, but the mine's total through 03-03 goes from 130 to `incomplete`, until a clerk makes up values for the gap.
3. **An assay can't be limited to some sites, or start on a date.** It's due wherever its weight is. With `wet` collected at a pit and a mill, and assays only taken at the mill, the mine's grade is always `incomplete`. NOTES.md names this for one that's defined late.
4. **A first value fixes a measure's `unit` and `min`.** Respelling `t` as `tonnes`, or lowering `min` from 0 to allow a negative adjustment, gets 409 until every value is taken back. Neither would change a stored figure.
5. **A report ignores a parameter that it doesn't know.** `&site=mill` gets 200 and the whole mine, with the mine's total in the first row. An unknown field in a body is refused.

### Also noticed
- README.md doesn't say that every value is held in memory, at about 110 bytes each, or how to back the data up. With a limit of 128 MB, entries got 507 after 934,600 values. After a restart, a ten-year report then got 503 until the limit was raised.
