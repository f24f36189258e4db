# Notes

## Open questions about the spec
- **Does "by pit and plant" mean one place or a pair?** Here each value belongs to one site, which is a pit or a plant. Ore from one pit to one plant needs a measure of its own.
- **Is a grade entered, or worked out?** Either. A `ratio` is worked out from two entered measures, and a `weighted` ratio is entered and weighed by another measure. Both combine as total copper over total dry weight.
- **What should a total show when a shift is missing?** Here it has no `value`. What the other shifts come to is sent apart, as `partial`.
- **Who may see what?** The spec names three jobs and no secrets, so everyone who is signed in reads everything. Nobody signs up: an admin adds people.

## Rules that must always hold
1. A combined grade is total copper over total dry weight, and never an average of grades.
2. Stock levels are never summed across time. A period shows the level at its end.
3. Flows add up to exactly the same total under every grouping and calendar.
4. A missing shift is never treated as zero.
5. A value that was accepted is never lost, and no change to a site or a measure hides it or changes what it means.
6. Only engineers define sites and measures, only clerks enter values, and only managers build tables.
