# Mine Production Measures

This is an HTTP service where a copper mine defines its own shift figures and how each combines, so that reports never add or average them wrongly. Engineers define the figures, clerks enter each shift's values, and managers build tables. The service works out every subtotal, and marks the shifts that are missing.

[SPEC.md](SPEC.md) is the owner's brief. [NOTES.md](NOTES.md) has the finer rules and the limits, which are worth reading before you define a real mine's measures.

## The words that it uses

- A **site** is a pit or a plant. Its **roster** says how many shifts it works each day, and a day with none is a **shutdown**.
- A **shift** is a production day and a number from 1. The service knows no shift times or time zone. Each day of a shutdown has a shift 0 instead, which is called a **survey**.
- A **sheet** holds all that was entered for one shift at one site.
- A **measure** is a figure that an engineer defines. A **flow**, such as tonnes mined, adds up over time. A **stock**, such as a stockpile's size, is a level that's read at a period's end. A **ratio**, such as a grade, is divided by a **weight**, such as tonnes of rock. A **portion** is a share of a weight, such as the dry tonnes in wet ones.
- A ratio's **parts** are the two measures that it's made from. A measure **rests on** everything that it's worked out from, at any depth. So dry tonnes rest on wet tonnes and moisture, and so does the copper in them.
- A flow or a stock is **collected** at the sites and on the days that its definition lists. It's **due** there, which means that the service expects its values. Any other measure is due wherever a flow or a stock that it rests on is.
- A shift is **missing** if a figure needs a value that's due there and hasn't been entered.
- A **grouping** sorts sites into named groups, and a **calendar** cuts time into periods. A **table** names some measures, groupings and calendars, and a **report** is a table that's filled in for some days.
- A **definition** is a site, a measure, a grouping, a calendar or a table. A **duty** is engineer, clerk or manager, and says what a person may change. An **admin** adds people and gives out duties.

## Running it

Build the server and start it:

    stet build
    ADMIN_NAME=root ADMIN_PASSWORD='a long password' tmp/main

It listens on `HOST` and `PORT` (127.0.0.1:8080), and keeps its data in the folder `DATA` (data/). The two `ADMIN_` settings add the first admin.

Then, in another terminal, take two shifts from the clerk's sheet to the manager's report:

```sh
api() { curl -sS -X "$1" "127.0.0.1:8080$2" -H "Authorization: Bearer $TOKEN" ${3:+--json "$3"}; }
token() { curl -sS 127.0.0.1:8080/login --json "$1" | sed 's/.*"token":"\([^"]*\)".*/\1/'; }

TOKEN=$(token '{"name": "root", "password": "a long password"}')
api POST /people '{"name": "ann", "password": "another password", "duties": ["engineer", "clerk", "manager"]}'
TOKEN=$(token '{"name": "ann", "password": "another password"}')

# The engineer
api PUT /sites/north '{"kind": "pit", "roster": [{"from": "2027-01-01", "shifts": 2}]}'
api PUT /measures/rock '{"kind": "flow", "unit": "t", "places": 0, "collected": {"north": {"from": "2027-01-01"}}}'
api PUT /measures/grade '{"kind": "weighted", "unit": "%", "places": 2, "weight": "rock", "max": 100}'

# The clerk
api PATCH /sites/north/shifts/2027-01-01/1 '{"values": {"rock": 900, "grade": 1}}'
api PATCH /sites/north/shifts/2027-01-01/2 '{"values": {"rock": 100, "grade": 3}}'

# The manager
api PUT /groupings/kind '{"groups": [{"name": "Pits", "sites": ["north"]}]}'
api PUT /calendars/daily '{"kind": "days", "start": "2027-01-01", "length": 1}'
api PUT /tables/output '{"measures": ["rock", "grade"], "groupings": ["kind"], "calendars": ["daily"]}'
api GET '/tables/output/report?from=2027-01-01&through=2027-01-02'
```

January 1 has 1000 t at a grade of 1.20, and not 2.00. January 2 is missing its two shifts, so the total for both days has no value:

    {"status":"incomplete","value":null,"partial":"1000","reported":2,"missing":2}

## Routes

Anyone who is signed in may read, apart from `/people`. A refusal has an `error` code and a `message`.

| Route | Who may change it | Body |
|-|-|-|
| `/sites/:name` | engineer | `kind` (`pit` or `plant`, which is only a label and may change), and a `roster` of `{from, shifts}`. Each gives the shifts a day until the next, and 0 is a shutdown |
| `/measures/:name` | engineer | See Measures |
| `/groupings/:name` | manager | `groups`, a list of `{name, sites}`. No site may be listed twice |
| `/calendars/:name` | manager | `kind` `days` or `months`, with a `start` and a `length`. Or `kind` `listed`, with `periods` of `{name, from, through}` |
| `/tables/:name` | manager | `measures`, and up to four each of `groupings` and `calendars`, outermost first |

Each of those takes `PUT`, `GET` and `DELETE`, and a `GET` without the name lists them all. A name is up to 64 of a-z, 0-9, `_` and `-`.

A `GET` of one gives an `ETag`, which only changes when that definition does. Send it back as `If-Match` on a `PUT` or a `DELETE`, so as not to undo someone else's change. If the definition no longer matches, the request gets 412 `changed` and changes nothing, and so does a `PUT` of one that has been removed. Without the header, the last change wins, as it always does for sheets and people.

| Route | Who | What it does |
|-|-|-|
| `PATCH /sites/:site/shifts/:day/:number` | clerk | Enters or corrects `values`, all or none. A null takes one back |
| `GET /sites/:site/shifts/:day/:number` | anyone | The shift's `values` and who entered them, its `ratios` and `portions`, and what's `missing`. That never lists a `ratio` or a `portion`. It only lists a stock, or a `weighted` ratio of one, at the day's last shift or a survey |
| `GET /tables/:name/report?from=&through=` | anyone | See Reports |
| `GET /healthz` | anyone, with no token | See Looking after it |
| `POST /login`, `POST /logout` | anyone | `name` and `password` get a bearer `token` |
| `POST /password` | anyone | `password` and `new_password` get a new `token` |
| `GET /people`, `POST /people` | admin | `name`, `password` and `duties` |
| `PUT /people/:id`, `PUT /people/:id/password` | admin | `duties` and `disabled`, or a new `password` |

### Measures

Each measure has a `kind`, a `unit` and 0 to 6 decimal `places`. One that's entered may have a `min` (0 by default) and a `max`.

| Kind | Also has | Over time | Across sites |
|-|-|-|-|
| `flow` | `collected`: a `from` and an optional `through` for each site | Added | Added |
| `stock` | The same | Read at the period's last shift, or see Surveys | Added |
| `ratio` | A `numerator`, a `weight`, a `scale` (100 for percent) and an optional `max`. It isn't entered | scale × total numerator ÷ total weight | The same |
| `weighted` | A `weight`. It's entered for each shift, as an assay is | Total of value × weight ÷ total weight | The same |
| `portion` | `by`, which is a `weighted` ratio, a `scale` and an optional `rest`. It isn't entered. See Portions | As that ratio's weight | Added |

A ratio's parts are flows or stocks, or portions of them, and not one of each. A ratio of stocks, such as a stockpile's grade, is read at the period's end too. A ratio is rounded once, after its totals are divided, with halves away from zero.

If a `ratio` has a `max`, a sheet that gives a value to either part, or to anything that a part is worked from, is refused whole when that shift would then have both, and scale × numerator would be above max × weight. That's compared before any rounding. The refusal is 400 `out_of_range`, and names the ratio. Taking a value back is never refused for this. A `max` may be added, changed or removed at any time, and only applies to new entries.

### Changing what has values

Once a measure has values, only its `places`, `collected` and `max` may change, and it can't be removed. A new `max` only applies to new entries. Any other change gets 409 until every value is taken back, even one that only respells the `unit` or lowers the `min`. Nor can a roster or a collection drop a shift or a survey that has values.

If a stored value is in the way of a change, the 409's `message` names it, as in "See wet at mill on 2026-03-02, shift 2."

An engineer may raise or lower the `places` of a flow, a stock or a `weighted` ratio at any time, by the usual `PUT`, even if a portion rests on it. `collected` and `max` may change in the same request.

- From then on, an entry with more than the new `places` gets 400 `too_many_places`.
- Sheets and reports show the measure with its new `places`, for old shifts too. Each value keeps its clerk and time, and the portions and ratios that are made from it keep their own `places`.
- A stored value is never rounded. So lowering `places` gets 409 while one needs more: 5000.000 can become 5000, but 100.5 has to be corrected or taken back first.

### Portions

This goes on from the example above. It works out dry tonnes from wet ones and their moisture, and then copper from an assay of the dry tonnes:

```sh
api PUT /measures/wet '{"kind": "flow", "unit": "t", "places": 0, "collected": {"north": {"from": "2027-01-01"}}}'
api PUT /measures/moisture '{"kind": "weighted", "unit": "%", "places": 1, "weight": "wet"}'
api PUT /measures/dry '{"kind": "portion", "unit": "t", "places": 0, "by": "moisture", "scale": 100, "rest": true}'
api PUT /measures/assay '{"kind": "weighted", "unit": "%", "places": 2, "weight": "dry"}'
api PUT /measures/cu '{"kind": "portion", "unit": "t", "places": 2, "by": "assay", "scale": 100}'
api PATCH /sites/north/shifts/2027-01-01/1 '{"values": {"wet": 1000, "moisture": 10, "assay": 1}}'
api GET /sites/north/shifts/2027-01-01/1
```

The sheet's `portions` show 900 t for `dry` and 9.00 t for `cu`.

- At each shift, a portion is its ratio's weight × value ÷ `scale`, or with `rest`, weight × (`scale` − value) ÷ `scale`. That's rounded to `places`, with halves away from zero, and everything else uses the rounded figure.
- It's a flow or a stock as that weight is, and is due where that is. It's missing if the weight or the value is, but a weight of 0 gives 0 without a value. It always follows the values as they stand.
- A portion may be taken from another, in a chain of up to three. A definition that ends a longer chain, or is in a loop, gets 400 `too_deep`.
- While a portion uses a ratio, a value for it below 0 or above the portion's `scale` gets 400 `out_of_range`. Defining or changing a portion gets 409 if such a value is stored.
- Once a `weighted` ratio has values, its weight can't become a portion. If it's one already, then it and any portion under it can't change, and the entered measures that it rests on may only change their `places`, `collected` and `max`. Otherwise it's 409.

### Surveys

Each day that a roster gives 0 shifts, from its first day on, has a survey, which is shift 0. It's entered, read and taken back like any sheet. It takes the stocks that are collected that day and the `weighted` ratios that they or their portions weigh, and refuses other measures as `not_due`. Surveys are optional, and never count in a flow.

For a period that ends on such a day:
- A stock's level is its latest survey since the last shift worked, or else that shift's reading.
- A ratio of stocks uses the latest of those surveys that has either part, or else that shift. It's missing unless that one sheet has what it needs. A `weighted` ratio's parts are its own value and its weight.
- So does a portion of a stock. Where there's a portion, a figure's parts are all the entered measures that it rests on, at any depth.
- If the missing shift is from before the stock or a part was first collected, the report names shift 0 of the period's last day instead. So it does for a site that has never worked a shift, and has no survey.

### Reports

A report takes `from` and `through`. Any other parameter gets 400 `unknown_name`, with its name in `field`. Other routes ignore parameters.

`columns` has the whole span and then each period, and `rows` has the total, each group and each site. A subtotal comes before its parts. Sites in no group, and days in no period, are gathered under a null name. A row's `cells` has a list for each measure, with a cell for each column. Figures are exact decimals, sent as text.

| A cell's `status` | Means |
|-|-|
| `complete` | `value` is the figure |
| `incomplete` | `missing` shifts weren't entered, so `value` is null. `partial` is what the `reported` ones come to |
| `no_weight` | It's a ratio whose weights add up to zero |
| `not_due` | No shift was due |

The report's own `missing` names those shifts. It stops at 10,000, and then `more_missing` is true.

## Looking after it

**Memory.** Every value is held in memory, at about 110 bytes each, so a million values take about 110 MB. The server may use all of the machine's or the container's memory, unless `STET_MEMORY` sets a limit such as `2G`. Keep the values within half of that. Once three quarters is in use, entries get 507, and a large report may get 503. A start reads every value, which takes a few seconds for each million.

**Backups.** All of the data is in the folder `DATA`, and the service keeps no other copy. Stop the server, with Ctrl-C or SIGTERM, copy the whole folder, and start it again:

    cp -a data data-backup

Keep that copy on another machine, and keep it private, since it has people's password hashes. To restore it, stop the server, put the copy in the folder's place, and start the same build or a later one:

    mv data data-damaged
    cp -a data-backup data

That loses every change since the backup, including new passwords, logouts and disablings, so repeat those. The server won't start on data that's damaged, and an older build may refuse a newer one's data. After the first start, set `DATA_THERE=1`, so that it won't start empty if the folder is missing. The server doesn't know about these copies, so its log still says that it knows of no backup.

**Health.** `GET /healthz` needs no token. It gets 200 and `ok` while the server is ready for requests, and 503 once it's shutting down or is stuck. It doesn't tell you whether the disk has room.

**Admins.** To replace an admin, restart with a new `ADMIN_NAME` and `ADMIN_PASSWORD`. A name that's in use changes nothing, and the log only warns if it isn't a working admin's. An admin can disable earlier admins or replace their passwords, but can't do either to themselves or a later one.

## What's proved, and what's tested

`stet prove` checks the proofs, and `stet test --scripts` runs the tests. What's proved of reports holds for every report that's made, from the stored rows to the text in its cells. What's proved of every route covers any that's added later, and is also checked on every change as the service runs.

### The promises in SPEC.md

All four are proved of reports.

1. **A combined grade is total copper over total weight.** It's rounded once, with a half going away from zero. When a `ratio` has a value, it's worked from the totals that its numerator's and its weight's own cells show. Before it's rounded, a combined grade lies between the grades of the shifts or sites that it combines, unless one has copper but no weight. It's up to the engineer to name a dry weight.
2. **Stock levels are never summed across time.** A stock, a portion of one or a ratio of those takes just one sheet from each site, and never one from after the period's end. That's the last shift worked, or in a shutdown the survey that Surveys describes.
3. **Flows add up to the same total under every grouping.** A flow, or a portion of one, adds up to the same total at any depth of rows and of columns, whatever the table. An incomplete cell counts for its `partial`. A flow's cell counts every value that's stored for its sites and days, once, and a portion's counts each shift's rounded figure once.
4. **A missing shift is never treated as zero.** A shift that's due and wasn't entered adds nothing to a sum or to its weight, and no cell that needs it has a value. But a shift whose weight is 0 needs no value for a `weighted` ratio, such as an assay.

### What else is proved

Reports say what this page describes:
- Each cell has the status, counts and number that the tables above give for its row's sites and its column's days.
- A row has just the sites that belong under its heading. Each depth of rows has every site once, and each depth of columns has every day once.
- At each shift, a portion is the share that Portions gives, and is missing just when that section says. The share is never below 0 or above its weight, though rounding may then take it above.
- A flow's, a stock's or a `weighted` ratio's figure is written with just the `places` that its measure has now.
- While a stock, or each stock of a ratio, is collected, the shift that's found to be missing for it is on the roster and has it due. The same goes for all that a portion of a stock rests on. So it can be entered there, once that day has begun. This is proved of each site's missing shifts, before they're put in the report's list.

Every route keeps out the wrong people and the wrong values:
- Only an engineer changes sites and measures, only a clerk values, only a manager groupings, calendars and tables, and only an admin duties.
- A value that's saved fits its measure's `places`, `min` and `max` as they are at that moment. It's on a rostered shift or a survey where that measure is due. A survey only gets stocks and the `weighted` ratios that they or their portions weigh.
- A value is never saved if a `ratio` that's worked from it would then be above its `max` at that shift. A later change to a definition can still put that shift above it.
- No stored value is ever below its measure's `min`. Nor is one ever below 0 or above the `scale` of a portion that uses it, whichever came first.
- No stored value ever has more places than its measure, whichever came first.

Every route keeps each value, and what it means:
- A change to a site or a measure edits no value, nor its clerk or time, and leaves each on a rostered shift or a survey where its measure is due.
- A measure that has values keeps its kind, unit, `min` and weight. A weight that's a flow stays a flow, and one that's a stock stays a stock.
- Once a portion weighs a ratio that has values, it and any portion under it don't change. The entered measures that it rests on only change their `places`, `collected` and `max`. Other portions, and a `ratio`, can be redefined, and old reports then change.

What's sent is saved, unless there's a reason. This is proved of the functions that today's routes call, and a later route needn't call them:
- Once a sheet's clerk and shift are accepted, each value is saved as it was sent and no other is touched. The sheet is accepted if its values are due, and fit their measures and any portion's `scale`, unless one of them would leave a ratio above its `max`.
- Where its measure is due, a value is refused as `too_many_places` just when it has more than that measure. Seeing that a number has seven or more is only tested.
- A change to a site or a measure that's accepted is saved as it was given, under that name alone. The checks on stored values only refuse it by finding one that it would drop, give another meaning, or leave outside its `places` or a portion's `scale`. Putting that value's name in the 409 is only tested.

### Where the proofs stop

- The proofs take the word of Stet's libraries for the store, for big numbers and for who is signed in, and they don't cover a request that panics.
- They assume that the data began empty, and that only this service has changed it. Nothing checks that values saved some other way are in range, within their places and on a shift where they're due. If they aren't, a report could leave them out or get a figure wrong.
- They end at the report as a value. Choosing its table and dates from the request, refusing other parameters, and writing it as JSON, are only tested.

### What's only tested

These are tested, and not proved:
- Where a calendar's periods begin and what they're called, the order of rows, a report's `units`, and putting together its `missing` list. Reports on generated mines are compared with a separate, plain model, which lays out its own rows and columns.
- That a fair change to a site or a measure is accepted. Generated runs of entries and changes are compared with a plain model, which also checks that the values count as they did after each change and after a crash. Another model does the same for chains of portions on one sheet, without the crash.
- That a request with `If-Match` only replaces or removes the definition that its tag came with. Generated runs try it on each kind, and two changes race with one tag, also under crashes.
- That a refused sheet saves none of its values, and that a refused request changes no part of a definition. The store discards their edits.
- That a sheet's site, day, shift and numbers are read from the request as they were sent, without rounding. Generated numbers are sent in each of their spellings.
- What a shift's sheet shows and asks for, a refusal's code and message, and that a day has begun before it gets values.
- That a report is made whenever it's within the limits on its size, and refused past them.
- That strangers can't read the mine's data, that only an admin manages people, whom an admin can disable or give a new password, and when a restart warns about the admin's name.
- That an accepted value outlasts a crash, a power cut or a full disk.

These are tested, and also checked on every change as the service runs: nothing that's in use is removed, a ratio's or a portion's parts still fit together, no chain of portions is too long or a loop, and there are at most 1,000 definitions of each kind.
