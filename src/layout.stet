// A manager's table: which measures it shows, and how its rows and columns are nested.
import json { Json }
import ./calendar { Calendar }
import ./days { Span }
import ./grouping { Grouping }
import ./names { Name }

pub type MeasureNames = List<Name>
  where it.size >= 1 and Set.of(it).size == it.size, "must have one or more, with no repeats"

// Outermost first.
pub type Levels = List<Name> where it.size <= 4

pub data Layout is Json { measures: MeasureNames, groupings: Levels = [], calendars: Levels = [] }

// The total, a group or a single site. `groups` names the groups that it's in, outermost first.
pub data Row { groups: List<Text?>, site: Text? = none, sites: List<Text> }

// The total comes first, and each group comes before what's in it.
pub fn rows(sites: [Text], groupings: [Grouping], groups: [Text?] = []) -> List<Row> {
  claim terminates

  var found: List<Row> = [Row { groups, sites }]
  if groupings.first() is some(grouping) {
    for part in grouping.split(sites) {
      // allow(deep-input): it goes one deeper for each of a Layout's few levels.
      found.append(rows(part.sites, groupings[1..], groups + [part.name]))
    }
  } else {
    for site in sites { found.push(Row { groups, site, sites: [site] }) }
  }

  found
}

// The whole span, or a period. `periods` names it and those that it's in, outermost first.
pub data Column { periods: List<Text?>, span: Span }

// In the same order as rows. A week that crosses the end of its month is cut in two there.
pub fn columns(span: Span, calendars: [Calendar], periods: [Text?] = []) -> List<Column> {
  claim terminates

  var found: List<Column> = [Column { periods, span }]
  if calendars.first() is some(calendar) {
    for period in calendar.split(span) {
      // allow(deep-input): it goes one deeper for each of a Layout's few levels.
      found.append(columns(period.span, calendars[1..], periods + [period.name]))
    }
  }

  found
}
