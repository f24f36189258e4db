// A manager's table: which measures it shows, and how its rows and columns are nested.
import json { Json }
import ./calendar { Calendar }
import ./days { Span }
import ./grouping { Grouping }
import ./names { Name }

pub type MeasureNames = List<Name>
  where it.size >= 1 and Set.of(it).size == it.size, "must have one or more, with no repeats"

// Outermost first.
pub type Levels = List<Name> where it.size <= 4

pub data Layout is Json { measures: MeasureNames, groupings: Levels = [], calendars: Levels = [] }

// The total, a group or a single site. `groups` names the groups that it's in, outermost first.
pub data Row { groups: List<Text?>, site: Text? = none, sites: List<Text> }

// The total's depth is 0, and each grouping adds one. The single sites are deepest.
pub spec fn Row.depth(self) -> Int {
  @groups.size + if @site is none { 0 } else { 1 }
}

// Whether the site belongs in this row, by the groupings from level `first` on.
pub spec fn Row.heads(self, site: Text, groupings: [Grouping], first: Int) -> Bool {
  (@site is none or @site == site) and every at, name in @groups {
    at < first or (groupings.get(at - first) is some(grouping) and grouping.puts(site, name))
  }
}

// How many times the rows at this depth count the site.
pub spec fn times_counted(found: [Row], depth: Int, site: Text) -> Int {
  found.sum(row => if row.depth() == depth { row.sites.count_of(site) } else { 0 })
}

// The total comes first, and each group comes before what's in it.
pub fn rows(sites: [Text], groupings: [Grouping], groups: [Text?] = []) -> List<Row> {
  claim terminates
  claim result.size > 0 and result[0] == Row { groups, sites }

  // The rows at each depth have every site once between them.
  claim every depth in groups.size..=groups.size + groupings.size + 1 {
    every site: Text { times_counted(result, depth, site) == sites.count_of(site) }
  }

  // A row has just the sites that belong under its heading.
  claim every row in result {
    groups.is_prefix_of(row.groups)
      and row.groups.size <= groups.size + groupings.size
      and every site: Text {
        row.sites.has(site) == (sites.has(site) and row.heads(site, groupings, groups.size))
      }
  }

  var found: List<Row> = [Row { groups, sites }]
  if groupings.first() is some(grouping) {
    parts = grouping.split(sites)
    for at, part in parts {
      invariant every site: Text {
        times_counted(found, groups.size, site) == sites.count_of(site)
      }

      invariant every depth in groups.size + 1..=groups.size + groupings.size + 1 {
        every site: Text {
          times_counted(found, depth, site) == parts[..at].sum(it => it.sites.count_of(site))
        }
      }

      // allow(deep-input): it goes one deeper for each of a Layout's few levels.
      inner = rows(part.sites, groupings[1..], groups + [part.name])
      prove every site: Text { times_counted(inner, groups.size, site) == 0 }
      found.append(inner)
    }
  } else {
    for at, site in sites {
      invariant every other: Text {
        times_counted(found, groups.size, other) == sites.count_of(other)
          and times_counted(found, groups.size + 1, other) == sites[..at].count_of(other)
      }

      found.push(Row { groups, site, sites: [site] })
    }
  }

  found
}

// If the rows at a depth count each site as often as `sites` does, they add up to as much.
pub proof fn rows_add_up(found: [Row], depth: Int, sites: [Text], amount: fn(Text) -> Int) {
  require every site: Text { times_counted(found, depth, site) == sites.count_of(site) }
  claim found.sum(row => if row.depth() == depth { row.sites.sum(amount) } else { 0 })
    == sites.sum(amount)

  sites_at_counts(found, depth)
  sites_at_sums(found, depth, amount)
  permutation_sum(sites_at(found, depth), sites, amount)
}

spec fn sites_at(found: [Row], depth: Int) -> [Text] {
  last = found.last() else return []
  sites_at(found[..found.size - 1], depth) + if last.depth() == depth { last.sites } else { [] }
}

proof fn sites_at_counts(found: [Row], depth: Int) {
  claim every site: Text {
    sites_at(found, depth).count_of(site) == times_counted(found, depth, site)
  }

  if found.size > 0 { sites_at_counts(found[..found.size - 1], depth) }
}

proof fn sites_at_sums(found: [Row], depth: Int, amount: fn(Text) -> Int) {
  claim found.sum(row => if row.depth() == depth { row.sites.sum(amount) } else { 0 })
    == sites_at(found, depth).sum(amount)

  if found.size > 0 { sites_at_sums(found[..found.size - 1], depth, amount) }
}

// The whole span, or a period. `periods` names it and those that it's in, outermost first.
pub data Column { periods: List<Text?>, span: Span }

pub spec fn days_at(found: [Column], depth: Int) -> [Int] {
  found.flat_map(column => if column.periods.size == depth { column.span.numbers() } else { [] })
}

// In the same order as rows. A week that crosses the end of its month is cut in two there.
pub fn columns(span: Span, calendars: [Calendar], periods: [Text?] = []) -> List<Column> {
  claim terminates
  claim result.size > 0 and result[0] == Column { periods, span }
  claim every column in result { column.periods.size >= periods.size }

  // The columns at each depth have every day once between them, in order.
  claim every depth in periods.size..=periods.size + calendars.size {
    days_at(result, depth) == span.numbers()
  }

  var found: List<Column> = [Column { periods, span }]
  if calendars.first() is some(calendar) {
    parts = calendar.split(span)
    for at, period in parts {
      invariant days_at(found, periods.size) == span.numbers()
      invariant every depth in periods.size + 1..=periods.size + calendars.size {
        days_at(found, depth) == range_list(
          span.from.number,
          if at == 0 { span.from.number } else { parts[at - 1].span.through.number + 1 },
        )
      }

      invariant at == 0 or span.from.number <= parts[at - 1].span.through.number

      // allow(deep-input): it goes one deeper for each of a Layout's few levels.
      inner = columns(period.span, calendars[1..], periods + [period.name])
      prove days_at(inner, periods.size) == []

      found.append(inner)
    }
  }

  found
}

// The columns at a depth add up to as much as their days do.
pub proof fn columns_add_up(found: [Column], depth: Int, amount: fn(Int) -> Int) {
  claim found.sum(column => if column.periods.size == depth {
    column.span.numbers().sum(amount)
  } else {
    0
  }) == days_at(found, depth).sum(amount)

  if found.size > 0 { columns_add_up(found[..found.size - 1], depth, amount) }
}
