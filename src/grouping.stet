// A grouping sorts sites into named groups, such as by region or by contractor.
import json { Json }
import ./names { Label, Name }

pub data Group is Json { name: Label, sites: List<Name> }

pub type Groups = List<Group> where has_no_repeats(it), "can't have a group's name or a site twice"

pub data Grouping is Json { groups: Groups }

spec fn Group.lists(self, site: Text) -> Bool {
  any listed in @sites { listed == site }
}

spec fn are_apart(groups: [Group]) -> Bool {
  every at, group in groups {
    every other in 0..at {
      groups[other].name != group.name
        and every site in group.sites { not groups[other].lists(site) }
    }
  }
}

fn has_no_repeats(groups: [Group]) -> Bool {
  claim if result { are_apart(groups) }

  var names = Set<Text>(), sites = Set<Text>()
  for at, group in groups {
    invariant are_apart(groups[..at])
    invariant every earlier in 0..at {
      names.has(groups[earlier].name) and every site in groups[earlier].sites { sites.has(site) }
    }

    if not names.add(group.name) { return false }
    spec taken = sites
    for done, site in group.sites {
      invariant every other: Text {
        if taken.has(other) { sites.has(other) }
      }

      invariant every i in 0..done { sites.has(group.sites[i]) and not taken.has(group.sites[i]) }

      if not sites.add(site) { return false }
    }
  }

  true
}

pub fn Grouping.sites(self) -> List<Text> {
  @groups.flat_map(group => group.sites.map(site => Text(site)))
}

// Sites that no group lists go in one more, which is last, so that no grouping leaves any out.
fn Grouping.position_of(self, site: Str) -> Int {
  @groups.find_where(group => group.sites.any(listed => listed == site)) else @groups.size
}

// The sites that fall in one group. The name is none for those that no group lists.
pub data GroupSites { name: Text?, sites: List<Text> }

// Whether the site belongs under this name.
pub spec fn Grouping.puts(self, site: Text, name: Text?) -> Bool {
  match name {
    some(heading) => any group in @groups { group.name == heading and group.lists(site) }
    none => every group in @groups { not group.lists(site) }
  }
}

// Shares these sites out among the groups, in the groups' order. A group that gets none is left
// out.
pub fn Grouping.split(self, sites: [Text]) -> List<GroupSites> {
  // Each site is in exactly one part, which has the name of the group that lists it.
  claim every site: Text {
    result.sum(part => part.sites.count_of(site)) == sites.count_of(site)
  }

  claim every part in result {
    every site: Text {
      part.sites.has(site) == (sites.has(site) and @puts(site, part.name))
    }
  }

  prove are_apart(@groups)
  prove every at in 0..=@groups.size {
    every site: Text {
      (@position_of(site) == at) == @puts(site, @groups.get(at)?.name)
    }
  }

  groups = @by_position(sites)
  entries = groups.entry_list().sorted_by(entry => entry.key)
  prove every site: Text {
    entries.sum(entry => entry.value.count_of(site)) == sites.count_of(site)
  } by {
    sum_by_groups(sites, it => @position_of(it), groups, it => one_if_equal(it, site))
    count_is_sum(sites, site)
    prove every entry in entries {
      entry.value.count_of(site) == entry.value.sum(it => one_if_equal(it, site))
    } by {
      count_is_sum(entry.value, site)
    }

    permutation_sum(
      groups.entry_list(),
      entries,
      entry => entry.value.sum(it => one_if_equal(it, site)),
    )
    sum_same(
      entries,
      entry => entry.value.count_of(site),
      entry => entry.value.sum(it => one_if_equal(it, site)),
    )
  }

  entries.map(entry => GroupSites { name: @groups.get(entry.key)?.name, sites: entry.value })
}

fn Grouping.by_position(self, sites: [Text]) -> Map<Int, List<Text>> {
  sites.group_by(site => @position_of(site))
}

spec fn one_if_equal(a: Text, b: Text) -> Int {
  if a == b { 1 } else { 0 }
}

proof fn count_is_sum(sites: [Text], site: Text) {
  claim sites.count_of(site) == sites.sum(it => one_if_equal(it, site))
}
