// A grouping sorts sites into named groups, such as by region or by contractor.
import json { Json }
import ./names { Label, Name }

pub data Group is Json { name: Label, sites: List<Name> }

pub type Groups = List<Group> where has_no_repeats(it), "can't have a group's name or a site twice"

pub data Grouping is Json { groups: Groups }

fn has_no_repeats(groups: [Group]) -> Bool {
  var names = Set<Text>(), sites = Set<Text>()
  groups.all(group => names.add(group.name) and group.sites.all(site => sites.add(site)))
}

pub fn Grouping.sites(self) -> List<Text> {
  @groups.flat_map(group => group.sites.map(site => Text(site)))
}

// Sites that no group lists go in one more, which is last, so that no grouping leaves any out.
fn Grouping.position_of(self, site: Str) -> Int {
  @groups.find_where(group => group.sites.any(listed => listed == site)) else @groups.size
}

// The name is none for the sites that no group lists.
pub data Part { name: Text?, sites: List<Text> }

// Shares these sites out among the groups, in the groups' order. A group that gets none is left
// out.
pub fn Grouping.split(self, sites: [Text]) -> List<Part> {
  @by_position(sites).entry_list().sorted_by(entry => entry.key).map(entry => {
    Part { name: @groups.get(entry.key)?.name, sites: entry.value }
  })
}

fn Grouping.by_position(self, sites: [Text]) -> Map<Int, List<Text>> {
  sites.group_by(site => @position_of(site))
}

// Whatever each site has, the groups have exactly as much between them.
pub proof fn groups_add_up(grouping: Grouping, sites: [Text], amount: fn(Text) -> Int) {
  claim grouping.split(sites).sum(part => part.sites.sum(amount)) == sites.sum(amount)

  groups = grouping.by_position(sites)
  sum_by_groups(sites, site => grouping.position_of(site), groups, amount)
  entries = groups.entry_list()
  permutation_sum(entries, entries.sorted_by(entry => entry.key), entry => entry.value.sum(amount))
}
