// How much of each group a recipe holds.
import ./amounts { Amount }
import ./books { Group }
import ./catalogs { Catalog }
import ./formulas { Tally, Target, Total }
import ./names { Name }
import ./percents { Dose }

pub data GroupTotal { name: Name, tally: Tally }

// Returns the groups that have a member among the ingredients' totals, in the book's order.
pub fn totals_of(catalog: Catalog, totals: [Total]) -> List<GroupTotal> {
  catalog.book.groups
    .map(group => GroupTotal { name: group.name, tally: tally_of(catalog, group, totals) })
    .filter(total => not total.tally.targets.is_empty())
}

// This goes through the totals and not the members, so no ingredient is counted twice.
fn tally_of(catalog: Catalog, group: Group, totals: [Total]) -> Tally {
  percentages = percentages_of(catalog, group)
  var tally = Tally { targets: [], low: Amount.zero(), high: Amount.zero() }
  for total in totals {
    counts_as = percentages.get(total.ingredient) else continue
    tally.targets.push(Target { node: total.node, counts_as })
    tally.low = tally.low.plus(total.low.times(counts_as))
    tally.high = tally.high.plus(total.high.times(counts_as))
  }

  tally
}

// Returns the largest percentage that the group has for each of its ingredients.
fn percentages_of(catalog: Catalog, group: Group) -> Map<Size, Dose> {
  var percentages = Map<Size, Dose>()
  for member in group.members {
    some(:ingredient(at)) = catalog.find(member.name) else continue
    percentages[at] = max(percentages.get(at) else member.counts_as, member.counts_as)
  }

  percentages
}
