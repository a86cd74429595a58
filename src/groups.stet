// How much of each group a recipe holds.
part group_terms

import ./amounts { Amount }
import ./books { Group, Member, Recipe }
import ./catalogs { Catalog }
import ./formulas { End, Formula, Tally, Target, Total }
import ./labels
import ./names { Name }
import ./percents { Dose }

pub data GroupTotal { name: Name, tally: Tally }

// Returns the groups that have a member among the ingredients' totals, in the book's order.
pub fn totals_of(catalog: Catalog, totals: [Total]) -> List<GroupTotal> {
  claim are_totals_of(result, catalog.book.groups, catalog, totals)

  var found = List<GroupTotal>()
  for group in catalog.book.groups {
    tally = tally_of(catalog, group, totals)
    if not tally.targets.is_empty() { found.push(GroupTotal { name: group.name, tally }) }
  }

  found
}

// This goes through the totals and not the members, so no ingredient is counted twice.
fn tally_of(catalog: Catalog, group: Group, totals: [Total]) -> Tally {
  claim adds_up(result, catalog, group, totals)
  claim result.targets.is_empty() == not has_member_in(catalog, group, totals)

  percentages = percentages_of(catalog, group)
  var tally = Tally { targets: [], low: Amount.zero(), high: Amount.zero() }
  for at, total in totals {
    invariant adds_up(tally, catalog, group, totals[..at])
    invariant tally.targets.is_empty() == not has_member_in(catalog, group, totals[..at])

    counts_as = percentages.get(total.ingredient) else continue
    tally.targets.push(Target { node: total.node, counts_as })
    tally.low = tally.low.plus(total.low.times(counts_as))
    tally.high = tally.high.plus(total.high.times(counts_as))
  }

  tally
}

// Returns the largest percentage that the group has for each of its ingredients.
fn percentages_of(catalog: Catalog, group: Group) -> Map<Size, Dose> {
  claim every ingredient: Size {
    (result.get(ingredient)?.units else 0) == counts_for(catalog, group.members, ingredient)
  }

  var percentages = Map<Size, Dose>()
  for row, member in group.members {
    invariant every ingredient: Size {
      (percentages.get(ingredient)?.units else 0)
        == counts_for(catalog, group.members[..row], ingredient)
    }

    some(:ingredient(at)) = catalog.find(member.name) else continue
    percentages[at] = max(percentages.get(at) else member.counts_as, member.counts_as)
  }

  percentages
}
