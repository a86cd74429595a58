// What a group's total means in the workbook's own terms, and the proof that a tally is that. None
// of this runs.
part of groups

// The largest percentage that the group has under any of the ingredient's names, or else 0.
spec fn counts_for(catalog: Catalog, members: [Member], ingredient: Int) -> Int {
  members
      .filter(member => catalog.find(member.name) is some(:ingredient(at)) and at == ingredient)
      .map(member => member.counts_as.units)
      .max()
    else 0
}

// How much of the recipe counts toward the group, in units of 10^-places. Each of the workbook's
// ingredients is counted once, with every route to it.
pub spec fn in_recipe(
  catalog: Catalog,
  recipe: Recipe,
  group: Group,
  end: End,
  places: Int,
) -> Int {
  range_list(0, catalog.book.ingredients.size)
    .sum(ingredient => added_by(catalog, recipe, group, ingredient, end, places))
}

spec fn added_by(
  catalog: Catalog,
  recipe: Recipe,
  group: Group,
  ingredient: Int,
  end: End,
  places: Int,
) -> Int {
  counts_for(catalog, group.members, ingredient)
    * formulas.in_recipe(catalog, recipe, ingredient, end, places - 11)
}

// Both ends of the tally are the group's, in units of 10^-places.
pub spec fn is_exact(
  tally: Tally,
  catalog: Catalog,
  recipe: Recipe,
  group: Group,
  places: Int,
) -> Bool {
  max(tally.low.places, tally.high.places) <= places
    and tally.low.scaled(places) == in_recipe(catalog, recipe, group, :bottom, places)
    and tally.high.scaled(places) == in_recipe(catalog, recipe, group, :top, places)
}

pub spec fn has_member_in(catalog: Catalog, group: Group, totals: [Total]) -> Bool {
  any total in totals { counts_for(catalog, group.members, total.ingredient) > 0 }
}

spec fn weighted(catalog: Catalog, group: Group, total: Total, end: End, places: Int) -> Int {
  amount = if end is :top { total.high } else { total.low }
  counts_for(catalog, group.members, total.ingredient) * amount.scaled(places - 11)
}

// The tally adds up these totals, in any units that are fine enough for each of them.
pub spec fn adds_up(tally: Tally, catalog: Catalog, group: Group, totals: [Total]) -> Bool {
  every places: Int {
    if places >= 0
        and (every total in totals { max(total.low.places, total.high.places) + 11 <= places }) {
      max(tally.low.places, tally.high.places) <= places
        and tally.low.scaled(places)
          == totals.sum(total => weighted(catalog, group, total, :bottom, places))
        and tally.high.scaled(places)
          == totals.sum(total => weighted(catalog, group, total, :top, places))
    }
  }
}

pub spec fn are_totals_of(
  found: [GroupTotal],
  groups: [Group],
  catalog: Catalog,
  totals: [Total],
) -> Bool {
  present = groups.filter(group => has_member_in(catalog, group, totals))
  found.size == present.size and every at, group in present {
    found[at].name == group.name and adds_up(found[at].tally, catalog, group, totals)
  }
}

pub proof fn tally_is_exact(
  tally: Tally,
  formula: Formula,
  totals: [Total],
  catalog: Catalog,
  recipe: Recipe,
  group: Group,
) {
  spec places = formula.group_places()

  require formula.is_unpacking_of(catalog.book, recipe), formula.are_totals(totals)
  require adds_up(tally, catalog, group, totals)

  claim is_exact(tally, catalog, recipe, group, places)

  prove every total in totals { max(total.low.places, total.high.places) + 11 <= places }
  end_is_exact(formula, totals, catalog, recipe, group, :bottom)
  end_is_exact(formula, totals, catalog, recipe, group, :top)
}

pub proof fn is_absent_without_member(
  formula: Formula,
  totals: [Total],
  catalog: Catalog,
  recipe: Recipe,
  group: Group,
) {
  spec places = formula.group_places()

  require formula.is_unpacking_of(catalog.book, recipe), formula.are_totals(totals)
  require not has_member_in(catalog, group, totals)

  claim in_recipe(catalog, recipe, group, :top, places) == 0

  end_is_exact(formula, totals, catalog, recipe, group, :top)
  prove every total in totals { weighted(catalog, group, total, :top, places) == 0 }
}

proof fn end_is_exact(
  formula: Formula,
  totals: [Total],
  catalog: Catalog,
  recipe: Recipe,
  group: Group,
  end: End,
) {
  spec places = formula.group_places()

  require formula.is_unpacking_of(catalog.book, recipe), formula.are_totals(totals)

  claim totals.sum(total => weighted(catalog, group, total, end, places))
    == in_recipe(catalog, recipe, group, end, places)

  prove every total in totals {
    weighted(catalog, group, total, end, places)
      == added_by(catalog, recipe, group, total.ingredient, end, places)
  } by {
    formulas.total_is_exact(formula, catalog, recipe, total)
  }

  count = catalog.book.ingredients.size
  prove every total in totals { total.ingredient < count } by {
    prove total.node < formula.nodes.size - 1
  }

  prove every ingredient in 0..count {
    if not any total in totals { total.ingredient == ingredient } {
      added_by(catalog, recipe, group, ingredient, end, places) == 0
    }
  } by {
    formulas.is_absent_without_node(formula, catalog, recipe, ingredient, end)
  }

  sum_by_ingredient(
    totals,
    count,
    ingredient => added_by(catalog, recipe, group, ingredient, end, places),
  )
}

// A sum over the totals is one over the first `count` ingredients, if the rest of those add
// nothing.
proof fn sum_by_ingredient(totals: [Total], count: Size, term: fn(Int) -> Int) {
  require labels.are_distinct(totals)
  require every ingredient in 0..count {
    term(ingredient) == 0 or any total in totals { total.ingredient == ingredient }
  }

  claim totals.sum(total => if total.ingredient < count { term(total.ingredient) } else { 0 })
    == range_list(0, count).sum(term)
  decreases count

  if count == 0 { return }
  sum_by_ingredient(totals, count - 1, term)

  // The last ingredient adds its term just once, since no two totals are of one ingredient.
  one_more_ingredient(totals, count - 1, term)
}

proof fn one_more_ingredient(totals: [Total], next: Int, term: fn(Int) -> Int) {
  require labels.are_distinct(totals)
  claim totals.sum(total => if total.ingredient < next + 1 { term(total.ingredient) } else { 0 })
    == totals.sum(total => if total.ingredient < next { term(total.ingredient) } else { 0 })
      + if totals.any(total => total.ingredient == next) { term(next) } else { 0 }
  decreases totals.size

  if not totals.is_empty() { one_more_ingredient(totals[..totals.size - 1], next, term) }
}
