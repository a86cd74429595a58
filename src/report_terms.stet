// The terms that the claims on `build` use, and the proof of those claims. None of this runs.
part of reports

// Each term on a report says of all its markets what one further down says of a single market.
spec fn Report.follows_each_table(self, book: Book, kind: Kind?) -> Bool {
  every at in 0..@sections.size {
    follows_table(@sections[at], @formula, book, book.markets[at], kind)
  }
}

spec fn Report.has_exact_ingredients(self, catalog: Catalog, recipe: Recipe) -> Bool {
  every section in @sections {
    if section.outcome is :label(label) {
      has_its_ingredients(label, catalog, recipe, @formula.ingredient_places())
    }
  }
}

spec fn Report.has_exact_groups(self, catalog: Catalog, recipe: Recipe) -> Bool {
  every at, section in @sections {
    if section.outcome is :label(label) {
      has_its_groups(
        label,
        @formula.totals(),
        catalog,
        recipe,
        catalog.book.markets[at],
        @formula.group_places(),
      )
    }
  }
}

spec fn Report.passes_only_allowed_groups(self, catalog: Catalog, recipe: Recipe) -> Bool {
  every at, section in @sections {
    if section.outcome is :label(label) and label.is_passed() {
      every group in catalog.book.groups {
        is_allowed(group, catalog, recipe, catalog.book.markets[at], @formula.group_places())
      }
    }
  }
}

spec fn Report.omits_nothing_due(self, catalog: Catalog, recipe: Recipe) -> Bool {
  every at, section in @sections {
    if section.outcome is :label(label) {
      prints_all_due(label, catalog, recipe, catalog.book.markets[at], @formula.ingredient_places())
    }
  }
}

spec fn Report.refuses_only_shared_names(self, catalog: Catalog) -> Bool {
  every at, section in @sections {
    if section.outcome is :refused(_) {
      labels.has_shared_name(catalog, @formula.totals(), catalog.book.markets[at])
    }
  }
}

// If the section has a label, each ingredient of the formula is on it, named, judged and listed as
// this market's table says. This takes the formula's totals as given.
spec fn follows_table(
  section: Section,
  formula: Formula,
  book: Book,
  market: Market,
  kind: Kind?,
) -> Bool {
  :label(label) = section.outcome else return true
  section.market == market.name
    and label.names_each_once(book)
    and (every entry in label.entries {
      formula.is_total(entry.total)
        and entry.total.ingredient < book.ingredients.size
        and labels.is_judged(entry, book.ingredients[entry.total.ingredient], market, kind)
        and labels.is_listed_if_due(entry, book.ingredients[entry.total.ingredient], market, kind)
        and entry.name == labels.printed_name(book.ingredients[entry.total.ingredient], market)
    })
    and every at in 0..formula.nodes.size {
      formula.nodes[at].material is not some(:ingredient(_))
        or any entry in label.entries { entry.total.node == at }
    }
}

// The label has just the ingredients that the recipe may hold, each once and with its exact total.
// This is in the workbook's own terms, with amounts in units of 10^-places, and knows nothing of
// the formula or of any market.
spec fn has_its_ingredients(label: Label, catalog: Catalog, recipe: Recipe, places: Int) -> Bool {
  labels.are_distinct(label.entries.map(entry => entry.total))
    and (every entry in label.entries { entry.total.is_exact(catalog, recipe, places) })
    and every ingredient in 0..catalog.book.ingredients.size {
      (any entry in label.entries { entry.total.ingredient == ingredient })
        == (formulas.in_recipe(catalog, recipe, ingredient, :top, places) > 0)
    }
}

// The label has a line for just the groups that have a member in the recipe, in their order, each
// with its exact total, as judged by this market's table.
spec fn has_its_groups(
  label: Label,
  totals: [Total],
  catalog: Catalog,
  recipe: Recipe,
  market: Market,
  places: Int,
) -> Bool {
  present = catalog.book.groups.filter(group => groups.has_member_in(catalog, group, totals))
  label.groups.size == present.size and every at, check in label.groups {
    check.name == present[at].name
      and groups.is_exact(check.tally, catalog, recipe, present[at], places)
      and labels.is_group_judged(check, market, recipe.kind)
  }
}

// The top of the group's total is within each limit on it that isn't for the other kind. This is in
// the workbook's own terms, and knows nothing of lines or verdicts.
spec fn is_allowed(
  group: Group,
  catalog: Catalog,
  recipe: Recipe,
  market: Market,
  places: Int,
) -> Bool {
  every rule in market.rules {
    if rule.name.key == group.name.key
        and rule.limit is some(:at_most(limit))
        and not (rule.only_for is some(only) and recipe.kind is some(kind) and only != kind) {
      groups.in_recipe(catalog, recipe, group, :top, places) <= limit.units * pow10(places - 11)
    }
  }
}

// The printed list has each ingredient that the recipe may hold, unless a threshold applies to it
// and the top of its total is above none that does. This is in the workbook's own terms, and knows
// nothing of which threshold wins.
spec fn prints_all_due(
  label: Label,
  catalog: Catalog,
  recipe: Recipe,
  market: Market,
  places: Int,
) -> Bool {
  every at, ingredient in catalog.book.ingredients {
    top = formulas.in_recipe(catalog, recipe, at, :top, places)
    if top > 0 and not is_below_thresholds(ingredient, top, recipe.kind, market, places) {
      any entry in label.listed() { entry.total.ingredient == at }
    }
  }
}

spec fn is_below_thresholds(
  ingredient: Ingredient,
  top: Int,
  kind: Kind?,
  market: Market,
  places: Int,
) -> Bool {
  (any rule in market.rules {
    covers(rule, ingredient, kind) and rule.list_above is not none
  })
    and every rule in market.rules {
      if covers(rule, ingredient, kind) and rule.list_above is some(threshold) {
        top <= threshold.units * pow10(places - 11)
      }
    }
}

spec fn covers(rule: Rule, ingredient: Ingredient, kind: Kind?) -> Bool {
  ingredient.has_key(rule.name.key)
    and not (rule.only_for is some(only) and kind is some(known) and only != known)
}

// Each ingredient that the recipe may hold has one total, which is exact, and no other has any.
proof fn totals_are_exact(formula: Formula, totals: [Total], catalog: Catalog, recipe: Recipe) {
  spec places = formula.ingredient_places()

  require formula.is_unpacking_of(catalog.book, recipe), formula.are_totals(totals)

  claim labels.are_distinct(totals)
  claim every total in totals { total.is_exact(catalog, recipe, places) } by {
    formulas.total_is_exact(formula, catalog, recipe, total)
  }

  claim every ingredient in 0..catalog.book.ingredients.size {
    (any total in totals { total.ingredient == ingredient })
      == (formulas.in_recipe(catalog, recipe, ingredient, :top, places) > 0)
  } by {
    formulas.has_node_if_present(formula, catalog, recipe, ingredient)
  }
}

proof fn group_totals_are_exact(
  group_totals: [GroupTotal],
  formula: Formula,
  totals: [Total],
  catalog: Catalog,
  recipe: Recipe,
) {
  spec present = catalog.book.groups.filter(group => groups.has_member_in(catalog, group, totals))

  require formula.is_unpacking_of(catalog.book, recipe), formula.are_totals(totals)
  require groups.are_totals_of(group_totals, catalog.book.groups, catalog, totals)

  claim every at, total in group_totals {
    groups.is_exact(total.tally, catalog, recipe, present[at], formula.group_places())
  } by {
    groups.tally_is_exact(total.tally, formula, totals, catalog, recipe, present[at])
  }
}

// Exact totals that are judged by each market's table can't hide a group's excess or an ingredient
// that's due.
proof fn hides_nothing(report: Report, catalog: Catalog, recipe: Recipe) {
  spec formula = report.formula

  require formula.is_unpacking_of(catalog.book, recipe), formula.are_totals(formula.totals())
  require report.sections.size == catalog.book.markets.size
  require report.follows_each_table(catalog.book, recipe.kind)
  require report.has_exact_ingredients(catalog, recipe), report.has_exact_groups(catalog, recipe)

  claim report.passes_only_allowed_groups(catalog, recipe)
  claim report.omits_nothing_due(catalog, recipe)

  prove every at, section in report.sections {
    if section.outcome is :label(label) and label.is_passed() {
      every group in catalog.book.groups {
        is_allowed(group, catalog, recipe, catalog.book.markets[at], formula.group_places())
      }
    }
  } by {
    if section.outcome is :label(passed) {
      passed_is_allowed(
        passed,
        formula,
        formula.totals(),
        catalog,
        recipe,
        catalog.book.markets[at],
      )
    }
  }

  places = formula.ingredient_places()
  prove every at, section in report.sections {
    if section.outcome is :label(label) {
      prints_all_due(label, catalog, recipe, catalog.book.markets[at], places)
    }
  } by {
    if section.outcome is :label(built) {
      all_due_are_printed(built, catalog, recipe, catalog.book.markets[at], places)
    }
  }
}

proof fn passed_is_allowed(
  label: Label,
  formula: Formula,
  totals: [Total],
  catalog: Catalog,
  recipe: Recipe,
  market: Market,
) {
  spec places = formula.group_places()

  require formula.is_unpacking_of(catalog.book, recipe), formula.are_totals(totals)
  require label.is_passed(), has_its_groups(label, totals, catalog, recipe, market, places)

  claim every group in catalog.book.groups {
    is_allowed(group, catalog, recipe, market, places)
  } by {
    present = catalog.book.groups.filter(each => groups.has_member_in(catalog, each, totals))
    if present.find(group) is some(at) {
      amounts.is_above_at(label.groups[at].tally.high, places)
    } else {
      groups.is_absent_without_member(formula, totals, catalog, recipe, group)
    }
  }
}

proof fn all_due_are_printed(
  label: Label,
  catalog: Catalog,
  recipe: Recipe,
  market: Market,
  places: Int,
) {
  require places >= 11, has_its_ingredients(label, catalog, recipe, places)
  require every entry in label.entries {
    entry.total.ingredient < catalog.book.ingredients.size
      and labels.is_listed_if_due(
        entry,
        catalog.book.ingredients[entry.total.ingredient],
        market,
        recipe.kind,
      )
  }

  claim prints_all_due(label, catalog, recipe, market, places)

  prove every entry in label.entries {
    entry.is_listed
      or is_below_thresholds(
        catalog.book.ingredients[entry.total.ingredient],
        entry.total.high.scaled(places),
        recipe.kind,
        market,
        places,
      )
  } by {
    amounts.is_above_at(entry.total.high, places)
  }
}
