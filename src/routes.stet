// What a total means in the workbook's own terms, and the proof that a formula's totals are that.
// None of this runs.
part of formulas

// How much of a material is the ingredient, in units of 10^-places: the sum, over every route
// through the suppliers' breakdowns, of the percentages on that route multiplied together.
pub spec fn in_material(
  catalog: Catalog,
  material: Material?,
  ingredient: Int,
  end: End,
  places: Int,
) -> Int {
  decreases (max(places, 0), 1)

  if material is some(:ingredient(at)) and at == ingredient { return pow10(places) }
  some(:blend(at)) = material else return 0
  blend = catalog.book.blends.get(at) else return 0
  blend.lines.sum(line => in_line(catalog, line, ingredient, end, places))
}

// Each step of a route uses up 11 places, so claims ask for enough of them to count every route.
pub spec fn in_line(
  catalog: Catalog,
  line: BlendLine,
  ingredient: Int,
  end: End,
  places: Int,
) -> Int {
  decreases (max(places, 0), 0)

  if places < 11 { return 0 }
  share = if end is :top { line.share.high.units } else { line.share.low.units }
  share * in_material(catalog, catalog.find(line.name), ingredient, end, places - 11)
}

pub spec fn in_dose(
  catalog: Catalog,
  line: RecipeLine,
  ingredient: Int,
  end: End,
  places: Int,
) -> Int {
  line.percent.units * in_material(catalog, catalog.find(line.name), ingredient, end, places - 11)
}

pub spec fn in_recipe(
  catalog: Catalog,
  recipe: Recipe,
  ingredient: Int,
  end: End,
  places: Int,
) -> Int {
  recipe.lines.sum(line => in_dose(catalog, line, ingredient, end, places))
}

// Enough places to hold any ingredient's total exactly. Each percentage on a route adds 11, and no
// route has more steps than the formula has nodes.
pub spec fn Formula.ingredient_places(self) -> Int { 11 * @nodes.size }

// A group's total needs one step more, since each member's total is multiplied by the percentage
// that it counts as.
pub spec fn Formula.group_places(self) -> Int { @ingredient_places() + 11 }

// Both ends of the total are exact, in units of 10^-coarsest and in all finer ones.
pub spec fn Total.is_exact(self, catalog: Catalog, recipe: Recipe, coarsest: Int) -> Bool {
  max(@low.places, @high.places) <= coarsest and every places: Int {
    if places >= coarsest {
      @low.scaled(places) == in_recipe(catalog, recipe, @ingredient, :bottom, places)
        and @high.scaled(places) == in_recipe(catalog, recipe, @ingredient, :top, places)
    }
  }
}

pub proof fn total_is_exact(formula: Formula, catalog: Catalog, recipe: Recipe, total: Total) {
  require formula.is_unpacking_of(catalog.book, recipe), formula.is_total(total)
  claim total.is_exact(catalog, recipe, formula.ingredient_places())

  prove every places: Int {
    if places >= formula.ingredient_places() {
      total.low.scaled(places) == in_recipe(catalog, recipe, total.ingredient, :bottom, places)
        and total.high.scaled(places) == in_recipe(catalog, recipe, total.ingredient, :top, places)
    }
  } by {
    recipe_agrees(formula, catalog, recipe, total.node, total.ingredient, :bottom, places)
    recipe_agrees(formula, catalog, recipe, total.node, total.ingredient, :top, places)
  }
}

// The target is the ingredient's one node, or isn't a node if the ingredient has none.
spec fn is_node_of(nodes: [Node], target: Int, ingredient: Size) -> Bool {
  every at in 0..nodes.size {
    (nodes[at].material == :ingredient(ingredient)) == (at == target)
  }
}

proof fn recipe_agrees(
  formula: Formula,
  catalog: Catalog,
  recipe: Recipe,
  target: Int,
  ingredient: Size,
  end: End,
  places: Int,
) {
  require formula.is_unpacking_of(catalog.book, recipe),
    is_node_of(formula.nodes, target, ingredient)
  require places >= formula.ingredient_places()
  claim content(formula.nodes, formula.nodes.size - 1, target, end, places)
    == in_recipe(catalog, recipe, ingredient, end, places)

  last = formula.nodes.size - 1
  parts = formula.nodes[last].parts
  prove every row in 0..parts.size {
    brought(formula.nodes, last, parts[row], target, end, places)
      == in_dose(catalog, recipe.lines[row], ingredient, end, places)
  } by {
    node_agrees(formula, catalog, recipe, parts[row].node, target, ingredient, end, places - 11)
  }
}

proof fn node_agrees(
  formula: Formula,
  catalog: Catalog,
  recipe: Recipe,
  at: Size,
  target: Int,
  ingredient: Size,
  end: End,
  places: Int,
) {
  require formula.is_unpacking_of(catalog.book, recipe),
    is_node_of(formula.nodes, target, ingredient)
  require at < formula.nodes.size - 1, places >= 11 * at
  claim content(formula.nodes, at, target, end, places)
    == in_material(catalog, formula.nodes[at].material, ingredient, end, places)
  decreases at

  if formula.nodes[at].material is some(:blend(blend)) {
    (parts, lines) = (formula.nodes[at].parts, catalog.book.blends[blend].lines)
    prove every row in 0..parts.size {
      brought(formula.nodes, at, parts[row], target, end, places)
        == in_line(catalog, lines[row], ingredient, end, places)
    } by {
      node_agrees(formula, catalog, recipe, parts[row].node, target, ingredient, end, places - 11)
    }
  }
}

// An ingredient has a node exactly when the recipe may hold some of it.
pub proof fn has_node_if_present(
  formula: Formula,
  catalog: Catalog,
  recipe: Recipe,
  ingredient: Size,
) {
  require formula.is_unpacking_of(catalog.book, recipe)
  claim (any node in formula.nodes { node.material == :ingredient(ingredient) })
    == (in_recipe(catalog, recipe, ingredient, :top, formula.ingredient_places()) > 0)

  places = formula.ingredient_places()
  if formula.nodes.find_where(node => node.material == :ingredient(ingredient)) is some(target) {
    recipe_agrees(formula, catalog, recipe, target, ingredient, :top, places)
    recipe_holds(formula, target, target)
    content_is_positive(formula.nodes, formula.nodes.size - 1, target, places)
  } else {
    recipe_agrees(formula, catalog, recipe, -1, ingredient, :top, places)
    content_is_positive(formula.nodes, formula.nodes.size - 1, -1, places)
  }
}

pub proof fn is_absent_without_node(
  formula: Formula,
  catalog: Catalog,
  recipe: Recipe,
  ingredient: Size,
  end: End,
) {
  require formula.is_unpacking_of(catalog.book, recipe)
  require every node in formula.nodes { node.material != :ingredient(ingredient) }
  claim in_recipe(catalog, recipe, ingredient, end, formula.ingredient_places()) == 0

  recipe_agrees(formula, catalog, recipe, -1, ingredient, end, formula.ingredient_places())
  no_target_has_no_content(formula.nodes, formula.nodes.size - 1, end, formula.ingredient_places())
}

proof fn no_target_has_no_content(nodes: [Node], at: Size, end: End, places: Int) {
  require at < nodes.size
  claim content(nodes, at, -1, end, places) == 0
  decreases at

  prove every part in nodes[at].parts { brought(nodes, at, part, -1, end, places) == 0 } by {
    if part.node < at { no_target_has_no_content(nodes, part.node, end, places - 11) }
  }
}

// Whether any route leads from the node down to the target.
spec fn holds(nodes: [Node], at: Int, target: Int) -> Bool {
  claim if result { 0 <= target <= at }
  decreases max(at, 0)

  0 <= at < nodes.size
    and (at == target
      or any part in nodes[at].parts { part.node < at and holds(nodes, part.node, target) })
}

// Every node is used by a later one, so the recipe holds whatever any node holds.
proof fn recipe_holds(formula: Formula, at: Int, target: Int) {
  require holds(formula.nodes, at, target)
  claim holds(formula.nodes, formula.nodes.size - 1, target)
  decreases formula.nodes.size - at

  if formula.nodes.find_where(node => refers_to(node.parts, at)) is some(holder) {
    recipe_holds(formula, holder, target)
  }
}

proof fn content_is_positive(nodes: [Node], at: Int, target: Int, places: Int) {
  require 0 <= at < nodes.size, places >= 11 * at
  claim content(nodes, at, target, :top, places) >= 0
  claim (content(nodes, at, target, :top, places) > 0) == holds(nodes, at, target)
  decreases at

  prove every part in nodes[at].parts {
    brought(nodes, at, part, target, :top, places) >= 0
      and (brought(nodes, at, part, target, :top, places) > 0)
        == (part.node < at and holds(nodes, part.node, target))
  } by {
    if part.node < at { content_is_positive(nodes, part.node, target, places - 11) }
  }
}
