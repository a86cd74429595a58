import random
import ./fixtures { catalog_of, cream_book, ingredient_of, market_of, named, recipe_of, sheet_of }
import ./random_books { random_book }

fn after(changes: [Change]) -> Book {
  var catalog = catalog_of(cream_book())
  for change in changes { catalog = apply(catalog, change) }
  catalog.book
}

test "a renamed material keeps its lines and its limits" {
  before = sheet_of(after([]))
  expect sheet_of(after([:put_blend(0, named("Shield"), none)]))
    == before.replace("Guard", "Shield")
  expect sheet_of(after([:put_ingredient(2, named("Phenoxyethanal"))]))
    == before.replace("Phenoxyethanol", "Phenoxyethanal")
  expect sheet_of(after([:put_other_name(2, 0, named("PE"))]))
    == before.replace("페녹시에탄올", "PE")
}

test "an other name can become the main one" {
  book = after([:put_ingredient(0, named("Aqua"))])
  expect book.ingredients[0] == ingredient_of("Aqua = Water")
  expect book.recipes == cream_book().recipes
}

test "a name that's taken is refused" {
  expect after([:put_ingredient(1, named("aqua"))]) fails :material(_)
  expect after([:put_other_name(1, none, named("Guard"))]) fails :material(_)
  expect after([:put_recipe(none, named("cream"), none)]) fails :recipe(_)
}

test "a market takes one row for an ingredient, under any of its names" {
  rule = Rule { name: named("Aqua"), limit: :at_most(5) }
  expect after([:put_rule(0, each(none, some(1)), rule)]) fails :second_row(_, _, _)
  expect after([:put_rule(0, 0, rule)]).markets[0].rules[0] == rule
}

test "a market takes one row for each kind, whether it's added or edited" {
  rules = market_of("EU", "Aqua: 5:: leave-on; Water: 6:: rinse-off").rules
  added = rules.map(rule => Change.put_rule(0, none, rule))
  expect after(added).markets[0].rules[3..] == rules
  expect after(added + [:put_rule(0, each(none, some(0), some(3)), rules[1])]) fails :second_row(
    _,
    some(:rinse_off),
    _,
  )
}

test "a row for one kind can't bring a label name that would never be printed" {
  rule = market_of("Korea", "Water: 5: 글리세린: leave-on").rules[0]
  expect after([:put_rule(1, each(none, some(1)), rule)]) fails :second_label_name(_, _, _)
}

test "a row's new label name is accepted exactly when it would be printed" (seed: u64) {
  var rng = random.new(seed)
  catalog = catalog_of(random_book(edit rng))
  for at, rule in catalog.book.markets[0].rules {
    var edited = copy catalog.book
    edited.markets[0].rules[at].label_name = named("Fresh")
    edited.recipes = [recipe_of("Cream", "{rule.name} 100")]
    change = Change.put_rule(0, at, edited.markets[0].rules[at])
    is_ingredient = catalog.find(rule.name) is not none
    if is_ingredient and sheet_of(edited).contains("Fresh") {
      expect apply(catalog, change).book.markets == edited.markets
    } else if is_ingredient {
      expect apply(catalog, change) fails _
    }

    // Its limit can always be changed.
    _ = apply(catalog, :put_rule(0, at, Rule { ..rule, limit: :at_most(1) }))
  }
}

test "merged ingredients are listed once, under the stricter of their limits" {
  var book = cream_book()
  book.markets = [market_of("EU", "Glycerin: 20; Tea Extract: 9.5")]
  (from, into) = each((1, 3), (3, 1))
  sheet = sheet_of(apply(catalog_of(book), :merge(from, into)).book)
  expect sheet.contains("\nWater, {book.ingredients[into].name}, Phenoxyethanol\n")
  expect sheet.contains("9.51-9.64  OVER 9.5%")
}

test "removing a material or a name that's in use blocks the label" {
  no_guard = after([:remove_record(:blends, 0)])
  expect sheet_of(no_guard) fails :unknown_name(named("Guard"), named("Tea Base"))

  // Korea's row for Aqua has to go first.
  no_aqua = after([:remove_row(:markets, 1, 0), :remove_row(:ingredients, 0, 0)])
  expect sheet_of(no_aqua) fails :unknown_name(named("Aqua"), named("Tea Base"))
}

test "removing a row leaves its ingredient unchecked" {
  expect sheet_of(after([:remove_row(:markets, 0, 2)])).contains("0.88-1.13  UNCHECKED")
}
