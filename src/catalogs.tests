import ./fixtures { blend_of, cream_book, group_of, ingredient_of, market_of, named, recipe_of }

test "every name of a material finds it" {
  catalog = Catalog(cream_book())
  expect catalog.find(named(each("Water", "AQUA"))) == :ingredient(0)
  expect catalog.find(named("tea base")) == :blend(1)
  expect catalog.find(named("Eau")) is none
}

test "a name can't mean two materials" {
  var book = cream_book()
  name = each("aqua", "Water", "Guard")
  match each(0..3) {
    0 => book.ingredients.push(ingredient_of(name))
    1 => book.ingredients.push(ingredient_of("New = {name}"))
    else => book.blends.push(blend_of(name, ""))
  }

  expect Catalog(book) fails :material(_)
}

test "two recipes can't share a name" {
  var book = cream_book()
  book.recipes.push(recipe_of("CREAM", ""))
  expect Catalog(book) fails :recipe(_)
}

test "two markets can't share a name" {
  var book = cream_book()
  book.markets.push(market_of("eu", ""))
  expect Catalog(book) fails :market(_)
}

test "a market can limit a substance that isn't known yet, but not a blend" {
  var book = cream_book()
  book.markets = [market_of("EU", "Mercury: banned")]
  _ = Catalog(book)
  book.markets = [market_of("EU", "Guard: 1")]
  expect Catalog(book) fails :limit_on_blend(_, _)
}

test "a group can't share a name with an ingredient, a blend or another group" {
  expect Catalog(Book {
    ..cream_book(),
    groups: [group_of(each("water", "Aqua", "GUARD"), "")],
  }) fails :group_as_material(_)

  expect Catalog(Book { groups: [group_of("Metals", ""), group_of("metals", "")] }) fails :group(_)
}

test "a member can be a substance that isn't known yet, but not a blend or a group" {
  var book = Book {
    ..cream_book(),
    groups: [group_of("A", "Mercury 50; Aqua 1"), group_of("B", "Water 1")],
  }

  expect Catalog(book).is_group(named("a")) and not Catalog(book).is_group(named("Mercury"))
  book.groups[0] = group_of("A", "guard 100")
  expect Catalog(book) fails :blend_as_member(_, _)
  book.groups[0] = group_of("A", each("a 100", "b 100"))
  expect Catalog(book) fails :group_as_member(_, _)
}
