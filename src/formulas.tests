import ./books { Book }
import ./fixtures { blend_of, catalog_of, cream_book, group_of, ingredient_of, recipe_of }

// Returns each total of the book's first recipe, or why there are none.
fn unpacked(book: Book) -> Text {
  formula = unpack(catalog_of(book), book.recipes[0]) catch e { return "{e}" }
  formula.totals()
    .map(total => "{formula.nodes[total.node].title} {total.tally().range_text()}")
    .join("; ")
}

test "an ingredient is added up across nested blends and other names" {
  expect unpacked(cream_book())
    == "Water 89-89.5; Glycerin 9.11-9.24; Tea Extract 0.4; Phenoxyethanol 0.88-1.13"
}

test "a recipe has to total exactly 100%" {
  var book = cream_book()
  total = each("99.999999999", "100.000000001", "150")
  rest = (Points.read(total) else panic("that's a number")) - 60
  book.recipes = [recipe_of("Cream", "Water 60; Aqua {rest}")]
  expect unpacked(book) == "The recipe totals {total}%, and must total exactly 100%."
}

test "an empty recipe has no totals" {
  expect unpacked(Book { recipes: [recipe_of("Cream", "")] }).contains("totals 0%")
}

test "a name that isn't known is never taken for a new ingredient" {
  var book = cream_book()
  book.ingredients[0] = ingredient_of("Water")
  expect unpacked(book) == "Aqua, in Tea Base, isn't a known ingredient or blend."
}

test "a group's name is refused, however deep it is" {
  var book = Book { ..cream_book(), groups: [group_of("Glycols", "Glycerin 100")] }
  book.blends[0] = blend_of("Guard", "glycols 100")
  expect unpacked(book) == "glycols, in Guard, is a group. A line needs an ingredient or a blend."
}

test "a breakdown that leaves something out is refused" {
  var book = cream_book()
  book.blends[0] = blend_of("Guard", "Phenoxyethanol 80-90")
  expect unpacked(book) == "The breakdown of Guard totals 80-90%, so it can't be 100%."
}

test "a blend that contains itself is refused, and the circle is named" {
  var book = cream_book()
  book.blends[0] = blend_of("Guard", "Water 50; Tea Base 50")
  expect unpacked(book) == "A blend contains itself: Tea Base > Guard > Tea Base."
  book.blends[0] = blend_of("Guard", "guard 100")
  expect unpacked(book) == "A blend contains itself: Guard > Guard."
}

test "a fault in a blend that the recipe doesn't use is no obstacle" {
  var book = cream_book()
  book.blends.push(blend_of("Draft", "Draft 1; Mystery 2"))
  expect unpacked(book) == unpacked(cream_book())
}

test "a blend with 2^100 routes to it is unpacked at once" {
  var book = Book { recipes: [recipe_of("Cream", "B100 100")], ingredients: [ingredient_of("B0")] }
  for level in 1..=100 {
    book.blends.push(blend_of("B{level}", "B{level - 1} 33.3; B{level - 1} 66.7"))
  }

  expect unpacked(book) == "B0 100"
}
