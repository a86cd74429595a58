import ./fixtures { blend_of, catalog_of, cream_book, market_of, named, recipe_of }

fn label_of(book: Book, market: Size) -> Label {
  catalog = catalog_of(book)
  build(catalog, formulas.unpack(catalog, book.recipes[0]).totals(), book.markets[market])
}

test "each market has its own names and verdicts" {
  (eu, korea) = (label_of(cream_book(), 0), label_of(cream_book(), 1))
  expect eu.list_text() == "Aqua, Glycerin, Phenoxyethanol, Tea Extract"
  expect eu.entries.map(entry => entry.verdict) == [:free, :free, :over(1), :unchecked]
  expect eu.entries[2].excess() is some(excess) and excess.show(:up) == "0.13"
  expect korea.list_text() == "정제수, 글리세린, Phenoxyethanol, Tea Extract"
  expect korea.entries.map(entry => entry.verdict) == [:free, :within(10), :within(2), :free]
}

test "the middle of a range sets the order, and a tie keeps the recipe's order" {
  var book = cream_book()
  book.recipes = [recipe_of("Cream", "Mix 100")]
  book.blends = [blend_of("Mix", "Tea Extract <45; Water 25; Phenoxyethanol 20-30; Glycerin 24-28")]
  expect label_of(book, 0).list_text() == "Glycerin, Aqua, Phenoxyethanol, Tea Extract"
}

test "a market's names can't put one name on the label twice" {
  var book = cream_book()
  book.markets = [
    market_of("EU", each("Water:: glycerin", "Water:: Glycerin; Glycerin:: Glycerin")),
  ]
  expect label_of(book, 0) fails SharedName { name: named("Glycerin"), synonym: none }
}
