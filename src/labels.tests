import ./fixtures { blend_of, book_of, catalog_of, cream_book, market_of, named, recipe_of }

fn label_of(book: Book, market: Size) -> Label {
  catalog = catalog_of(book)
  totals = formulas.unpack(catalog, book.recipes[0]).totals()
  build(catalog, totals, [], book.markets[market], book.recipes[0].kind)
}

test "each market has its own names and verdicts" {
  (eu, korea) = (label_of(cream_book(), 0), label_of(cream_book(), 1))
  expect eu.list_text() == "Aqua, Glycerin, Phenoxyethanol, Tea Extract"
  expect eu.entries.map(entry => entry.verdict) == [:free, :free, :over(1), :unchecked]
  expect eu.checks()[2].excess() is some(excess) and excess.show(:up) == "0.13"
  expect korea.list_text() == "정제수, 글리세린, Phenoxyethanol, Tea Extract"
  expect korea.entries.map(entry => entry.verdict) == [:free, :within(10), :within(2), :free]
}

test "the estimate sets the order, and not the middle or the top of a range" {
  var book = cream_book()
  book.recipes = [recipe_of("Cream", "Mix 100")]
  book.blends = [blend_of("Mix", "Tea Extract <45; Water 25; Phenoxyethanol 20-30; Glycerin 24-28")]
  expect label_of(book, 0).list_text() == "Glycerin, Phenoxyethanol, Aqua, Tea Extract"
}

test "water that must be most of the jar comes first, however wide its range" {
  blends = [blend_of("Tonic", "Water 50-100; Tea 0.1-1")]
  var book = book_of("Glycerin 45; Tonic 55", "Glycerin; Water; Tea", blends)
  book.markets = [market_of("EU", "Water: 54.95")]
  label = label_of(book, 0)
  expect label.list_text() == "Water, Glycerin, Tea"
  expect label.entries.map(entry => entry.total.tally().range_text())
    == ["27.5-55", "45", "0.055-0.55"]
  expect label.checks()[0].excess() is some(excess) and excess.show(:up) == "0.05"
}

test "a range is estimated at every depth, and its total is left alone" {
  blends = [
    blend_of("Actives", "Glycerin 90; Peptide 5-25"),
    blend_of("Base", "Actives 40-80; Water 50"),
  ]
  recipe = "Base 20; Niacinamide 1.2; Water 78.8"
  label = label_of(book_of(recipe, "Glycerin; Niacinamide; Peptide; Water", blends), 0)
  expect label.list_text() == "Water, Glycerin, Niacinamide, Peptide"
  expect label.entries[3].total.estimate.compare(Amount.of(1)) == 0
  expect label.entries[3].total.tally().range_text() == "0.4-4"
}

test "estimates that tie keep the breakdown's order" {
  blends = [blend_of("Silk", "Squalane 20-40; Dimethicone 10-70; Water 50")]
  label = label_of(book_of("Silk 100", "Dimethicone; Squalane; Water", blends), 0)
  expect label.list_text() == "Water, Squalane, Dimethicone"
}

test "a blend's last billionth decides the order" {
  blends = [blend_of("Trio", "A 30-40; B 30-40; C 30-40")]
  label = label_of(book_of("Glycerin 25; Trio 75", "A; B; C; Glycerin", blends), 0)
  expect label.list_text() == "A, Glycerin, B, C"
}

test "an ingredient that's estimated at nothing is still on the label" {
  blends = [blend_of("Pure", "Tea <0.1; Water 100")]
  expect label_of(book_of("Pure 100", "Tea; Water", blends), 0).list_text() == "Water, Tea"
}

test "a market's names can't put one name on the label twice" {
  var book = cream_book()
  book.markets = [
    market_of("EU", each("Water:: glycerin", "Water:: Glycerin; Glycerin:: Glycerin")),
  ]
  expect label_of(book, 0) fails SharedName { name: named("Glycerin"), synonym: none }
}
