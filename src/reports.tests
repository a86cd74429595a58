import random
import ./books { Book }
import ./fixtures { catalog_of, cream_book, market_of, sheet_of }
import ./random_books { random_book }

test "the sheet has each market's list, its checks and the sources of any excess" {
  expect sheet_of(cream_book()) == """
    Ingredient labels for Cream

    == EU ==
    DO NOT USE: 1 over the limit, 1 unchecked

    Aqua, Glycerin, Phenoxyethanol, Tea Extract

    #  Ingredient      Total %    Check
    1  Aqua            89-89.5    ok, free
    2  Glycerin        9.11-9.24  ok, free
    3  Phenoxyethanol  0.88-1.13  OVER 1%
    4  Tea Extract     0.4        UNCHECKED

    Phenoxyethanol reaches 1.13%, which is 0.13 over its limit of 1%:
      0.9%   Guard at 1%
      0.9%     Phenoxyethanol at 80-90%
      0.23%  Tea Base at 10%
      0.18%    Guard at 1-2%, broken down above
      0.05%    페녹시에탄올 at 0-0.5%

    == Korea ==
    All ingredients checked, and none is over its limit

    정제수, 글리세린, Phenoxyethanol, Tea Extract

    #  Ingredient      Total %    Check
    1  정제수          89-89.5    ok, free
    2  글리세린        9.11-9.24  ok, max 10%
    3  Phenoxyethanol  0.88-1.13  ok, max 2%
    4  Tea Extract     0.4        ok, free

    """
}

test "an empty table passes nothing" {
  book = Book { ..cream_book(), markets: [market_of("Japan", "")] }
  expect sheet_of(book).contains("NOT FULLY CHECKED: 4 unchecked")
}

test "a ban is traced like any other excess" {
  book = Book { ..cream_book(), markets: [market_of("Japan", "Tea Extract: banned")] }
  expect sheet_of(book)
    .contains("Tea Extract reaches 0.4%, and is banned:\n  0.4%  Tea Base at 10%")
}

test "one market's refusal leaves the others their labels" {
  var book = cream_book()
  book.markets[0] = market_of("EU", "Water:: Glycerin")
  expect sheet_of(book).contains("== EU ==\nNO LABEL: Two ingredients")
  expect sheet_of(book).contains("정제수, 글리세린")
}

test "a label name can't put an ingredient on the label again, under another of its names" {
  book = Book { ..cream_book(), markets: [market_of("EU", "Tea Extract:: Aqua")] }
  expect not sheet_of(book).contains("Water, Glycerin, Phenoxyethanol, Aqua")
  expect sheet_of(book).contains("would both be printed as Water, also called Aqua. Merge them")
}

test "a label name may be that of an ingredient that the recipe doesn't have" {
  var book = Book { ..cream_book(), markets: [market_of("EU", "Tea Extract:: Parfum")] }
  book.ingredients.push(fixtures.ingredient_of("Fragrance = Parfum"))
  expect sheet_of(book).contains("Water, Glycerin, Phenoxyethanol, Parfum")
}

test "a row for the other kind never changes a sheet" (seed: u64) {
  var rng = random.new(seed), book = random_book(edit rng)
  (kind, other) = each((Kind.leave_on, Kind.rinse_off), (Kind.rinse_off, Kind.leave_on))
  book.recipes[0].kind = kind
  before = sheet_of(book)
  for rule in random_book(edit rng).markets.flat_map(market => market.rules) {
    edit rules = book.markets[rng.below(book.markets.size)].rules
    rules.insert(rng.below(rules.size + 1), markets.Rule {
      ..rule,
      label_name: none,
      only_for: other,
    })
  }

  expect sheet_of(book) == before
}

// Each market's printed list, and the names and totals of all that's on it or left off. They're
// empty if it has no label.
fn lists_of(book: Book) -> List<(Text, List<(Name, Total)>)> {
  build(catalog_of(book), book.recipes[0]).sections.map(section => match section.outcome {
    :label(label) =>
      (label.list_text(), label.entries.map(entry => (copy entry.name, copy entry.total)))
    :refused(_) => ("", [])
  })
}

test "groups and kinds change no total, and no printed list but by a kind's thresholds" (
  seed: u64,
) {
  var rng = random.new(seed), book = random_book(edit rng)
  before = lists_of(book)
  book.groups.clear()
  expect lists_of(book) == before

  whole = lists_of(without_thresholds(book))
  book.recipes[0].kind = none
  for edit market in book.markets {
    for edit rule in market.rules { rule.only_for = none }
  }

  expect lists_of(book).map(list => list.1) == before.map(list => list.1)
  expect lists_of(without_thresholds(book)) == whole
}

fn without_thresholds(take book: Book) -> Book {
  for edit market in book.markets {
    for edit rule in market.rules { rule.list_above = none }
  }

  book
}
