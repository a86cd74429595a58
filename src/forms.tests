import ./fixtures { catalog_of, cream_book, group_of, named, recipe_of }

fn filled(take book: Book, take purpose: Purpose, values: [Str]) -> Change {
  var form = Form(book, purpose)
  for at, value in values { form.inputs[at].value = value }
  form.change(catalog_of(book))
}

test "a blend's line takes a range, and a recipe's doesn't" {
  expect filled(cream_book(), :row(:blends, 1, none), ["Water", "1~5"])
    == :put_blend_line(1, none, BlendLine {
      name: named("Water"),
      share: Share { low: 1, high: 5 },
    })

  expect filled(cream_book(), :row(:recipes, 0, none), [
    "Water",
    each("1-5", "0", ""),
  ]) fails Mistake { field: :dose, .. }
}

test "qs is what the other lines leave of 100%" {
  book = Book { recipes: [recipe_of("Cream", "Water 50; Glycerin 0.25")] }
  expect filled(book, :row(:recipes, 0, none), ["Oil", "QS"])
    == :put_recipe_line(0, none, RecipeLine { name: named("Oil"), percent: 49.75 })
  expect filled(book, :row(:recipes, 0, 0), ["Water", "q.s."])
    == :put_recipe_line(0, 0, RecipeLine { name: named("Water"), percent: 99.75 })
  expect filled(cream_book(), :row(:recipes, 0, none), ["Oil", "qs"]) fails Mistake {
    field: :dose,
    ..,
  }
}

test "a limit may be left blank, but one that can't be read isn't taken as blank" {
  expect filled(cream_book(), :row(:markets, 0, none), ["Oil", " "])
    == :put_rule(0, none, Rule { name: named("Oil") })
  expect filled(cream_book(), :row(:markets, 0, none), ["Oil", "0,5"]) fails Mistake {
    field: :limit,
    ..,
  }
}

test "no field takes anything but a digit for a digit of its figure" {
  shelf = each(Shelf.recipes, Shelf.blends, Shelf.markets, Shelf.groups)
  catalog = catalog_of(Book { ..cream_book(), groups: [group_of("Glycols", "Glycerin 100")] })
  var form = Form(catalog.book, :row(shelf, 0, 0))
  for char in fixtures.digit_lookalikes() {
    for figure in ["{char}", "1{char}", "{char}1", "0.5{char}%", "<1{char}", "1{char}-99"] {
      form.inputs[1].value = figure
      expect form.change(catalog) fails Mistake { field: :dose | :share | :limit | :counts_as, .. }
    }
  }
}

test "a name is needed" {
  expect filled(cream_book(), :record(each(Shelf.all), none), [" "]) fails Mistake {
    field: :own_name,
    ..,
  }
}

test "a form that's opened and accepted as it is changes nothing" {
  var book = Book { ..cream_book(), groups: [group_of("Glycols", "Glycerin 90.8; Glycol 100")] }
  book.recipes[0].kind = :leave_on
  book.markets[0].rules += fixtures.market_of("EU", "Glycols: 5: Diols: rinse-off: 0.01").rules
  shelf = each(Shelf.all)
  var purposes = List<Purpose>()
  for record in 0..shelves.record_count(book, shelf) {
    purposes.push(:record(shelf, record))
    for row in 0..shelves.row_count(book, shelf, record) { purposes.push(:row(shelf, record, row)) }
  }

  for purpose in purposes {
    expect changes.apply(catalog_of(book), filled(book, purpose, [])).book == book
  }
}

test "a threshold is above 0 and up to 1" {
  for typed in ["0.000000001", "1"] {
    expect filled(cream_book(), :row(:markets, 0, none), ["Oil", "", "", "", "{typed} %"])
        is :put_rule(_, _, Rule { list_above: some(threshold), .. })
      and percents.show(threshold) == typed
  }

  refused = each("1.000000001", "0.0000000001", "-0.1", "<0.1", "0.1²", "banned")
  expect filled(cream_book(), :row(:markets, 0, none), ["Oil", "", "", "", refused]) fails Mistake {
    field: :list_above,
    ..,
  }
}
