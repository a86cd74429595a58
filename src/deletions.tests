// Deleting records and rows, and being refused while a member or a market's row needs them.
import io
import random
import system { FakeDisk }
import ./books { Book }
import ./changes { Change, Shelf }
import ./desks { Desk, shows, workbook_file }
import ./fixtures {
  catalog_of, cream_book, eu_parabens_book, group_of, ingredient_of, market_of, parabens_book,
  two_of_each_book,
}
import ./keyboard { clear, down, end, escape, left, member_box, right, row_box }
import ./names { Name }
import ./random_books { random_book }
import ./store

with Fs, Disk, FileInfo, FileControl = FakeDisk.new()

test "a row is deleted only after y" {
  var desk = Desk(cream_book())
  expect shows(desk.press("{right}{down}d"), "Delete the line Glycerin?")
  expect shows(desk.press("n"), "Total 100%")
  expect shows(desk.press("dy"), "Total 91%")
}

test "d says how many rows would go with a record, and n or Esc changes nothing" {
  (screen, question) = each(
    ("1", "Delete the recipe Cream, and its 3 lines?"),
    ("3", "Delete the ingredient Methylparaben, and its 1 other name?"),
    ("4", "Delete the market EU, and its 4 rows?"),
    ("6", "Delete the group Parabens, and its 1 member?"),
  )
  var desk = Desk.on_file(eu_parabens_book())
  expect shows(desk.press("{screen}d"), question)
  after = desk.press(each("n", escape))
  expect desk.app.dialog is none and not shows(after, "undo")
  expect desk.app.book() == eu_parabens_book() and store.load(".").book == eu_parabens_book()
  expect desk.press("u") == after
}

test "d deletes the selected record or row, and nothing else" {
  // The second ingredient has to be one that no row goes by.
  var book = two_of_each_book()
  book.ingredients.insert(1, ingredient_of("Urea = Carbamide = E927b"))
  var desk = Desk(book), less_row = copy book, less_record = copy book
  shelf = each(Shelf.all)
  match shelf {
    :recipes => _ = (less_row.recipes[1].lines.remove(1), less_record.recipes.remove(1))
    :blends => _ = (less_row.blends[1].lines.remove(1), less_record.blends.remove(1))
    :ingredients =>
      _ = (less_row.ingredients[1].other_names.remove(1), less_record.ingredients.remove(1))
    :markets => _ = (less_row.markets[1].rules.remove(1), less_record.markets.remove(1))
    :groups => _ = (less_row.groups[1].members.remove(1), less_record.groups.remove(1))
  }

  key = if shelf is :groups { 6 } else { Int(shelf) + 1 }
  _ = desk.press("{key}{down}{right}{down}dy")
  expect store.load(".").book == less_row
  _ = desk.press("{left}dy")
  expect store.load(".").book == less_record
}

test "the last record can be deleted" {
  var desk = Desk(cream_book())
  expect shows(desk.press("4{down}dydy"), "There are no markets yet.")
}

test "an ingredient can't be deleted until no member and no row goes by any of its names" {
  var desk = Desk(parabens_book())
  expect shows(desk.press("6{right}a" + member_box(name: "Nipagin") + "5"), "✗ EU")
  saved = io.read_text(workbook_file)
  expect shows(
    desk.press("3dy"),
    "Methylparaben can't be deleted while it is a member of Parabens and has a row in EU, US.",
  )
  expect io.read_text(workbook_file) == saved

  _ = desk.press("4{right}{down}dy{left}{down}{right}{down}dy3dy")
  expect desk.message() == "Methylparaben can't be deleted while it is a member of Parabens."
  expect shows(desk.press("6{right}{end}dy3dy1"), "Methylparaben 0.6 unknown name")
}

test "an other name can't be deleted until no member and no row goes by it" {
  book = Book {
    ingredients: [ingredient_of("Methylparaben = Nipagin")],
    groups: [group_of("Parabens", "Nipagin 100")],
    markets: [market_of("EU", "Nipagin: 0.4")],
  }

  var desk = Desk.on_file(book)
  expect shows(
    desk.press("3{right}dy"),
    "Nipagin can't be deleted while it is a member of Parabens and has a row in EU.",
  )
  expect store.load(".").book == book

  (member, row) = (
    "6{right}e" + member_box(name: "{clear}Methylparaben"),
    "4{right}e" + row_box(name: "{clear}Methylparaben"),
  )
  (first, second, reason) =
    each((member, row, "has a row in EU"), (row, member, "is a member of Parabens"))
  expect shows(desk.press("{first}3{right}dy"), "Nipagin can't be deleted while it {reason}.")
  _ = desk.press("{second}3{right}dy")
  expect store.load(".").book.ingredients == [ingredient_of("Methylparaben")]
}

test "the refusal names all the groups and markets that go by the name, and no others" {
  var desk = Desk(Book {
    ingredients: [ingredient_of("Methylparaben = Nipagin = MP")],
    groups: [group_of("A", "NIPAGIN 1"), group_of("B", "MP 1"), group_of("C", "MP 1; Nipagin 1")],
    markets: [
      market_of("EU", "MP: 1; nipa gin:"),
      market_of("US", "MP: 1"),
      market_of("Korea", "Nipagin: 1:: rinse-off"),
    ],
  })

  _ = desk.press("3{right}dy")
  expect desk.message()
    == "Nipagin can't be deleted while it is a member of A, C and has a row in EU, Korea."
}

// `wanted` is the workbook with just that deleted.
fn check_deletion(book: Book, change: Change, wanted: Book) {
  (before, after) = (catalog_of(book), catalog_of(wanted))
  var groups = List<Name>(), markets = List<Name>()
  for group in book.groups {
    if group.members.any(each => after.is_unknown(each.name) != before.is_unknown(each.name)) {
      groups.push(group.name)
    }
  }

  for market in book.markets {
    if market.rules.any(each => after.is_unknown(each.name) != before.is_unknown(each.name)) {
      markets.push(market.name)
    }
  }

  if groups.is_empty() and markets.is_empty() {
    expect changes.apply(before, change).book == wanted
    return
  }

  _ = changes.apply(before, change) catch clash {
    expect clash is :name_in_use(_, named_groups, named_markets)
      and named_groups == groups
      and named_markets == markets
    return
  }

  panic("a row or a member was left unknown")
}

test "a deletion is refused exactly when it would leave a member or a row unknown" (seed: u64) {
  var rng = random.new(seed), book = random_book(edit rng)

  // With whole tables, nearly every name is in use.
  for edit market in book.markets { market.rules.truncate(rng.below(4)) }

  for at, ingredient in book.ingredients {
    var without = copy book
    _ = without.ingredients.remove(at)
    check_deletion(book, :remove_record(:ingredients, at), without)
    for row in 0..ingredient.other_names.size {
      without = copy book
      _ = without.ingredients[at].other_names.remove(row)
      check_deletion(book, :remove_row(:ingredients, at, row), without)
    }
  }
}
