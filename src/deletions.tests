// Deleting an ingredient or one of its names, and the members and rows that go by them.
import io
import random
import system { FakeDisk }
import ./books { Book }
import ./changes { Change }
import ./desks { Desk, down, end, left, right, shows }
import ./fixtures { catalog_of, parabens_book }
import ./names { Name }
import ./random_books { random_book }

with Fs, Disk, FileInfo, FileControl = FakeDisk.new()

test "an ingredient can't be deleted until no member and no row goes by any of its names" {
  var desk = Desk(parabens_book())
  expect shows(desk.press("6{right}aNipagin\r\r5"), "✗ EU")
  saved = io.read_text("./workbook.json")
  expect shows(
    desk.press("3dy"),
    "Methylparaben can't be deleted while it is a member of Parabens and has a row in EU, US.",
  )
  expect io.read_text("./workbook.json") == saved

  _ = desk.press("4{right}{down}dy{left}{down}{right}{down}dy3dy")
  expect desk.message() == "Methylparaben can't be deleted while it is a member of Parabens."
  expect shows(desk.press("6{right}{end}dy3dy1"), "Methylparaben 0.6 unknown name")
}

// `wanted` is the workbook with just that deleted.
fn check_deletion(book: Book, change: Change, wanted: Book) {
  (before, after) = (catalog_of(book), catalog_of(wanted))
  var groups = List<Name>(), markets = List<Name>()
  for group in book.groups {
    if group.members.any(each => after.is_unknown(each.name) != before.is_unknown(each.name)) {
      groups.push(group.name)
    }
  }

  for market in book.markets {
    if market.rules.any(each => after.is_unknown(each.name) != before.is_unknown(each.name)) {
      markets.push(market.name)
    }
  }

  if groups.is_empty() and markets.is_empty() {
    expect changes.apply(before, change).book == wanted
    return
  }

  _ = changes.apply(before, change) catch clash {
    expect clash is :name_in_use(_, named_groups, named_markets)
      and named_groups == groups
      and named_markets == markets
    return
  }

  panic("a row or a member was left unknown")
}

test "a deletion is refused exactly when it would leave a member or a row unknown" (seed: u64) {
  var rng = random.new(seed), book = random_book(edit rng)

  // With whole tables, nearly every name is in use.
  for edit market in book.markets { market.rules.truncate(rng.below(4)) }

  for at, ingredient in book.ingredients {
    var without = copy book
    _ = without.ingredients.remove(at)
    check_deletion(book, :remove_record(:ingredients, at), without)
    for row in 0..ingredient.other_names.size {
      without = copy book
      _ = without.ingredients[at].other_names.remove(row)
      check_deletion(book, :remove_row(:ingredients, at, row), without)
    }
  }
}
