// The Labels screen: a market's list, its checks and their sources, and setting a limit from it.
import system { FakeDisk }
import ./books { Book }
import ./desks { Desk, shows }
import ./fixtures { blend_of, book_with_markets, cream_book, market_of, recipe_of }
import ./keyboard { clear, down, home, limit_box, right }
import ./store
import ./styles

with Fs, Disk, FileInfo, FileControl = FakeDisk.new()

test "the labels open at the first excess, with its sources" {
  var desk = Desk(cream_book())
  screen = desk.press("5")
  for text in [
    "DO NOT USE: 1 over the limit, 1 unchecked",
    "Aqua, Glycerin, Phenoxyethanol, Tea Extract",
    "Tea Extract 0.4 UNCHECKED",
    "which is 0.13 over its limit of 1%",
    "0.23% Tea Base at 10%",
  ] {
    expect shows(screen, text)
  }

  expect shows(desk.press(down), "Tea Extract reaches 0.4%")
  expect shows(desk.press(right), "정제수, 글리세린, Phenoxyethanol, Tea Extract")
}

test "only what passed has the color of a pass" {
  var desk = Desk(cream_book())
  _ = desk.press("5{home}")
  expect desk.style_of("DO NOT USE") == styles.danger and desk.style_of("OVER") == styles.danger
  expect desk.style_of("UNCHECKED") == styles.attention
  expect desk.style_of("Aqua reaches") == styles.passed
  _ = desk.press("{down}{down}e" + limit_box(limit: "{clear}2"))
  expect desk.style_of("NOT FULLY CHECKED") == styles.attention
  _ = desk.press(right)
  expect desk.style_of("All ingredients checked") == styles.passed
}

test "a total that's over by less than can be shown never reads as equal to its limit" {
  (share, shown) = each(("0.000000001", "1.000000001"), ("<0.000000001", "1-1.000000001"))
  var desk = Desk(Book {
    ..cream_book(),
    recipes: [recipe_of("Cream", "Water 98; Phenoxyethanol 1; Guard 1")],
    blends: [blend_of("Guard", "Water 99-100; Phenoxyethanol {share}")],
  })

  screen = desk.press("5")
  expect shows(screen, "Phenoxyethanol {shown} OVER 1%")
  expect shows(screen, "reaches 1.000000001%, which is 0.000000001 over its limit of 1%")
  expect shows(screen, "0.000000001% Guard at 1%")
}

test "s lists the selected ingredient's sources, with their suppliers" {
  var book = cream_book()
  book.blends[1].supplier = fixtures.named("Hanbit")
  var desk = Desk(book)
  screen = desk.press("5{down}s")
  expect shows(screen, "0.4% Tea Base (Hanbit) at 10%") and shows(screen, "0.4% Tea Extract at 4%")
}

test "the labels go away as soon as the recipe is off 100%" {
  var desk = Desk(cream_book())
  screen = desk.press("51{right}dy5")
  expect shows(screen, "No label for Cream. The recipe totals 20%")
    and not shows(screen, "Glycerin")
}

test "the labels say what they're waiting for" {
  var empty = Desk(Book {}), no_markets = Desk(Book { ..cream_book(), markets: [] })
  var clashing = Desk(Book { ..cream_book(), markets: [market_of("EU", "Water:: Glycerin")] })
  expect shows(empty.press("5"), "Enter a recipe")
  expect shows(no_markets.press("5"), "Add a market")
  expect shows(clashing.press("5"), "would both be printed as Glycerin")
}

test "the labels name the market that's shown, even after another is deleted" {
  var desk = Desk(cream_book())
  expect shows(desk.press("5{right}"), "Korea: Cream")
  expect shows(desk.press(""), "2 글리세린 9.11-9.24 ok, max 10%")
  expect shows(desk.press("4{down}dy5"), "EU: Cream")
}

test "a label says which market it's for, among many and under a long recipe's name" {
  name = "Jeju Green Tea Intensive Moisture Barrier Repair Night Cream 50 ml (rev. B)"
  var desk = Desk(book_with_markets(12, name))
  expect shows(desk.press("5{right}"), "Country 01")
}

test "the selected market is named, with or without a label, whatever else wants the room" {
  var book = book_with_markets(each(2, 20), each("Cream ", "크림").repeat(each(1, 8, 40)))
  book.markets[1].rules = market_of("Any", each("", "Water:: Glycerin")).rules
  var desk = Desk(book)
  desk.session.resize((each(40, 80, 200), 24))
  expect shows(desk.press("5{right}"), "Country 01")
}

test "a blank limit is filled in from the label, in the selected market's own row" {
  markets = [market_of("EU", "Water:"), market_of("Korea", "Glycerin:; Aqua:: 물")]
  var desk = Desk(Book { ..cream_book(), markets })
  _ = desk.press("5{right}e" + limit_box(limit: "90"))
  expect store.load(".").book.markets
    == [market_of("EU", "Water:"), market_of("Korea", "Glycerin:; Aqua: 90: 물")]
}

test "a limit is set from the label, which then follows it" {
  var desk = Desk(cream_book())
  expect shows(desk.press("5e" + limit_box(limit: "{clear}1.13")), "NOT FULLY CHECKED: 1 unchecked")
  expect shows(
    desk.press("{down}e" + limit_box(limit: "free", label_name: "Green Tea")),
    "All ingredients checked",
  )
  expect shows(desk.press(""), "Phenoxyethanol, Green Tea")
}

test "of several rows for an ingredient, the label opens the one that decided" {
  var desk = Desk(Book { ..cream_book(), markets: [market_of("EU", "Water: 95; Aqua: 85")] })
  expect shows(desk.press("5e"), "Max % 85")
}

test "a label name that an earlier row would override is refused, and that row is named" {
  book = Book { ..cream_book(), markets: [market_of("EU", "Water: free: Aqua; Aqua: 85")] }
  var desk = Desk(book)
  screen = desk.press("5e" + limit_box(label_name: "Eau"))
  expect desk.app.book() == book
  expect shows(screen, "EU prints Aqua, from its earlier row for Water.")
}
