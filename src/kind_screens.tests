// Kinds of product, as they're entered and shown.
import io
import system { FakeDisk }
import ./desks { Desk, right, shows }
import ./fixtures { cream_book, market_of, named }
import ./store

with Fs, Disk, FileInfo, FileControl = FakeDisk.new()

test "a recipe's kind is saved, and follows its name everywhere but in its file's" {
  var desk = Desk(cream_book())
  expect shows(desk.press("e\rrinse\r"), "Type leave-on or rinse-off, or leave it blank.")
  expect desk.app.catalog.book == cream_book()
  expect shows(desk.press("-OFF\r"), "╭ Cream (rinse-off)")
  expect store.load(".").book.recipes[0].kind == :rinse_off
  expect shows(desk.press("5x"), "EU: Cream (rinse-off)")
  expect io.read_text("./labels/Cream.txt").starts_with("Ingredient labels for Cream (rinse-off)\n")
  expect shows(desk.press("1{right}dy5"), "No label for Cream (rinse-off).")
  _ = desk.press("u1e\r\x15\r")
  expect store.load(".").book == cream_book()
}

test "a long name doesn't hide a recipe's kind" {
  var book = cream_book()
  book.recipes[0].name = named(each("Cream ", "크림").repeat(30))
  book.recipes[0].kind = :leave_on
  book.markets[0].rules = market_of("Any", each("", "Water:: Glycerin")).rules
  var desk = Desk(book)
  desk.session.resize((each(40, 80, 81), 24))
  expect shows(desk.press(""), "… (leave-on)")
  expect shows(desk.press("5"), "… (leave-on)") and shows(desk.press(""), "EU: ")
}
