// Kinds of product, as they're entered and shown.
import io
import system { FakeDisk }
import ./books { Book }
import ./desks { Desk, shows }
import ./fixtures { cream_book, ingredient_of, market_of, named, recipe_of }
import ./keyboard { clear, down, enter, escape, home, limit_box, recipe_box, right, row_box }
import ./store

with Fs, Disk, FileInfo, FileControl = FakeDisk.new()

test "a recipe's kind is saved, and follows its name everywhere but in its file's" {
  var desk = Desk(cream_book())
  expect shows(
    desk.press("e" + recipe_box(kind: "rinse")),
    "Type leave-on or rinse-off, or leave it blank.",
  )
  expect desk.app.book() == cream_book()
  expect shows(desk.press("-OFF{enter}"), "╭ Cream (rinse-off)")
  expect store.load(".").book.recipes[0].kind == :rinse_off
  expect shows(desk.press("5x"), "EU: Cream (rinse-off)")
  expect io.read_text("./labels/Cream.txt").starts_with("Ingredient labels for Cream (rinse-off)\n")
  expect shows(desk.press("1{right}dy5"), "No label for Cream (rinse-off).")
  _ = desk.press("u1e" + recipe_box(kind: clear))
  expect store.load(".").book == cream_book()
}

test "a long name doesn't hide a recipe's kind" {
  var book = cream_book()
  book.recipes[0].name = named(each("Cream ", "크림").repeat(30))
  book.recipes[0].kind = :leave_on
  book.markets[0].rules = market_of("Any", each("", "Water:: Glycerin")).rules
  var desk = Desk(book)
  desk.session.resize((each(40, 80, 81), 24))
  expect shows(desk.press(""), "… (leave-on)")
  expect shows(desk.press("5"), "… (leave-on)") and shows(desk.press(""), "EU: ")
}

fn cleanser_desk(rows: Str) -> Desk {
  Desk(Book {
    recipes: [recipe_of("Cleanser", "Water 97.5; Salicylic Acid 2.5")],
    ingredients: [ingredient_of("Water"), ingredient_of("Salicylic Acid = BHA")],
    markets: [market_of("EU", "Water: free; {rows}")],
  })
}

// Gives the recipe this kind, and returns its Labels screen.
fn labels_as(edit desk: Desk, kind: Str) -> Text {
  desk.press("1e" + recipe_box(kind: "{clear}{kind}") + "5")
}

test "a cleanser is held to the rows for its kind" {
  var desk = cleanser_desk("")
  screen = desk.press(
    "4{right}a"
      + row_box(name: "Salicylic Acid", limit: "2", only_for: "leave-on")
      + "a"
      + row_box(name: "Salicylic Acid", limit: "3", only_for: "rinse-off")
  )
  expect shows(screen, "Salicylic Acid 2 leave-on │")
    and shows(screen, "Salicylic Acid 3 rinse-off │")

  expect shows(labels_as(edit desk, "rinse-off"), "Salicylic Acid 2.5 ok, max 3%")
  expect shows(desk.press("{down}e"), "Max % 3") and shows(desk.press(""), "Only for rinse-off")
  _ = desk.press(escape)
  _ = desk.press("x")
  expect io.read_text("./labels/Cleanser.txt")
    .starts_with("Ingredient labels for Cleanser (rinse-off)\n")
  for kind in ["leave-on", ""] { expect shows(labels_as(edit desk, kind), "2.5 OVER 2%") }

  _ = desk.press("4{right}{home}{down}dy")
  for kind in ["leave-on", ""] { expect shows(labels_as(edit desk, kind), "2.5 UNCHECKED") }

  expect shows(desk.press("{down}e"), "New row for EU")
  _ = desk.press(limit_box(limit: "2.4"))
  for kind in ["leave-on", "rinse-off", ""] {
    expect shows(labels_as(edit desk, kind), "2.5 OVER 2.4%")
  }

  _ = desk.press("4{right}a" + row_box(name: "BHA", limit: "4", only_for: "rinse"))
  expect desk.message() == "Type leave-on or rinse-off, or leave it blank."

  // The focus is back in "Only for", which is the last field but one.
  _ = desk.press("-off{enter}{enter}")
  expect desk.message() == "EU already has a row for Salicylic Acid (rinse-off). Edit that one."
  expect store.load(".").book.markets
    == [market_of("EU", "Water: free; Salicylic Acid: 3:: rinse-off; Salicylic Acid: 2.4")]
}

test "a blank limit is marked only while it leaves a kind unchecked" {
  var one = cleanser_desk("BHA:: Acid; BHA: 3:: rinse-off")
  var both = cleanser_desk("BHA:: Acid; BHA: 3:: rinse-off; BHA: 2:: leave-on")
  expect shows(one.press("4"), "BHA Acid unchecked")
  expect not shows(both.press("4"), "BHA Acid unchecked")
}
