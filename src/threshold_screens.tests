// Thresholds, as they're entered, and the labels that they leave ingredients off.
import io
import system { FakeDisk }
import ./books { Book }
import ./desks { Desk, shows }
import ./fixtures { blend_of, group_of, ingredient_of, market_of, recipe_of }
import ./keyboard {
  clear, down, end, enter, escape, home, limit_box, line_box, member_box, recipe_box, right,
  row_box,
}
import ./store

with Fs, Disk, FileInfo, FileControl = FakeDisk.new()

const allergens: List<Text> = ["Linalool", "Citral", "Geraniol"]

// The cream has 0.0025% of Linalool, 0.001% of Citral and 0.00025% of Geraniol.
fn rose_book() -> Book {
  others = "Water: free; Parfum: free; Tocopherol: free"
  eu = allergens.map(name => "{name}: free:: leave-on: 0.001; {name}: free:: rinse-off: 0.01")
  us = allergens.map(name => "{name}: free")
  cream = recipe_of("Cream", "Water 99.7492; Rose Scent 0.25; Tocopherol 0.0008")
  Book {
    recipes: [books.Recipe { ..cream, kind: :leave_on }],
    blends: [blend_of("Rose Scent", "Parfum 98.5; Linalool 1; Citral 0.4; Geraniol 0.1")],
    ingredients: "Water Parfum Linalool Citral Geraniol Tocopherol".words()
      .map(name => ingredient_of(name)),
    markets: [
      market_of("EU", "{others}; {eu.join(";")}"),
      market_of("US", "{others}; {us.join(";")}"),
    ],
  }
}

test "a threshold is entered from the label, in the row for the recipe's kind" {
  var desk = Desk.on_file(rose_book()), expected = rose_book()
  form = desk.press("5{down}{down}e{enter.repeat(3)}")
  expect desk.session.focused_name() == "list_above"
  expect shows(form, "Ingredient Linalool") and shows(form, "Only for leave-on")
  expect shows(form, "List above % 0.001")
  for typed in ["0", "1.5", "free", "0,001"] {
    expect shows(desk.press("{clear}{typed}{enter}"), "Type a percentage above 0 and up to 1,")
    expect store.load(".").book == expected
  }

  raised = desk.press("{clear}0.0025{enter}")
  expect shows(raised, "3 not listed") and not shows(raised, "Linalool")
  expected.markets[0].rules[3].list_above = 0.0025
  expect store.load(".").book == expected
  undone = desk.press("u")
  expect shows(undone, "2 not listed") and shows(undone, "Water, Parfum, Linalool, Tocopherol")
}

const refused_for_borates = "Borates is a group, which is never printed, so it takes no threshold."

test "a new row for a group takes no threshold" {
  var desk = Desk(rose_book())
  _ = desk.press(
    "6aBorates{enter}a"
      + member_box(name: "Boric Acid")
      + "n4{right}a"
      + row_box(name: "Borates", limit: "5", list_above: "0.01")
  )
  expect desk.message() == refused_for_borates
  expect store.load(".").book.markets == rose_book().markets
}

test "a group's row may keep or lose a threshold that it had, but can't get another" {
  var desk = Desk(Book {
    groups: [group_of("Borates", "Boric Acid 100")],
    markets: [market_of("EU", "Borates: 5::: 0.1; Citral: free:: leave-on: 0.1")],
  })

  _ = desk.press("4{right}e" + row_box(limit: "0"))
  expect store.load(".").book.markets[0].rules[..1] == market_of("EU", "Borates: 50::: 0.1").rules
  _ = desk.press("e" + row_box(list_above: "5"))
  expect desk.message() == refused_for_borates
  _ = desk.press(escape)
  _ = desk.press("e" + row_box(list_above: clear))
  expect store.load(".").book.markets[0].rules[0].list_above is none
  _ = desk.press("{end}e" + row_box(name: "{clear}Borates"))
  expect desk.message() == refused_for_borates
}

test "at 80x24, a market's table has each row's whole name, kind and threshold" {
  var book = rose_book()
  book.markets[0].rules += market_of(
    "EU",
    each("", "Mercury: banned: Hydrargyrum;".repeat(30)),
  ).rules
  book.markets[1].name = fixtures.named(each("US", "United States of America"))
  var desk = Desk(book)
  screen = desk.press("4")
  for text in ["List above %", "Geraniol free leave-on 0.001 ", "Geraniol free rinse-off 0.01 "] {
    expect shows(screen, text)
  }
}

test "a threshold is shown without a kind, and leaves room for names and warnings" {
  var desk = Desk(Book {
    ingredients: [ingredient_of("Benzyl Benzoate")],
    markets: [market_of("EU", "Benzyl Benzoate:::: 0.000000001"), market_of("US", "")],
  })

  expect shows(desk.press("4"), "Benzyl Benzoate 0.000000001 unchecked")
  expect not shows(desk.press(down), "List above %")
}

// Exports the sheet, and returns this market's part of it.
fn sheet_for(edit desk: Desk, market: Str) -> Text {
  expect shows(desk.press("5x"), "Exported to labels/Cream.txt")
  sheet = io.read_text("./labels/Cream.txt")
  rest = sheet.cut_text("== {market} ==\n").1 else panic("the sheet has every market")
  rest.cut_text("\n== ").0
}

// Returns EU's list, which the screen and the sheet must agree on.
fn eu_list(edit desk: Desk) -> Text {
  list = Text(sheet_for(edit desk, "EU").lines()[2])
  expect shows(desk.press(""), "│{list} │")
  list
}

test "EU records what it leaves off and US leaves nothing off, after a new start too" {
  var desk = Desk.on_file(rose_book())
  if each(false, true) { desk = Desk(store.load(".").book) }
  expect sheet_for(edit desk, "EU") == """
    All ingredients checked, and none is over its limit

    Water, Parfum, Linalool, Tocopherol

    #  Ingredient  Total %  Check
    1  Water       99.7492  ok, free
    2  Parfum      0.24625  ok, free
    3  Linalool    0.0025   ok, free
    4  Tocopherol  0.0008   ok, free

    Not listed: Citral 0.001%, Geraniol 0.00025%

    """
  expect shows(desk.press(""), "4 Tocopherol 0.0008 ok, free 2 not listed")
  expect shows(desk.press("v"), "Not listed: Citral 0.001%, Geraniol 0.00025%")

  for us in [desk.press("q{right}"), sheet_for(edit desk, "US")] {
    expect shows(us, "Water, Parfum, Linalool, Citral, Tocopherol, Geraniol")
    expect not shows(us.lower_ascii(), "not listed")
  }
}

test "a threshold applies when its row does, and a recipe with no kind needs one as both" {
  var desk = Desk(rose_book())
  expect eu_list(edit desk) == "Water, Parfum, Linalool, Tocopherol"
  _ = desk.press("1e" + recipe_box(kind: "{clear}rinse-off"))
  expect eu_list(edit desk) == "Water, Parfum, Tocopherol"
  expect sheet_for(edit desk, "EU")
    .ends_with("\nNot listed: Linalool 0.0025%, Citral 0.001%, Geraniol 0.00025%\n")
  _ = desk.press("1e" + recipe_box(kind: clear))
  expect eu_list(edit desk) == "Water, Parfum, Linalool, Tocopherol"
  expect sheet_for(edit desk, "EU").ends_with("\nNot listed: Citral 0.001%, Geraniol 0.00025%\n")
  _ = desk.press("4{right}{end}e" + row_box(list_above: clear))
  expect eu_list(edit desk) == "Water, Parfum, Linalool, Tocopherol, Geraniol"
}

test "a billionth more under another name puts an ingredient on the list" {
  var desk = Desk(rose_book())
  _ = desk.press(
    "{right}a"
      + line_box(name: "Lemonal", percent: "0.000000001")
      + "oCitral{enter}{home}e"
      + line_box(percent: "{clear}qs")
  )
  expect eu_list(edit desk) == "Water, Parfum, Linalool, Citral, Tocopherol"
  expect shows(desk.press(""), "4 Citral 0.001000001 ok, free")
}

test "a threshold is compared with the top of a range" {
  var desk = Desk(rose_book())
  _ = desk.press(
    "2{right}e" + line_box(percent: "{clear}98-99") + "{end}e" + line_box(percent: "{clear}<0.5")
  )
  expect eu_list(edit desk) == "Water, Parfum, Linalool, Tocopherol, Geraniol"
  expect shows(desk.press(""), "5 Geraniol 0-0.00125 ok, free")
  _ = desk.press("2{right}e" + line_box(percent: "{clear}<0.4"))
  expect sheet_for(edit desk, "EU").ends_with("\nNot listed: Citral 0.001%, Geraniol 0.001%\n")
  expect eu_list(edit desk) == "Water, Parfum, Linalool, Tocopherol"
}

test "what's left off is still reported and traced if it's over or unchecked" {
  var desk = Desk(rose_book())
  _ = desk.press(
    "4{right}/Citral{enter}e"
      + row_box(limit: clear)
      + "/{clear}Geraniol{enter}e"
      + row_box(limit: "{clear}banned")
  )
  expect eu_list(edit desk) == "Water, Parfum, Linalool, Tocopherol"
  (sheet, screen) = (sheet_for(edit desk, "EU"), desk.press("5"))
  expect shows(screen, "✗ EU")
  for text in [
    "DO NOT USE: 1 over the limit, 1 unchecked",
    "4 Tocopherol 0.0008 ok, free Citral 0.001 UNCHECKED Geraniol 0.00025 BANNED",
    "Geraniol reaches 0.00025%, and is banned",
    "0.00025% Rose Scent at 0.25%",
  ] {
    expect shows(screen, text) and shows(sheet, text)
  }

  expect shows(desk.press("e" + limit_box(limit: "{clear}free")), "NOT FULLY CHECKED: 1 unchecked")
}

test "what's left off counts toward its group, whose own threshold is ignored" {
  var book = Book { ..rose_book(), groups: [group_of("Terpenes", "Citral 100; Geraniol 100")] }
  book.markets[0].rules += market_of("EU", "Terpenes: 0.0012::: 1").rules
  book.markets[1].rules += market_of("US", "Terpenes: free::: 1").rules
  var desk = Desk(book)
  expect shows(desk.press("5"), "4 Tocopherol 0.0008 ok, free Terpenes 0.00125 OVER 0.0012%")
  expect shows(desk.press(right), "6 Geraniol 0.00025 ok, free Terpenes 0.00125 ok, free")
}

// A hundred ingredients at 1% each, of which the first are left off.
fn crowded_desk(left_off: Size) -> Desk {
  hundred = List.filled_by(100, at => "Long Allergen {at}")
  Desk(Book {
    recipes: [recipe_of("Cream", hundred.map(name => "{name} 1").join(";"))],
    ingredients: hundred.map(name => ingredient_of(name)),
    markets: [market_of("EU", hundred[..left_off].map(name => "{name}: free::: 1").join(";"))],
  })
}

test "a list that's too long for the screen doesn't hide the count" {
  var desk = crowded_desk(1)
  expect shows(desk.press("5"), " 1 not listed")
}

test "a label that has every ingredient left off can be shown and exported" {
  var desk = crowded_desk(100)
  expect shows(desk.press("5{down}se{enter}"), "All ingredients checked")
    and desk.app.dialog is none
  expect sheet_for(edit desk, "EU").lines()[2] == ""
  expect shows(desk.press(""), "100 not listed")
  expect shows(desk.press("v{down.repeat(40)}"), " 99 1%")
}
