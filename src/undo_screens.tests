// Undo and redo, and what the screen says of them.
import io
import system { FakeDisk }
import ./books { Book }
import ./desks { Desk, shows, workbook_file }
import ./fixtures { cream_book, eu_parabens_book, group_of, ingredient_of, market_of, recipe_of }
import ./keyboard {
  blend_box, clear, ctrl_r, down, enter, escape, limit_box, line_box, member_box, recipe_box, right,
  row_box,
}
import ./store

with Fs, Disk, FileInfo, FileControl = FakeDisk.new()

test "u undoes changes one by one, in the file too" {
  var desk = Desk(cream_book())
  _ = desk.press("3mGlycerin{enter}1dyu")
  expect desk.app.book().recipes.size == 1 and desk.app.book().ingredients.size == 3
  _ = desk.press("uu")
  expect desk.app.book() == cream_book() and store.load(".").book == cream_book()
}

test "an undo that can't be saved can be tried again" {
  var desk = Desk(cream_book())
  _ = desk.press("dy")
  Fs.free_bytes = 0
  expect shows(desk.press("u"), "Not saved")
  Fs.free_bytes = 1 << 20
  expect shows(desk.press("u"), "Total 100%")
}

// Niacinamide has just been banned.
fn banned_desk() -> Desk {
  var desk = Desk(Book {
    recipes: [recipe_of("Cream", "Water 98; Niacinamide 2")],
    ingredients: [ingredient_of("Water"), ingredient_of("Niacinamide")],
    markets: [market_of("EU", "Water: free; Niacinamide: free")],
  })

  expect shows(desk.press("4{right}{down}e" + row_box(limit: "{clear}banned") + "5"), "✗ EU")
  desk
}

const ban = "The change to the row Niacinamide in the market EU"

test "an undo by a stray u is still on the screen after the next keys" {
  var desk = banned_desk()
  screen = desk.press("1Butyl5")
  expect shows(screen, "✓ EU") and shows(screen, "{ban} was undone.")
}

test "two stray undos are redone one by one, and redo is offered until both are back" {
  var desk = Desk(eu_parabens_book())
  _ = desk.press("3aUrea{enter}aTalc{enter}")
  expect shows(desk.press("Sulfur"), "Adding the ingredient Urea was undone.")
  expect store.load(".").book == eu_parabens_book()

  expect shows(desk.press(ctrl_r), "ctrl+r redo")
  expect store.load(".").book.ingredients[3..] == [ingredient_of("Urea")]

  screen = desk.press(ctrl_r)
  expect shows(screen, "Adding the ingredient Talc was redone.") and not shows(screen, "ctrl+r")
  expect store.load(".").book.ingredients[3..] == [ingredient_of("Urea"), ingredient_of("Talc")]
}

test "a box that's saved just as it was is a change, which leaves nothing to redo" {
  var desk = Desk(eu_parabens_book())
  _ = desk.press("3aUrea{enter}u")
  expect not shows(desk.press("1e" + recipe_box()), "undone")
  _ = desk.press(ctrl_r)
  expect store.load(".").book == eu_parabens_book()
  expect shows(desk.press("u"), "The change to the recipe Cream was undone.")
}

test "Ctrl-R brings a ban back once, but not after a new change or over an outside edit" {
  var desk = banned_desk()
  banned = io.read_text(workbook_file)
  for keys in ["1Butyl5{ctrl_r}", ctrl_r] {
    screen = desk.press(keys)
    expect shows(screen, "✗ EU") and shows(screen, "{ban} was redone.")
    expect io.read_text(workbook_file) == banned and banned.contains("banned")
  }

  expect not shows(desk.press("u4aUS{enter}"), "undone")
  with_us = io.read_text(workbook_file)
  expect not shows(desk.press(ctrl_r), "redo") and io.read_text(workbook_file) == with_us

  _ = desk.press("u")
  edited = io.read_text(workbook_file).replace("98", "97")
  io.save(workbook_file, edited)
  expect shows(desk.press(ctrl_r), "Not saved: workbook.json was changed outside the form.")
  expect io.read_text(workbook_file) == edited and desk.app.book().markets.size == 1
}

test "a box, a message or a refused change leaves the notice, and the redo" {
  var desk = banned_desk()
  _ = desk.press("u")
  Fs.free_bytes = 0
  _ = desk.press(each("v", "1a", "x", "3/zinc{enter}", "3dy", "1dy", ctrl_r))
  Fs.free_bytes = 1 << 20
  expect shows(desk.press(escape), "{ban} was undone.")
  expect shows(desk.press("5{ctrl_r}"), "✗ EU")
}

test "Ctrl-R does nothing in a box" {
  var desk = banned_desk()
  _ = desk.press("u{each("v", "1a", "1d", "1/")}{ctrl_r}")
  expect desk.app.dialog is not none and not io.read_text(workbook_file).contains("banned")
}

test "all 50 undos can be redone, and undone again" {
  var desk = Desk(Book {})
  for number in 0..52 { _ = desk.press("3aI{number}{enter}") }
  for (key, count) in [("u", 2), (ctrl_r, 52), ("u", 2)] {
    _ = desk.press(key.repeat(52))
    expect desk.app.book().ingredients.size == count
    expect store.load(".").book.ingredients.size == count
  }
}

// Each of `every_change` is accepted in this one.
fn book_to_change() -> Book {
  var book = Book { ..cream_book(), groups: [group_of("Glycols", "Glycerin 50; Glycol 100")] }
  book.recipes.push(recipe_of("Draft", "Oil 100"))
  book.ingredients.insert(0, ingredient_of("Urea = Carbamide = E927b"))
  book
}

// The keys for every kind of change, and what it's called.
const every_change: List<(Text, Text)> = [
  ("1a" + recipe_box(name: "Milk"), "Adding the recipe Milk"),
  ("1e" + recipe_box(kind: "leave-on"), "The change to the recipe Cream"),
  ("1e" + recipe_box(name: "{clear}Milk"), "Changing the recipe Cream to Milk"),
  ("1dy", "Deleting the recipe Cream"),
  ("1{right}a" + line_box(name: "Urea", percent: "1"), "Adding the line Urea in the recipe Cream"),
  (
    "1{right}{down}e" + line_box(percent: "0"),
    "The change to the line Glycerin in the recipe Cream",
  ),
  ("1{right}{down}dy", "Deleting the line Glycerin in the recipe Cream"),
  ("1{down}{right}in", "Adding the ingredient Oil"),
  ("1{down}{right}ib", "Adding the blend Oil"),
  ("1{down}{right}ioAqua{enter}", "Adding the other name Oil for the ingredient Water"),
  ("2a" + blend_box(name: "Base"), "Adding the blend Base"),
  ("2{down}e" + blend_box(supplier: "Hanbit"), "The change to the blend Tea Base"),
  ("2{down}dy", "Deleting the blend Tea Base"),
  (
    "2{down}{right}a" + line_box(name: "Urea", percent: "1"),
    "Adding the line Urea in the blend Tea Base",
  ),
  (
    "2{down}{right}e" + line_box(name: "{clear}Urea"),
    "Changing the line Aqua to Urea in the blend Tea Base",
  ),
  ("2{down}{right}dy", "Deleting the line Aqua in the blend Tea Base"),
  ("3aOil{enter}", "Adding the ingredient Oil"),
  ("3{down}e{clear}Aqua{enter}", "Changing the ingredient Water to Aqua"),
  ("3dy", "Deleting the ingredient Urea"),
  ("3mAqua{enter}", "Merging the ingredient Urea into Water"),
  ("3{right}a요소{enter}", "Adding the other name 요소 for the ingredient Urea"),
  (
    "3{right}{down}e{clear}E927{enter}",
    "Changing the other name E927b to E927 for the ingredient Urea",
  ),
  ("3{right}{down}dy", "Deleting the other name E927b for the ingredient Urea"),
  ("4aUS{enter}", "Adding the market US"),
  ("4{down}e{clear}한국{enter}", "Changing the market Korea to 한국"),
  ("4{down}dy", "Deleting the market Korea"),
  (
    "4{down}{right}a" + row_box(name: "Urea", limit: "5"),
    "Adding the row Urea in the market Korea",
  ),
  ("4{down}{right}dy", "Deleting the row Aqua in the market Korea"),
  ("5e" + limit_box(limit: "0"), "The change to the row Phenoxyethanol in the market EU"),
  ("6aMetals{enter}", "Adding the group Metals"),
  ("6e{clear}Diols{enter}", "Changing the group Glycols to Diols"),
  ("6dy", "Deleting the group Glycols"),
  ("6{right}a" + member_box(name: "Urea"), "Adding the member Urea in the group Glycols"),
  (
    "6{right}e" + member_box(counts_as: ".5"),
    "The change to the member Glycerin in the group Glycols",
  ),
  ("6{right}{down}dy", "Deleting the member Glycol in the group Glycols"),
]

test "any kind of change is undone and redone, and every screen says which" {
  (keys, change) = each(every_change)
  var desk = Desk(book_to_change())
  _ = desk.press(keys)
  changed = io.read_text(workbook_file)
  _ = desk.press("u")
  expect desk.app.book() == book_to_change()
  for screen in 1..=6 { expect shows(desk.press("{screen}"), "{change} was undone.") }

  _ = desk.press(ctrl_r)
  expect io.read_text(workbook_file) == changed
  for screen in 1..=6 { expect shows(desk.press("{screen}"), "{change} was redone.") }
}

test "whatever is pressed, an undo is shown until the next change" (choices: [u8; 60]) {
  var desk = Desk(book_to_change()), is_undone = false
  _ = desk.press("3aOil{enter}4{right}dy6dy")
  for choice in choices {
    undoable = desk.app.history.earlier.size
    desk.explore(choice)
    if desk.app.history.earlier.size != undoable {
      is_undone = desk.app.history.earlier.size < undoable
    }

    if desk.app.dialog is none and desk.message().is_empty() {
      expect shows(desk.press(""), "was undone.") == is_undone
    }
  }
}
