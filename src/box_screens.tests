// The boxes in which records and rows are added, edited and merged.
import system { FakeDisk }
import ./desks { Desk, shows }
import ./fixtures { blend_of, cream_book, group_of, ingredient_of, recipe_of, two_of_each_book }
import ./keyboard {
  backspace, blend_box, clear, down, enter, escape, left, limit_box, line_box, member_box,
  recipe_box, right, row_box,
}
import ./store

with Fs, Disk, FileInfo, FileControl = FakeDisk.new()

test "a recipe is entered line by line, and saved at each step" {
  var desk = Desk(cream_book())
  expect shows(
    desk.press("a" + recipe_box(name: "Lotion") + "a" + line_box(name: "Guard", percent: "0.8")),
    "Total 0.8%, which is 99.2 short of 100%",
  )
  expect store.load(".").book.recipes[1] == recipe_of("Lotion", "Guard 0.8")
  expect shows(desk.press("a" + line_box(name: "Aqua", percent: "qs")), "Total 100%")
  expect store.load(".").book.recipes[1] == recipe_of("Lotion", "Guard 0.8; Aqua 99.2")
}

test "a mistake keeps the form open, at the field to correct" {
  var desk = Desk(cream_book())
  expect shows(
    desk.press("2{right}a" + line_box(name: "Water", percent: "5-1")),
    "Type a percentage",
  )
  expect desk.app.book() == cream_book()
  expect shows(desk.press("{backspace}9{enter}"), "Water 5-9")
  expect shows(desk.press("3aaqua{enter}"), "aqua is already the name")
  _ = desk.press(escape)
  expect desk.app.dialog is none and desk.app.book().ingredients == cream_book().ingredients
}

test "a limit that's pasted with its footnote mark is refused" {
  var desk = Desk(cream_book())
  screen = desk.press("5e" + limit_box(limit: "{clear}1²"))
  expect desk.app.book().markets[0].rules[2].limit == :at_most(1)
  expect shows(screen, "Type a percentage")
}

test "known names are suggested, and Down takes the first" {
  var desk = Desk(cream_book())
  expect shows(desk.press("{right}atea"), "↓ Tea Base | Tea Extract")
  expect shows(desk.press(line_box(name: down, percent: "7")), "Tea Base 7 blend")
}

test "e and m change the selected record or row, and nothing else" {
  var desk = Desk(two_of_each_book()), expected = two_of_each_book()
  _ = desk.press(
    "1{down}e" + recipe_box(name: "{clear}Milk") + "{right}{down}e" + line_box(percent: "{clear}2")
  )
  expected.recipes[1] = recipe_of("Milk", "Water 99; Guard 2")
  _ = desk.press(
    "2{down}e" + blend_box(supplier: "Hanbit") + "{right}{down}e" + line_box(percent: "-6")
  )
  expected.blends[1].supplier = fixtures.named("Hanbit")
  expected.blends[1].lines[1] = blend_of("Any", "Tea Extract 4-6").lines[0]
  _ = desk.press("3{down}{right}{down}e{clear}글리세린{enter}{left}mAqua{enter}")
  expected.ingredients[0] = ingredient_of("Water = Aqua = Glycerin = Glycerol = 글리세린")
  _ = expected.ingredients.remove(1)
  _ = desk.press("4{down}e{clear}한국{enter}{right}{down}e" + row_box(limit: "{clear}banned"))
  expected.markets[1].name = fixtures.named("한국")
  expected.markets[1].rules[1].limit = :at_most(0)
  _ = desk.press("6{down}e{clear}Diols{enter}{right}{down}e" + member_box(counts_as: "{clear}60"))
  expected.groups[1] = group_of("Diols", "Glycol 100; Hexanediol 60")
  expect store.load(".").book == expected
}

test "two ingredients are merged, but not one with itself" {
  var desk = Desk(cream_book())
  expect shows(desk.press("3mAqua{enter}"), "That's this same ingredient.")
  _ = desk.press("{clear}Glycerin{enter}")
  expect desk.app.book().ingredients[0] == ingredient_of("Glycerin = Water = Aqua")
}
