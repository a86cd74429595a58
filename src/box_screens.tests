// The boxes in which records and rows are added, edited and merged.
import system { FakeDisk }
import ./desks { Desk, backspace, down, escape, left, right, shows }
import ./fixtures { blend_of, cream_book, group_of, ingredient_of, recipe_of, two_of_each_book }
import ./store

with Fs, Disk, FileInfo, FileControl = FakeDisk.new()

test "a recipe is entered line by line, and saved at each step" {
  var desk = Desk(cream_book())
  expect shows(desk.press("aLotion\r\raGuard\r0.8\r"), "Total 0.8%, which is 99.2 short of 100%")
  expect store.load(".").book.recipes[1] == recipe_of("Lotion", "Guard 0.8")
  expect shows(desk.press("aAqua\rqs\r"), "Total 100%")
  expect store.load(".").book.recipes[1] == recipe_of("Lotion", "Guard 0.8; Aqua 99.2")
}

test "a mistake keeps the form open, at the field to correct" {
  var desk = Desk(cream_book())
  expect shows(desk.press("2{right}aWater\r5-1\r"), "Type a percentage")
  expect desk.app.catalog.book == cream_book()
  expect shows(desk.press("{backspace}9\r"), "Water 5-9")
  expect shows(desk.press("3aaqua\r"), "aqua is already the name")
  _ = desk.press(escape)
  expect desk.app.dialog is none and desk.app.catalog.book.ingredients == cream_book().ingredients
}

test "a limit that's pasted with its footnote mark is refused" {
  var desk = Desk(cream_book())
  screen = desk.press("5e\x151²\r\r\r\r")
  expect desk.app.catalog.book.markets[0].rules[2].limit == :at_most(1)
  expect shows(screen, "Type a percentage")
}

test "known names are suggested, and Down takes the first" {
  var desk = Desk(cream_book())
  expect shows(desk.press("{right}atea"), "↓ Tea Base | Tea Extract")
  expect shows(desk.press("{down}\r7\r"), "Tea Base 7 blend")
}

test "e and m change the selected record or row, and nothing else" {
  var desk = Desk(two_of_each_book()), expected = two_of_each_book()
  _ = desk.press("1{down}e\x15Milk\r\r{right}{down}e\r\x152\r")
  expected.recipes[1] = recipe_of("Milk", "Water 99; Guard 2")
  _ = desk.press("2{down}e\rHanbit\r{right}{down}e\r-6\r")
  expected.blends[1].supplier = fixtures.named("Hanbit")
  expected.blends[1].lines[1] = blend_of("Any", "Tea Extract 4-6").lines[0]
  _ = desk.press("3{down}{right}{down}e\x15글리세린\r{left}mAqua\r")
  expected.ingredients[0] = ingredient_of("Water = Aqua = Glycerin = Glycerol = 글리세린")
  _ = expected.ingredients.remove(1)
  _ = desk.press("4{down}e\x15한국\r{right}{down}e\r\x15banned\r\r\r\r")
  expected.markets[1].name = fixtures.named("한국")
  expected.markets[1].rules[1].limit = :at_most(0)
  _ = desk.press("6{down}e\x15Diols\r{right}{down}e\r\x1560\r")
  expected.groups[1] = group_of("Diols", "Glycol 100; Hexanediol 60")
  expect store.load(".").book == expected
}

test "two ingredients are merged, but not one with itself" {
  var desk = Desk(cream_book())
  expect shows(desk.press("3mAqua\r"), "That's this same ingredient.")
  _ = desk.press("\x15Glycerin\r")
  expect desk.app.catalog.book.ingredients[0] == ingredient_of("Glycerin = Water = Aqua")
}
