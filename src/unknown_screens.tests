// Members and markets' rows whose names are unknown, as they're asked about and counted.
import system { FakeDisk }
import ./books { Book, Recipe }
import ./desks { Desk, down, escape, left, right, shows }
import ./fixtures { ingredient_of, market_of, parabens_book, recipe_of }
import ./store

with Fs, Disk, FileInfo, FileControl = FakeDisk.new()

test "a misspelled member is asked about, and counted under Labels until it's identified" {
  var desk = Desk(parabens_book())
  asked = desk.press("6{right}aMetylparaben\r\r")
  expect shows(asked, "What is Metylparaben?") and not shows(asked, "a blend")
  _ = desk.press(escape)
  if each(false, true) { desk = Desk(store.load(".").book) }

  for text in ["✓ EU", "Parabens 0.4 ok", "1 unknown name: see 6 Groups (Parabens)"] {
    expect shows(desk.press("5"), text)
  }

  expect not shows(desk.press(right), "unknown name")

  again = desk.press("{left}6{right}{down}i")
  expect shows(again, "What is Metylparaben?") and not shows(again, "a blend")
  known = desk.press("oMethylparaben\r5")
  expect shows(known, "✗ EU") and shows(known, "Parabens 1 OVER 0.8%")
  expect not shows(known, "unknown name")
}

test "a misspelled row is asked about, and counted under Labels until it's identified" {
  var desk = Desk(Book {
    recipes: [Recipe { ..recipe_of("Cream", "Water 99.9975; Linalool 0.0025"), kind: :leave_on }],
    ingredients: [ingredient_of("Water"), ingredient_of("Linalool")],
    markets: [market_of("EU", "Water: free; Linalool: free::: 0.01")],
  })

  expect shows(desk.press("4{right}aLinalol\rfree\r\rleave-on\r0.001\r"), "What is Linalol?")
  _ = desk.press(escape)
  for text in ["│Water │", "1 not listed", "1 unknown name: see 4 Markets"] {
    expect shows(desk.press("5"), text)
  }

  _ = desk.press("4{right}aHydroquinone\rbanned\r\r\r\r{escape}")
  expect shows(desk.press("5"), "2 unknown names: see 4 Markets")
  known = desk.press("4{right}/Linalol\rioLinalool\r5")
  expect shows(known, "│Water, Linalool │") and shows(known, "1 unknown name: see 4 Markets")
}
