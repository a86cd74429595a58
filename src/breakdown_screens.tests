// Breakdowns that reach 100% only at the very top of their ranges, and so may lack a line.
import system { FakeDisk }
import ./books { Book }
import ./desks { Desk, shows }
import ./fixtures { blend_of, ingredient_of, market_of, recipe_of }
import ./keyboard { down, home, line_box, right }
import ./store

with Fs, Disk, FileInfo, FileControl = FakeDisk.new()

fn guard_book(breakdown: Str) -> Book {
  Book {
    recipes: [recipe_of("Cream", "Water 99; Guard 1"), recipe_of("Toner", "Water 100")],
    blends: [blend_of("Guard", breakdown)],
    ingredients: ["Water", "Glycerin", "Methylisothiazolinone"].map(name => ingredient_of(name)),
    markets: [market_of("EU", "Water: free; Glycerin: free; Methylisothiazolinone: banned")],
  }
}

fn warns_of_guard(screen: Str, total: Str) -> Bool {
  shows(
    screen.replace("│", " "),
    "The breakdown of Guard totals {total}%, so a line may be missing. If not, type exact figures.",
  )
}

test "a half-entered breakdown is saved and marked, and gives no labels until it's finished" {
  var desk = Desk(guard_book(""))
  half = desk.press("2{right}a" + line_box(name: "Water", percent: "95-100"))
  expect store.load(".").book == guard_book("Water 95-100")
  expect shows(half, "! Guard") and warns_of_guard(half, "95-100")
  labels = desk.press("5")
  expect shows(labels, "No label for Cream.") and warns_of_guard(labels, "95-100")
  expect shows(desk.press("1"), "! Cream") and shows(desk.press("{down}5"), "✓ EU")

  expect not shows(
    desk.press("2{right}a" + line_box(name: "Methylisothiazolinone", percent: "<0.1")),
    "!",
  )
  finished = desk.press("1{home}5")
  expect shows(finished, "✗ EU") and shows(finished, "Methylisothiazolinone 0-0.001 BANNED")
}

test "a saved breakdown that may lack a line gives no labels, however deep it is" {
  var book = guard_book("Water 50-60; Glycerin 40")
  book.blends.push(blend_of("Base", "Water 50; Guard 50"))
  book.recipes[0] = recipe_of("Cream", "Water 99; {each("Guard", "Base")} 1")
  store.save(".", book)
  var desk = Desk(store.load(".").book)
  labels = desk.press("5")
  expect shows(labels, "No label for Cream.") and warns_of_guard(labels, "90-100")
}

test "a breakdown gives labels if its bottoms make 100%, or its tops make any more" {
  (water, total) =
    each(("60", "99.6"), ("50-60.000000001", "99.5-99.600000001"), ("60-70", "99.6-99.7"))
  var desk = Desk(guard_book("Water {water}; Glycerin 40"))
  labels = desk.press("5")
  expect shows(labels, "✓ EU") and shows(labels, "Water {total} ok")
}
