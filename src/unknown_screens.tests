// Lines, members and markets' rows whose names are unknown, as they're asked about and counted.
import random
import system { FakeDisk }
import ./books { Book, Recipe }
import ./desks { Desk, shows }
import ./fixtures {
  cream_book, eu_parabens_book, ingredient_of, market_of, named, parabens_book, recipe_of,
}
import ./keyboard {
  clear, down, enter, escape, left, limit_box, line_box, member_box, right, row_box, shift_tab,
}
import ./random_books { random_book }
import ./store

with Fs, Disk, FileInfo, FileControl = FakeDisk.new()

test "a new name is asked about as soon as it's entered" {
  var desk = Desk(cream_book())
  expect shows(desk.press("{right}a" + line_box(name: "Eau", percent: "1")), "What is Eau?")
  expect shows(desk.press("oGuard{enter}"), "No ingredient is called Guard.")
  expect shows(desk.press("{clear}aqua{enter}"), "Eau 1 = Water")
  expect shows(
    desk.press("a" + line_box(name: "Oil Base", percent: "2") + "b"),
    "Oil Base 2 blend, incomplete",
  )
  _ = desk.press("a" + line_box(name: "Squalane", percent: "3") + "n")
  expect desk.app.book().ingredients.last() == ingredient_of("Squalane")
  expect shows(desk.press("2"), "Total 0%")
}

test "a name that was left for later is identified with i" {
  var desk = Desk(cream_book())
  expect shows(
    desk.press("{right}a" + line_box(name: "Eau", percent: "1") + escape),
    "Eau 1 unknown name",
  )
  expect shows(desk.press("ioWater{enter}"), "Eau 1 = Water")
}

test "a misspelled member is asked about, and counted under Labels until it's identified" {
  var desk = Desk(parabens_book())
  asked = desk.press("6{right}a" + member_box(name: "Metylparaben"))
  expect shows(asked, "What is Metylparaben?") and not shows(asked, "a blend")
  _ = desk.press(escape)
  if each(false, true) { desk = Desk(store.load(".").book) }

  for text in ["✓ EU", "Parabens 0.4 ok", "1 unknown name: see 6 Groups (Parabens)"] {
    expect shows(desk.press("5"), text)
  }

  expect not shows(desk.press(right), "unknown name")

  again = desk.press("{left}6{right}{down}i")
  expect shows(again, "What is Metylparaben?") and not shows(again, "a blend")
  known = desk.press("oMethylparaben{enter}5")
  expect shows(known, "✗ EU") and shows(known, "Parabens 1 OVER 0.8%")
  expect not shows(known, "unknown name")
}

test "a misspelled row is asked about, and counted under Labels until it's identified" {
  var desk = Desk(Book {
    recipes: [Recipe { ..recipe_of("Cream", "Water 99.9975; Linalool 0.0025"), kind: :leave_on }],
    ingredients: [ingredient_of("Water"), ingredient_of("Linalool")],
    markets: [market_of("EU", "Water: free; Linalool: free::: 0.01")],
  })

  expect shows(
    desk.press(
      "4{right}a"
        + row_box(name: "Linalol", limit: "free", only_for: "leave-on", list_above: "0.001")
    ),
    "What is Linalol?",
  )
  _ = desk.press(escape)
  for text in ["│Water │", "1 not listed", "1 unknown name: see 4 Markets"] {
    expect shows(desk.press("5"), text)
  }

  _ = desk.press("4{right}a" + row_box(name: "Hydroquinone", limit: "banned") + escape)
  expect shows(desk.press("5"), "2 unknown names: see 4 Markets")
  known = desk.press("4{right}/Linalol{enter}ioLinalool{enter}5")
  expect shows(known, "│Water, Linalool │") and shows(known, "1 unknown name: see 4 Markets")
}

test "a name that's on two rows counts twice, even where there's no label" {
  var desk = Desk(eu_parabens_book())
  for kind in ["leave-on", "rinse-off"] {
    _ = desk.press("4{right}a" + row_box(name: "Linalol", limit: "free", only_for: kind) + escape)
  }

  _ = desk.press("6{right}a" + member_box(name: "Metylparaben") + escape)
  count = "3 unknown names: see 4 Markets and 6 Groups (Parabens)"
  passed = desk.press("5")
  expect shows(passed, "✓ EU") and shows(passed, count)

  refused = desk.press("e" + limit_box(label_name: "Ethylparaben"))
  expect shows(refused, "✗ EU") and shows(refused, "would both be printed as Ethylparaben")
  expect shows(refused, count)
}

test "a new name that's said to be a blend needs its breakdown, and takes no limit" {
  var desk = Desk(eu_parabens_book())
  full = desk.press("{right}a" + line_box(name: "Oil Base", percent: "qs"))
  expect shows(full, "The other lines already make 100% or more.")

  added = desk.press("{clear}0.5{enter}b")
  expect shows(added, "Total 100.5%, which is 0.5 over 100%")
  expect shows(added, "Enter the breakdown of Oil Base under 2 Blends.")

  _ = desk.press("4{right}a" + row_box(name: "Oil Base", limit: "free"))
  expect desk.message()
    == "Oil Base can't be both a blend and a row for EU. Limits are for ingredients."
}

// The keys that open each box in which a line, a row or a member is given its name.
const line_boxes: List<Text> = ["1{right}a", "1{right}e", "2{right}a", "2{right}e"]
const other_boxes: List<Text> = ["4{right}a", "4{right}e", "6{right}a", "6{right}e"]

test "wherever a name is given, it's asked about exactly when it's unknown" {
  // Labels opens a market's row whichever list it was reached from, with the focus below the name.
  from_labels = ["1", "2", "3", "4{down}", "6"].map(keys => "{keys}5e{shift_tab}")
  box = each(line_boxes + other_boxes + from_labels)
  (name, is_unknown) = each(("Glycerol", true), ("glycerin", false))

  var book = Book { ..parabens_book(), blends: [fixtures.blend_of("Base", "Water 100")] }
  book.ingredients.push(ingredient_of("Glycerin"))
  var desk = Desk(book)
  var screen = desk.press("{box}{clear}{name}{enter}{clear}1")
  for _ in 0..5 {
    if desk.app.dialog is some(:form(_)) { screen = desk.press(enter) }
  }

  expect store.load(".").book != book and shows(screen, "What is {name}?") == is_unknown
  if not is_unknown { return }

  expect shows(screen, "b a blend") == line_boxes.has(box)
  _ = desk.press("oGlycerin{enter}")
  expect store.load(".").book.ingredients.last() == ingredient_of("Glycerin = Glycerol")
}

test "Labels counts every row and member that a market's checks pass over" (seed: u64) {
  var rng = random.new(seed), book = random_book(edit rng)
  for edit group in book.groups {
    if rng.below(3) == 0 { group.members.push(books.Member { name: named("Mystery") }) }
  }

  known = book.ingredients.flat_map(ingredient => ingredient.all_names().map(name => name.key))
    + book.groups.map(group => group.name.key)
  var desk = Desk(book)
  for at, market in book.markets {
    rows = market.rules.map(rule => rule.name.key)
    var count = rows.count(key => not known.has(key))
    screen = desk.press(if at == 0 { "5" } else { right })
    line = screen.lines().first_where(each => each.contains("unknown name")) else ""
    expect line.contains("4 Markets") == (count > 0)
    for group in book.groups {
      members = group.members.count(member => not known.has(member.name.key))
      if rows.has(group.name.key) { count += members }
      expect line.contains(group.name.written) == (rows.has(group.name.key) and members > 0)
    }

    expect if count == 0 { line == "" } else { line.starts_with("{count} unknown name") }
  }
}
