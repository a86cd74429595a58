import io
import json
import random
import system { FakeDisk }
import unicode
import extra/tui
import ./books { Book }
import ./changes { Shelf }
import ./desks { Desk, backspace, down, escape, home, left, right, shows }
import ./fixtures {
  blend_of, catalog_of, cream_book, group_of, ingredient_of, market_of, recipe_of, sample_book,
}
import ./markets { Market }
import ./random_books
import ./reports
import ./store
import ./styles

with Fs, Disk, FileInfo, FileControl = FakeDisk.new()

test "each list shows the selected record's rows" {
  var desk = Desk(cream_book())
  expect shows(desk.press("1"), "Tea Base 10 blend")
  expect shows(desk.press("2{down}"), "Aqua 90-95 = Water")
  expect shows(desk.press("3"), "Aqua")
  expect shows(desk.press("4{down}"), "Glycerin 10 글리세린")
}

test "the arrows move between the records and the rows" {
  var desk = Desk(cream_book())
  _ = desk.press("2{right}{down}")
  expect desk.app.cursor() == app.Cursor { record: 0, row: 1 }
  _ = desk.press("{left}{down}")
  expect desk.app.cursor() == app.Cursor { record: 1, row: 0 }
}

test "what's unfinished is marked" {
  var desk = Desk(Book {
    recipes: [recipe_of("Cream", "Mystery 60; Base 39.5")],
    blends: [blend_of("Base", "Mystery 1-2")],
  })

  for text in ["! Cream", "Mystery 60 unknown name", "blend, incomplete", "0.5 short of 100%"] {
    expect shows(desk.press(""), text)
  }

  expect shows(desk.press("2"), "Total 1-2%, which can't be 100%")
}

test "a market's table marks a blank limit, and rows for the same ingredient" {
  markets = [market_of("EU", "Water: 1; Aqua: 2; Glycerin:")]
  var desk = Desk(Book { ..cream_book(), markets })
  expect shows(desk.press("4"), "Aqua 2 one of 2 rows")
  expect shows(desk.press(""), "Glycerin unchecked")
}

test "an empty workbook says so" {
  var desk = Desk(Book {})
  expect shows(desk.press("2"), "There are no blends yet.")
}

test "a recipe is entered line by line, and saved at each step" {
  var desk = Desk(cream_book())
  expect shows(desk.press("aLotion\r\raGuard\r0.8\r"), "Total 0.8%, which is 99.2 short of 100%")
  expect store.load(".").book.recipes[1] == recipe_of("Lotion", "Guard 0.8")
  expect shows(desk.press("aAqua\rqs\r"), "Total 100%")
  expect store.load(".").book.recipes[1] == recipe_of("Lotion", "Guard 0.8; Aqua 99.2")
}

test "a mistake keeps the form open, at the field to correct" {
  var desk = Desk(cream_book())
  expect shows(desk.press("2{right}aWater\r5-1\r"), "Type a percentage")
  expect desk.app.catalog.book == cream_book()
  expect shows(desk.press("{backspace}9\r"), "Water 5-9")
  expect shows(desk.press("3aaqua\r"), "aqua is already the name")
  _ = desk.press(escape)
  expect desk.app.dialog is none and desk.app.catalog.book.ingredients == cream_book().ingredients
}

test "a row is deleted only after y" {
  var desk = Desk(cream_book())
  expect shows(desk.press("{right}{down}d"), "Delete the line Glycerin?")
  expect shows(desk.press("n"), "Total 100%")
  expect shows(desk.press("dy"), "Total 91%")
}

// Each list has a second record, which has a second row.
fn full_book() -> Book {
  var book = cream_book()
  book.recipes.push(recipe_of("Lotion", "Water 99; Guard 1"))
  book.ingredients[1] = ingredient_of("Glycerin = Glycerol = E422")
  book.groups = [
    group_of("Metals", "Mercury 100"),
    group_of("Glycols", "Glycol 100; Hexanediol 50"),
  ]
  book
}

test "d deletes the selected record or row, and nothing else" {
  // The second ingredient has to be one that no row goes by.
  var book = full_book()
  book.ingredients.insert(1, ingredient_of("Urea = Carbamide = E927b"))
  var desk = Desk(book), less_row = copy book, less_record = copy book
  shelf = each(Shelf.all)
  match shelf {
    :recipes => _ = (less_row.recipes[1].lines.remove(1), less_record.recipes.remove(1))
    :blends => _ = (less_row.blends[1].lines.remove(1), less_record.blends.remove(1))
    :ingredients =>
      _ = (less_row.ingredients[1].other_names.remove(1), less_record.ingredients.remove(1))
    :markets => _ = (less_row.markets[1].rules.remove(1), less_record.markets.remove(1))
    :groups => _ = (less_row.groups[1].members.remove(1), less_record.groups.remove(1))
  }

  key = if shelf is :groups { 6 } else { Int(shelf) + 1 }
  _ = desk.press("{key}{down}{right}{down}dy")
  expect store.load(".").book == less_row
  _ = desk.press("{left}dy")
  expect store.load(".").book == less_record
}

test "e and m change the selected record or row, and nothing else" {
  var desk = Desk(full_book()), expected = full_book()
  _ = desk.press("1{down}e\x15Milk\r\r{right}{down}e\r\x152\r")
  expected.recipes[1] = recipe_of("Milk", "Water 99; Guard 2")
  _ = desk.press("2{down}e\rHanbit\r{right}{down}e\r-6\r")
  expected.blends[1].supplier = fixtures.named("Hanbit")
  expected.blends[1].lines[1] = blend_of("Any", "Tea Extract 4-6").lines[0]
  _ = desk.press("3{down}{right}{down}e\x15글리세린\r{left}mAqua\r")
  expected.ingredients[0] = ingredient_of("Water = Aqua = Glycerin = Glycerol = 글리세린")
  _ = expected.ingredients.remove(1)
  _ = desk.press("4{down}e\x15한국\r{right}{down}e\r\x15banned\r\r\r\r")
  expected.markets[1].name = fixtures.named("한국")
  expected.markets[1].rules[1].limit = :at_most(0)
  _ = desk.press("6{down}e\x15Diols\r{right}{down}e\r\x1560\r")
  expected.groups[1] = group_of("Diols", "Glycol 100; Hexanediol 60")
  expect store.load(".").book == expected
}

test "the last record can be deleted" {
  var desk = Desk(cream_book())
  expect shows(desk.press("4{down}dydy"), "There are no markets yet.")
}

test "a change that can't be saved isn't made, and can be tried again" {
  var desk = Desk(cream_book())
  store.save(".", cream_book())
  Fs.free_bytes = 0
  expect shows(desk.press("dy"), "Not saved:")
  expect shows(desk.press("aLotion\r\r"), "Not saved") and desk.app.catalog.book == cream_book()
  Fs.free_bytes = 1 << 20
  _ = desk.press("\r\r")
  expect store.load(".").book.recipes.size == 2
}

test "a deletion that's shown as not saved isn't there at the next start" {
  var desk = Desk(cream_book())
  store.save(".", cream_book())
  Fs.failing_changes = [each(0..8)]
  is_refused = shows(desk.press("4{right}{down}{down}dy"), "Not saved")
  expect store.load(".").book.markets[0].rules.size == if is_refused { 3 } else { 2 }
}

test "wherever the disk fails, the next start has what's shown, or the form says that it may not" {
  var desk = Desk(cream_book())
  _ = desk.press("3aOil\r")
  (first, second) = (each(0..8), each(0..8))
  faults = each(0..3)
  match faults {
    0 => Fs.failing_changes = [first]
    1 => Fs.failing_changes = [first, second]
    else => Fs.syncs_before_failure = first
  }

  screen = desk.press(each("aWax\r", "dy", "u"))
  Disk.restart(second)
  expect store.load(".").book == desk.app.catalog.book
    or (faults > 0 and shows(screen, "may be in the file"))
}

const workbook: Path = "./workbook.json"

const changed_outside =
  "Not saved: workbook.json was changed outside the form. Quit and start again."

test "a ban that's added in an editor isn't wiped by the next change" {
  var desk = Desk.on_file(sample_book()), edited = sample_book()
  edited.markets[2].rules += market_of("US", "Niacinamide: banned").rules
  io.save(workbook, json.encode(edited))
  screen = desk.press("3aUrea\r")
  expect io.read_text(workbook) == json.encode(edited)
  expect desk.message() == changed_outside and shows(screen, "was changed outside the form.")
  expect desk.app.catalog.book == sample_book()

  desk = Desk(store.load(".").book)
  expect shows(desk.press("5{right}{right}"), "Niacinamide 2 BANNED")
  _ = desk.press("3aUrea\r")
  edited.ingredients.push(ingredient_of("Urea"))
  expect store.load(".").book == edited
}

test "a damaged file stops changes and undo, until the workbook is put back in any layout" {
  var desk = Desk.on_file(sample_book())
  _ = desk.press("3aUrea\r")
  (kept, damaged) = (io.read_text(workbook), `{"recipes": [`)
  io.save(workbook, damaged)
  screen = desk.press("u")
  expect io.read_text(workbook) == damaged and shows(screen, changed_outside)
  _ = desk.press("aTalc\r")
  expect io.read_text(workbook) == damaged and desk.message() == changed_outside

  _ = desk.press(escape)
  io.save(workbook, kept.lines().map(line => line.trim()).join("\n"))
  _ = desk.press("u")
  expect store.load(".").book == sample_book()
}

test "a file that can't be read isn't saved over" {
  var desk = Desk.on_file(cream_book())
  _ = desk.press("3aOil\r")
  (before, book) = (io.read_text(workbook), copy desk.app.catalog.book)
  Fs.failing_calls = [0]
  _ = desk.press(each("aWax\r", "dy", "u"))
  expect desk.message().starts_with("Not saved: ") and desk.message() != changed_outside
  expect io.read_text(workbook) == before and desk.app.catalog.book == book
}

test "the labels can be viewed and exported after an outside edit" {
  var desk = Desk.on_file(cream_book())
  io.save(workbook, "\{}")
  expect shows(desk.press("dy"), changed_outside)
  expect shows(desk.press("5v"), "== EU ==")
  expect shows(desk.press("qx"), "Exported to labels/Cream.txt")
  expect io.read_text(workbook) == "\{}"
}

test "what a failed save left in the file is no obstacle to the next" {
  var desk = Desk.on_file(cream_book())
  Fs.syncs_before_failure = 1
  expect shows(desk.press("dy"), "may be in the file") and store.load(".").book.recipes.is_empty()
  expect shows(desk.press("4dy"), "may be in the file")
  Fs.syncs_before_failure = none
  _ = desk.press("3aOil\r")
  expect desk.app.dialog is none and store.load(".").book == desk.app.catalog.book
}

test "a copy of what a failed save left can be put back after an edit" {
  var desk = Desk.on_file(cream_book())
  Fs.syncs_before_failure = 1
  expect shows(desk.press("dy"), "may be in the file")
  Fs.syncs_before_failure = none
  kept = io.read_text(workbook)
  io.save(workbook, each("\{}", "damaged"))
  expect shows(desk.press("4dy"), changed_outside)
  io.save(workbook, kept)
  _ = desk.press("dy")
  expect store.load(".").book == Book { ..cream_book(), markets: copy cream_book().markets[1..] }
}

test "a new name is asked about as soon as it's entered" {
  var desk = Desk(cream_book())
  expect shows(desk.press("{right}aEau\r1\r"), "What is Eau?")
  expect shows(desk.press("oGuard\r"), "No ingredient is called Guard.")
  expect shows(desk.press("\x15aqua\r"), "Eau 1 = Water")
  expect shows(desk.press("aOil Base\r2\rb"), "Oil Base 2 blend, incomplete")
  _ = desk.press("aSqualane\r3\rn")
  expect desk.app.catalog.book.ingredients.last() == ingredient_of("Squalane")
  expect shows(desk.press("2"), "Total 0%")
}

test "a name that was left for later is identified with i" {
  var desk = Desk(cream_book())
  expect shows(desk.press("{right}aEau\r1\r{escape}"), "Eau 1 unknown name")
  expect shows(desk.press("ioWater\r"), "Eau 1 = Water")
}

test "known names are suggested, and Down takes the first" {
  var desk = Desk(cream_book())
  expect shows(desk.press("{right}atea"), "↓ Tea Base | Tea Extract")
  expect shows(desk.press("{down}\r7\r"), "Tea Base 7 blend")
}

test "two ingredients are merged, but not one with itself" {
  var desk = Desk(cream_book())
  expect shows(desk.press("3mAqua\r"), "That's this same ingredient.")
  _ = desk.press("\x15Glycerin\r")
  expect desk.app.catalog.book.ingredients[0] == ingredient_of("Glycerin = Water = Aqua")
}

test "the labels open at the first excess, with its sources" {
  var desk = Desk(cream_book())
  screen = desk.press("5")
  for text in [
    "DO NOT USE: 1 over the limit, 1 unchecked",
    "Aqua, Glycerin, Phenoxyethanol, Tea Extract",
    "Tea Extract 0.4 UNCHECKED",
    "which is 0.13 over its limit of 1%",
    "0.23% Tea Base at 10%",
  ] {
    expect shows(screen, text)
  }

  expect shows(desk.press(down), "Tea Extract reaches 0.4%")
  expect shows(desk.press(right), "정제수, 글리세린, Phenoxyethanol, Tea Extract")
}

test "only a market in which everything was checked and passed is ticked" {
  others = "Water: free; Glycerin: 10; Tea Extract: free"
  var desk = Desk(Book {
    ..cream_book(),
    markets: [
      market_of("Within", "{others}; Phenoxyethanol: 1.13"),
      market_of("Missing", others),
      market_of("Blank", "{others}; Phenoxyethanol:"),
      market_of("Over", "{others}; Phenoxyethanol: 1.12"),
      market_of("Both", "Phenoxyethanol: 1"),
      market_of("Clash", "Water:: Glycerin"),
    ],
  })

  screen = desk.press("5")
  for title in ["✓ Within", "? Missing", "? Blank", "✗ Over", "✗ Both", "✗ Clash"] {
    expect shows(screen, title)
  }
}

test "only what passed has the color of a pass" {
  var desk = Desk(cream_book())
  _ = desk.press("5{home}")
  expect desk.style_of("DO NOT USE") == styles.danger and desk.style_of("OVER") == styles.danger
  expect desk.style_of("UNCHECKED") == styles.attention
  expect desk.style_of("Aqua reaches") == styles.passed
  _ = desk.press("{down}{down}e\x152\r\r\r\r")
  expect desk.style_of("NOT FULLY CHECKED") == styles.attention
  _ = desk.press(right)
  expect desk.style_of("All ingredients checked") == styles.passed
}

test "a total that's over by less than can be shown never reads as equal to its limit" {
  (share, shown) = each(("0.000000001", "1.000000001"), ("<0.000000001", "1-1.000000001"))
  var desk = Desk(Book {
    ..cream_book(),
    recipes: [recipe_of("Cream", "Water 98; Phenoxyethanol 1; Guard 1")],
    blends: [blend_of("Guard", "Water 99-100; Phenoxyethanol {share}")],
  })

  screen = desk.press("5")
  expect shows(screen, "Phenoxyethanol {shown} OVER 1%")
  expect shows(screen, "reaches 1.000000001%, which is 0.000000001 over its limit of 1%")
  expect shows(screen, "0.000000001% Guard at 1%")
}

test "a blank limit is filled in from the label, in the selected market's own row" {
  markets = [market_of("EU", "Water:"), market_of("Korea", "Glycerin:; Aqua:: 물")]
  var desk = Desk(Book { ..cream_book(), markets })
  _ = desk.press("5{right}e90\r\r\r\r")
  expect store.load(".").book.markets
    == [market_of("EU", "Water:"), market_of("Korea", "Glycerin:; Aqua: 90: 물")]
}

test "a limit is set from the label, which then follows it" {
  var desk = Desk(cream_book())
  expect shows(desk.press("5e\x151.13\r\r\r\r"), "NOT FULLY CHECKED: 1 unchecked")
  expect shows(desk.press("{down}efree\rGreen Tea\r\r\r"), "All ingredients checked")
  expect shows(desk.press(""), "Phenoxyethanol, Green Tea")
}

test "a limit that's pasted with its footnote mark is refused" {
  var desk = Desk(cream_book())
  screen = desk.press("5e\x151²\r\r\r\r")
  expect desk.app.catalog.book.markets[0].rules[2].limit == :at_most(1)
  expect shows(screen, "Type a percentage")
}

test "the labels name the market that's shown, even after another is deleted" {
  var desk = Desk(cream_book())
  expect shows(desk.press("5{right}"), "Korea: Cream")
  expect shows(desk.press(""), "2 글리세린 9.11-9.24 ok, max 10%")
  expect shows(desk.press("4{down}dy5"), "EU: Cream")
}

fn book_with_markets(count: Size, recipe: Str) -> Book {
  var book = cream_book()
  book.recipes[0].name = fixtures.named(recipe)
  book.markets = List.filled_by(count, at => market_of("Country {at.zero_pad(2)}", ""))
  book
}

test "a label says which market it's for, among many and under a long recipe's name" {
  name = "Jeju Green Tea Intensive Moisture Barrier Repair Night Cream 50 ml (rev. B)"
  var desk = Desk(book_with_markets(12, name))
  expect shows(desk.press("5{right}"), "Country 01")
}

test "the selected market is named, with or without a label, whatever else wants the room" {
  var book = book_with_markets(each(2, 20), each("Cream ", "크림").repeat(each(1, 8, 40)))
  book.markets[1].rules = market_of("Any", each("", "Water:: Glycerin")).rules
  var desk = Desk(book)
  desk.session.resize((each(40, 80, 200), 24))
  expect shows(desk.press("5{right}"), "Country 01")
}

test "s lists the selected ingredient's sources, with their suppliers" {
  var book = cream_book()
  book.blends[1].supplier = fixtures.named("Hanbit")
  var desk = Desk(book)
  screen = desk.press("5{down}s")
  expect shows(screen, "0.4% Tea Base (Hanbit) at 10%") and shows(screen, "0.4% Tea Extract at 4%")
}

test "the labels go away as soon as the recipe is off 100%" {
  var desk = Desk(cream_book())
  screen = desk.press("51{right}dy5")
  expect shows(screen, "No label for Cream. The recipe totals 20%")
    and not shows(screen, "Glycerin")
}

test "the labels say what they're waiting for" {
  var empty = Desk(Book {}), no_markets = Desk(Book { ..cream_book(), markets: [] })
  var clashing = Desk(Book { ..cream_book(), markets: [market_of("EU", "Water:: Glycerin")] })
  expect shows(empty.press("5"), "Enter a recipe")
  expect shows(no_markets.press("5"), "Add a market")
  expect shows(clashing.press("5"), "would both be printed as Glycerin")
}

test "of several rows for an ingredient, the label opens the one that decided" {
  var desk = Desk(Book { ..cream_book(), markets: [market_of("EU", "Water: 95; Aqua: 85")] })
  expect shows(desk.press("5e"), "Max % 85")
}

test "a label name that an earlier row would override is refused, and that row is named" {
  book = Book { ..cream_book(), markets: [market_of("EU", "Water: free: Aqua; Aqua: 85")] }
  var desk = Desk(book)
  screen = desk.press("5e\rEau\r\r\r")
  expect desk.app.catalog.book == book
  expect shows(screen, "EU prints Aqua, from its earlier row for Water.")
}

test "the whole sheet and all of an ingredient's sources can be read" {
  var desk = Desk(cream_book())
  expect shows(desk.press("5v"), "== EU ==")
  expect shows(desk.press("\x1b[F"), "정제수, 글리세린")
  expect shows(desk.press("qs"), "Sources of Phenoxyethanol")
}

// The text in these columns of a line of the screen.
fn columns_of(line: Str, from: Int, to: Int) -> Text {
  var found = "", column = 0
  for grapheme in unicode.graphemes(line) {
    if from <= column < to { found.add(grapheme) }
    column += tui.display_width(grapheme)
  }

  copy found.trim()
}

// Reads the first table under v as a person would, by what's below each heading. A line with no
// total continues the name above it. Names lose their spaces, since a line may end anywhere.
fn first_table(screen: Str) -> List<List<Text>> {
  lines = screen.lines().map(line => line.replace("│", " ").replace("┃", " "))
  top = lines.find_where(line => line.contains("#")) else return []
  starts = ["Ingredient", "Total %", "Check"].filter_map(title => lines[top].find_bytes(title))
  [name, total, check] = starts else return []

  var rows = List<List<Text>>()
  for line in lines[top + 1..] {
    if line.is_blank() or line.contains("↑↓") { break }
    place = columns_of(line, 0, name)
    if not columns_of(line, total, line.size).is_empty() or rows.is_empty() {
      rows.push([place, "", columns_of(line, total, check), columns_of(line, check, line.size)])
    } else if not place.is_empty() {
      return []
    }

    rows[rows.size - 1][1].add(columns_of(line, name, total).replace(" ", ""))
  }

  rows
}

test "under v, a long name continues in its own column" {
  long = "Hydroxyethyl Acrylate/Sodium Acryloyldimethyl Taurate Copolymer"
  var desk = Desk(sample_book())
  rows = first_table(desk.press("3/Squalane\re\x15{long}\r5v"))
  expect rows.first() == ["1", "Aqua", "73.84-75.1", "ok, free"]
  expect rows[3] == ["4", long.replace(" ", ""), "4", "ok, free"]

  _ = desk.press("qx")
  expect io.read_text("./labels/Green Tea Cream.txt").contains("\n 4  {long}  4  ")
}

test "under v, every name, total and check is whole and under its heading" (seed: u64) {
  var rng = random.new(seed), book = random_books.random_book(edit rng)
  book.markets.truncate(1)
  for edit rule in book.markets[0].rules { rule.label_name = none }
  for at, edit ingredient in book.ingredients {
    pieces = ["Acrylate", "/", " ", "-", "폴리머", "e\u{301}"]
    long = List.filled_by(rng.below(40), _ => pieces[rng.below(pieces.size)]).join("")
    ingredient.other_names.push(ingredient.name)
    ingredient.name = fixtures.named("N{at}{long}")
  }

  // A group's line has no number, and its name may be long too.
  book.groups.push(group_of("All {book.ingredients[0].name}", "M0 10; M1 20; M2 30; M3 40"))

  :label(label) = reports.build(catalog_of(book), book.recipes[0]).sections[0].outcome
    else panic("a table with no label names refuses no label")
  var expected = List<List<Text>>()
  for at, check in label.checks() {
    place = if at < label.listed().size { "{at + 1}" } else { "" }
    name = check.name.written.replace(" ", "")
    expected.push([place, name, check.tally.range_text(), reports.check_text(check.verdict)])
  }

  // The window changes size while the sheet is open.
  var desk = Desk(book)
  _ = desk.press("5v")
  for columns in [80, 72 + rng.below(20), 92 + rng.below(200)] {
    desk.session.resize((columns, 200))
    expect first_table(desk.press("")) == expected
  }
}

test "under v, a sheet that fits is laid out as it's exported" {
  var desk = Desk(cream_book())
  desk.session.resize((120, 60))
  shown = desk.press("5v").lines()[1..].map(line => columns_of(line, 2, 118))
  report = reports.build(catalog_of(cream_book()), cream_book().recipes[0])
  expect shown.starts_with(report.sheet().lines().map(line => Text(line.trim())))
}

test "under v, a screen that's too narrow for a table still has each total and check" {
  var desk = Desk(cream_book())
  desk.session.resize((26, 60))
  expect shows(
    desk.press("5v").replace("│", " ").replace("┃", " "),
    "3 Phenoxyethanol 0.88-1.13 OVER 1%",
  )
}

test "x exports the sheet, whatever the recipe is called" {
  var book = cream_book()
  (name, file) = each(("수분 크림", "수분 크림.txt"), ("../O/W 5%", "..%2fO%2fW 5%25.txt"))
  book.recipes[0].name = fixtures.named(name)
  var desk = Desk(book)
  expect shows(desk.press("5x"), "Exported to labels/{file}")
  expect io.read_text("./labels/{file}") == reports.build(catalog_of(book), book.recipes[0]).sheet()
}

test "an export that fails says so" {
  var desk = Desk(cream_book())
  Fs.free_bytes = 0
  expect shows(desk.press("5x"), "Not exported")
}

test "u undoes changes one by one, in the file too" {
  var desk = Desk(cream_book())
  _ = desk.press("3mGlycerin\r1dyu")
  expect desk.app.catalog.book.recipes.size == 1 and desk.app.catalog.book.ingredients.size == 3
  _ = desk.press("uu")
  expect desk.app.catalog.book == cream_book() and store.load(".").book == cream_book()
}

test "an undo that can't be saved can be tried again" {
  var desk = Desk(cream_book())
  _ = desk.press("dy")
  Fs.free_bytes = 0
  expect shows(desk.press("u"), "Not saved")
  Fs.free_bytes = 1 << 20
  expect shows(desk.press("u"), "Total 100%")
}

test "/ finds the next match by any name, and goes round" {
  var desk = Desk(cream_book())
  _ = desk.press("3/페녹시\r")
  expect desk.app.cursor().record == 2
  _ = desk.press("4{right}/\r")
  expect desk.app.cursor().row == 2
  _ = desk.press("/\x15aqua\r")
  expect desk.app.cursor().row == 0
  expect shows(desk.press("/x\r"), "Nothing here matches aquax.")
}

test "whatever is pressed, the file and the labels match the workbook" (choices: [u8; 60]) {
  var desk = Desk.on_file(Book { ..cream_book(), groups: [group_of("Glycols", "Glycerin 50")] })
  _ = desk.press("")
  for choice in choices {
    desk.explore(choice)
    saved = store.load(".")
    expect saved.book == desk.app.catalog.book
    if desk.app.labels is some(labels) and labels.value is :ready(report, _) {
      recipe = saved.book.recipes[desk.app.cursors[0].record]
      expect recipe.total() == 100 and report.sheet() == reports.build(saved, recipe).sheet()
    }
  }
}

test "a screen of any size can be drawn" (columns: u8, rows: u8) {
  var desk = Desk(cream_book())
  desk.session.resize((Int(columns), Int(rows)))
  for keys in ["{right}aw", escape, "4", "6aA\r", "5", "v"] { _ = desk.press(keys) }
}

test "the last 50 changes can be undone" {
  var desk = Desk(Book {})
  for number in 0..52 { _ = desk.press("3aI{number}\r") }
  _ = desk.press("u".repeat(52))
  expect desk.app.catalog.book.ingredients.size == 2
}

// A market in which the cream's tab has this mark.
fn market_marked(mark: Str, name: Str) -> Market {
  others = "Water: free; Glycerin: free; Tea Extract: free"
  market_of(name, match mark {
    "✓" => "{others}; Phenoxyethanol: 2"
    "✗" => "{others}; Phenoxyethanol: 1"
    else => others
  })
}

test "the one failing market of 20 is counted, and is named once it's selected" {
  passing =
    "Korea Japan China Taiwan Vietnam Thailand Malaysia Singapore Indonesia India Australia "
      + "Canada Mexico Brazil Chile EU UK US Norway"
  var book = Book { ..cream_book(), markets: passing.words().map(name => market_marked("✓", name)) }
  book.markets.push(market_marked("✗", "Turkey"))
  var desk = Desk(book)
  first = desk.press("5")
  expect first.contains("✓ Korea") and first.contains("1 ✗  0 ?  19 ✓")
  last = desk.press(right.repeat(19))
  expect last.contains("✗ Turkey") and last.contains("1 ✗  0 ?  19 ✓")
}

test "crowded tabs are stepped through one by one, and can be clicked" {
  var desk = Desk(book_with_markets(12, "Cream"))
  expect desk.press("5{left}").lines()[1]
    == "←→  ? Country 00   ? Country 01   ? Country 02   ? Country 03   ? Country 04  ›"
  expect desk.press(right.repeat(6)).lines()[1]
    == "←→ ‹  ? Country 03   ? Country 04   ? Country 05   ? Country 06  ›"
  expect shows(desk.press("\x1b[<0;10;2M"), "Country 03: Cream")
  expect shows(desk.press("{right.repeat(20)}{left}"), "Country 10: Cream")
}

test "tabs that all fit have no signs and no count" {
  var desk = Desk(sample_book())
  lines = desk.press("5").lines().map(line => Text(line))
  expect lines[1] == "←→  ✗ EU (example)   ✗ Korea (example)   ? US (example)"
  expect lines[2].starts_with("╭ EU (example): Green Tea Cream")
}

test "every market's standing is on the screen, whichever is selected" (seed: u64) {
  var rng = random.new(seed), book = cream_book(), titles = List<Text>()
  book.markets.clear()
  for at in 0..1 + rng.below(24) {
    mark = ["✓", "✓", "✓", "?", "✗"][rng.below(5)]
    name = "M{at}{["a", "국"][rng.below(2)].repeat(rng.below([4, 12, 60][rng.below(3)]))}."
    book.markets.push(market_marked(mark, name))
    titles.push("{mark} {name}")
  }

  count = ["✗", "?", "✓"].map(mark => "{titles.count(title => title.starts_with(mark))} {mark}")
  columns = 20 + rng.below(140)
  var desk = Desk(book)
  desk.session.resize((columns, 24))
  _ = desk.press("5")
  for selected, title in titles {
    screen = desk.press(if selected == 0 { "" } else { right })
    expect desk.app.market == selected

    tabs = screen.lines()[1]
    expect titles.all(each => tabs.contains(each)) or screen.contains(count.join("  "))

    // The selected tab is whole, unless it fills the row alone. No other tab is cut.
    whole = titles.count(each => tabs.contains(each))
    expect tabs.count("✓") + tabs.count("?") + tabs.count("✗") == max(whole, 1)
    if not tabs.contains(title) {
      expect whole == 0 and tabs.contains(unicode.first_graphemes(title, 3))
      expect tui.display_width(title) + 2 + tui.display_width("‹  ›") > columns
    }

    first = titles.find_where(each => tabs.contains(each)) else selected
    expect tabs.contains("‹") == (first > 0)
    expect tabs.contains("›") == (first + max(whole, 1) < titles.size)
  }
}
