// The whole sheet, as it's read under v and exported with x.
import io
import random
import system { FakeDisk }
import unicode
import extra/tui
import ./desks { Desk, shows }
import ./fixtures { catalog_of, cream_book, eu_parabens_book, group_of, sample_book }
import ./keyboard { clear, end, enter, recipe_box, right }
import ./random_books
import ./reports

with Fs, Disk, FileInfo, FileControl = FakeDisk.new()

test "the whole sheet and all of an ingredient's sources can be read" {
  var desk = Desk(cream_book())
  expect shows(desk.press("5v"), "== EU ==")
  expect shows(desk.press(end), "정제수, 글리세린")
  expect shows(desk.press("qs"), "Sources of Phenoxyethanol")
}

// The text in these columns of a line of the screen.
fn columns_of(line: Str, from: Int, to: Int) -> Text {
  var found = "", column = 0
  for grapheme in unicode.graphemes(line) {
    if from <= column < to { found.add(grapheme) }
    column += tui.display_width(grapheme)
  }

  copy found.trim()
}

// Reads the first table under v as a person would, by what's below each heading. A line with no
// total continues the name above it. Names lose their spaces, since a line may end anywhere.
fn first_table(screen: Str) -> List<List<Text>> {
  lines = screen.lines().map(line => line.replace("│", " ").replace("┃", " "))
  top = lines.find_where(line => line.contains("#")) else return []
  starts = ["Ingredient", "Total %", "Check"].filter_map(title => lines[top].find_bytes(title))
  [name, total, check] = starts else return []

  var rows = List<List<Text>>()
  for line in lines[top + 1..] {
    if line.is_blank() or line.contains("↑↓") { break }
    place = columns_of(line, 0, name)
    if not columns_of(line, total, line.size).is_empty() or rows.is_empty() {
      rows.push([place, "", columns_of(line, total, check), columns_of(line, check, line.size)])
    } else if not place.is_empty() {
      return []
    }

    rows[rows.size - 1][1].add(columns_of(line, name, total).replace(" ", ""))
  }

  rows
}

test "under v, a long name continues in its own column" {
  long = "Hydroxyethyl Acrylate/Sodium Acryloyldimethyl Taurate Copolymer"
  var desk = Desk(sample_book())
  rows = first_table(desk.press("3/Squalane{enter}e{clear}{long}{enter}5v"))
  expect rows.first() == ["1", "Aqua", "73.84-75.1", "ok, free"]
  expect rows[3] == ["4", long.replace(" ", ""), "4", "ok, free"]

  _ = desk.press("qx")
  expect io.read_text("./labels/Green Tea Cream.txt").contains("\n 4  {long}  4  ")
}

test "under v, every name, total and check is whole and under its heading" (seed: u64) {
  var rng = random.new(seed), book = random_books.random_book(edit rng)
  book.markets.truncate(1)
  for edit rule in book.markets[0].rules { rule.label_name = none }
  for at, edit ingredient in book.ingredients {
    pieces = ["Acrylate", "/", " ", "-", "폴리머", "e\u{301}"]
    long = List.filled_by(rng.below(40), _ => pieces[rng.below(pieces.size)]).join("")
    ingredient.other_names.push(ingredient.name)
    ingredient.name = fixtures.named("N{at}{long}")
  }

  // A group's line has no number, and its name may be long too.
  book.groups.push(group_of("All {book.ingredients[0].name}", "M0 10; M1 20; M2 30; M3 40"))

  :label(label) = reports.build(catalog_of(book), book.recipes[0]).sections[0].outcome
    else panic("a table with no label names refuses no label")
  var expected = List<List<Text>>()
  for at, check in label.checks() {
    place = if at < label.listed().size { "{at + 1}" } else { "" }
    name = check.name.written.replace(" ", "")
    expected.push([place, name, check.tally.range_text(), reports.check_text(check.verdict)])
  }

  // The window changes size while the sheet is open.
  var desk = Desk(book)
  _ = desk.press("5v")
  for columns in [80, 72 + rng.below(20), 92 + rng.below(200)] {
    desk.session.resize((columns, 200))
    expect first_table(desk.press("")) == expected
  }
}

test "under v, a sheet that fits is laid out as it's exported" {
  var desk = Desk(cream_book())
  desk.session.resize((120, 60))
  shown = desk.press("5v").lines()[1..].map(line => columns_of(line, 2, 118))
  report = reports.build(catalog_of(cream_book()), cream_book().recipes[0])
  expect shown.starts_with(report.sheet().lines().map(line => Text(line.trim())))
}

test "under v, a screen that's too narrow for a table still has each total and check" {
  var desk = Desk(cream_book())
  desk.session.resize((26, 60))
  expect shows(
    desk.press("5v").replace("│", " ").replace("┃", " "),
    "3 Phenoxyethanol 0.88-1.13 OVER 1%",
  )
}

test "x exports the sheet, whatever the recipe is called" {
  var book = cream_book()
  (name, file) = each(("수분 크림", "수분 크림.txt"), ("../O/W 5%", "..%2fO%2fW 5%25.txt"))
  book.recipes[0].name = fixtures.named(name)
  var desk = Desk(book)
  expect shows(desk.press("5x"), "Exported to labels/{file}")
  expect io.read_text("./labels/{file}") == reports.build(catalog_of(book), book.recipes[0]).sheet()
}

test "an exported sheet stays as it is when its recipe is renamed, or loses its labels" {
  var desk = Desk(eu_parabens_book())
  _ = desk.press("5x")
  cream = io.read_text("./labels/Cream.txt")
  _ = desk.press("1e" + recipe_box(name: "{clear}Milk") + "5x")
  milk = io.read_text("./labels/Milk.txt")
  expect milk == cream.replace("Cream", "Milk") and io.read_text("./labels/Cream.txt") == cream

  blocked = desk.press("1{right}dy5")
  expect shows(blocked, "No label for Milk. The recipe totals 1%, and must total exactly 100%.")
  expect desk.press("x") == blocked
  expect io.read_text("./labels/Cream.txt") == cream and io.read_text("./labels/Milk.txt") == milk
}

test "an export that fails says so" {
  var desk = Desk(cream_book())
  Fs.free_bytes = 0
  expect shows(desk.press("5x"), "Not exported")
}
