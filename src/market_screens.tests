// A market's table: its notes, and telling its rows apart when their names are long.
import random { Rng }
import system { FakeDisk }
import extra/term_ui as ui
import extra/tui
import ./books { Book }
import ./desks { Desk, shows }
import ./fixtures { cream_book, ingredient_of, market_of, named }
import ./keyboard { down, home, right, row_box }
import ./markets { Market }

with Fs, Disk, FileInfo, FileControl = FakeDisk.new()

test "a market's table marks a blank limit, and rows for the same ingredient" {
  markets = [market_of("EU", "Water: 1; Aqua: 2; Glycerin:")]
  var desk = Desk(Book { ..cream_book(), markets })
  expect shows(desk.press("4"), "Aqua 2 one of 2 rows")
  expect shows(desk.press(""), "Glycerin unchecked")
}

// The lines of the screen that have the table's headings, and its first row.
const headings = 2
const first_row = 3

test "three citrus oils read differently, and the selected one is named in full" {
  oils = ["Flower", "Peel", "Bergamia Peel"].map(part => "Citrus Aurantium {part} Oil")
  var desk = Desk(Book {
    ingredients: oils.map(oil => ingredient_of(oil)),
    markets: [
      market_of("United States", oils.map(oil => "{oil}: free:: leave-on: 0.001").join(";")),
    ],
  })

  rows = desk.press("4{right}")
    .lines()[first_row..first_row + 3]
    .map(line => Text(line.cut_text("││").1 else ""))
  expect Set.of(rows).size == 3

  for keys in ["", "{home}e" + row_box(label_name: "Neroli Oil")] {
    _ = desk.press(keys)
    for at, oil in oils { expect desk.press(home + down.repeat(at)).contains(oil) }
  }

  expect desk.press("").lines()[first_row].contains("Neroli")
}

// Its rows have no label names, and names of up to `letters` that start with their positions.
fn random_market(edit rng: Rng, rows: Size, letters: Size) -> Market {
  pieces = ["a", "국", "abcde-/ ", "국화꽃추출물 "][rng.below(4)].char_list()
  ends = ["", ":: leave-on", ":: rinse-off", "::: 0.001"][..1 + rng.below(4)].map(end => Text(end))
  market_of(
    "EU",
    List
      .filled_by(rows, at => {
        size = if rng.below(2) == 0 { letters - 2 } else { rng.below(letters - 1) }
        name = List.filled_by(size, _ => "{pieces[rng.below(pieces.size)]}").join("")
        limit = ["", "free", "banned", "0.5", "0.000125"][rng.below(5)]
        "{at.zero_pad(2)}{name}: {limit}{ends[rng.below(ends.size)]}"
      })
      .join(";"),
  )
}

test "at 80x24, the selected row is in sight, and so is its whole name" (seed: u64) {
  var rng = random.new(seed)
  rows = 1 + rng.below(30)
  var market = random_market(edit rng, rows, 60)
  market.name = named("M".repeat(1 + rng.below(30)))
  if rng.below(2) == 0 { market.rules[0].label_name = named("Label") }

  // An undo's notice wants room too.
  var desk = Desk(Book { markets: [market] })
  _ = desk.press("4{right}{["", "dyu"][rng.below(2)]}")
  for at, rule in market.rules {
    screen = desk.press(if at == 0 { home } else { down })
    expect screen.words().list().join("").contains(rule.name.written.replace(" ", ""))
    expect ui.highlighted_text(desk.frame()).starts_with("4 Markets\n{at.zero_pad(2)}")
  }
}

fn limits_column(screen: Str) -> Size {
  tui.display_width(screen.lines()[headings].cut_text("Max %").0)
}

test "an empty label column gives its room to the names exactly when one would be cut" (seed: u64) {
  var rng = random.new(seed)
  (rows, letters) = (1 + rng.below(5), 2 + rng.below(30))
  market = random_market(edit rng, rows, letters)
  var labeled = copy market
  labeled.rules[0].label_name = named("X")

  // The first market's wide columns must leave no trace on the second's.
  first = market_of("US", "Water: 0.000000001:: rinse-off: 1")
  var desk = Desk(Book { markets: [first, market] })
  var twin = Desk(Book { markets: [labeled, first] })
  _ = (desk.press("4"), desk.press(down), twin.press("4"))
  for columns in 80..100 {
    desk.session.resize((columns, 24))
    twin.session.resize((columns, 24))
    (screen, usual) = (desk.press(""), twin.press(""))
    table = usual.lines()[first_row..first_row + rows].join("\n")
    if market.rules.all(rule => table.contains(rule.name.written)) {
      expect limits_column(screen) == limits_column(usual)
      expect screen.lines()[headings].contains("Label")
    } else {
      expect limits_column(screen) >= limits_column(usual) + "Label".size
      expect not screen.lines()[headings].contains("Label")
    }
  }
}
