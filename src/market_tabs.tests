// The markets' tabs above a label, their marks, and which are shown when they don't all fit.
import random
import system { FakeDisk }
import unicode
import ./books { Book }
import ./desks { Desk, shows }
import ./fixtures { book_with_markets, cream_book, market_of, sample_book }
import ./keyboard { left, right }
import ./markets { Market }

with Fs, Disk, FileInfo, FileControl = FakeDisk.new()

test "only a market in which everything was checked and passed is ticked" {
  others = "Water: free; Glycerin: 10; Tea Extract: free"
  var desk = Desk(Book {
    ..cream_book(),
    markets: [
      market_of("Within", "{others}; Phenoxyethanol: 1.13"),
      market_of("Missing", others),
      market_of("Blank", "{others}; Phenoxyethanol:"),
      market_of("Over", "{others}; Phenoxyethanol: 1.12"),
      market_of("Both", "Phenoxyethanol: 1"),
      market_of("Clash", "Water:: Glycerin"),
    ],
  })

  screen = desk.press("5")
  for title in ["✓ Within", "? Missing", "? Blank", "✗ Over", "✗ Both", "✗ Clash"] {
    expect shows(screen, title)
  }
}

// A market in which the cream's tab has this mark.
fn market_marked(mark: Str, name: Str) -> Market {
  others = "Water: free; Glycerin: free; Tea Extract: free"
  market_of(name, match mark {
    "✓" => "{others}; Phenoxyethanol: 2"
    "✗" => "{others}; Phenoxyethanol: 1"
    else => others
  })
}

test "the one failing market of 20 is counted, and is named once it's selected" {
  passing =
    "Korea Japan China Taiwan Vietnam Thailand Malaysia Singapore Indonesia India Australia "
      + "Canada Mexico Brazil Chile EU UK US Norway"
  var book = Book { ..cream_book(), markets: passing.words().map(name => market_marked("✓", name)) }
  book.markets.push(market_marked("✗", "Turkey"))
  var desk = Desk(book)
  first = desk.press("5")
  expect first.contains("✓ Korea") and first.contains("1 ✗  0 ?  19 ✓")
  last = desk.press(right.repeat(19))
  expect last.contains("✗ Turkey") and last.contains("1 ✗  0 ?  19 ✓")
}

test "crowded tabs are stepped through one by one, and can be clicked" {
  var desk = Desk(book_with_markets(12, "Cream"))
  expect desk.press("5{left}").lines()[1]
    == "←→  ? Country 00   ? Country 01   ? Country 02   ? Country 03   ? Country 04  ›"
  expect desk.press(right.repeat(6)).lines()[1]
    == "←→ ‹  ? Country 03   ? Country 04   ? Country 05   ? Country 06  ›"
  expect shows(desk.press("\x1b[<0;10;2M"), "Country 03: Cream")
  expect shows(desk.press("{right.repeat(20)}{left}"), "Country 10: Cream")
}

test "tabs that all fit have no signs and no count" {
  var desk = Desk(sample_book())
  lines = desk.press("5").lines().map(line => Text(line))
  expect lines[1] == "←→  ✗ EU (example)   ✗ Korea (example)   ? US (example)"
  expect lines[2].starts_with("╭ EU (example): Green Tea Cream")
}

test "every market's standing is on the screen, whichever is selected" (seed: u64) {
  var rng = random.new(seed), book = cream_book(), titles = List<Text>()
  book.markets.clear()
  for at in 0..1 + rng.below(24) {
    mark = ["✓", "✓", "✓", "?", "✗"][rng.below(5)]
    name = "M{at}{["a", "국"][rng.below(2)].repeat(rng.below([4, 12, 60][rng.below(3)]))}."
    book.markets.push(market_marked(mark, name))
    titles.push("{mark} {name}")
  }

  count = ["✗", "?", "✓"].map(mark => "{titles.count(title => title.starts_with(mark))} {mark}")
  columns = 20 + rng.below(140)
  var desk = Desk(book)
  desk.session.resize((columns, 24))
  _ = desk.press("5")
  for selected, title in titles {
    screen = desk.press(if selected == 0 { "" } else { right })
    expect desk.app.cursors.market == selected

    tabs = screen.lines()[1]
    expect titles.all(each => tabs.contains(each)) or screen.contains(count.join("  "))

    // The selected tab is whole, unless it fills the row alone. No other tab is cut.
    whole = titles.count(each => tabs.contains(each))
    expect tabs.count("✓") + tabs.count("?") + tabs.count("✗") == max(whole, 1)
    if not tabs.contains(title) {
      expect whole == 0 and tabs.contains(unicode.first_graphemes(title, 3))
      expect tui.display_width(title) + 2 + tui.display_width("‹  ›") > columns
    }

    first = titles.find_where(each => tabs.contains(each)) else selected
    expect tabs.contains("‹") == (first > 0)
    expect tabs.contains("›") == (first + max(whole, 1) < titles.size)
  }
}

test "as many tabs are shown as any row with the selected one could hold" (
  names: [u8; 12],
  room: u8,
) {
  widths = names.map(name => 5 + Int(name) % 30)
  selected = each(0..widths.size)
  span = longest_span(widths, selected, room)
  expect span.end - span.first == 1 or span.width(widths) <= room
  for first in 0..=selected {
    for end in selected + 1..=widths.size {
      expect end - first <= span.end - span.first or Span { first, end }.width(widths) > room
    }
  }
}
