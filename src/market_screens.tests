// Telling a market's rows apart when their names are long.
import system { FakeDisk }
import ./books { Book }
import ./desks { Desk, down, home, right }
import ./fixtures { ingredient_of, market_of }

with Fs, Disk, FileInfo, FileControl = FakeDisk.new()

// The lines of the screen that have the table's headings, and its first row.
const headings = 2
const first_row = 3

test "three citrus oils read differently, and the selected one is named in full" {
  oils = ["Flower", "Peel", "Bergamia Peel"].map(part => "Citrus Aurantium {part} Oil")
  var desk = Desk(Book {
    ingredients: oils.map(oil => ingredient_of(oil)),
    markets: [
      market_of("United States", oils.map(oil => "{oil}: free:: leave-on: 0.001").join(";")),
    ],
  })

  rows = desk.press("4{right}")
    .lines()[first_row..first_row + 3]
    .map(line => Text(line.cut_text("││").1 else ""))
  expect Set.of(rows).size == 3

  for keys in ["", "{home}e\r\rNeroli Oil\r\r\r"] {
    _ = desk.press(keys)
    for at, oil in oils { expect desk.press(home + down.repeat(at)).contains(oil) }
  }

  expect desk.press("").lines()[first_row].contains("Neroli")
}
