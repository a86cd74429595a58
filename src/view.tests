// What holds on every screen. Each screen and each feature has a file of its own.
import system { FakeDisk }
import ./books { Book }
import ./desks { Desk, shows }
import ./fixtures { cream_book, group_of, sample_book }
import ./keyboard { enter, escape, right }
import ./reports
import ./store

with Fs, Disk, FileInfo, FileControl = FakeDisk.new()

test "all six screens' titles can be read at 80x24" {
  var desk = Desk(sample_book())
  expect shows(
    desk.press(each("", "5", "6")),
    "1 Recipes 2 Blends 3 Ingredients 4 Markets 5 Labels 6 Groups",
  )
}

test "whatever is pressed, the file and the labels match the workbook" (choices: [u8; 60]) {
  var desk = Desk.on_file(Book { ..cream_book(), groups: [group_of("Glycols", "Glycerin 50")] })
  _ = desk.press("")
  for choice in choices {
    desk.explore(choice)
    saved = store.load(".")
    expect saved.book == desk.app.book()
    if desk.app.screen is :labels(labels) and labels.value is :ready(report) {
      recipe = saved.book.recipes[desk.app.cursors.on(:recipes).record]
      expect recipe.total() == 100 and report.sheet() == reports.build(saved, recipe).sheet()
    }
  }
}

test "a screen of any size can be drawn" (columns: u8, rows: u8) {
  var desk = Desk(cream_book())
  desk.session.resize((Int(columns), Int(rows)))
  for keys in ["{right}aw", escape, "4", "6aA{enter}", "5", "v"] { _ = desk.press(keys) }
}
