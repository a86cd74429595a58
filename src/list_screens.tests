// The five lists: what they show, and moving about and finding a name in them.
import system { FakeDisk }
import ./books { Book }
import ./cursors { Cursor }
import ./desks { Desk, shows }
import ./fixtures { blend_of, cream_book, recipe_of }
import ./keyboard { clear, down, enter, left, right }

with Fs, Disk, FileInfo, FileControl = FakeDisk.new()

test "each list shows the selected record's rows" {
  var desk = Desk(cream_book())
  expect shows(desk.press("1"), "Tea Base 10 blend")
  expect shows(desk.press("2{down}"), "Aqua 90-95 = Water")
  expect shows(desk.press("3"), "Aqua")
  expect shows(desk.press("4{down}"), "Glycerin 10 글리세린")
}

test "the arrows move between the records and the rows" {
  var desk = Desk(cream_book())
  _ = desk.press("2{right}{down}")
  expect desk.app.cursors.on(:blends) == Cursor { record: 0, row: 1 }
  _ = desk.press("{left}{down}")
  expect desk.app.cursors.on(:blends) == Cursor { record: 1, row: 0 }
}

test "what's unfinished is marked" {
  var desk = Desk(Book {
    recipes: [recipe_of("Cream", "Mystery 60; Base 39.5")],
    blends: [blend_of("Base", "Mystery 1-2")],
  })

  for text in ["! Cream", "Mystery 60 unknown name", "blend, incomplete", "0.5 short of 100%"] {
    expect shows(desk.press(""), text)
  }

  expect shows(desk.press("2"), "Total 1-2%, which can't be 100%")
}

test "an empty workbook says so" {
  var desk = Desk(Book {})
  expect shows(desk.press("2"), "There are no blends yet.")
}

test "/ finds the next match by any name, and goes round" {
  var desk = Desk(cream_book())
  _ = desk.press("3/페녹시{enter}")
  expect desk.app.cursors.on(:ingredients).record == 2
  _ = desk.press("4{right}/{enter}")
  expect desk.app.cursors.on(:markets).row == 2
  _ = desk.press("/{clear}aqua{enter}")
  expect desk.app.cursors.on(:markets).row == 0
  expect shows(desk.press("/x{enter}"), "Nothing here matches aquax.")
}
