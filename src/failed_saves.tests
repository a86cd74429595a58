// Changes that the disk fails to save, and what they leave in the file.
import system { FakeDisk }
import ./desks { Desk, shows }
import ./fixtures { cream_book }
import ./keyboard { down, enter, recipe_box, right }
import ./store

with Fs, Disk, FileInfo, FileControl = FakeDisk.new()

test "a change that can't be saved isn't made, and can be tried again" {
  var desk = Desk(cream_book())
  store.save(".", cream_book())
  Fs.free_bytes = 0
  expect shows(desk.press("dy"), "Not saved:")
  expect shows(desk.press("a" + recipe_box(name: "Lotion")), "Not saved")
    and desk.app.book() == cream_book()
  Fs.free_bytes = 1 << 20
  _ = desk.press(recipe_box())
  expect store.load(".").book.recipes.size == 2
}

test "a deletion that's shown as not saved isn't there at the next start" {
  var desk = Desk(cream_book())
  store.save(".", cream_book())
  Fs.failing_changes = [each(0..8)]
  is_refused = shows(desk.press("4{right}{down}{down}dy"), "Not saved")
  expect store.load(".").book.markets[0].rules.size == if is_refused { 3 } else { 2 }
}

test "wherever the disk fails, the next start has what's shown, or the form says that it may not" {
  var desk = Desk(cream_book())
  _ = desk.press("3aOil{enter}")
  (first, second) = (each(0..8), each(0..8))
  faults = each(0..3)
  match faults {
    0 => Fs.failing_changes = [first]
    1 => Fs.failing_changes = [first, second]
    else => Fs.syncs_before_failure = first
  }

  screen = desk.press(each("aWax{enter}", "dy", "u"))
  Disk.restart(second)
  expect store.load(".").book == desk.app.book()
    or (faults > 0 and shows(screen, "may be in the file"))
}

test "what a failed save left in the file is no obstacle to the next" {
  var desk = Desk.on_file(cream_book())
  Fs.syncs_before_failure = 1
  expect shows(desk.press("dy"), "may be in the file") and store.load(".").book.recipes.is_empty()
  expect shows(desk.press("4dy"), "may be in the file")
  Fs.syncs_before_failure = none
  _ = desk.press("3aOil{enter}")
  expect desk.app.dialog is none and store.load(".").book == desk.app.book()
}
