// Edits that are made to the file while the form is open, also on a disk that may fail.
import io
import json
import random { Rng }
import system { FakeDisk }
import ./app { App }
import ./books { Book }
import ./desks { Desk, shows, workbook_file }
import ./fixtures { catalog_of, cream_book, ingredient_of, market_of, named, sample_book }
import ./keyboard { enter, escape, left, right }
import ./store

with Fs, Disk, FileInfo, FileControl = FakeDisk.new()

const changed_outside =
  "Not saved: workbook.json was changed outside the form. Quit and start again."

test "a ban that's added in an editor isn't wiped by the next change" {
  var desk = Desk.on_file(sample_book()), edited = sample_book()
  edited.markets[2].rules += market_of("US", "Niacinamide: banned").rules
  io.save(workbook_file, json.encode(edited))
  screen = desk.press("3aUrea{enter}")
  expect io.read_text(workbook_file) == json.encode(edited)
  expect desk.message() == changed_outside and shows(screen, "was changed outside the form.")
  expect desk.app.book() == sample_book()

  desk = Desk(store.load(".").book)
  expect shows(desk.press("5{right}{right}"), "Niacinamide 2 BANNED")
  _ = desk.press("3aUrea{enter}")
  edited.ingredients.push(ingredient_of("Urea"))
  expect store.load(".").book == edited
}

test "a damaged file stops changes and undo, until the workbook is put back in any layout" {
  var desk = Desk.on_file(sample_book())
  _ = desk.press("3aUrea{enter}")
  (kept, damaged) = (io.read_text(workbook_file), `{"recipes": [`)
  io.save(workbook_file, damaged)
  screen = desk.press("u")
  expect io.read_text(workbook_file) == damaged and shows(screen, changed_outside)
  _ = desk.press("aTalc{enter}")
  expect io.read_text(workbook_file) == damaged and desk.message() == changed_outside

  _ = desk.press(escape)
  io.save(workbook_file, kept.lines().map(line => line.trim()).join("\n"))
  _ = desk.press("u")
  expect store.load(".").book == sample_book()
}

test "a file that can't be read isn't saved over" {
  var desk = Desk.on_file(cream_book())
  _ = desk.press("3aOil{enter}")
  (before, book) = (io.read_text(workbook_file), copy desk.app.book())
  Fs.failing_calls = [0]
  _ = desk.press(each("aWax{enter}", "dy", "u"))
  expect desk.message().starts_with("Not saved: ") and desk.message() != changed_outside
  expect io.read_text(workbook_file) == before and desk.app.book() == book
}

test "the labels can be viewed and exported after an outside edit" {
  var desk = Desk.on_file(cream_book())
  io.save(workbook_file, "\{}")
  expect shows(desk.press("dy"), changed_outside)
  expect shows(desk.press("5v"), "== EU ==")
  expect shows(desk.press("qx"), "Exported to labels/Cream.txt")
  expect io.read_text(workbook_file) == "\{}"
}

test "a copy of what a failed save left can be put back after an edit" {
  var desk = Desk.on_file(cream_book())
  Fs.syncs_before_failure = 1
  expect shows(desk.press("dy"), "may be in the file")
  Fs.syncs_before_failure = none
  kept = io.read_text(workbook_file)
  io.save(workbook_file, each("\{}", "damaged"))
  expect shows(desk.press("4dy"), changed_outside)
  io.save(workbook_file, kept)
  _ = desk.press("dy")
  expect store.load(".").book == Book { ..cream_book(), markets: copy cream_book().markets[1..] }
}

fn contents() -> Text? {
  io.read_text(workbook_file) catch io.Error { reason: :missing, .. } { none }
}

// It's none if the file is missing or damaged.
fn saved_book() -> Book? {
  json.decode_saved<Book>(try contents()) catch _ { none }
}

// `versions` has each workbook that the form has shown or tried to save, since an edit that makes
// one of those is the likeliest to pass for its own. `left` is what its last save left in the file.
// `history` has the workbooks that undo and redo should reach, and `now` is the one that's shown.
type Office { app: App, versions: List<Book>, left: Book?, history: List<Book>, now: Size = 0 }

type Action = change | undo | redo

fn Office.edit_file(edit self, edit rng: Rng) {
  latest = @versions[@versions.size - 1]
  match rng.below(7) {
    0 => io.remove(workbook_file)
    1 => io.save(workbook_file, ["", "\{}", `{"recipes": [`, `{"colors": []}`][rng.below(4)])
    2 => io.save(workbook_file, json.encode(Book { ..latest, markets: [] }))
    3 => io.save(workbook_file, json.encode(latest))
    4 => io.save(workbook_file, json.encode(@versions[rng.below(@versions.size)]))
    else => io.save(workbook_file, json.encode(@app.book()))
  }
}

// Makes a change, an undo or a redo, and checks what came of it.
fn Office.act(edit self, action: Action, faults: List<Int>) {
  (before, found, shown) = (contents(), saved_book(), copy @app.book())
  is_edited = before is not none and (found is none or (found != shown and found != @left))

  Fs.failing_changes = faults
  var history = copy @history, next = @now + 1
  if action is :undo and @now > 0 {
    next = @now - 1
    @app.undo()
  } else if action is :redo and next < history.size {
    @app.redo()
  } else {
    name = "Oil {@versions.size}"
    history.truncate(next)
    history.push(Book { ..shown, ingredients: shown.ingredients + [ingredient_of(name)] })
    @app.accept(:put_ingredient(none, named(name)))
  }

  Fs.failing_changes = []
  wanted = copy history[next]
  @versions.push(wanted)
  if @app.book() != shown { (@history, @now) = (history, next) }
  expect @app.book() == @history[@now] and @app.history.later.size == @history.size - 1 - @now
  if is_edited {
    expect contents() == before and @app.book() == shown
    expect @app.notice.text == changed_outside
    return
  }

  if faults.is_empty() { expect @app.book() == wanted and saved_book() == wanted }

  @left = saved_book()
}

test "a change is refused exactly when it would save over an edit" (seed: u64) {
  store.save(".", cream_book())
  var rng = random.new(seed), app = App(".", catalog_of(cream_book()))
  var office = Office { app, versions: [cream_book()], left: none, history: [cream_book()] }
  for _ in 0..30 {
    if rng.below(3) == 0 { office.edit_file(edit rng) }
    faults = List.filled_by(rng.below(3), _ => rng.below(6))
    office.act(Action.all[rng.below(3)], faults)
  }
}
