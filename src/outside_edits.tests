// Runs of changes in the form, on a disk that may fail, with edits to the file between them.
import io
import json
import random { Rng }
import system { FakeDisk }
import ./app { App }
import ./books { Book }
import ./fixtures { catalog_of, cream_book, ingredient_of, named }
import ./store

with Fs, Disk, FileInfo, FileControl = FakeDisk.new()

const workbook: Path = "./workbook.json"

fn contents() -> Text? {
  io.read_text(workbook) catch io.Error { reason: :missing, .. } { none }
}

// It's none if the file is missing or damaged.
fn saved_book() -> Book? {
  json.decode_saved<Book>(try contents()) catch _ { none }
}

// `versions` has each workbook that the form has shown or tried to save, since an edit that makes
// one of those is the likeliest to pass for its own. `left` is what its last save left in the file.
// `history` has the workbooks that undo and redo should reach, and `now` is the one that's shown.
type Office { app: App, versions: List<Book>, left: Book?, history: List<Book>, now: Size = 0 }

type Action = change | undo | redo

fn Office.edit_file(edit self, edit rng: Rng) {
  latest = @versions[@versions.size - 1]
  match rng.below(7) {
    0 => io.remove(workbook)
    1 => io.save(workbook, ["", "\{}", `{"recipes": [`, `{"colors": []}`][rng.below(4)])
    2 => io.save(workbook, json.encode(Book { ..latest, markets: [] }))
    3 => io.save(workbook, json.encode(latest))
    4 => io.save(workbook, json.encode(@versions[rng.below(@versions.size)]))
    else => io.save(workbook, json.encode(@app.catalog.book))
  }
}

// Makes a change, an undo or a redo, and checks what came of it.
fn Office.act(edit self, action: Action, faults: List<Int>) {
  (before, found, shown) = (contents(), saved_book(), copy @app.catalog.book)
  is_edited = before is not none and (found is none or (found != shown and found != @left))

  Fs.failing_changes = faults
  var history = copy @history, next = @now + 1
  if action is :undo and @now > 0 {
    next = @now - 1
    @app.undo()
  } else if action is :redo and next < history.size {
    @app.redo()
  } else {
    name = "Oil {@versions.size}"
    history.truncate(next)
    history.push(Book { ..shown, ingredients: shown.ingredients + [ingredient_of(name)] })
    @app.accept(:put_ingredient(none, named(name)))
  }

  Fs.failing_changes = []
  wanted = copy history[next]
  @versions.push(wanted)
  if @app.catalog.book != shown { (@history, @now) = (history, next) }
  expect @app.catalog.book == @history[@now] and @app.later.size == @history.size - 1 - @now
  if is_edited {
    expect contents() == before and @app.catalog.book == shown
    expect @app.notice.text
      == "Not saved: workbook.json was changed outside the form. Quit and start again."
    return
  }

  if faults.is_empty() {
    expect @app.catalog.book == wanted and saved_book() == wanted
  }

  @left = saved_book()
}

test "a change is refused exactly when it would save over an edit" (seed: u64) {
  store.save(".", cream_book())
  var rng = random.new(seed), app = App(".", catalog_of(cream_book()))
  var office = Office { app, versions: [cream_book()], left: none, history: [cream_book()] }
  for _ in 0..30 {
    if rng.below(3) == 0 { office.edit_file(edit rng) }
    faults = List.filled_by(rng.below(3), _ => rng.below(6))
    office.act(Action.all[rng.below(3)], faults)
  }
}
