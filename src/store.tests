import random
import sim
import system { FakeDisk }
import ./fixtures { cream_book, named }
import ./random_books { random_book }

with Fs, Disk, FileInfo, FileControl = FakeDisk.new()

test "a crash or a failing disk leaves the old workbook or the new one" {
  (before, after) = (cream_book(), Book { ..cream_book(), markets: [] })
  save(".", before)
  is_accepted = simulate(() => sim.with_crashes(() => {
    save(".", after) catch _ { return false }
    true
  }))

  Disk.restart(Sim.below(9))
  found = load(".").book
  expect found == after or (found == before and not is_accepted)
}

test "a disk that fails during a read never passes for an empty workbook" {
  save(".", cream_book())
  simulate(() => {
    found = load(".") catch _ { return }
    expect found.book == cream_book()
  })
}

test "any workbook reads back as it was saved" (seed: u64) {
  var rng = random.new(seed), book = random_book(edit rng)
  book.blends[0].supplier = named(`한빛 "Labs"`)
  save(".", book)
  expect load(".").book == book
}

test "whatever was typed, the form's own save isn't taken for an edit" (text: Text, seed: u64) {
  var rng = random.new(seed), typed = random_book(edit rng), leftovers: Leftovers = []
  if Name.read(text) is some(name) { typed.recipes.push(books.Recipe { name }) }
  save(".", typed)
  expect check_unedited(".", typed, edit leftovers) == typed
}

test "an edit that's made while a save fails isn't put back" {
  edited = Book { ..cream_book(), markets: [] }
  save(".", edited)
  var leftovers: Leftovers = [Frozen.of(Book { ..cream_book(), recipes: [] })]
  expect put_back(".", cream_book(), edit leftovers) fails OutsideEdit {}
  expect load(".").book == edited
}
