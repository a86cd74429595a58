// The folder that holds the workbook.
import io
import json
import ./books { Book }
import ./catalogs { Catalog }
import ./names { Name }

fn book_file(folder: Path) -> Path { "{folder}/workbook.json" }

// Creates the folder if it's missing, and keeps a second form out until the lock is dropped. Each
// would otherwise save over the other's work.
pub fn lock(folder: Path) -> io.Lock {
  io.make_folders(folder)
  io.lock("{folder}/", 0s)
}

// A folder with no workbook starts an empty one.
pub fn load(folder: Path) -> Catalog {
  claim never uses files except [files.read]
  claim if succeeds {
    io.read returned _ or io.read failed io.Error { reason: :missing, .. }
  }

  Catalog(read_book(folder) else Book {})
}

fn read_book(folder: Path) -> Book? {
  saved = io.read(book_file(folder)) catch io.Error { reason: :missing, .. } { return none }
  json.decode_saved<Book>(saved)
}

// The file is damaged, or holds a workbook that the form didn't put there.
pub data OutsideEdit {}

// The workbooks that the form's own failed saves may have left in the file.
pub type Leftovers = List<Frozen<Book>>

// Returns what the file holds, and fails unless the form may save over that. If it may, leftovers
// that aren't there are forgotten, since only an edit could bring them back.
pub fn check_unedited(folder: Path, shown: Book, edit leftovers: Leftovers) -> Book? {
  claim if succeeds {
    any read_book(from) returned found { from == folder and found == result }
  }

  claim if succeeds and result is some(book) {
    book == shown or any leftover in old leftovers { leftover.value == book }
  }

  found = read_book(folder) catch json.Error(_) { fail OutsideEdit {} }
  if found is some(book) and book != shown and not leftovers.any(each => each.value == book) {
    fail OutsideEdit {}
  }

  leftovers.retain(leftover => found == leftover.value)
  found
}

pub fn save(folder: Path, book: Book) {
  claim if succeeds { io.save(durable: true) returned _ }

  io.save(book_file(folder), json.pretty(json.encode(book)) + "\n")
}

// A save can fail after it has replaced the file. This makes it hold the earlier workbook again.
pub fn put_back(folder: Path, book: Book, edit leftovers: Leftovers) {
  if (check_unedited(folder, book, edit leftovers) else Book {}) == book { return }
  save(folder, book) catch e {
    // This save may have replaced the file too, and then the leftover is gone.
    _ = check_unedited(folder, book, edit leftovers) catch _ {}
    fail e
  }

  leftovers.clear()
}

// Saves a recipe's sheet in labels/, and returns the file's name.
pub fn export(folder: Path, recipe: Name, sheet: Str) -> Text {
  name = file_name(recipe)
  io.make_folders("{folder}/labels")
  io.save("{folder}/labels/{name}", sheet)
  name
}

// Escapes what a file's name can't hold, so that "O/W Cream" and "O_W Cream" get different files.
fn file_name(recipe: Name) -> Text {
  var name = ""
  for char in recipe.written.chars {
    is_reserved = char is '/' | '\\' | ':' | '*' | '?' | '"' | '<' | '>' | '|' | '%'
    if is_reserved { name.add("%{Int(char).hex(2)}") } else { name.push_char(char) }
  }

  name + ".txt"
}
