// The folder that holds the workbook.
import io
import json
import ./books { Book }
import ./catalogs { Catalog }

fn book_file(folder: Path) -> Path { "{folder}/workbook.json" }

// Creates the folder if it's missing, and keeps a second form out until the lock is dropped. Each
// would otherwise save over the other's work.
pub fn lock(folder: Path) -> io.Lock {
  io.make_folders(folder)
  io.lock("{folder}/", 0s)
}

// A folder with no workbook starts an empty one.
pub fn load(folder: Path) -> Catalog {
  saved = io.read(book_file(folder)) catch io.Error { reason: :missing, .. } {
    return Catalog(Book {})
  }

  Catalog(json.decode_saved<Book>(saved))
}

pub fn save(folder: Path, book: Book) {
  io.save(book_file(folder), json.pretty(json.encode(book)) + "\n")
}
