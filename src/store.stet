// The folder that holds the workbook.
import io
import json
import ./books { Book }
import ./catalogs { Catalog }

fn book_file(folder: Path) -> Path { "{folder}/workbook.json" }

// A folder with no workbook starts an empty one.
pub fn load(folder: Path) -> Catalog {
  saved = io.read(book_file(folder)) catch io.Error { reason: :missing, .. } {
    return Catalog(Book {})
  }

  Catalog(json.decode_saved<Book>(saved))
}
