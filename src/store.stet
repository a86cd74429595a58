// The folder that holds the workbook.
import io
import json
import ./books { Book }

fn book_file(folder: Path) -> Path { "{folder}/workbook.json" }

// A folder with no workbook starts an empty one.
pub fn load(folder: Path) -> Book {
  saved = io.read(book_file(folder)) catch io.Error { reason: :missing, .. } { return Book {} }
  json.decode_saved<Book>(saved)
}
