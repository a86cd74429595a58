// The state of the form, and what the specialist can do to it.
import ./catalogs { Catalog }
import ./changes { Shelf }
import ./shelves

// Each is a position in its list, or 0 if that's empty.
pub data Cursor { record: Size = 0, row: Size = 0 }

pub data App {
  // The state is copied at each key, so whatever is large is frozen.
  catalog: Frozen<Catalog>,
  shelf: Shelf = :recipes,
  cursors: [Cursor; 4] = [Cursor {}; 4],
}

pub fn App.new(take catalog: Catalog) -> App { App { catalog: Frozen.of(catalog) } }

pub fn App.cursor(self) -> Cursor { @cursors[Int(@shelf)] }

pub fn App.record_count(self) -> Size { shelves.record_count(@catalog.book, @shelf) }

pub fn App.row_count(self) -> Size {
  if @record_count() == 0 { 0 } else { shelves.row_count(@catalog.book, @shelf, @cursor().record) }
}

pub fn App.select_record(edit self, record: Size) {
  if record != @cursor().record { @cursors[Int(@shelf)] = Cursor { record } }
}

pub fn App.select_row(edit self, row: Size) { @cursors[Int(@shelf)].row = row }
