// What's selected on each screen.
import ./books { Book }
import ./catalogs { Catalog }
import ./changes { Shelf }
import ./names
import ./shelves

// Each is a position in its list, or 0 if that's empty.
pub data Cursor { record: Size = 0, row: Size = 0 }

pub data Cursors {
  by_shelf: [Cursor; 5] = [Cursor {}; 5],
  // The market that Labels shows, and a position among its label's checks. None selects the first
  // that's over its limit.
  market: Size = 0,
  check: Size? = none,
}

pub fn Cursors.on(self, shelf: Shelf) -> Cursor { @by_shelf[Int(shelf)] }

pub fn Cursors.put(edit self, shelf: Shelf, cursor: Cursor) { @by_shelf[Int(shelf)] = cursor }

pub fn Cursors.select_record(edit self, shelf: Shelf, record: Size) {
  if record != @on(shelf).record { @put(shelf, Cursor { record }) }
}

pub fn Cursors.select_row(edit self, shelf: Shelf, row: Size) { @by_shelf[Int(shelf)].row = row }

pub fn Cursors.select_market(edit self, market: Size) {
  if market != @market { (@market, @check) = (market, none) }
}

// Selects the next record or row that has the query in one of its names. Returns false if none has.
pub fn Cursors.select_match(
  edit self,
  catalog: Catalog,
  shelf: Shelf,
  in_rows: Bool,
  query: Str,
) -> Bool {
  Cursor { record, row } = @on(shelf)
  (count, start) = if in_rows {
    (shelves.row_count(catalog.book, shelf, record), row)
  } else {
    (shelves.record_count(catalog.book, shelf), record)
  }

  key = names.key_of(query)
  for step in 1..=count {
    at = (start + step) % count
    name = if in_rows {
      shelves.row_name(catalog.book, shelf, record, at)
    } else {
      shelves.record_name(catalog.book, shelf, at)
    }

    if catalog.all_names(name).any(each => each.key.contains(key)) {
      if in_rows { @select_row(shelf, at) } else { @select_record(shelf, at) }
      return true
    }
  }

  false
}

// Moves each shelf's cursor back if its list has become too short for it.
pub fn Cursors.keep_within(edit self, book: Book) {
  for shelf in Shelf.all { @put(shelf, @on(shelf).within(book, shelf)) }
}

fn Cursor.within(self, book: Book, shelf: Shelf) -> Cursor {
  records = shelves.record_count(book, shelf)
  if @record >= records { return Cursor { record: max(records - 1, 0) } }
  Cursor { record: @record, row: min(@row, max(shelves.row_count(book, shelf, @record) - 1, 0)) }
}
