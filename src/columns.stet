// The columns of a table of rows, each of which says what it shows.
import extra/term_ui as ui
import ./changes { Shelf }
import ./fields { Field }

pub type Content = value(Field) | note

pub data Column { content: Content, title: Text, width: ui.Length }

// Shares of the room that the figures leave.
pub const name_shares = 3
pub const note_shares = 2

pub const note = Column { content: :note, title: "", width: :weighted(note_shares) }

// A column for each of a row's fields, and then its note. An other name never has a note.
pub fn of(shelf: Shelf) -> List<Column> {
  values = fields.of_row(shelf).map(field => column_for(field))
  if shelf is :ingredients { values } else { values + [note] }
}

fn column_for(field: Field) -> Column {
  content = Content.value(field)
  match field {
    :material => Column { content, title: "Ingredient or blend", width: :weighted(name_shares) }
    :ingredient => Column { content, title: field.title, width: :weighted(name_shares) }
    :own_name => Column { content, title: "Other names", width: :fill }
    :dose | :share => Column { content, title: "%", width: :fit }
    else => Column { content, title: field.title, width: :fit }
  }
}
