// The screen for one of the workbook's lists: its records, beside the selected one's rows.
import extra/term_ui as ui
import ./app { App }
import ./books { Book }
import ./columns { Column }
import ./notes { Note }
import ./shelves
import ./styles
import ./titles

// How much of the screen's width the records take.
pub const list_percent = 28

pub fn show(edit app: App) {
  shelf = app.shelf
  panels(edit app, (_, _) => :percent(list_percent), (_, _, _) => columns.of(shelf))
}

// `list_width` is given the screen's width. `table_columns` is given the selected record, and the
// width of the table's panel.
pub fn panels(
  edit app: App,
  list_width: fn(Book, Size) -> ui.Length,
  table_columns: fn(Book, Size, Size) -> List<Column>,
) {
  ui.with_size((screen_width, _) => ui.row(height: :fill, () => {
    records_width = list_width(app.book(), screen_width)
    ui.panel(app.shelf.title, width: records_width, height: :fill, () => record_list(edit app))
    ui.with_size((width, _) => {
      ui.panel(record_title(app, width), width: :fill, height: :fill, () => {
        if app.record_count() == 0 {
          ui.text("There are no {app.shelf.name} yet. Press a to add one.")
        } else {
          shown = table_columns(app.book(), app.cursor().record, width)
          row_table(edit app, shown)
        }
      })
    })
  }))
}

fn record_list(edit app: App) {
  selected = ui.list("records", app.record_count(), app.cursor().record, at => {
    name = if app.shelf is :recipes {
      app.book().recipes[at].title()
    } else {
      shelves.record_name(app.book(), app.shelf, at).written
    }

    if shelves.is_unfinished(app.catalog(), app.shelf, at) {
      ui.label("! {name}", style: styles.attention)
    } else {
      ui.label("  {name}")
    }
  })

  app.cursors.select_record(app.shelf, selected)

  if ui.is_pressed(:char('a'), help: "add {app.shelf.noun}") {
    app.open_form(:record(app.shelf, none))
  }

  if app.record_count() == 0 { return }
  if ui.is_pressed(:right, help: "open") or ui.is_pressed(:enter) { ui.focus("rows") }
  if ui.is_pressed(:char('e'), help: "edit") { app.open_form(:record(app.shelf, selected)) }
  if is_delete_pressed() { app.ask_to_remove_record() }
  if ui.is_pressed(:char('/'), help: "find") { app.dialog = :find(in_rows: false) }
  if app.shelf is :ingredients and ui.is_pressed(:char('m'), help: "merge") {
    app.open_form(:merge(selected))
  }
}

fn record_title(app: App, width: Size) -> Text {
  if app.record_count() == 0 { return "" }
  if app.shelf is :blends { return app.book().blends[app.cursor().record].title() }
  if app.shelf is :recipes {
    recipe = app.book().recipes[app.cursor().record]
    return titles.with_kind(recipe.name.written, recipe.kind, width)
  }

  shelves.record_name(app.book(), app.shelf, app.cursor().record).written
}

fn row_table(edit app: App, shown: [Column]) {
  record = app.cursor().record
  headings = shown.map(column => ui.TableColumn { title: column.title, width: column.width })
  selected = ui.table_list("rows", headings, app.row_count(), app.cursor().row, (row, column) => {
    match shown[column].content {
      :value(field) => ui.label(shelves.row_value(app.book(), app.shelf, record, row, field))
      :note => note_label(shelves.row_note(app.catalog(), app.shelf, record, row))
    }
  })

  app.cursors.select_row(app.shelf, selected)
  note = shelves.record_note(app.catalog(), app.shelf, record)
  if note.needs_attention { ui.text(note.text, style: styles.attention) } else { note_label(note) }

  if ui.is_pressed(:char('a'), help: "add {app.shelf.row_noun}") {
    app.open_form(:row(app.shelf, record, none))
  }

  if ui.is_pressed(:left, help: "back") or ui.is_pressed(:escape) { ui.focus("records") }
  if app.row_count() == 0 { return }
  if ui.is_pressed(:char('e'), help: "edit") or ui.is_pressed(:enter) {
    app.open_form(:row(app.shelf, record, selected))
  }

  if is_delete_pressed() { app.ask_to_remove_row() }
  if app.shelf is not :ingredients and ui.is_pressed(:char('/'), help: "find") {
    app.dialog = :find(in_rows: true)
  }

  if app.unknown_name() is some(name) and ui.is_pressed(:char('i'), help: "identify") {
    app.dialog = :identify(name, app.shelf)
  }
}

fn is_delete_pressed() -> Bool {
  ui.is_pressed(:char('d'), help: "delete") or ui.is_pressed(:delete)
}

fn note_label(note: Note) {
  ui.label(note.text, style: if note.needs_attention { styles.attention } else { styles.muted })
}
