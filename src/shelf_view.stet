// The screen for one of the workbook's lists: its records, beside the selected one's rows.
import extra/term_ui as ui
import ./app { App }
import ./books { Book }
import ./changes { Shelf }
import ./columns { Column }
import ./notes { Note }
import ./shelves
import ./styles
import ./titles

// How much of the screen's width the records take.
pub const list_percent = 28

pub fn show(edit app: App, shelf: Shelf) {
  panels(edit app, shelf, (_, _) => :percent(list_percent), (_, _, _) => columns.of(shelf))
}

// `list_width` is given the screen's width. `table_columns` is given the selected record, and the
// width of the table's panel.
pub fn panels(
  edit app: App,
  shelf: Shelf,
  list_width: fn(Book, Size) -> ui.Length,
  table_columns: fn(Book, Size, Size) -> List<Column>,
) {
  ui.with_size((screen_width, _) => ui.row(height: :fill, () => {
    records_width = list_width(app.book(), screen_width)
    ui.panel(shelf.title, width: records_width, height: :fill, () => record_list(edit app, shelf))
    ui.with_size((width, _) => {
      ui.panel(record_title(app, shelf, width), width: :fill, height: :fill, () => {
        if app.record_count(shelf) == 0 {
          ui.text("There are no {shelf.name} yet. Press a to add one.")
        } else {
          shown = table_columns(app.book(), app.cursors.on(shelf).record, width)
          row_table(edit app, shelf, shown)
        }
      })
    })
  }))
}

fn record_list(edit app: App, shelf: Shelf) {
  selected = ui.list("records", app.record_count(shelf), app.cursors.on(shelf).record, at => {
    name = if shelf is :recipes {
      app.book().recipes[at].title()
    } else {
      shelves.record_name(app.book(), shelf, at).written
    }

    if shelves.is_unfinished(app.catalog(), shelf, at) {
      ui.label("! {name}", style: styles.attention)
    } else {
      ui.label("  {name}")
    }
  })

  app.cursors.select_record(shelf, selected)

  if ui.is_pressed(:char('a'), help: "add {shelf.noun}") { app.open_form(:record(shelf, none)) }

  if app.record_count(shelf) == 0 { return }
  if ui.is_pressed(:right, help: "open") or ui.is_pressed(:enter) { ui.focus("rows") }
  if ui.is_pressed(:char('e'), help: "edit") { app.open_form(:record(shelf, selected)) }
  if is_delete_pressed() { app.ask_to_remove_record(shelf) }
  if ui.is_pressed(:char('/'), help: "find") { app.dialog = :find(shelf, in_rows: false) }
  if shelf is :ingredients and ui.is_pressed(:char('m'), help: "merge") {
    app.open_form(:merge(selected))
  }
}

fn record_title(app: App, shelf: Shelf, width: Size) -> Text {
  if app.record_count(shelf) == 0 { return "" }
  if shelf is :blends {
    return app.book().blends[app.cursors.on(shelf).record].title()
  }

  if shelf is :recipes {
    recipe = app.book().recipes[app.cursors.on(shelf).record]
    return titles.with_kind(recipe.name.written, recipe.kind, width)
  }

  shelves.record_name(app.book(), shelf, app.cursors.on(shelf).record).written
}

fn row_table(edit app: App, shelf: Shelf, shown: [Column]) {
  record = app.cursors.on(shelf).record
  headings = shown.map(column => ui.TableColumn { title: column.title, width: column.width })
  selected = ui.table_list(
    "rows",
    headings,
    app.row_count(shelf),
    app.cursors.on(shelf).row,
    (row, column) => {
      match shown[column].content {
        :value(field) => ui.label(shelves.row_value(app.book(), shelf, record, row, field))
        :note => note_label(shelves.row_note(app.catalog(), shelf, record, row))
      }
    },
  )

  app.cursors.select_row(shelf, selected)
  note = shelves.record_note(app.catalog(), shelf, record)
  if note.needs_attention { ui.text(note.text, style: styles.attention) } else { note_label(note) }

  if ui.is_pressed(:char('a'), help: "add {shelf.row_noun}") {
    app.open_form(:row(shelf, record, none))
  }

  if ui.is_pressed(:left, help: "back") or ui.is_pressed(:escape) { ui.focus("records") }
  if app.row_count(shelf) == 0 { return }
  if ui.is_pressed(:char('e'), help: "edit") or ui.is_pressed(:enter) {
    app.open_form(:row(shelf, record, selected))
  }

  if is_delete_pressed() { app.ask_to_remove_row(shelf) }
  if shelf is not :ingredients and ui.is_pressed(:char('/'), help: "find") {
    app.dialog = :find(shelf, in_rows: true)
  }

  name = app.selected_row_name(shelf)
  if app.catalog().is_unknown(name) and ui.is_pressed(:char('i'), help: "identify") {
    app.dialog = :identify(name, shelf)
  }
}

fn is_delete_pressed() -> Bool {
  ui.is_pressed(:char('d'), help: "delete") or ui.is_pressed(:delete)
}

fn note_label(note: Note) {
  ui.label(note.text, style: if note.needs_attention { styles.attention } else { styles.muted })
}
