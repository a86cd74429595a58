// The screen for one of the workbook's lists: its records, beside the selected one's rows.
import extra/term_ui as ui
import extra/tui
import ./app { App }
import ./books { Book }
import ./changes { Shelf }
import ./columns { Column }
import ./market_columns
import ./shelves { Note }
import ./styles
import ./titles

pub fn show(edit app: App) {
  ui.with_size((screen_width, _) => ui.row(height: :fill, () => {
    ui.panel(
      app.shelf.title,
      width: list_width(app, screen_width),
      height: :fill,
      () => record_list(edit app),
    )
    ui.with_size((width, _) => {
      ui.panel(
        record_title(app, width),
        width: :fill,
        height: :fill,
        () => row_table(edit app, width),
      )
    })
  }))

  // A market's table has so many columns that its names may be cut until they read alike.
  if app.shelf is :markets and app.row_count() > 0 {
    name = shelves.row_name(app.catalog.book, :markets, app.cursor().record, app.cursor().row)
    ui.column(height: :at_most(name_lines), () => ui.text("Row: {name}"))
  }
}

// Enough for 60 letters of Hangul in 80 columns, wherever its words end.
const name_lines = 3

const list_percent = 28

// The list's border, the room for a mark and its scrollbar.
const list_margins = 5

// A table with thresholds needs whatever room the markets' names can spare.
fn list_width(app: App, screen_width: Size) -> ui.Length {
  markets = app.catalog.book.markets
  if app.shelf is :markets and markets.any(market => market.has_thresholds()) {
    var widest = tui.display_width(app.shelf.title)
    for market in markets { widest = max(widest, tui.display_width(market.name.written)) }
    if widest + list_margins < screen_width * list_percent / 100 {
      return :fixed(widest + list_margins)
    }
  }

  :percent(list_percent)
}

fn record_list(edit app: App) {
  selected = ui.list("records", app.record_count(), app.cursor().record, at => {
    name = if app.shelf is :recipes {
      app.catalog.book.recipes[at].title()
    } else {
      shelves.record_name(app.catalog.book, app.shelf, at).written
    }

    if shelves.is_unfinished(app.catalog.value, app.shelf, at) {
      ui.label("! {name}", style: styles.attention)
    } else {
      ui.label("  {name}")
    }
  })

  app.select_record(selected)

  if ui.is_pressed(:char('a'), help: "add {app.shelf.noun}") {
    app.open_form(:record(app.shelf, none))
  }

  if app.record_count() == 0 { return }
  if ui.is_pressed(:right, help: "open") or ui.is_pressed(:enter) { ui.focus("rows") }
  if ui.is_pressed(:char('e'), help: "edit") { app.open_form(:record(app.shelf, selected)) }
  if is_delete_pressed() { app.ask_to_remove_record() }
  if ui.is_pressed(:char('/'), help: "find") { app.dialog = :find(in_rows: false) }
  if app.shelf is :ingredients and ui.is_pressed(:char('m'), help: "merge") {
    app.open_form(:merge(selected))
  }
}

fn record_title(app: App, width: Size) -> Text {
  if app.record_count() == 0 { return "" }
  if app.shelf is :blends { return app.catalog.book.blends[app.cursor().record].title() }
  if app.shelf is :recipes {
    recipe = app.catalog.book.recipes[app.cursor().record]
    return titles.with_kind(recipe.name.written, recipe.kind, width)
  }

  shelves.record_name(app.catalog.book, app.shelf, app.cursor().record).written
}

fn columns_of(book: Book, shelf: Shelf, record: Size, width: Size) -> List<Column> {
  if shelf is :markets {
    return market_columns.table_columns(book.markets[record], width)
  }

  columns.of(shelf)
}

fn row_table(edit app: App, width: Size) {
  if app.record_count() == 0 {
    return ui.text("There are no {app.shelf.name} yet. Press a to add one.")
  }

  record = app.cursor().record
  shown = columns_of(app.catalog.book, app.shelf, record, width)
  headings = shown.map(column => ui.TableColumn { title: column.title, width: column.width })
  selected = ui.table_list("rows", headings, app.row_count(), app.cursor().row, (row, column) => {
    match shown[column].content {
      :value(field) => ui.label(shelves.row_value(app.catalog.book, app.shelf, record, row, field))
      :note => note_label(shelves.row_note(app.catalog.value, app.shelf, record, row))
    }
  })

  app.select_row(selected)
  note = shelves.record_note(app.catalog.value, app.shelf, record)
  if note.needs_attention { ui.text(note.text, style: styles.attention) } else { note_label(note) }

  if ui.is_pressed(:char('a'), help: "add {app.shelf.row_noun}") {
    app.open_form(:row(app.shelf, record, none))
  }

  if ui.is_pressed(:left, help: "back") or ui.is_pressed(:escape) { ui.focus("records") }
  if app.row_count() == 0 { return }
  if ui.is_pressed(:char('e'), help: "edit") or ui.is_pressed(:enter) {
    app.open_form(:row(app.shelf, record, selected))
  }

  if is_delete_pressed() { app.ask_to_remove_row() }
  if app.shelf is not :ingredients and ui.is_pressed(:char('/'), help: "find") {
    app.dialog = :find(in_rows: true)
  }

  if app.unknown_name() is some(name) and ui.is_pressed(:char('i'), help: "identify") {
    app.dialog = :identify(name, app.shelf)
  }
}

fn is_delete_pressed() -> Bool {
  ui.is_pressed(:char('d'), help: "delete") or ui.is_pressed(:delete)
}

fn note_label(note: Note) {
  ui.label(note.text, style: if note.needs_attention { styles.attention } else { styles.muted })
}
