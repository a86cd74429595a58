// The boxes that open over the screen.
import extra/term_ui as ui
import ./app { App }
import ./books { Book }
import ./changes { Change, Shelf }
import ./fields { Field }
import ./forms { Form, Input }
import ./names { Name }
import ./reader
import ./styles

const width: ui.Length = :fixed(68)

pub fn show(edit app: App) {
  match copy app.dialog {
    none => {}
    some(:form(form)) => form_dialog(edit app, form)
    some(:confirm(question, change)) => confirm_dialog(edit app, question, change)
    some(:identify(name, used_in)) => identify_dialog(edit app, name, used_in)
    some(:find(shelf, in_rows)) => find_dialog(edit app, shelf, in_rows)
    some(:reader(title, lines)) => reader_dialog(edit app, title, lines.value)
  }
}

fn form_dialog(edit app: App, take form: Form) {
  ui.dialog("form", copy form.title, width: width, () => {
    // From a label, the ingredient is already chosen.
    if app.screen is :labels(_) { ui.autofocus(Field.limit.name) }
    is_submitted = inputs(edit form)
    suggestions(edit form.inputs[0], app.book())
    if not form.error.is_empty() { ui.text(form.error, style: styles.attention) }
    ui.label("Enter next field, then save   Esc cancel", style: styles.muted)

    app.dialog = :form(form)
    if is_submitted { submit(edit app, form) }
    if ui.is_pressed(:escape) { app.dialog = none }
  })
}

// Returns true when Enter is pressed in the last field.
fn inputs(edit form: Form) -> Bool {
  var is_submitted = false
  for at in 0..form.inputs.size {
    field = form.inputs[at].field
    ui.row(() => {
      ui.label(field.title, width: :fixed(13))
      if ui.text_input(field.name, edit form.inputs[at].value, placeholder: field.hint) {
        if form.inputs.get(at + 1) is some(next) {
          ui.focus(next.field.name)
        } else {
          is_submitted = true
        }
      }
    })
  }

  is_submitted
}

// A name that's picked from these can't be a new spelling of a known one.
fn suggestions(edit input: Input, book: Book) {
  found = if ui.has_focus(input.field.name) { input.suggestions(book) } else { [] }
  closest = found.first() else return ui.label("")
  ui.label("↓ {found.first_items(5).map(name => name.written).join("  |  ")}", style: styles.known)
  if ui.is_pressed(:down) { input.value = closest.written }
}

fn submit(edit app: App, form: Form) {
  if app.save_form(form) is some(field) { return ui.focus(field.name) }

  app.select_added(form.purpose)
  app.ask_if_unknown(form.purpose)

  // A new record's rows are what she'll enter next.
  if form.purpose is :record(:recipes | :blends | :markets | :groups, none) { ui.focus("rows") }
}

fn confirm_dialog(edit app: App, question: Str, change: Change) {
  ui.dialog("confirm", "Are you sure?", width: width, () => {
    ui.text(question)
    if ui.is_pressed(:char('y'), help: "yes") { app.accept(change) }
    if ui.is_pressed(:char('n'), help: "no") or ui.is_pressed(:escape) { app.dialog = none }
    ui.key_help()
  })
}

fn identify_dialog(edit app: App, name: Name, used_in: Shelf) {
  ui.dialog("identify", "A new name", width: width, () => {
    ui.text("What is {name}?\n")
    if choice('o', "another name for an ingredient that's already here") {
      app.open_form(:other_name(name))
    }

    if choice('n', "a new ingredient") { app.accept(:put_ingredient(none, name)) }
    if used_in is :recipes | :blends and choice('b', "a blend") {
      app.identify_as_blend(name, used_in)
    }

    ui.label("")
    ui.label("Esc decide later", style: styles.muted)
    if ui.is_pressed(:escape) { app.dialog = none }
  })
}

fn choice(key: Char, meaning: Str) -> Bool {
  ui.label("  {key}  {meaning}")
  ui.is_pressed(:char(key))
}

// For what's too long to fit on the labels' screen.
fn reader_dialog(edit app: App, title: Str, lines: [reader.Line]) {
  ui.dialog("reader", title, width: :percent(100), height: :percent(100), () => {
    reader.show(lines)
    ui.label("↑↓ scroll   Esc close", style: styles.muted)
    if ui.is_pressed(:escape) or ui.is_pressed(:char('q')) { app.dialog = none }
  })
}

fn find_dialog(edit app: App, shelf: Shelf, in_rows: Bool) {
  ui.dialog("find", "Find", width: width, () => {
    if ui.text_input("query", edit app.query, placeholder: "part of a name") {
      app.find_next(shelf, in_rows)
    }

    ui.label("Enter next match   Ctrl-U clear   Esc cancel", style: styles.muted)
    if ui.is_pressed(:escape) { app.dialog = none }
  })
}
