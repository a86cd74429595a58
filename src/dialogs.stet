// The boxes that open over the screen.
import extra/term_ui as ui
import ./app { App }
import ./changes { Change }
import ./forms { Form }
import ./styles

const width: ui.Length = :fixed(68)

pub fn show(edit app: App) {
  match copy app.dialog {
    none => {}
    some(:form(form)) => form_dialog(edit app, form)
    some(:confirm(question, change)) => confirm_dialog(edit app, question, change)
  }
}

fn form_dialog(edit app: App, take form: Form) {
  ui.dialog("form", copy form.title, width: width, () => {
    is_submitted = inputs(edit form)
    if not form.error.is_empty() { ui.text(form.error, style: styles.attention) }
    ui.label("Enter next field, then save   Esc cancel", style: styles.muted)

    app.dialog = :form(form)
    if is_submitted { submit(edit app, form) }
    if ui.is_pressed(:escape) { app.dialog = none }
  })
}

// Returns true when Enter is pressed in the last field.
fn inputs(edit form: Form) -> Bool {
  var is_submitted = false
  for at in 0..form.inputs.size {
    field = form.inputs[at].field
    ui.row(() => {
      ui.label(field.title, width: :fixed(12))
      if ui.text_input(field.name, edit form.inputs[at].value, placeholder: field.hint) {
        if form.inputs.get(at + 1) is some(next) {
          ui.focus(next.field.name)
        } else {
          is_submitted = true
        }
      }
    })
  }

  is_submitted
}

fn submit(edit app: App, form: Form) {
  if app.submit() is some(field) { return ui.focus(field.name) }

  // A new record's rows are what she'll enter next.
  if form.purpose is :record(:recipes | :blends | :markets, none) { ui.focus("rows") }
}

fn confirm_dialog(edit app: App, question: Str, change: Change) {
  ui.dialog("confirm", "Are you sure?", width: width, () => {
    ui.text(question)
    if ui.is_pressed(:char('y'), help: "yes") { app.accept(change) }
    if ui.is_pressed(:char('n'), help: "no") or ui.is_pressed(:escape) { app.dialog = none }
    ui.key_help()
  })
}
