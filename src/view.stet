// What the whole screen shows, and the keys that work everywhere.
import extra/term_ui as ui
import ./app { App }
import ./changes { Shelf }
import ./dialogs
import ./label_view
import ./market_view
import ./notes { Note }
import ./shelf_view
import ./styles

// In the order of their keys. The one with no shelf is Labels.
const screens: List<Shelf?> = [:recipes, :blends, :ingredients, :markets, none, :groups]

// This runs again after every key, so it changes the state only inside a handler.
pub fn show(edit app: App) {
  ui.intercept_keys(_ => {
    app.notice = Note {}
    false
  })

  ui.row(gap: 1, () => {
    for at, screen in screens {
      if screen is some(shelf) {
        is_current = app.screen is :shelf(open) and open == shelf
        if tab(at + 1, shelf.title, is_current) { app.screen = :shelf(shelf) }
      } else if tab(at + 1, "Labels", is_current: app.screen is :labels(_)) {
        app.open_labels()
      }
    }
  })

  match copy app.screen {
    :labels(labels) => ui.component("labels", () => label_view.show(edit app, labels.value))
    :shelf(:markets) => ui.component("markets", () => market_view.show(edit app))
    :shelf(shelf) => ui.component(shelf.name, () => shelf_view.show(edit app, shelf))
  }

  notice = if app.notice.text.is_empty() { app.lasting_notice } else { app.notice }
  if not notice.text.is_empty() {
    ui.text(
      notice.text,
      style: if notice.needs_attention { styles.attention } else { styles.plain },
    )
  }

  if not app.history.earlier.is_empty() and ui.is_pressed(:char('u'), help: "undo") { app.undo() }
  if not app.history.later.is_empty() and ui.is_pressed(:char('r'), mods: :ctrl, help: "redo") {
    app.redo()
  }

  if ui.is_pressed(:char('q'), help: "quit") { ui.quit() }
  if app.dialog is none { ui.key_help() } else { ui.label("") }
  dialogs.show(edit app)
}

// Returns true when the tab's number is pressed.
fn tab(number: Int, title: Str, is_current: Bool) -> Bool {
  ui.label(" {number} {title} ", style: if is_current { styles.current } else { styles.plain })
  ui.is_pressed(:char(Char(u8('0' + number))))
}
