// Runs the whole screen with no terminal, for tests that press keys and read what's shown.
import extra/term_ui as ui
import extra/tui { Style }
import ./app { App }
import ./books { Book }
import ./fixtures { catalog_of }
import ./keyboard { clear, enter }
import ./store
import ./view

// Where a desk saves.
pub const workbook_file: Path = "./workbook.json"

pub data Desk { app: App, session: ui.Session }

pub fn Desk.new(take book: Book) -> Desk {
  Desk { app: App(".", catalog_of(book)), session: ui.Session.new((80, 24)) }
}

pub fn Desk.frame(edit self) -> tui.Frame {
  @session.render((edit provider) => with ui.View = edit provider { view.show(edit @app) })
}

// Types the keys, and returns the screen.
pub fn Desk.press(edit self, keys: Str) -> Text {
  @session.send_keys(keys)
  @frame().text()
}

pub fn Desk.style_of(edit self, text: Str) -> Style? {
  @frame().runs().flat_map(row => row).first_where(run => run.text.contains(text))?.style
}

// Whether the screen has this text, whatever the spacing.
pub fn shows(screen: Str, text: Str) -> Bool { screen.words().list().join(" ").contains(text) }

// Saves the workbook, and starts the form on it.
pub fn Desk.on_file(take book: Book) -> Desk {
  store.save(".", book)
  Desk(book)
}

// What the form says of the last change or undo, in its box or below the lists.
pub fn Desk.message(self) -> Str {
  if @app.dialog is some(:form(form)) { form.error } else { @app.notice.text }
}

// Text for whichever field has the focus. There are few, so that names often meet.
const answers: List<Text> = [
  "Water", "Aqua", "Guard", "Tea Base", "New", "qs", "1", "100", "0-100", "free", "Glycols",
  "leave-on", "rinse-off", "0.5", "",
]

// Does something that the screen offers, or answers the field that's open.
pub fn Desk.explore(edit self, choice: u8) {
  if @app.dialog is some(:form(_)) and choice < 230 {
    _ = @press(clear + answers[choice % answers.size] + enter)
    return
  }

  events = @session.active_events().filter(event => event is not :key(:char('q'), _))
  @session.send_event(events[choice % events.size])
  _ = @press("")
}
