// labelform FOLDER
//
// A form for cosmetic formulas, which builds an ingredient list for each export market.
import cli
import io
import screen_io { ScreenIo }
import terminal
import extra/term_ui as ui
import ./app { App }
import ./store
import ./view
import ./workbooks { Workbook }

// Nothing is saved unless the folder was locked, and its workbook was read.
claim before store.save(_, _) { store.lock returned _ and store.load returned _ }

// Nor unless the file was checked for outside edits, as part of this very change.
claim before store.save(folder, _) inside Workbook.replace {
  last store.check_unedited(checked, _, _) returned _ and checked == folder
}

claim never uses files except [store.lock, store.read_book, store.save, store.export]

// Builds cosmetic ingredient labels. The workbook is kept in FOLDER.
data Options { folder: cli.File }

Options is cli.Cli { folder as "FOLDER" }

// How long the program has to finish after a signal such as SIGTERM.
const time_to_stop = 5s

// Takes over the terminal, runs the view until it ends, and then puts the terminal back.
fn run_on_screen(edit app: App) -> ui.Ending {
  (ending, received) = terminal.full_screen(time_to_stop, screen => with ScreenIo = screen.io() {
    ui.run(edit app, (edit draft, edit provider) => with ui.View = edit provider {
      view.show(edit draft)
    })
  })

  // If a signal stopped the program, it exits by that signal once main has returned.
  if received is some(signal) { Signals.exit_with_signal(signal) }
  ending
}

fn main() -> u8 {
  options = cli.read<Options>("labelform") catch e { return cli.report(e) }
  folder = options.folder.path()
  _lock = store.lock(folder) catch e {
    if e.reason is :busy {
      return io.report(1, "labelform: that workbook is open in another window")
    }

    return io.report(1, "labelform: can't open the folder: {e}")
  }

  catalog = store.load(folder) catch e {
    return io.report(1, "labelform: can't read the workbook: {e}")
  }

  var app = App(folder, catalog)
  ending = run_on_screen(edit app) catch e {
    return io.report(1, "labelform: can't use the terminal: {e}")
  }

  match ending {
    :quit => 0
    :interrupted => 130  // as a shell reports Ctrl-C
  }
}
