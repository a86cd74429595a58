// The screen for a recipe's labels: one market's list, its checks, and an ingredient's sources.
import extra/term_ui as ui
import extra/tui { Style }
import ./app { App, Labels }
import ./labels { Check, Label }
import ./market_tabs
import ./markets { Verdict }
import ./reader
import ./reports { Report }
import ./styles
import ./titles
import ./traces

const columns = [
  ui.TableColumn { title: "#", width: :fit, align: :right },
  ui.TableColumn { title: "Ingredient", width: :weighted(2) },
  ui.TableColumn { title: "Total %", width: :fit },
  ui.TableColumn { title: "Check" },
]

pub fn show(edit app: App, shown: Labels) {
  match shown {
    :blocked(reason) => no_label("Labels", reason)
    :ready(report) => {
      var market = app.cursors.market
      market_tabs.show(report.sections, edit market)
      app.cursors.select_market(market)
      section = report.sections[market]
      match section.outcome {
        :label(label) => label_panels(edit app, report, label)
        :refused(reason) =>
          ui.with_size((width, _) => { no_label(panel_title(report, market, width), "{reason}") })
      }

      if section.unknown_names_warning is some(warning) {
        ui.label(warning, style: styles.attention)
      }

      if ui.is_pressed(:char('v'), help: "view all") {
        app.open_reader("All markets", reader.lines_of(report.blocks()))
      }

      if ui.is_pressed(:char('x'), help: "export") { app.export(report) }
    }
  }
}

// The market comes first, since a long title loses its end.
fn panel_title(report: Report, market: Size, width: Size) -> Text {
  titles.with_kind("{report.sections[market].market}: {report.recipe}", report.kind, width)
}

fn no_label(title: Str, reason: Str) {
  ui.panel(title, height: :fill, () => ui.text(reason, style: styles.attention))
}

fn label_panels(edit app: App, report: Report, label: Label) {
  ui.with_size((width, rows) => {
    ui.panel(
      panel_title(report, app.cursors.market, width),
      height: :at_most(max(rows / 3, 4)),
      () => {
        ui.label(reports.summary(label), style: summary_style(label))
        ui.text(label.list_text())
      },
    )

    checks = label.checks()
    start = app.cursors.check else checks.find_where(check => check.verdict is :over(_)) else 0
    selected = ui.table_list("checks", columns, checks.size, start, (row, column) => {
      cell(checks[row], column)
    })

    app.cursors.check = selected

    left_off = label.left_off().size
    if left_off > 0 { ui.label("{left_off} not listed") }

    // Thresholds can leave every ingredient off.
    if checks.is_empty() { return }

    check = checks[selected]
    ui.panel("Sources", height: :fixed(max(rows / 3 + 1, 4)), () => {
      ui.text(reports.finding(check), style: verdict_style(check.verdict))
      for line in traces.describe(report.formula, check.tally.targets).first_items(rows) {
        ui.label(line)
      }
    })

    if ui.is_pressed(:char('s'), help: "sources") {
      lines = traces.describe(report.formula, check.tally.targets)
      app.open_reader("Sources of {check.name}", lines.map(line => reader.Line.text(line)))
    }

    if ui.is_pressed(:char('e'), help: "edit limit") or ui.is_pressed(:enter) {
      app.edit_rule(check, report.kind)
    }
  })
}

fn cell(check: Check, column: Size) {
  text = reports.row_of(check)[column]
  match column {
    0 => ui.label(text, align: :right)
    1 | 2 => ui.label(text)
    else => ui.label(text, style: verdict_style(check.verdict))
  }
}

fn summary_style(label: Label) -> Style {
  claim (result == styles.passed) == label.is_passed()

  match label.standing() {
    :failed => styles.danger
    :unchecked => styles.attention
    :passed => styles.passed
  }
}

fn verdict_style(verdict: Verdict) -> Style {
  match verdict {
    :over(_) => styles.danger
    :unchecked => styles.attention
    :within(_) | :free => styles.passed
  }
}
