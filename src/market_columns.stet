// The columns of a market's table, and how they share its width.
import extra/term_ui as ui
import extra/tui
import ./markets { Market }

// Shares of the room that the limits, kinds and thresholds leave.
const name_shares = 3
const label_shares = 2
const note_shares = 2

// The panel's border and the scrollbar.
const margins = 3

// A row's values, and then its note, which has no title.
pub fn of(market: Market, panel_width: Size) -> List<ui.TableColumn> {
  var widest_limit = 0, widest_kind = 0
  for rule in market.rules {
    if rule.limit is some(limit) { widest_limit = max(widest_limit, "{limit}".size) }
    if rule.only_for is some(kind) { widest_kind = max(widest_kind, kind.word.size) }
  }

  var columns: List<ui.TableColumn> = [
    ui.TableColumn { title: "Ingredient", width: :weighted(name_shares) },
    fitted("Max %", widest_limit),
    ui.TableColumn { title: "Label name", width: :weighted(label_shares) },
  ]

  // Empty columns at the end would take room that the names and notes need. No threshold is as wide
  // as its column's title.
  if market.has_thresholds() or widest_kind > 0 { columns.push(fitted("Only for", widest_kind)) }
  if market.has_thresholds() { columns.push(fitted("List above %", 0)) }
  columns.push(ui.TableColumn { title: "", width: :weighted(note_shares) })

  room = room_for_names(columns, panel_width)
  if market.rules.all(rule => rule.label_name is none)
      and market.rules.any(rule => tui.display_width(rule.name.written) > room) {
    columns[0].width = :weighted(name_shares + label_shares)
    columns[2].width = :fixed(0)
  }

  columns
}

// With `:fit`, a column would stay as wide as the last market needed it.
fn fitted(title: Str, widest_cell: Size) -> ui.TableColumn {
  ui.TableColumn { title, width: :at_most(max(title.size, widest_cell)) }
}

// What the names get once the widest cells have been scrolled to.
fn room_for_names(columns: [ui.TableColumn], panel_width: Size) -> Int {
  gaps = columns.size - 1
  taken = columns.sum(column => if column.width is :at_most(width) { width } else { 0 })
  (panel_width - margins - gaps - taken) * name_shares / (name_shares + label_shares + note_shares)
}
