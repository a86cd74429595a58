// The Markets screen. Its table has so many columns that it has to find room for the names.
import extra/term_ui as ui
import extra/tui
import ./app { App }
import ./changes { Shelf }
import ./columns { Column, name_shares, note_shares }
import ./fields { Field }
import ./markets { Market }
import ./shelf_view { list_percent }

// Enough for 60 letters of Hangul in 80 columns, wherever its words end.
const name_lines = 3

// The list's border, the room for a mark and its scrollbar.
const list_margins = 5

// The label names' share of the room that the limits, kinds and thresholds leave.
const label_shares = 2

// The panel's border and the scrollbar.
const table_margins = 3

pub fn show(edit app: App) {
  shelf_view.panels(
    edit app,
    :markets,
    (book, screen_width) => list_width(book.markets, screen_width),
    (book, market, panel_width) => table_columns(book.markets[market], panel_width),
  )

  // The names in the table may still be cut until they read alike.
  if app.row_count(:markets) > 0 {
    name = app.selected_row_name(:markets)
    ui.column(height: :at_most(name_lines), () => ui.text("Row: {name}"))
  }
}

// A table with thresholds needs whatever room the markets' names can spare.
fn list_width(markets: [Market], screen_width: Size) -> ui.Length {
  if markets.any(market => market.has_thresholds()) {
    var widest = tui.display_width(Shelf.markets.title)
    for market in markets { widest = max(widest, tui.display_width(market.name.written)) }
    needed = widest + list_margins
    if needed < screen_width * list_percent / 100 { return :fixed(needed) }
  }

  :percent(list_percent)
}

fn table_columns(market: Market, panel_width: Size) -> List<Column> {
  var shown = List<Column>()
  for field in fields.of_row(:markets) {
    width = usual_width(market, field) else continue
    shown.push(Column { content: :value(field), title: field.title, width })
  }

  shown.push(columns.note)

  room = room_for_names(shown, panel_width)
  if market.rules.all(rule => rule.label_name is none)
      and market.rules.any(rule => tui.display_width(rule.name.written) > room) {
    give_label_room_to_names(edit shown)
  }

  shown
}

// It's none for an empty column at the end, which would take room that the names and notes need.
fn usual_width(market: Market, field: Field) -> ui.Length? {
  match field {
    :subject => :weighted(name_shares)
    :limit => fitted(field, widest_limit(market))
    :label_name => :weighted(label_shares)
    :only_for => {
      widest = widest_kind(market)
      if widest > 0 or market.has_thresholds() { fitted(field, widest) } else { none }
    }
    // No threshold is as wide as its column's title.
    :list_above => if market.has_thresholds() { fitted(field, 0) } else { none }
    else => panic("a market's row has no such field")
  }
}

// With `:fit`, a column would stay as wide as the last market needed it.
fn fitted(field: Field, widest_cell: Size) -> ui.Length {
  :at_most(max(field.title.size, widest_cell))
}

fn widest_limit(market: Market) -> Size {
  var widest: Size = 0
  for rule in market.rules {
    if rule.limit is some(limit) { widest = max(widest, "{limit}".size) }
  }

  widest
}

fn widest_kind(market: Market) -> Size {
  var widest: Size = 0
  for rule in market.rules {
    if rule.only_for is some(kind) { widest = max(widest, kind.word.size) }
  }

  widest
}

// What the names get once the widest cells have been scrolled to.
fn room_for_names(shown: [Column], panel_width: Size) -> Int {
  gaps = shown.size - 1
  taken = shown.sum(column => if column.width is :at_most(width) { width } else { 0 })
  left = panel_width - table_margins - gaps - taken
  left * name_shares / (name_shares + label_shares + note_shares)
}

// The label names' column stays, with no width. The table remembers each column's widest cell by
// its position, so dropping one would hand those widths to the wrong columns. It would also close a
// gap, and so move the others.
fn give_label_room_to_names(edit shown: List<Column>) {
  for edit column in shown {
    if column.content is :value(:subject) { column.width = :weighted(name_shares + label_shares) }
    if column.content is :value(:label_name) { column.width = :fixed(0) }
  }
}
