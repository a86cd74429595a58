// Shows a sheet or a trace at the screen's width, with each cell of a table under its heading.
import extra/term_ui as ui
import extra/tui
import ./reports { Block, Row }

// The widest cell in each column of a table.
pub type Widths = [Size; 4]

pub type Line = text(Text) | row(Row, Widths)

const gap = 2
const scrollbar_width = 1

// A letter of Hangul takes this many columns.
const narrowest_name = 2

pub fn lines_of(blocks: [Block]) -> List<Line> {
  blocks.flat_map(block => match block {
    :text(text) => text.lines().map(line => Line.text(line))
    :table(rows) => {
      widths = widths_of(rows)
      rows.map(row => Line.row(row, widths))
    }
  })
}

fn widths_of(rows: [Row]) -> Widths {
  var widths: Widths = [0; 4]
  for row in rows {
    for column, cell in row {
      widths[column] = max(widths[column], tui.display_width(cell))
    }
  }

  widths
}

pub fn show(lines: [Line]) {
  ui.with_size((columns, _) => {
    ui.scroll_list("lines", lines.size, at => match lines[at] {
      :text(text) => ui.text(text)
      :row(row, widths) => table_row(row, widths, columns - scrollbar_width)
    })
  })
}

// The name gets the room that the other columns leave, and continues below itself.
fn table_row(row: Row, widths: Widths, columns: Int) {
  [place, name, total, check] = row
  [place_width, name_width, total_width, check_width] = widths
  room = columns - place_width - total_width - check_width - 3 * gap

  // On a screen that's too narrow for any table, a row wraps like a sentence and loses nothing.
  if room < narrowest_name { return ui.text(row.join("  ")) }

  ui.row(gap: gap, () => {
    ui.label(place, align: :right, width: :fixed(place_width))
    ui.text(name, width: :fixed(min(name_width, room)))
    ui.label(total, width: :fixed(total_width))
    ui.label(check)
  })
}
