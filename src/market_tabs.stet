// The row of markets above a label, each with the mark of its standing.
import extra/term_ui as ui
import extra/tui
import ./labels { Standing }
import ./reports { Section }
import ./styles

// In columns, with the spaces beside them.
const tab_padding = 2
const tab_gap = 1
const sign_width = 2
const hint_width = 3

data Tab { standing: Standing, title: Text }

pub fn show(sections: [Section], edit selected: Size) {
  // The widget has only the tabs that are shown, so its own keys would stop at the last of those.
  if ui.is_pressed(:left) and selected > 0 { selected -= 1 }
  if ui.is_pressed(:right) and selected + 1 < sections.size { selected += 1 }

  tabs = sections.map(tab_for)
  titles = tabs.map(tab => tab.title)
  ui.with_size(height: :fit, (columns, _) => {
    if not tab_row(titles, edit selected, columns) { ui.text(count_text(tabs)) }
  })
}

// Returns whether every tab was shown whole.
fn tab_row(titles: [Text], edit selected: Size, columns: Size) -> Bool {
  widths = titles.map(title => tui.display_width(title) + tab_padding)
  alone = Span { first: selected, end: selected + 1 }
  has_hint = alone.width(widths) + hint_width <= columns
  room = if has_hint { columns - hint_width } else { columns }
  span = longest_span(widths, selected, room)

  var shown = copy titles[span.first..span.end], at: Size = selected - span.first
  excess = span.width(widths) - room
  if excess > 0 { shown[at] = cut(shown[at], excess) }

  ui.row(() => {
    if has_hint { ui.label("←→ ", style: styles.muted) }
    if span.first > 0 { ui.label("‹ ") }
    ui.tabs("markets", shown.map(title => title[..]), edit at, takes_focus: false)
    if span.end < titles.size { ui.label(" ›") }
  })

  selected = span.first + at
  shown == titles
}

// Takes columns off the name's end, and leaves the mark.
fn cut(title: Str, columns: Int) -> Text {
  tui.truncate(title, max(tui.display_width(title) - columns, tui.display_width("✓ …")))
}

// The tabs from `first` up to, but not including, `end`.
data Span { first: Size, end: Size }

// This counts a sign on each side that has more.
fn Span.width(self, widths: [Int]) -> Int {
  signs = [@first > 0, @end < widths.size].count(has_more => has_more)
  widths[@first..@end].sum() + (@end - @first - 1) * tab_gap + signs * sign_width
}

// Returns the most tabs that fit and include the selected one, or else that one alone. The leftmost
// wins a tie, so the row stays still until the selection leaves it.
fn longest_span(widths: [Int], selected: Size, room: Int) -> Span {
  require selected < widths.size
  claim result.first <= selected < result.end <= widths.size

  var longest = Span { first: selected, end: selected + 1 }
  for first in reverse 0..=selected {
    if Span { first, end: selected + 1 }.width(widths) > room { break }
    for end in selected + 1..=widths.size {
      if Span { first, end }.width(widths) > room { break }
      if end - first >= longest.end - longest.first { longest = Span { first, end } }
    }
  }

  longest
}

fn count_text(tabs: [Tab]) -> Text {
  Standing.all
    .map(standing => "{tabs.count(tab => tab.standing == standing)} {standing.mark}")
    .join("  ")
}

fn tab_for(section: Section) -> Tab {
  // A market is ticked exactly when it has a label on which every check passed.
  claim result.title.starts_with("✓") == (section.outcome is :label(label) and label.is_passed())
  claim result.title.starts_with("✗")
    == not (section.outcome is :label(label) and not label.has_excess())

  standing = section.standing()
  Tab { standing, title: "{standing.mark} {section.market}" }
}
