test "as many tabs are shown as any row with the selected one could hold" (
  names: [u8; 12],
  room: u8,
) {
  widths = names.map(name => 5 + Int(name) % 30)
  selected = each(0..widths.size)
  span = longest_span(widths, selected, room)
  expect span.end - span.first == 1 or span.width(widths) <= room
  for first in 0..=selected {
    for end in selected + 1..=widths.size {
      expect end - first <= span.end - span.first or Span { first, end }.width(widths) > room
    }
  }
}
