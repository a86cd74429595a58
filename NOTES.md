# Notes

## Open questions
None.

## Rules that must always hold
1. I never get a label for a recipe that doesn't total exactly 100%.
2. An ingredient's total counts every source of it, however deep in a blend, and nothing is rounded away.
3. Each ingredient is on the label once, whatever my suppliers call it. It never comes after one that it exceeds in every batch that the breakdowns allow.
4. An ingredient never passes if the top of its range is over the market's limit.
5. An ingredient that has no limit in my table is reported as unchecked, and never as passed.
6. An excess is traced to every blend that brings the ingredient in, and to no other.
7. What the form has accepted is saved, and a file that it can't read is left alone.
8. The form never saves over an edit that was already in the file.
9. If any market fails, the Labels screen shows it, whichever market is selected.

## Other rules
- A percentage has up to nine places. More is refused and not rounded, and so is a comma or a footnote's mark, as in `1²`.
- `qs` is worked out once, when it's entered, and doesn't follow later changes.
- `<0.1` is the range from 0 to 0.1.
- A total that equals its limit passes, and `banned` is a limit of 0.
- The top of a total takes the top of every range on the way, even where those come to more than 100%.
- A total is shown to nine places, with its top rounded up and its bottom down.
- A label is ordered by estimates, the largest first. In each blend, every line starts at the bottom of its range, and what's left of 100% is shared in proportion to the ranges' widths. Each result is rounded down to nine places, and any billionths left go one each to the first lines that were rounded. An ingredient's estimate is the exact sum over its routes with those figures, and decides nothing but the order.
- Ingredients whose estimates tie keep the order in which the recipe reaches them. Those under 1% are ordered like the rest.
- Names match whatever their case, spaces, kind of dash or full-width forms. `TiO₂` is `TiO2`, but a mark such as `²` or `①` is never a digit. No name can mean two ingredients or blends.
- A recipe or a blend may have one material on several lines, and they add up.
- A recipe gets no labels while it reaches an unknown name, a blend that contains itself, or a breakdown that can't come to 100%. Faults in blends that it doesn't use are no obstacle.
- A trace breaks a blend down the first time it appears. Later routes to it show only their amount.
- Renaming a material renames it in every line and market row. Lines and rows that already had the new name then mean it too, and it doesn't ask first. Deleting one leaves its lines as unknown names.
- A market's row may name a substance that isn't an ingredient yet, but not a blend.
- A market refuses a second row for one ingredient. If a merge or a new other name leaves it several, the strictest limit and the first label name apply. A new label name that an earlier row would override is refused.
- A label that's over a limit or unchecked is still shown, under its warning.
- If a market's table would print two ingredients under one name, or under two names of one ingredient, that market alone gets no label.
- When the markets' tabs don't all fit, as many whole ones are shown as do, always with the selected one, and `‹` or `›` on each side that has more. A line below then counts all markets, as in `1 ✗  0 ?  19 ✓`. A name is cut only if it can't fit alone, and a mark or the count never is.
- Under `v`, a long name continues within its own column, and its total and check stay under their headings, on its first line. On a screen too narrow for even one letter of a name, a row wraps as plain text. The exported sheet never wraps.
- The last 50 changes can be undone, until the form is closed.
- A change that can't be saved isn't made, and is taken out of the file if it got that far. If that fails too, the form says that it may be there.
- An exported sheet replaces the recipe's last one, and is a record: it stays as it is until the next export. A character that a file's name can't hold is written as `%` and its code.
- A workbook can be open in only one window.
- Each change and undo is refused while the file can't be read, is damaged, or holds a different workbook from the one that the form last read or saved. Viewing and exporting still work, from the workbook that's shown. Another layout, a missing file and what the form's own failed save left are no obstacle.
