# Notes

## Rules that must always hold
1. I never get a label for a recipe that doesn't total exactly 100%.
2. An ingredient's total counts every source of it, however deep in a blend, and nothing is rounded away.
3. Each ingredient is on the label once, whatever my suppliers call it. It's left off only if a threshold applies and the top of its total, from all sources, is above none that does.
4. An ingredient never comes after one that it exceeds in every batch that the breakdowns allow.
5. A market never passes a recipe while the top of an ingredient's or a group's total is over a limit that applies. A group counts every source of every member exactly once.
6. An ingredient that has no limit in my table is reported as unchecked, and never as passed.
7. An excess is traced to every blend that brings the ingredient in, and to no other.
8. If any market fails, the Labels screen shows it, whichever market is selected.
9. Groups and kinds never change an ingredient's total, and a row for the other kind never changes a check. Groups never change a printed list, and a kind does so only by which thresholds apply.
10. Deleting an ingredient or one of its names never leaves a member or a row unknown.
11. What the form has accepted is saved, but never over a file that it can't read or an edit that was already in the file.
12. Undoing and then redoing gives back exactly the workbook that I had.

## Other rules
These are the ones that SPEC.md and README.md don't give.

### Figures and totals
- A percentage has up to nine places. More is refused and not rounded, and so is a comma or a footnote's mark, as in `1²`.
- `qs` is worked out once, when it's entered, and doesn't follow later changes. It's refused if the other lines already make 100% or more.
- A recipe or a blend may have one material on several lines, and they add up.
- The top of a total takes the top of every range on the way, even where those come to more than 100%.
- A total is shown to nine places, with its top rounded up and its bottom down.
- A total that equals its limit passes, and `banned` is a limit of 0.

### Names
- Names match whatever their case, spaces, kind of dash or full-width forms, and so do `leave-on` and `rinse-off`. `TiO₂` is `TiO2`, but a mark such as `²` or `①` is never a digit.
- No name can mean two ingredients, blends or groups.
- A market's row or a group's member may name a substance that isn't an ingredient yet, and the form asks about it each time its box is saved. Neither may name a blend, and a member may not name a group. So a blend or a group can't take such a name either.
- In a box, `↓` takes the first suggestion even if a name has been typed in full.

### Renaming and deleting
- When a material is renamed, the lines, members and rows that already had the new name mean it too, and the form doesn't ask first. Renaming a group changes no recipe's or blend's line.
- An ingredient, an other name or a group can't be deleted while a member or a row goes by a name that would go with it. The message names those groups and markets.
- A recipe's or a blend's line is no obstacle to a deletion, and is left as an unknown name.

### Markets and groups
- A market takes one row for each "Only for" of an ingredient or a group, and a group takes one member for each ingredient. A second is refused, but a merge, a rename or a new other name can still leave several.
- The first label name wins, whatever kind its row is for. A new label name that an earlier row would override is refused.
- A label name may be the name of another ingredient, even a banned one, that the recipe doesn't have.
- A group's row can't be given a label name or a threshold. One that it already had is ignored, and doesn't stop the row from being edited.
- A group serves all markets, and an ingredient may be in several groups. A member's own check comes only from its own rows.
- "Counts as %" is above 0 and up to 100. A blank is saved and shown as 100.

### Labels
- A recipe gets no labels while it reaches a blend that contains itself. Faults in blends that it doesn't use are no obstacle.
- A breakdown that may lack a line is still saved. Blends and Labels name it, and say that a line may be missing, or else to type exact figures.
- If a market's table would print two ingredients under one name, or under two names of one ingredient, that market alone gets no label, even if a threshold leaves them off.
- A label that's over a limit or unchecked is still shown, under its warning.
- A label is ordered by estimates, the largest first. In each blend, every line starts at the bottom of its range, and what's left of 100% is shared in proportion to the ranges' widths. Each result is rounded down to nine places, and any billionths left go one each to the first lines that were rounded. An ingredient's estimate is the exact sum over its routes with those figures, and decides nothing but the order.
- Ingredients whose estimates tie keep the order in which the recipe reaches them. Those under 1% are ordered like the rest.
- What a threshold leaves off still counts toward its groups, the summary and the market's mark, and the rest keep their order. If it has an unnumbered line, that comes before the groups', and its excess is traced. On the sheet and under `v`, a line after the table has all that's left off, with the names and order that it would have had, and each top: `Not listed: Citral 0.001%, Geraniol 0.00025%`. Neither that line nor the count appears if nothing is left off.
- A trace breaks a blend down the first time it appears, and later routes to it show only their amount. One trace covers all of a group's members.

### The screen
- A recipe's kind follows its name under Recipes, under Labels and on the sheet's first line, but isn't in the name of the sheet's file.
- A market's table has an "Only for" column once any of its rows has a kind or a threshold, and a "List above %" column once any has a threshold. A blank limit is marked there only while it leaves a kind unchecked.
- Markets makes room for long names. The selected row's name is below the table, on up to three lines. If a name would be cut and none of the market's rows has a label name, the "Label name" column gives its room to the names. Once any market has a threshold, the list of markets is no wider than their names need.
- Under Labels, `e` opens the row that decided the check. If that's unchecked, it opens a row with no limit that applies to a kind that's unchecked, or else a new one, with "Only for" blank.
- The count of unknown names under Labels is of rows and members, whatever a row's kind, so a name that's on two rows counts twice. It's there even if that market gets no label, and changes no list or sheet.
- When the markets' tabs don't all fit, as many whole ones are shown as do, always with the selected one, and `‹` or `›` on each side that has more. A name is cut only if it can't fit alone, and a mark or the count below them never is.
- Under `v`, a long name continues within its own column, and its total and check stay under their headings, on its first line. On a screen too narrow for even one letter of a name, a row wraps as plain text. The exported sheet never wraps.

### Undoing, saving and exporting
- The last 50 changes can be undone, until the form is closed, and each undo can be redone. A new change leaves nothing to redo and ends the notice of an undo or a redo, even if it's a box that's saved just as it was. One that's refused does neither, and a box or another message only covers the notice.
- A change, an undo or a redo is made only if it's saved. One that can't be is taken out of the file if it got that far, and if that fails too, the form says that it may be there. Each is refused while the file can't be read, is damaged, or holds a different workbook from the one that the form last read or saved, though viewing and exporting still work, from the workbook that's shown. Another layout, a missing file and what the form's own failed save left are no obstacle.
- A workbook can be open in only one window.
- An exported sheet replaces the last one of that name, and is a record: it stays as it is until the next export, even if its recipe is changed or renamed. A character that a file's name can't hold is written as `%` and its code.
