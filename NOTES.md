# Notes

## Rules that must always hold
1. I never get a label for a recipe that doesn't total exactly 100%.
2. An ingredient's total counts every source of it, however deep in a blend, and nothing is rounded away.
3. Each ingredient is on the label once, whatever my suppliers call it, unless a threshold leaves it off. It never comes after one that it exceeds in every batch that the breakdowns allow.
4. An ingredient never passes if the top of its range is over the market's limit.
5. An ingredient that has no limit in my table is reported as unchecked, and never as passed.
6. An excess is traced to every blend that brings the ingredient in, and to no other.
7. What the form has accepted is saved, and a file that it can't read is left alone.
8. The form never saves over an edit that was already in the file.
9. If any market fails, the Labels screen shows it, whichever market is selected.
10. A market never passes a recipe while the top of a group's total is over a limit that applies, counting every source of every member exactly once.
11. A row for the other kind never changes a check.
12. Groups and kinds never change an ingredient's total. Groups never change a printed list, and a kind does so only by which thresholds apply.
13. An ingredient is always printed if no threshold applies, or if the top of its total, from all sources, is above one that does.
14. A workbook with no thresholds gives the same sheets as before there were any, except that a breakdown that may lack a line gives no labels. That rule changes no sheet of a recipe that still gets labels.
15. Deleting an ingredient or one of its names never leaves a member or a row unknown.
16. Undoing and then redoing gives back exactly the workbook that I had.

## Other rules
- A percentage has up to nine places. More is refused and not rounded, and so is a comma or a footnote's mark, as in `1²`.
- `qs` is worked out once, when it's entered, and doesn't follow later changes.
- `<0.1` is the range from 0 to 0.1.
- A total that equals its limit passes, and `banned` is a limit of 0.
- The top of a total takes the top of every range on the way, even where those come to more than 100%.
- A total is shown to nine places, with its top rounded up and its bottom down.
- A label is ordered by estimates, the largest first. In each blend, every line starts at the bottom of its range, and what's left of 100% is shared in proportion to the ranges' widths. Each result is rounded down to nine places, and any billionths left go one each to the first lines that were rounded. An ingredient's estimate is the exact sum over its routes with those figures, and decides nothing but the order.
- Ingredients whose estimates tie keep the order in which the recipe reaches them. Those under 1% are ordered like the rest.
- Names match whatever their case, spaces, kind of dash or full-width forms. `TiO₂` is `TiO2`, but a mark such as `²` or `①` is never a digit. No name can mean two ingredients, blends or groups.
- A recipe or a blend may have one material on several lines, and they add up.
- A recipe gets no labels while it reaches an unknown name, a group's name, a blend that contains itself, or a breakdown that can't come to 100% or may lack a line. Faults in blends that it doesn't use are no obstacle.
- A breakdown may lack a line if its tops total exactly 100% and its bottoms less, in an old workbook too. It's saved and marked `!`. Blends and Labels name it, and say that a line may be missing, or else to type exact figures.
- A trace breaks a blend down the first time it appears. Later routes to it show only their amount.
- Renaming a material renames it in every line, member and market row. Those that already had the new name then mean it too, and it doesn't ask first. Deleting one leaves its lines as unknown names.
- Deleting an ingredient is refused while a group's member or a market's row goes by any of its names, and deleting an other name while one goes by that. The message names those groups and markets. A recipe's or a blend's line is no obstacle.
- A market's row may name a group, or a substance that isn't an ingredient yet, but not a blend.
- The form asks what a member's or a row's unknown name is each time its box is saved, and doesn't offer a blend.
- Labels counts the selected market's unknown rows, whatever their kind, and the unknown members of each group that it has a row for: `3 unknown names: see 4 Markets and 6 Groups (Parabens)`. A name that's on two rows counts twice. The count is there even if that market gets no label, and changes no mark, list or sheet.
- A market takes one row for each "Only for" of an ingredient or a group, and refuses a second. A merge, a rename or a new other name can still leave it several.
- The first label name wins, whatever kind its row is for. A new label name that an earlier row would override is refused.
- A label name may be the name of another ingredient, even a banned one, that the recipe doesn't have.
- In a box, `↓` takes the first suggestion even if a name has been typed in full.
- A recipe's "Kind" and a row's "Only for" are `leave-on`, `rinse-off` or blank, matched as names are. Anything else is refused.
- A row applies if it's for the recipe's kind or for no particular kind. The strictest limit that applies wins. If none gives a limit or `free`, the check is unchecked.
- A recipe with no kind is over if it's over as either kind, and otherwise unchecked if it's unchecked as either. The strictest limit is cited.
- A row's "List above %" is its threshold: above 0 and up to 1, or blank for none. Anything else is refused.
- An ingredient is left off a market's label if the top of its total is at or below its threshold there. A threshold applies when its row does, the lowest wins, and blanks are passed over. A recipe with no kind leaves an ingredient off only if it would as both.
- What's left off is out of the printed list and the numbered lines. The rest keep their order, and are numbered without gaps.
- What's left off is still checked, and counts toward its groups, the summary and the market's mark. If it's over or unchecked, it has an unnumbered line before the groups', and its excess is traced.
- On the sheet and under `v`, a line after the table has all that's left off, with the names and order that it would have had, and each top: `Not listed: Citral 0.001%, Geraniol 0.00025%`. Labels has the count below its table, as `2 not listed`. Neither appears if nothing is left off.
- Under Labels, `e` opens the row that decided the check. If that's unchecked, it opens a row with no limit that applies to a kind that's unchecked, or else a new one, with "Only for" blank.
- A recipe's kind follows its name under Recipes, under Labels and on the sheet's first line, but isn't in the name of the sheet's file.
- A market's table has an "Only for" column once any of its rows has a kind or a threshold, and a "List above %" column once any has a threshold. A blank limit is marked there only while it leaves a kind unchecked.
- Markets has the selected row's name below its table, on up to three lines.
- If one of a market's names would be cut and none of its rows has a label name, the "Label name" column gives its room to the names.
- Once any market has a threshold, the list of markets is no wider than their names need.
- A group serves all markets. A member is an ingredient by any of its names, or a substance that isn't an ingredient yet, but never a blend or a group. So a blend or a group can't take a member's name. An ingredient may be in several groups.
- "Counts as %" is above 0 and up to 100. A blank is saved and shown as 100.
- A group refuses a second member for one ingredient. If it comes to have several, the ingredient counts once, at the largest percentage.
- Renaming a group renames it in every market row, but not in a recipe's or a blend's line. Deleting a group is refused while a market's row names it.
- A group's row can't be given a label name or a threshold. One that it already had is ignored, and doesn't stop the row from being edited.
- Each end of a group's total is the exact sum of that end of its members' totals, each at its percentage. It's shown and judged like an ingredient's. A member's own check comes only from its own rows.
- Each group with a member in the recipe gets an unnumbered line after the ingredients, in the groups' order. It counts like an ingredient in the summary and the market's mark, and is never in the printed list.
- One trace covers all of a group's members, with each amount as it counts toward the group.
- A label that's over a limit or unchecked is still shown, under its warning.
- If a market's table would print two ingredients under one name, or under two names of one ingredient, that market alone gets no label, even if a threshold leaves them off.
- When the markets' tabs don't all fit, as many whole ones are shown as do, always with the selected one, and `‹` or `›` on each side that has more. A line below then counts all markets, as in `1 ✗  0 ?  19 ✓`. A name is cut only if it can't fit alone, and a mark or the count never is.
- Under `v`, a long name continues within its own column, and its total and check stay under their headings, on its first line. On a screen too narrow for even one letter of a name, a row wraps as plain text. The exported sheet never wraps.
- The last 50 changes can be undone, until the form is closed.
- An undo names what it undid: `The change to the row Niacinamide in the market EU was undone.` That stays on every screen until the next change, undo or redo. One that's refused doesn't end it, and a box or another message only covers it.
- `Ctrl-R` redoes the last undo, as many times as there were undos, and says so in the same lasting way. A new change leaves nothing to redo, even if it's a box that's saved just as it was. A redo is saved, refused and undone like any other change.
- A change that can't be saved isn't made, and is taken out of the file if it got that far. If that fails too, the form says that it may be there.
- An exported sheet replaces the recipe's last one, and is a record: it stays as it is until the next export. A character that a file's name can't hold is written as `%` and its code.
- A workbook can be open in only one window.
- Each change, undo and redo is refused while the file can't be read, is damaged, or holds a different workbook from the one that the form last read or saved. Viewing and exporting still work, from the workbook that's shown. Another layout, a missing file and what the form's own failed save left are no obstacle.
