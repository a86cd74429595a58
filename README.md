# Label form
A full-screen terminal form for cosmetic formulas. You enter a recipe, each supplier's breakdown and your market tables. It unpacks the blends, adds up each ingredient and each group of them, builds an ordered list for each market, and traces any excess to the blends responsible.

## Try it
```sh
stet build
cp -r sample tmp/workbook
tmp/main tmp/workbook
```

1. Press `5`. Phenoxyethanol reaches 1.0194%, over its limit of 1%, and the blends that bring it in are listed below.
2. Press `1`, `→`, `End`, `e` and `Enter` to reach Guard PE's percentage. Clear it with `Ctrl-U`, type `0.8` and press `Enter`.
3. Press `Home`, `e`, `Enter` and `Ctrl-U`, type `qs` and press `Enter`. Water now fills the recipe up to 100%.
4. Press `5` again. Nothing is over. `x` writes every market's label to `tmp/workbook/labels/Green Tea Cream.txt`, and `q` quits.

The sample's limits are only examples, and aren't the law anywhere. To start from nothing, name a new folder. Each change is saved at once in its `workbook.json`.

A workbook from an earlier version opens as it is, but a breakdown in it that reaches 100% only at the very top of its ranges gives no labels until it's mended. Once this version has saved it, one from before groups and kinds refuses it, and once it has a threshold, every earlier one does.

If you edit that file while the form is open, the form refuses every change until you quit and start again. An edit at the very moment of a save can still be missed.

## Keys
The bottom line shows the keys that work where you are. The letter keys need the Latin keyboard, so switch back after typing a name in Hangul. An undo or a redo says what it did, and that stays above the keys until the workbook next changes.

| Where | Keys |
|---|---|
| Outside a box | `1` Recipes, `2` Blends, `3` Ingredients, `4` Markets, `5` the selected recipe's Labels, `6` Groups, `u` undo, `Ctrl-R` redo, `q` quit |
| Lists | arrows move, `a` add, `e` edit, `d` delete, `/` find, `i` identify an unknown name, `m` merge two ingredients |
| A box | `Enter` goes on or accepts, `↓` takes a suggested name, `Esc` cancels |
| Labels | `←` `→` market, `s` all of an ingredient's or a group's sources, `e` its limit and label name, `v` view the sheet, `x` export it |

## What to type
A box refuses a figure or a kind that isn't written in one of these ways.

- **A recipe's line:** `2.5`, or `qs` for what the other lines leave of 100%.
- **A blend's line:** `2.5`, `1-5`, `1~5` or `<0.1`, which is the range from 0 to 0.1. A breakdown is marked `!`, and gives no labels, if it can't come to 100%, or does so only at the very top of its ranges, like `Water 95-100` alone. Add the missing line, or else type exact figures. **The form can't notice every missing line:** `Water 90-100, Glycerin 1-5` looks whole without its preservative, so check each breakdown against the supplier's sheet.
- **A limit:** a percentage, `banned`, or `free` if you know that the market sets none. A blank is unchecked. A row limits one ingredient or one group.
- **A recipe's "Kind", or a row's "Only for":** `leave-on`, `rinse-off` or a blank. A row with no kind applies to every recipe, and a recipe with no kind must pass as both.
- **A row's "List above %":** a threshold above 0 and up to 1, such as `0.001`, or a blank for none. The ingredient is left off that market's list unless the top of its total is above the lowest threshold that applies. A recipe with no kind leaves it off only if it would as both.
- **A group's member:** an ingredient, by any of its names, and how much of it counts, such as `90.8` for a paraben that's counted as its acid. A blank is 100.
- **A new name:** the form asks whether it's another name for an ingredient, a new ingredient or, in a recipe's or a blend's line, a blend. It never guesses, and `Esc` leaves the name unknown.

## Reading a label
- Within the suppliers' ranges, the order is an estimate. It's that of one batch that the breakdowns allow, and a real batch may differ. Limits are checked against the top of each range, and never against the estimate.
- What a threshold leaves off is counted below the table, as in `2 not listed`, and is named on the sheet and under `v`. It's still checked, and has an unnumbered line if it's over or unchecked. To bring it back, edit its row under `4` Markets.
- A market's row or a group's member with an unknown name counts for nothing. If the selected market has such a row, or a row for a group with such a member, the foot of the screen says how many and where, as in `1 unknown name: see 6 Groups (Parabens)`. The mark doesn't change, so check their spelling before you trust a `✓`.
- A group with a member in the recipe has an unnumbered line after the ingredients. It's checked like one, and is never in the printed list.
- A market's tab has `✗` if an ingredient or a group is over or there's no label, `?` if one is unchecked, and `✓` if all passed. When the tabs don't all fit, a line below them counts every market's mark, as in `1 ✗  0 ?  19 ✓`.

## What's proved
No proof rules out a crash or a hang. None notices a misspelling either: a market's row or a group's member that's marked "unknown name" counts for nothing, and a recipe can pass without it.

The rules below rely on three things that are only tested:
- That names match whatever their case, spaces and so on.
- That Labels is showing the selected recipe, and is worked out again after each change.
- That the proved lists, totals, checks and marks are the ones put on the screen and the sheet.

| Proved | Where the proof stops, and tests take over |
|---|---|
| A recipe that doesn't total exactly 100% gets no label. Nor does one that reaches a name that isn't an ingredient's or a blend's, a breakdown that can't come to 100%, or one whose tops total exactly 100% and whose bottoms total less. Once a recipe is unpacked, a market goes without its label only if two ingredients would share a name there. | That a sound recipe is unpacked. |
| A name finds the one ingredient or blend that has it. | That a workbook with no clash is accepted. What a group may be called, and have as a member. |
| A label has just the ingredients that the recipe may hold, each once, either listed or left off. Both ends of each total are the exact sum over every route through the workbook's blends. | |
| An ingredient is listed if no threshold applies, or if the top of its total, from all sources, is above one that does. Otherwise it's left off. A recipe with no kind lists it if either kind would. | The "Not listed" line and the count. That a group's row takes no threshold. |
| The numbered lines are just the listed ingredients, in order, from 1 and without gaps. An ingredient that's over or unchecked has a line even if it's left off. | That it has no line if it's left off and passed. |
| A label is in descending order for one batch that the breakdowns allow: each line is within its range, and each blend makes exactly 100%. So no ingredient comes after one that it exceeds in every batch. | Which batch that is: the sharing by widths, and who gets the last billionths. The order of a tie. |
| An ingredient goes by its market's first label name for it, or else by its own name. | |
| Just the groups with a member in the recipe have a line, in the groups' order. Both ends of each total are the exact sum of its members' totals, with each ingredient once, at its largest percentage. | |
| An ingredient or a group is over if the top of its total is above a limit that applies, under any of its names. Otherwise it passes if a row that applies gives a limit or says `free`, and is unchecked if none does. A recipe with no kind needs such a row for both kinds. The limit cited is the strictest that applies, and a row for the other kind never changes a check. | The size of the excess, and which row `e` opens. |
| A market never passes a recipe while the top of any group's total is over a limit that applies. | |
| A market's tab has `✓`, and its summary says that all were checked, exactly when every ingredient, listed or not, and every group passed. A check says `ok` exactly when it passed. | The count under crowded tabs. |
| The top of a total is rounded up to be shown, to a number that's over a limit exactly when the total is. | Writing that number's digits, and which way other figures are rounded. |
| A trace has every blend that brings a traced ingredient in, and no other. Each of its lines is under the blend that has it, with exactly the most that this route can add. For a group, that's the amount that counts toward it. | Which ingredients are traced and at what percentages, the lines' order and wording, and how often a repeated line or blend is listed. |
| After an ingredient or a blend is renamed, or a merge, every line, member and market row has the same figures. Each still means the same ingredient or blend, or the one that it was merged into. An unknown name is left alone. A renamed group keeps its market rows. | That the totals then stay the same, or add up, and that a fair change is accepted. |
| After anything is deleted, each remaining member and market row that meant an ingredient still means it. | That a fair deletion is accepted, and which groups and markets a refusal names. |
| An undo steps back by one workbook and a redo forward by one, unless it's refused, and neither alters or loses any of them. So undoing and then redoing gives back exactly the same workbook. | That a fair one isn't refused, that a change is added to those workbooks and leaves nothing to redo, and what the notice says. |
| No workbook is saved unless the read at the start succeeded, or found no file. The function that changes the open workbook does so only if the save succeeded. | That a damaged file fails that read, that every change goes through that function, the lock, what's written where, and putting the file back after a failed save. |
| Each change reads the file again before it saves. It saves only if the file is missing, holds the open workbook, or holds one that the form remembers from a failed save of its own. | What it remembers, that a fair change is accepted, and the message. |

That no name is printed twice, and no two names of one ingredient, is checked each time a label is built, and the label is refused otherwise.

## What's only tested
Tests cover the right-hand column above, and these:
- Whole sheets and traces of random workbooks with groups, kinds and thresholds, sound and faulty, against a slow model that follows every route (`model.tests`).
- That taking away the groups leaves every printed list as it was, in the same order, and so does taking away the kinds where there are no thresholds (`reports.tests`).
- That the sample, which has no thresholds, exports the sheet that it always did (`test/run.py`).
- Runs of renames and merges on random workbooks, with every total and limit compared after each (`renames.tests`).
- Asking about an unknown name, and the count of them under Labels (`unknown_screens.tests`).
- Reading what's typed, the other edits, and the marks, colors and wording on the screen.
- Runs of changes, undo, redo, disk faults and outside edits to the file (`outside_edits.tests`).
- Saving and loading, under simulated crashes and disk faults, and keeping a second window out.
- Size: `test/run.py` starts the program on 10,000 ingredients, 2,000 blends nested 10 deep and 20 markets, makes, undoes and redoes changes, and views and exports the labels, in a few seconds. It does the same with 201 groups, one of which has every ingredient, and with a threshold on every row.

## The files in src/
| Job | Modules |
|---|---|
| Values | `names`, `percents`, `amounts`, `kinds` |
| The workbook | `books`, `markets`, `catalogs` (what each name means), `changes`, `store` |
| From recipe to label | `estimates`, `formulas` (totals), `unpacking`, `groups` (their totals), `labels`, `targets` (what a trace counts), `traces`, `reports` |
| Only for proofs | `routes` (a total, in the workbook's terms), `mixes`, `group_terms`, `trace_terms`, `kept_rows` (renames and merges) |
| The form's state | `app`, `forms`, `shelves`, `descriptions` (of what's undone), `unknowns` (their count under Labels) |
| The screen | `main`, `view`, `shelf_view`, `label_view`, `market_tabs`, `market_columns`, `dialogs`, `reader`, `titles`, `styles` |
