# Label form
This is a full-screen terminal program that writes the ingredient labels for a cosmetic that's sold in several markets. You enter a recipe, each supplier's breakdown of a blend, and your own table of each market's limits. It unpacks the blends, adds up each ingredient and each group of them, builds an ordered list for each market, and traces any excess to the blends responsible.

## Make a first label
Build the program, and start it on a new folder. That folder will hold your workbook, which is everything that you enter.

```sh
stet build
tmp/main tmp/first
```

These steps enter a cream that's made of water and a preservative blend called Guard. In a box, `Enter` goes to the next field, and in the last field it saves.

1. **Add the recipe.** Press `a`, type `Cream` and press `Enter` twice.
2. **Add the blend to it.** Press `a`, and enter `Guard` and then `1`, each followed by `Enter`. The form asks what Guard is. Press `b`, for a blend.
3. **Fill it up with water.** Press `a`, and enter `Water` and `qs`, which means the rest of 100%. Press `n`, for a new ingredient.
4. **Start the supplier's breakdown.** Press `2`, `→` and `a`, enter `Phenoxyethanol` and `80-90`, and press `n`.
5. **Finish it.** Press `a`, and enter `Aqua` and `10-20`. That's another name for an ingredient that you have, so press `o` and enter `Water`.
6. **Add a market and a limit.** Press `4` and `a`, and enter `EU`. Press `a`, enter `Phenoxyethanol`, type `1` and press `Enter` four times.
7. **Look at the label.** Press `5`. The market is marked `?`, because Water has no limit yet and so is unchecked.
8. **Say that Water has no limit.** Press `e`, type `free` and press `Enter` four times. The mark is now `✓`.
9. **Export it.** Press `x`, and then `q` to quit.

The file `tmp/first/labels/Cream.txt` now holds this sheet:

```text
Ingredient labels for Cream

== EU ==
All ingredients checked, and none is over its limit

Water, Phenoxyethanol

#  Ingredient      Total %    Check
1  Water           99.1-99.2  ok, free
2  Phenoxyethanol  0.8-0.9    ok, max 1%
```

## Trace an excess in the sample
The sample is a larger workbook, with a cream that's over a limit. Its limits are only examples, and aren't the law anywhere.

```sh
stet build
cp -r sample tmp/workbook
tmp/main tmp/workbook
```

1. Press `5`. Phenoxyethanol reaches 1.0194%, over its limit of 1%, and the blends that bring it in are listed below.
2. Press `1`, `→`, `End`, `e` and `Enter` to reach Guard PE's percentage. Clear it with `Ctrl-U`, type `0.8` and press `Enter`.
3. Press `Home`, `e`, `Enter` and `Ctrl-U`, type `qs` and press `Enter`. Water now fills the recipe up to 100%.
4. Press `5` again. Nothing is over. `x` writes every market's label to `tmp/workbook/labels/Green Tea Cream.txt`, and `q` quits.

## Keys
The bottom line shows the keys that work where you are. The letter keys need the Latin keyboard, so switch back after typing a name in Hangul. An undo or a redo says what it did, and that stays above the keys until the workbook next changes.

| Where | Keys |
|---|---|
| Outside a box | `1` Recipes, `2` Blends, `3` Ingredients, `4` Markets, `5` the selected recipe's Labels, `6` Groups, `u` undo, `Ctrl-R` redo, `q` quit |
| Lists | arrows move, `a` add, `e` edit, `d` delete, `/` find, `i` identify an unknown name, `m` merge two ingredients |
| A box | `Enter` goes on or accepts, `↓` takes a suggested name, `Esc` cancels |
| Labels | `←` `→` market, `s` all of an ingredient's or a group's sources, `e` its limit and label name, `v` view the sheet, `x` export it |

## What to type
A box refuses a figure or a kind that isn't written in one of these ways.

- **A recipe's line** takes a percentage such as `2.5`, or `qs` for what the other lines leave of 100%.
- **A blend's line** takes `2.5`, `1-5`, `1~5` or `<0.1`, which is the range from 0 to 0.1. A breakdown is marked `!`, and gives no labels, if it can't come to 100%, or does so only at the very top of its ranges, like `Water 95-100` alone. Add the missing line, or else type exact figures. **The form can't notice every missing line:** `Water 90-100, Glycerin 1-5` looks whole without its preservative, so check each breakdown against the supplier's sheet.
- **A limit** is a percentage, `banned`, or `free` if you know that the market sets none. A blank is unchecked. A row limits one ingredient or one group.
- **A recipe's "Kind" and a row's "Only for"** take `leave-on`, `rinse-off` or a blank. A row with no kind applies to every recipe, and a recipe with no kind must pass as both.
- **A row's "List above %"** takes a threshold above 0 and up to 1, such as `0.001`, or a blank for none. The ingredient is left off that market's list unless the top of its total is above the lowest threshold that applies. A recipe with no kind leaves it off only if it would as both.
- **A group's member** is an ingredient, by any of its names, with how much of it counts, such as `90.8` for a paraben that's counted as its acid. A blank is 100.
- **A new name** makes the form ask whether it's another name for an ingredient, a new ingredient or, in a recipe's or a blend's line, a blend. It never guesses, and `Esc` leaves the name unknown.

## Reading a label
- Within the suppliers' ranges, the order is an estimate. It's that of one batch that the breakdowns allow, and a real batch may differ. Limits are checked against the top of each range, and never against the estimate.
- What a threshold leaves off is counted below the table, as in `2 not listed`, and is named on the sheet and under `v`. It's still checked, and has an unnumbered line if it's over or unchecked. To bring it back, edit its row under `4` Markets.
- A market's row or a group's member with an unknown name counts for nothing. If the selected market has such a row, or a row for a group with such a member, the foot of the screen says how many and where, as in `1 unknown name: see 6 Groups (Parabens)`. The mark doesn't change, so check their spelling before you trust a `✓`.
- A group with a member in the recipe has an unnumbered line after the ingredients. It's checked like one, and is never in the printed list.
- A market's tab has `✗` if an ingredient or a group is over or there's no label, `?` if one is unchecked, and `✓` if all passed. When the tabs don't all fit, a line below them counts every market's mark, as in `1 ✗  0 ?  19 ✓`.

## The workbook's file
Each change is saved at once, in the folder's `workbook.json`. If you edit that file while the form is open, the form refuses every change until you quit and start again. An edit at the very moment of a save can still be missed.

A workbook from an earlier version opens as it is, but a breakdown in it that reaches 100% only at the very top of its ranges gives no labels until it's mended. Once this version has saved it, a version from before groups and kinds refuses it. Once it has a threshold, so does every version from before thresholds.

## What's proved
A rule that's proved has been checked by the compiler for every possible workbook, and one that's only tested has been tried on some. `stet prove --thorough` checks the proofs, and `stet test --thorough --scripts` runs the tests.

No proof rules out a crash or a hang. None notices a misspelling either: a market's row or a group's member that's marked "unknown name" counts for nothing, and a recipe can pass without it.

The rules below rely on these three things, which are only tested:
- Names match whatever their case, spaces and so on.
- Labels shows the selected recipe, and is worked out again after each change.
- The proved lists, totals, checks and marks are the ones put on the screen and the sheet.

| Proved | Where the proof stops, and tests take over |
|---|---|
| A recipe that doesn't total exactly 100% gets no label. Nor does one that reaches a name that isn't an ingredient's or a blend's, a breakdown that can't come to 100%, or one whose tops total exactly 100% and whose bottoms total less. Once a recipe is unpacked, a market goes without its label only if two ingredients would share a name there. | Only tests show that a recipe with no fault is unpacked. |
| A name finds the one ingredient or blend that has it. | Only tests show that a workbook is accepted if no name in it has two meanings. The rules for a group's name and members are only tested too. |
| A label has just the ingredients that the recipe may hold, each once, either listed or left off. Both ends of each total are the exact sum over every route through the workbook's blends. | This relies on nothing more than the three things above. |
| An ingredient is listed if no threshold applies, or if the top of its total, from all sources, is above one that does. Otherwise it's left off. A recipe with no kind lists it if either kind would. | The "Not listed" line and the count of what's left off are only tested. So is the refusal of a threshold in a group's row. |
| The numbered lines are just the listed ingredients, in order, from 1 and without gaps. An ingredient that's over or unchecked has a line even if it's left off. | Only tests show that an ingredient has no line if it's left off and passed. |
| A label is in descending order for one batch that the breakdowns allow: each line is within its range, and each blend makes exactly 100%. So no ingredient comes after one that it exceeds in every batch. | The choice of that batch, which NOTES.md describes, is only tested. So is the order of ingredients that tie. |
| An ingredient goes by its market's first label name for it, or else by its own name. | The refusal of a new label name that would never be printed is only tested. |
| Just the groups with a member in the recipe have a line, in the groups' order. Both ends of each total are the exact sum of its members' totals, with each ingredient once, at its largest percentage. | The refusal of a second member for one ingredient is only tested. |
| An ingredient or a group is over if the top of its total is above a limit that applies, under any of its names. Otherwise it passes if a row that applies gives a limit or says `free`, and is unchecked if none does. A recipe with no kind needs such a row for both kinds. The limit cited is the strictest that applies, and a row for the other kind never changes a check. | The size of the excess is only tested, and so is the choice of the row that `e` opens. |
| A market never passes a recipe while the top of any group's total is over a limit that applies. | A misspelled member isn't in that total, and the warning about it is only tested. |
| A market's tab has `✓`, and its summary says that all were checked, exactly when every ingredient, listed or not, and every group passed. A check says `ok` exactly when it passed. | The count of marks below tabs that don't all fit is only tested. |
| The top of a total is rounded up to be shown, to a number that's over a limit exactly when the total is. | Only tests show that its digits are written correctly, and that other figures are rounded the right way. |
| A trace has every blend that brings a traced ingredient in, and no other. Each of its lines is under the blend that has it, with exactly the most that this route can add. For a group, that's the amount that counts toward it. | Only tests show that the right ingredients are traced, at the right percentages. They also cover the lines' order and wording, and how often a repeated line or blend is listed. |
| After an ingredient or a blend is renamed, or a merge, every line, member and market row has the same figures. Each still means the same ingredient or blend, or the one that it was merged into. An unknown name is left alone. A renamed group keeps its market rows. | Only tests show that the totals stay the same after a rename and add up after a merge, and that a valid change is accepted. |
| After anything is deleted, each remaining member and market row that meant an ingredient still means it. | Only tests show that a harmless deletion is accepted, that a group with a row can't be deleted, and that a refusal names the right groups and markets. |
| An undo steps back by one workbook and a redo forward by one, unless it's refused, and neither alters or loses any of them. So undoing and then redoing gives back exactly the same workbook. | Only tests show that neither is refused without a reason, that a new change can be undone and leaves nothing to redo, and that the notice names the right change. |
| No workbook is saved unless the read at the start succeeded, or found no file. The function that changes the open workbook does so only if the save succeeded. | Only tests show that a damaged file fails that read, and that every change goes through that function. They also cover the lock, what's written where, and how the file is put back after a failed save. |
| Each change reads the file again before it saves. It saves only if the file is missing, holds the open workbook, or holds one that the form remembers from a failed save of its own. | Only tests show that the form remembers the right workbooks, that it accepts a change when the file wasn't edited, and that it says why when it refuses one. |

Each time a label is built, the program checks that it prints no name twice, and no two names of one ingredient. It refuses the label otherwise.

## What's only tested
Tests cover the right-hand column above, and all of the following. None of it is proved.
- Whole sheets and traces agree with a slow model that follows every route. They're compared on random workbooks, sound and faulty, with groups, kinds and thresholds (`model.tests`).
- Taking away the groups leaves every printed list as it was, in the same order. So does taking away the kinds where there are no thresholds (`reports.tests`).
- Both examples above run as shown, and the sample exports the sheet that it always did (`test/run.py`).
- Every total and limit is compared after each of a run of renames and merges, on random workbooks (`renames.tests`).
- The form asks about an unknown name, and counts such names under Labels (`unknown_screens.tests`).
- What you type is read correctly, each edit changes what it should, and the screen has the right marks, colors and wording.
- Changes, undo and redo keep working through runs of disk faults and outside edits to the file (`failed_saves.tests` and `outside_edits.tests`).
- A simulated crash or disk fault leaves the old workbook or the new one, and a second window is kept out (`store.tests` and `main.tests`).
- The program copes with a large workbook. `test/run.py` starts it on 10,000 ingredients, 2,000 blends nested 10 deep and 20 markets, makes, undoes and redoes changes, and views and exports the labels, in a few seconds. It does the same with 201 groups, one of which has every ingredient, and with a threshold on every row.

## The files in src/
| Job | Modules |
|---|---|
| Values | `names`, `percents`, `amounts`, `kinds` |
| The workbook | `books`, `markets`, `catalogs` (what each name means), `changes`, `refusals` (of changes that would mislead), `store` |
| From recipe to label | `estimates`, `formulas` (totals), `unpacking`, `groups` (their totals), `labels`, `targets` (what a trace counts), `traces`, `unknowns` (the count of unknown names), `reports` |
| Only for proofs | `routes` (a total, in the workbook's terms), `mixes`, `group_terms`, `trace_terms`, `report_terms`, `kept_rows` (renames, merges and deletions) |
| The form's state | `app`, `dialog_actions`, `cursors`, `workbooks` (saving the open one), `histories` (undo and redo), `descriptions` (of what's undone), `forms`, `fields`, `shelves` (the five lists), `notes` |
| The screen | `main`, `view`, `shelf_view`, `market_view`, `columns`, `label_view`, `market_tabs`, `dialogs`, `reader`, `titles`, `styles` |

Each `.tests` file has one module or one subject. They share `fixtures` and `random_books`, which make workbooks, `desks`, which runs the screen with no terminal, and `keyboard`, which names the keys and fills in the boxes.
