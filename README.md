# Label form
A full-screen terminal form for cosmetic formulas. You enter a recipe, each supplier's breakdown and your market tables. It unpacks the blends, adds up each ingredient, builds an ordered list for each market, and traces any excess to the blends responsible.

## Try it
```sh
stet build
cp -r sample tmp/workbook
tmp/main tmp/workbook
```

1. Press `5`. Phenoxyethanol reaches 1.0194%, over its limit of 1%, and the blends that bring it in are listed below.
2. Press `1`, `→`, `End`, `e` and `Enter` to reach Guard PE's percentage. Clear it with `Ctrl-U`, type `0.8` and press `Enter`.
3. Press `Home`, `e`, `Enter` and `Ctrl-U`, type `qs` and press `Enter`. Water now fills the recipe up to 100%.
4. Press `5` again. Nothing is over. `x` writes every market's label to `tmp/workbook/labels/Green Tea Cream.txt`, and `q` quits.

The sample's limits are only examples, and aren't the law anywhere. To start from nothing, name a new folder. Each change is saved at once in its `workbook.json`.

## Keys
The bottom line shows the keys that work where you are.

| Where | Keys |
|---|---|
| Outside a box | `1` Recipes, `2` Blends, `3` Ingredients, `4` Markets, `5` the selected recipe's Labels, `u` undo, `q` quit |
| Lists | arrows move, `a` add, `e` edit, `d` delete, `/` find, `i` identify an unknown name, `m` merge two ingredients |
| A box | `Enter` goes on or accepts, `↓` takes a suggested name, `Esc` cancels |
| Labels | `←` `→` market, `s` all of an ingredient's sources, `e` its limit and label name, `v` view the sheet, `x` export it |

## What to type
- **A recipe's line:** `2.5`, or `qs` for what the other lines leave of 100%.
- **A blend's line:** `2.5`, `1-5`, `1~5` or `<0.1`.
- **A limit:** a percentage, `banned`, or `free` if you know that the market sets none. A blank is unchecked.
- **A new name:** the form asks whether it's another name for an ingredient, a new ingredient or a blend. It never guesses.

## What's proved
- A recipe that doesn't total exactly 100% gets no label.
- Once the blends are unpacked, both ends of each total are the exact sum over every route to that ingredient, with no rounding. Each ingredient that was found is on the label.
- A label is in descending order, by the middle of each total's range.
- An ingredient is judged over exactly when the top of its range passes a limit that the market's table has under any of its names. It's judged unchecked exactly when no such row gives a limit or says `free`.

That no name is printed twice is checked each time a label is built, and the label is refused otherwise.

## What's only tested
- Matching suppliers' names, unpacking the blends, tracing an excess, and that a sound recipe does get its labels. Random workbooks are compared with a slow model that follows every route.
- Reading what's typed, editing and undo, and the names, figures and wording on the screen and the sheet.
- Saving, under simulated crashes and disk faults, and keeping a second window out.
- Size: `test/run.py` starts the program on 10,000 ingredients, 2,000 blends nested 10 deep and 20 markets, makes a change and exports the labels, in about two seconds.

## The files in src/
| Job | Modules |
|---|---|
| Values | `names`, `percents`, `amounts` |
| The workbook | `books`, `markets`, `catalogs` (what each name means), `changes`, `store` |
| From recipe to label | `formulas` (unpacking and totals), `labels`, `traces`, `reports` |
| The form's state | `app`, `forms`, `shelves` |
| The screen | `main`, `view`, `shelf_view`, `label_view`, `dialogs`, `styles` |
