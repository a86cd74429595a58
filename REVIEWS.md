# Reviews
The owner has since settled every question in the reviews at 11cdb17 and d4db6e1. NOTES.md has today's rules.

## 2027-01-08, at 11cdb17 (thresholds)
**No bug found.**

### What was tried
All of it was on the built program, in a terminal.
- 500 random workbooks with nested blends, other names, groups, kinds and thresholds, each saved, reopened and exported. What's listed, the numbering, the totals, the checks and what's under "Not listed" agreed with a separate model in exact fractions. It didn't compare order or traces.
- 160 runs of 350 random keys, on screens from 5x3 to 200x60. None panicked, and each workbook opened again.
- Thresholds at a total and a billionth below it, 18 things typed as one, a merge that lifts two traces above one, banned and unchecked traces, 60 allergens under `v`, and a label with everything left off.
- Deleting an other name that's in use, also after it changes places with the main name. Deleting every recipe, blend and market, and undoing it.
- A file that's cut short, doubled, has a bad threshold or is edited while open, a second window, and a recipe called `../수분 O/W %2F`. Links work, except that one from `workbook.json` to outside the folder is refused, with a message.
- The three large workbooks of `test/run.py`, each in under 4 seconds.

### For the owner to decide
None of these breaks a rule in NOTES.md, but each could hurt. The worst is first.

1. **Should deleting an ingredient be refused while a member or a row goes by one of its names?** Today it does the harm that deleting an other name no longer can. Cream is Water 99, Methylparaben 0.6 and Ethylparaben 0.4, all `free` in EU. Nipagin is another name for Methylparaben. Parabens has the members Nipagin and Ethylparaben, and a limit of 0.8, so EU shows `✗`, at 1%. Delete Methylparaben: the question doesn't mention Parabens. Bring it back with `i` and `n` on Cream's line. The same cream now gets `✓`, with Parabens at 0.4%. The only sign is "unknown name" under Groups. A ban in a row under an other name is lost in the same way, if a `free` row remains.
2. **Should the form ask about an unknown name in a market's row or a member, as it does in a recipe?** A misspelled one counts for nothing, and Labels gives no warning if another row covers the ingredient. EU has Linalool `free` and listed above 0.01 for any kind, and "Linalol" listed above 0.001 for leave-on. A leave-on cream with 0.0025% gets `✓`, and Linalool is left off.
3. **Should an exported sheet be dated, or marked once it's out of date?** Export a cream that passes, and delete its Water line. Labels refuses the recipe, but the file in `labels/` still says "All ingredients checked".
4. **Should names get more room in a market that has thresholds?** At 80 columns they get from 9 to 14 letters, even where "Label name" is empty. Citrus Aurantium Flower Oil, Peel Oil and Bergamia Peel Oil all read `Citrus Aura…`, so it's easy to pick the wrong row.

The two open questions in NOTES.md were tried too. The program does as they say, and in both it takes the safer side.

## 2027-01-08, at d4db6e1 (where the last review didn't look)
**No bug found.**

### What was tried
All of it was on the built program, in a terminal.
- Order and traces: 400 random workbooks, each typed in key by key, with nested blends, ranges, other names, `qs` and a group. Every list's order, with 627 ties among them, and every line of every trace agreed with a separate model in exact fractions.
- Pasting line breaks, tabs and invisible characters into a percentage, pasting outside a box, clicking behind an open box, and resizing with one open. A list or a trace that doesn't fit under Labels ends in `…`, and is whole under `v` or `s`.
- 30 stops by SIGKILL, SIGTERM or SIGHUP during a run of saves, and a limit on a file's size. The workbook was always whole.
- 13 files edited by hand, with a repeated or misspelled field, too many places, another encoding and so on. Each was read rightly, or refused and left alone.
- Workbooks passed to and from two earlier versions, which go as README.md says.
- The folder removed while it's open, which stops changes, with a message. If it's replaced by a copy, a second window can open that, but is refused when it would save over the first one's change.
- Exporting recipes called `.`, `..` and `~`. A name of 84 Hangul letters is too long for a file, and the export fails with a message.
- The large workbook, in use: scrolling, suggestions, editing a limit and `v` each took under 3 seconds. 50 changes and 50 undos took 15 seconds, and 870 MB.

### For the owner to decide
None of these breaks a rule in NOTES.md, but each could hurt. The worst is first. The last review's four are still open.

1. **Should a breakdown be marked if it reaches 100% only at the very top of its ranges?** One that's half entered can pass. Cream is Water 99 and Guard 1. EU has Water `free`, and bans Methylisothiazolinone. Guard is `Water 95-100, Methylisothiazolinone <0.1`, but only its first line has been typed. Guard has no `!`, and EU gets `✓`, with the list "Water". With the second line it gets `✗`.
2. **Should `u` say what it undid, and should there be a redo?** In the sample, ban Niacinamide in US, which then has `✗`. Press `1`, forget the `a`, and start to type `Butyl`. The `u` takes the ban out of the file, and the `t` clears "The last change was undone". The recipe looks the same, and US is back to `?`.
3. **Should a label name be refused if it's another ingredient's name?** It's caught only if both are in the recipe. Cream is Water 99 and Retinol 1, both `free` in EU. Retinal is an ingredient too, and EU bans it. Mistype Retinol's label name as Retinal, and EU gets `✓` for "Water, Retinal".
4. **Should `↓` replace a name that's typed in full?** It goes to the next field if nothing is suggested, so it's easy to press by habit. If Methylparaben is known and Ethylparaben isn't, `Ethylparaben` and `↓` in a new line gives Methylparaben.
