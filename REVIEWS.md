# Reviews

## 2027-01-08, at 11cdb17 (thresholds)
**No bug found.**

### What was tried
All of it was on the built program, in a terminal.
- 500 random workbooks with nested blends, other names, groups, kinds and thresholds, each saved, reopened and exported. What's listed, the numbering, the totals, the checks and what's under "Not listed" agreed with a separate model in exact fractions. It didn't compare order or traces.
- 160 runs of 350 random keys, on screens from 5x3 to 200x60. None panicked, and each workbook opened again.
- Thresholds at a total and a billionth below it, 18 things typed as one, a merge that lifts two traces above one, banned and unchecked traces, 60 allergens under `v`, and a label with everything left off.
- Deleting an other name that's in use, also after it changes places with the main name. Deleting every recipe, blend and market, and undoing it.
- A file that's cut short, doubled, has a bad threshold or is edited while open, a second window, and a recipe called `../수분 O/W %2F`. Links work, except that one from `workbook.json` to outside the folder is refused, with a message.
- The three large workbooks of `test/run.py`, each in under 4 seconds.

### For the owner to decide
None of these breaks a rule in NOTES.md, but each could hurt. The worst is first.

1. **Should deleting an ingredient be refused while a member or a row goes by one of its names?** Today it does the harm that deleting an other name no longer can. Cream is Water 99, Methylparaben 0.6 and Ethylparaben 0.4, all `free` in EU. Nipagin is another name for Methylparaben. Parabens has the members Nipagin and Ethylparaben, and a limit of 0.8, so EU shows `✗`, at 1%. Delete Methylparaben: the question doesn't mention Parabens. Bring it back with `i` and `n` on Cream's line. The same cream now gets `✓`, with Parabens at 0.4%. The only sign is "unknown name" under Groups. A ban in a row under an other name is lost in the same way, if a `free` row remains.
2. **Should the form ask about an unknown name in a market's row or a member, as it does in a recipe?** A misspelled one counts for nothing, and Labels gives no warning if another row covers the ingredient. EU has Linalool `free` and listed above 0.01 for any kind, and "Linalol" listed above 0.001 for leave-on. A leave-on cream with 0.0025% gets `✓`, and Linalool is left off.
3. **Should an exported sheet be dated, or marked once it's out of date?** Export a cream that passes, and delete its Water line. Labels refuses the recipe, but the file in `labels/` still says "All ingredients checked".
4. **Should names get more room in a market that has thresholds?** At 80 columns they get from 9 to 14 letters, even where "Label name" is empty. Citrus Aurantium Flower Oil, Peel Oil and Bergamia Peel Oil all read `Citrus Aura…`, so it's easy to pick the wrong row.

The two open questions in NOTES.md were tried too. The program does as they say, and in both it takes the safer side.
