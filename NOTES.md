# Notes

## Open questions
1. **Which point of a range orders the label?** The spec only says that limits go by the top. The label goes by the middle of each ingredient's total range, as the best guess at what's in the jar.
2. **Do any limits cover a group, or one kind of product?** A row limits one ingredient, so a limit on all parabens together isn't checked. For leave-on and rinse-off products, keep a market table for each.
3. **Should a label be withheld when an ingredient is over its limit or unchecked?** It's still shown, under a line that says so, since the specialist needs it to mend the formula.

## Rules that must always hold
1. I never get a label for a recipe that doesn't total exactly 100%.
2. An ingredient's total counts every source of it, however deep in a blend, and nothing is rounded away.
3. Each ingredient is on the label once, whatever my suppliers call it, and the largest comes first.
4. An ingredient never passes if the top of its range is over the market's limit.
5. An ingredient that has no limit in my table is reported as unchecked, and never as passed.
6. An excess is traced to every blend that brings the ingredient in, and to no other.
7. What the form has accepted is saved, and a file that it can't read is left alone.
