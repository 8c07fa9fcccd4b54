# Notes

## Open questions
- SPEC.md gives neither the bar code nor the scanner's file format, so both are invented here, and README.md describes them. Do labels or a scanner exist already that they have to match?
- How does the line tell one bottle from another? Here each scan carries its bottle's name, and scans with the same name are the same bottle.
- May the two rows that agree come from different scans of a bottle? Here they may not, since a scan that was sent twice would then confirm itself.
- Should one valid row that disagrees with many others send the bottle for inspection? Here it does: there is no majority vote.
- How much spread deserves a warning? The default is a guess: bars that are over 10% of a module too wide, on average over 50 bottles.

## Rules that must always hold
1. No code is accepted unless its check symbol is right.
2. No bottle is accepted unless at least two rows agree on its lot.
3. A bottle with conflicting valid readings goes for inspection, and is counted in no lot.
4. Each bottle is counted once, however often it is scanned.
5. The run widths are the ones that a plain scan, pixel by pixel, would find.
6. A good label reads as its own lot, in either direction and around the bottle's curve.
7. Spreading ink brings a warning while the labels can still be read, and clean print brings none.

## Other rules
- A later scan can get an unreadable bottle accepted, or send an accepted one for inspection. Nothing clears a conflict.
- A row that shows the same code twice is still one row. One that shows two different codes is a conflict.
- Names are compared exactly, apart from spaces at their ends, and are remembered only within one run.
- A malformed or truncated scan stops the run with no report, so that partial counts can't pass for whole ones.
- A bottle's spread is the median of the readings in the scan that got it accepted. It joins the trend then, once, and stays even if a later scan conflicts. Other bottles aren't in the trend.
- A last period that's short reaches back into the one before, so it averages as many bottles as the others, if there are that many.
- There's a warning for each period that's over the limit when the one before wasn't. Bars that are too thin show as a negative spread, and bring no warning.
- A margin has to look at least 5 modules wide, measured by the guard beside it.
