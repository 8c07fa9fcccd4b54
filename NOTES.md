# Notes

## Open questions
- SPEC.md gives neither the bar code nor the scanner's file format, so both are invented here, and README.md describes them. Do labels or a scanner exist already that they have to match?
- How does the line tell one bottle from another? Here each scan carries its bottle's name, and scans with the same name are the same bottle.
- May the two rows that agree come from different scans of a bottle? Here they may not, since a scan that was sent twice would then confirm itself.
- Should one valid row that disagrees with many others send the bottle for inspection? Here it does: there is no majority vote.
- How much spread deserves a warning? The default is a guess: bars that are over 10% of a module too wide, on average over 50 bottles.

## Rules that must always hold
1. No code is accepted unless its check symbol is right.
2. No bottle is accepted unless at least two rows agree on its lot.
3. A bottle with conflicting valid readings goes for inspection, and is counted in no lot.
4. Each bottle is counted once, however often it is scanned.
5. The run widths are the ones that a plain scan, pixel by pixel, would find.
6. A good label reads as its own lot, in either direction and around the bottle's curve.
7. Spreading ink brings a warning while the labels can still be read, and clean print brings none.
