# Notes

## Rules that must always hold
1. **Check symbols.** No code is accepted unless its check symbol is right.
2. **Agreement.** No bottle is accepted unless two rows of one scan agree on the number that's printed on it.
3. **Conflicts.** A bottle with conflicting valid readings goes for inspection, and is counted in no lot. One row that disagrees is enough, and no later scan clears it.
4. **Counting.** Each bottle is counted once, however often it is scanned.
5. **Runs.** The run widths are the ones that a plain scan, pixel by pixel, would find.
6. **Reading and spread.** A good label reads as its own lot, in either direction and around the bottle's curve, however dark the glass beside it. Within the limits in this table, neither dim light nor oil that takes up to 45% of the light hides it, alone or beside another label.

   | Ink, against its paper | Where it reads | Stains | Widest edge under oil |
   |-|-|-|-|
   | At most a third as bright | From 4 to at least 40 pixels a module, whatever lies beyond its margins | Any size and any rim | A third of a module or 4 pixels, whichever is more |
   | Under half as bright | The same | Those that fade in over 60 pixels or more | The same |
   | Half as bright or more | Up to 140 on paper at 220, with no glass in the picture | Those that fade in over 60 pixels or more | A quarter of a module or 4 pixels, whichever is less |

   In any light, if the ink is at least 20 levels darker than its paper:
   - An accepted label shows the spread that it would in black ink, within the table's limits on stains and edges. It's within 5 points, which is a twentieth of a module. Under a rim that fades in over fewer than 60 pixels, one bottle's spread is within 12 points, and the mean of many is within 2.
   - Spreading ink, black or pale, brings a warning while the labels can still be read, and clean print brings none, if each edge is at most half a module wide.
7. **Glare.** No label is read by weakening the checks. Glare gets bottles into a wrong lot no more often than README.md says.
8. **Names.** A name of up to 200 bytes is kept whole, and a longer one stops the run, whether it comes from a file or a pipe.
9. **Expected lots.** With `--lot`, no bottle is accepted in a lot that wasn't named, going by its true lot. One that would have been is in a wrong lot. No other verdict depends on `--lot`, and nor do the trend and its warnings.
10. **Misprints.** A bottle with a misprinted label is counted, passed and listed in a wrong lot under its true lot, and never under the misprinted number. `--misprint` has no effect on whether rows agree or conflict, nor on the trend and its warnings. A misprinted number has one true lot, and is neither a true lot nor named by `--lot`. Options that break this end the run before any scan is read.
11. **The gate's lines.** Every whole scan gets exactly one line, in order. It says `pass` just when `read`, given the scans so far and the same options, would accept that bottle. Otherwise it says `recall` if the bottle's previous line said `pass`, or else `reject`. With `--stop-after N`, `stop` follows just the line that makes it N different bottles with a `reject` or `recall` since the last `pass`, or since the start.
12. **Damaged scans.** A damaged scan gets no line from the gate, unless it was cut short in mid-stream, which the input can't show in time. So when what follows a scan in the same file or pipe doesn't begin as a picture, the error names that scan's bottle, and says that its scan may have been cut short.
13. **Time.** Neither a warning nor a gate's line waits for input beyond the scan that brings it, whatever the header's size and however the bytes were split. Reading takes time in proportion to the input's size, apart from writing the gate's lines for a name that sticks.

## Other rules
Bottles
- Names are compared exactly, apart from spaces at their ends, and are remembered only within one run.
- A row that shows the same code twice is still one row. One that shows two different codes is a conflict.
- A later scan can get an unreadable bottle accepted or put in a wrong lot. The exit code goes by each bottle's last verdict, so the gate's can be 0 after a `reject` or a `stop`.
- Any `pass` begins the count for `--stop-after` again, even one for a bottle that had passed before.

The trend
- A bottle's spread is the median of the readings in the scan that got it accepted, or put in a wrong lot. It joins the trend then, once, and stays even if a later scan conflicts. Other bottles aren't in the trend.
- A last period that's short reaches back into the one before, so it averages as many bottles as the others, if there are that many. So spread in a run's last few bottles may bring no warning.
- Bars that are too thin show as a negative spread, and bring no warning.

Codes
- A margin has to look at least 5 modules wide, measured by the guard beside it. The end bar may be of any width.
- A code is refused if one symbol's bars are each three quarters of a module wider or thinner than the spread of the symbol beside it would make them.
- Beside a code that was read, a second one in other ink is only sure to be looked for if it has 4 pixels a module, and its ink is more than 16 levels darker than its paper, or more than 3 and clear of the noise.
- A scan that's out of focus isn't refused. With edges a whole module wide it still reads, but 15% spread shows as about 11%, and clean print under oil as about 6%.
- A large code that's too soft or noisy to read as it is gets tried at smaller sizes, but not if it holds a sudden edge, as from glare.
- A code that needs the search through stains isn't read if glare crosses its digits or its check symbol, and may not be if it crosses a guard. Glare is a pixel at the scan's top brightness where the paper isn't nearly so, or one that's over twice as bright as the paper.
