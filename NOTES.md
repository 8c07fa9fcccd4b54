# Notes

## Open questions
- Is it enough that a stain with a distinct rim leaves the trend right, though it can move one bottle's spread by more than rule 8's twentieth of a module? README.md has the figures. Measuring every small code's edges by their own few pixels made ordinary scans a quarter slower, and still left a third of these bottles off, so rule 8 leaves them out.

## Rules that must always hold
1. No code is accepted unless its check symbol is right.
2. No bottle is accepted unless at least two rows agree on its lot.
3. A bottle with conflicting valid readings goes for inspection, and is counted in no lot.
4. Each bottle is counted once, however often it is scanned.
5. The run widths are the ones that a plain scan, pixel by pixel, would find.
6. A good label reads as its own lot, in either direction and around the bottle's curve, however dark the glass beside it. If its ink is under half as bright as its paper, that holds from 4 to at least 40 pixels a module, whatever lies beyond its margins. If its ink is at most a third as bright, it holds under oil that takes up to 45% of the light, whatever the stain's size and rim. Paler ink needs a stain that fades in over 60 pixels or more. Beyond that, this leaves out just oily scans whose edges are wider than both a third of a module and 4 pixels.
7. Spreading ink brings a warning while the labels can still be read, whether it's black or pale, and clean print brings none. That holds if the focus keeps each edge at most half a module wide, and in any light if the ink is at least 20 levels darker than its paper.
8. An accepted label shows the spread that it would in black ink, to within a twentieth of a module, in any light if its ink is at least 20 levels darker than its paper. This leaves out just the same scans as rule 6, stains that fade in over fewer than 60 pixels, and ink that's half as bright as its paper or more, with both oil and soft edges. An edge is soft if it's wider than a quarter of a module, or than 4 pixels.
9. Ink up to 140 on paper at 220 reads, if there's no glass in the picture. This leaves out the same cases as rule 8, and no other.
10. A warning never waits for input beyond the scan that ends its period, whatever the header's size and however the bytes were split. Reading takes time in proportion to the input's size, apart from writing the gate's lines for a name that sticks.
11. A name of up to 200 bytes is kept whole, and a longer one stops the run, whether it comes from a file or a pipe.
12. With `--lot`, no bottle is accepted in a lot that wasn't named, going by its true lot. One that would have been is in a wrong lot. No other verdict depends on `--lot`, and nor do the trend and its warnings.
13. The gate says `pass` just when `read`, given the scans so far and the same lots and misprints, would accept that bottle. Otherwise it says `recall` if the bottle's previous line said `pass`, or else `reject`.
14. Every whole scan gets exactly one line from the gate, in order, which never waits for later input. A damaged scan gets none, unless it was cut short in mid-stream, which the input can't show in time. So when what follows a scan in the same file or pipe doesn't begin as a picture, the error names that scan's bottle, and says that its scan may have been cut short.
15. With `--stop-after N`, `stop` follows just the line that makes it N different bottles with a `reject` or `recall` since the last `pass`, or since the start.
16. No bottle is counted or passed under a misprinted number. One with such a label is counted under its true lot, which the gate's line and "Bottles in a wrong lot" show.
17. `--misprint` has no effect on whether rows agree or conflict, nor on the trend and its warnings. Without it, every number is its own true lot.
18. A misprinted number has one true lot, and is neither a true lot nor named by `--lot`. Options that break this end the run before any scan is read.
19. Within these limits, neither oil nor dim light hides a label, alone or beside another.
20. Reading more labels never comes from weaker checks. Glare gets bottles into a wrong lot no more often than README.md says.

## Other rules
- Two rows only agree within one scan, and one valid row that disagrees with any number of others sends the bottle for inspection.
- A later scan can get an unreadable bottle accepted or put in a wrong lot, or send any bottle for inspection. Nothing clears a conflict.
- A row that shows the same code twice is still one row. One that shows two different codes is a conflict.
- Names are compared exactly, apart from spaces at their ends, and are remembered only within one run.
- A name that sticks can't be told from rescans. Its gate line lists every lot that it has read as, with no cap, and it's one bottle to `--stop-after`.
- A malformed or truncated scan stops the run with no report, so that partial counts can't pass for whole ones. The gate's earlier lines stand.
- A bottle's spread is the median of the readings in the scan that got it accepted, or put in a wrong lot. It joins the trend then, once, and stays even if a later scan conflicts. Other bottles aren't in the trend.
- A last period that's short reaches back into the one before, so it averages as many bottles as the others, if there are that many. So spread in a run's last few bottles may bring no warning.
- There's a warning for each period that's over the limit when the one before wasn't. Bars that are too thin show as a negative spread, and bring no warning.
- Any `pass` begins the count for `--stop-after` again, even one for a bottle that had passed before.
- A bottle that was rejected may pass on a later scan. The gate's exit code goes by each bottle's last verdict, so it can be 0 after a `reject` or a `stop`.
- A margin has to look at least 5 modules wide, measured by the guard beside it. The end bar may be of any width.
- A code is refused if one symbol's bars are each three quarters of a module wider or thinner than the spread of the symbol beside it would make them.
- Beside a code that was read, a second one in other ink is only sure to be looked for if it has 4 pixels a module, and its ink is more than 16 levels darker than its paper, or more than 3 and clear of the noise.
- A scan that's out of focus isn't refused. With edges a whole module wide it still reads, but 15% spread shows as about 11%, and clean print under oil as about 6%.
- A large code that's too soft or noisy to read as it is gets tried at smaller sizes, but not if it holds a sudden edge, as from glare.
- A code that needs the search through stains isn't read if glare crosses its digits or its check symbol, and may not be if it crosses a guard. Glare is a pixel at the scan's top brightness where the paper isn't nearly so, or one that's over twice as bright as the paper.
