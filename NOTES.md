# Notes

## Open questions
- Must ink that's under half as bright as its paper meet rules 6, 8 and 9 in a close-up with both oil and the softest edges? It doesn't quite, and the exception for pale ink doesn't cover it. With edges half a module wide, ink at 109 on paper at 220 leaves about 1 oily bottle in 200 unreadable at 40 pixels a module, and 1 in 2,500 at 20. Ink at 100 leaves 1 in 1,000 at 40, and ink at 90 none of 8,000. At 30 pixels, with ink from 80 to 109, up to 1 in 2,000 shows a spread 5 to 6.2 points from black ink's. None of this was seen with edges up to a third of a module. Mending it would change some reports and take more time. The alternative is to ask for that sharper focus in close-ups.

## Rules that must always hold
1. No code is accepted unless its check symbol is right.
2. No bottle is accepted unless at least two rows agree on its lot.
3. A bottle with conflicting valid readings goes for inspection, and is counted in no lot.
4. Each bottle is counted once, however often it is scanned.
5. The run widths are the ones that a plain scan, pixel by pixel, would find.
6. A good label reads as its own lot, in either direction and around the bottle's curve, however dark the glass beside it. If its ink is under half as bright as its paper, that holds from 4 to at least 40 pixels a module, whatever lies beyond its margins.
7. Spreading ink brings a warning while the labels can still be read, whether it's black or pale, and clean print brings none. That holds if the focus keeps each edge at most half a module wide.
8. An accepted label shows the spread that it would in black ink, to within a twentieth of a module. This leaves out just ink that's half as bright as its paper or more, with both oil and soft edges. An edge is soft if it's wider than a quarter of a module, or than 4 pixels.
9. Ink up to 140 on paper at 220 reads, if there's no glass in the picture. This leaves out the same case as rule 8, and no other.
10. A warning never waits for input beyond the scan that ends its period, whatever the header's size and however the bytes were split. Reading takes time in proportion to the input's size.
11. A name of up to 200 bytes is kept whole, and a longer one stops the run, whether it comes from a file or a pipe.

## Other rules
- Two rows only agree within one scan, and one valid row that disagrees with any number of others sends the bottle for inspection.
- A later scan can get an unreadable bottle accepted, or send an accepted one for inspection. Nothing clears a conflict.
- A row that shows the same code twice is still one row. One that shows two different codes is a conflict.
- Names are compared exactly, apart from spaces at their ends, and are remembered only within one run.
- A malformed or truncated scan stops the run with no report, so that partial counts can't pass for whole ones.
- A bottle's spread is the median of the readings in the scan that got it accepted. It joins the trend then, once, and stays even if a later scan conflicts. Other bottles aren't in the trend.
- A last period that's short reaches back into the one before, so it averages as many bottles as the others, if there are that many.
- There's a warning for each period that's over the limit when the one before wasn't. Bars that are too thin show as a negative spread, and bring no warning.
- A margin has to look at least 5 modules wide, measured by the guard beside it. The end bar may be of any width.
- A code is refused if one symbol's bars are each three quarters of a module wider or thinner than the spread of the symbol beside it would make them.
- Beside a code that was read, a second one in other ink is only sure to be looked for if it has 4 pixels a module, and its ink is more than 16 levels darker than its paper, or more than 3 and clear of the noise.
- A scan that's out of focus isn't refused. With edges a whole module wide it still reads, but 15% spread shows as about 11%, and clean print under oil as about 6%.
- A large code that's too soft or noisy to read as it is gets tried at smaller sizes, but not if it holds a sudden edge, as from glare.
