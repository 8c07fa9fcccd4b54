# lotcode

An olive oil producer marks each bottle with a striped code that gives its lot, which is the pressing that it came from. `lotcode` reads those codes from scans of the curved, oily labels. It counts the bottles by lot, lists those that are unreadable or need inspection, and warns when the ink spreads and the printed bars grow too wide. It can also drive a gate that rejects bottles as they go by.

## Trying it
You don't need a scanner to try it. From the top of this project,

    stet build -o tmp/lotcode
    tmp/lotcode sample > tmp/line.pgm    # scans of a simulated line, whose ink is spreading
    tmp/lotcode read tmp/line.pgm

prints

    lotcode: warning: the bars are spreading: 12.6% on bottles B0153 to B0203
    300 bottles: 296 accepted, 3 unreadable, 1 for inspection

    Bottles by lot
      270106  99
      270107  98
      270108  99

    Unreadable bottles
      B0100  no row has a valid code
      B0200  no row has a valid code
      B0300  no row has a valid code

    Bottles for inspection
      B0150  reads as 270106 and 270107

    Ink spread, as a share of the narrowest bar (limit 10%)
      B0001 to B0050   2.5%  #
      B0051 to B0101   5.8%  ###
      B0102 to B0152   9.2%  #####
      B0153 to B0203  12.6%  ###### over the limit
      B0204 to B0253  15.8%  ######## over the limit
      B0250 to B0299  18.8%  ######### over the limit

A scan has several rows of pixels across one label. A bottle is *accepted* if two rows of one scan read as the same number, with the right check symbol, and no row disagrees. If two rows disagree, it goes *for inspection*. If too few rows read, it's *unreadable*.

The narrowest bar's width is called a *module*. The *spread* is how much wider the bars are than they should be, in percent of a module, and a *point* is one percent.

## Setting up a scanner
The reasons and the figures are under [Limits](#limits).

1. Give each bottle a new name, of at most 200 bytes.
2. Take in the whole code and both of its margins, with at least 4 pixels to a module. Keep the label within 10° of facing the camera.
3. Focus so that an edge is at most a quarter of a module wide, and at most 4 pixels. Dark ink allows a softer focus.
4. Print in ink that's at most a third as bright as its paper, since that reads under any stain.
5. Turn off the camera's gamma curve. Keep the paper under the top brightness, and the ink above 0 and at least 20 levels darker than the paper.
6. Light the label so that at most one streak of glare crosses the code, and check the camera for dead pixels.
7. Name the lots that you're bottling with `--lot`, so that a bottle that's misread is held back.
8. Pipe a live scanner in, and end a run by stopping the scanner between two scans.

### The scans
A scan is a binary PGM picture with a comment that names its bottle. Scans follow one another in a file, and those with the same name are the same bottle.

    P5
    # bottle B0001
    640 8
    255
    (8 rows of 640 bytes, in which 0 is black)

The three numbers are the width, the height and the top brightness. The spaces at a name's ends don't count toward its 200 bytes. A longer name is never shortened: it stops the run, with no report and exit code 2. Other comments may be of any length.

## Counting bottles
`read` takes any number of files, or else standard input.

`--period N` sets how many bottles each line of the trend averages, which is 50 by default. `--limit N` sets the spread to warn above, which is 10% by default. There's a warning for each period that's over the limit when the one before wasn't. It goes to standard error as soon as its period ends, so a scanner can be piped in as it runs.

`--lot 270106` names a lot that's being bottled, as exactly six digits, and may be repeated. A bottle that would be accepted in any other lot is *in a wrong lot* instead. The report counts those in its first line, and lists them just before the trend. Unreadable bottles, conflicts and the trend don't depend on `--lot`. Without it, every lot is expected.

`--misprint 270160=270106` says that labels printed 270160 belong to lot 270106. It may be repeated, and several misprinted numbers may belong to one lot. Such a bottle is counted under its *true lot*, which is what `--lot` goes by, and what "Bottles in a wrong lot" and the gate's line show. If the sample's last labels were misprinted,

    tmp/lotcode read --misprint 270108=270107 tmp/line.pgm

counts

    Bottles by lot
      270106   99
      270107  197

Rows still have to agree on the number that's printed. A bottle that reads as both 270160 and 270106 goes for inspection, and is shown with both numbers, so a corrected label has to cover the old one. A misprint is no reason for exit code 1, and the trend doesn't depend on it. Each side of the `=` has to be exactly six digits. A misprinted number can't have two true lots, be a true lot itself, or be named by `--lot`.

`read` exits with 0 if all is well, 1 if a bottle wasn't accepted or the ink passed the limit, 2 for bad options or input, and 3 if the output couldn't be written. A malformed or truncated scan stops the run with no report, so that partial counts can't pass for whole ones.

## Running a gate
`gate` takes the same input and options as `read`. In place of the report, it writes a line for each scan, as soon as that scan's last byte has arrived. Pipe the scanner in and the lines out to the gate, and save them with `tee`. With the sample as the scanner:

    tmp/lotcode sample | tmp/lotcode gate --lot 270106 --lot 270107 --stop-after 3 | tee gate.log

Among its lines are

    pass accepted 270107 B0199
    reject unreadable - B0200
    reject wrong-lot 270108 B0201
    reject wrong-lot 270108 B0202
    stop

A line's four fields are parted by single spaces, and judge the bottle on all its scans so far.

1. **The action** is `pass` if the bottle is accepted. Otherwise it's `recall` if the bottle's previous line said `pass`, since it has to be fetched back, or else `reject`.
2. **The verdict** is `accepted`, `unreadable`, `wrong-lot` or `inspection`.
3. **The lots** are its true lot if it's accepted or in a wrong lot, or `-` if it's unreadable. For inspection, they're all the numbers that it has read as, even misprinted ones, ascending and joined by commas.
4. **The name** is the rest of the line, byte for byte. It may hold spaces and control characters.

With `--stop-after N`, a line that says `stop` follows once N different bottles have had a `reject` or `recall` since the last `pass`, or since the start. Reading goes on, and there's no other `stop` until a `pass` has begun the count again.

The warnings and the exit code are `read`'s. Bad input ends the gate with exit code 2, after the lines for the whole scans before it. A line that can't be written ends it at once, with exit code 3.

**If the error says that a bottle's scan may have been cut short, fetch that bottle back if it passed.** A scan that stops early in mid-stream, as when the scanner restarts, takes the next one's bytes as its own, and can pass on that bottle's label. It only shows afterward, when what follows doesn't begin as a picture. `read` gives the same error.

**To get a lot's bottles from the saved lines,** go by each bottle's last line, since one may be scanned again, or recalled. This lists each bottle that's accepted in lot 270107, once:

    awk -v lot=270107 '$0 != "stop" {
      name = substr($0, length($1 $2 $3) + 4)
      is_in[name] = $1 == "pass" && $3 == lot
    } END { for (name in is_in) if (is_in[name]) print name }' gate.log | sort

`grep '^recall ' gate.log` gives the bottles that went through and had to be fetched back. A gate remembers bottles only within one run, so give each run a log of its own.

## The printed code
A lot has six digits. Widths are in modules. In order, a label has a margin of 10, a guard, the six digits, a check symbol, another guard, a bar of 3 and a margin of 10. The check symbol is (1·d₁ + 2·d₂ + … + 6·d₆) mod 11. Each symbol is a bar, a space, a bar and a space, of these widths:

| 0 | 1 | 2 | 3 | 4 | 5 | 6 | 7 | 8 | 9 | 10 | guard |
|-|-|-|-|-|-|-|-|-|-|-|-|
| 1124 | 1142 | 2114 | 1223 | 1241 | 1322 | 4112 | 2312 | 1421 | 4211 | 2411 | 2213 |

Every symbol is 8 modules wide, so each is its own ruler on the curve. It's recognized by the distances between like edges, which spreading ink doesn't change. What's left over in the bars' widths is the spread, which allows for where each edge falls between two pixels.

## Limits
The figures here come from simulated cameras. No real scanner has been tried.

### Size, angle and focus
Rows have to cross the whole code and its margins, and the narrowest bar needs at least 4 pixels where it faces the camera. At 4 to 6 pixels a module, with oil, noise and a steep curve, about 5 good rows in a million are lost.

The code may wrap about 110° around the bottle. A label that's turned too far from the camera stops reading: at the full wrap, 10° is all right and 15° is too far. Many labels stop reading under a dead pixel too, at any size.

An edge's width is the distance that it takes to go from paper to ink. It has to be at most half a module, or the spread will be off. Oil calls for a sharper focus, as "Oil" says below.

### Ink and light
Ink has to be under half as bright as its paper to be sure of reading. It then reads from 4 to at least 40 pixels a module, whatever lies beyond the margins, so long as it's several levels darker than the paper and stands clear of the scanner's noise. Noise of up to a sixth of their difference, to either side, is clear enough. Ink that's half as bright as its paper or more is *pale*. It reads up to 140 on paper at 220, and ink that's paler still may be unreadable.

For the spread to be right, ink has to be at least 20 levels darker than its paper, however dim the light. Below that, rounding to whole levels can put a bottle's figure up to about 8 points off at 16 levels, 14 at 8 levels, and 20 at 4. The darkest ink should be above 0, since noise that's cut off there adds about 2 points in dim light.

Brightness has to be in proportion to light. A scan doesn't tell its gamma, and a gamma curve hides spread: at gamma 2.2, 20% shows as about 8%. Overexposure hides spread too, with no sign of it.

### Oil
Ink that's at most a third as bright as its paper reads under any stain that takes up to 45% of the light, from a small drop to a stain with a sharp rim. Paler ink needs the oil to fade in over 60 pixels or more. In tests that leaned toward the smallest and steepest labels, about 1 bottle in 30,000 was lost under one stain, and 1 in 3,000 under eight drops. On paper that reaches the top brightness it's 1 in 1,000, since a gap in the oil looks like glare.

Oil adds to the spread that's shown: about 2.5 points at 4 pixels a module, and 1 at 8.

A distinct rim, which fades in over fewer than 60 pixels, can move one bottle's spread by up to 12 points from black ink's. It moves by over 5 points for about 1 such bottle in 50 at 4 pixels a module, 1 in 250 at 7, and 1 in 2,500 at 10. The trend stays right, since the mean of many such bottles is within 2 points, and usually within about 1.

Under oil, whatever the ink, each edge has to be within a third of a module, or 4 pixels if that's more. An oily scan whose edges are wider than both isn't sure to read, or to show the spread that black ink would. With dark ink and edges half a module wide, up to 1 bottle in 200 is unreadable, and 1 in 2,000 is 5 to 6 points off.

Pale ink needs sharper edges still to read through oil. An edge is *soft* if it's wider than a quarter of a module, or than 4 pixels. With pale ink, oil and soft edges together, a bottle may be unreadable, or its spread may be off. For example, with ink at 140 and edges half a module wide, about 1 oily bottle in 500 is unreadable at 8 pixels a module, 1 in 50 at 20, and 1 in 7 at 40. Up to about 1 in 300 shows a spread 5 to 9 points from black ink's.

### Reading as the wrong lot
Damage to two symbols can fool the check symbol. No row was seen to be misread in a sample of 1.5 million well-lit bottles, and in strong noise a rare one is, which sends its bottle for inspection. But a fault that's the same in every readable row would be accepted, unless `--lot` holds the bottle back.

Glare can be such a fault, since a code with glare across it counts if it passes every check. It was measured with white streaks, from 2 pixels to 3 modules wide, down every row of curved labels at 4 to 9 pixels a module. With two streaks, 221 of 5,000,000 bottles were accepted in the wrong lot, or about 1 in 23,000. With one streak, none of 5,000,000 was.

A drop of oil that acts as a lens can be one too, since it bends every row alike. So can glare that's brighter than the paper but short of white. About a fifth of the wrong lots from those two causes are read by the search through stains, which is the slower way that's tried on rows that don't read otherwise. None of those from white streaks is.

### Names and live scanners
A name that sticks can't be told from rescans, so it makes all its bottles one. Once that one is accepted, the gate says `pass` even for bottles that are unreadable. Once it has shown two lots, every bottle is held back, but they count as one toward `--stop-after`, and each line lists all the lots so far.

A file is read only to the size that it had when it was opened, which is why a live scanner has to be piped in. A `read` that's interrupted, as by Ctrl-C, prints no report.

## What's proved, and what's tested
The compiler proves these for every input:
- **The run widths match a plain scan.** Wherever a row is searched, the vector code finds the same dark and light runs as src/plain_scan.stet, which goes pixel by pixel. That holds for all five *looks*, which are ways of looking for edges, and for a wide row that's tried again at a smaller size. What they leave is searched through stains, by code that itself goes pixel by pixel, and is only tested.
- **The check refuses a wrong check symbol.** Seven symbols give a lot just if they're six digits and their check symbol, and changing any one of them fails the check. The answer for a code never depends on the codes that were checked before it.
- **Two rows have to agree.** A bottle is accepted, or else in a wrong lot, just if two rows of one scan read as the same number, and no reading in any of its scans disagrees. It goes for inspection just if two readings disagree, and no later scan clears that.
- **Each bottle is counted once.** A new name adds one bottle, and a known name adds none. A scan adds its readings to its own bottle and no other.
- **The counts follow from the readings.** They add up to the number of different names, and each lot's is the number of accepted bottles whose true lot it is. A bottle is counted and listed as unreadable, for inspection or in a wrong lot just if its readings call for that.
- **Once lots are named, no bottle is accepted in another,** going by its true lot. One that would have been is in a wrong lot, and no other verdict depends on the lots that are named.
- **No bottle is counted or passed under a misprinted number.** Each misprinted number gets the true lot that it was given, and any other number is its own. Misprints are refused just if a misprinted number has two true lots, is a true lot itself, or is a lot that's named.
- **The gate passes just the bottles that `read` would accept.** Each scan that's counted gets one line, with the verdict that `read` would give the bottle then. No bottle passes if any of its rows has read as a number whose true lot isn't expected.
- **The rules for `recall`, a line's lots and `stop`** give what "Running a gate" says, from a bottle's earlier scans and its new one. That the gate hands them the right earlier scans, and writes their answers unchanged, is only tested.
- **The trend** has every bottle that's accepted or in a wrong lot, and none twice. When a period ends, it's over the limit just if its mean spread is, and it's due a warning just if it's over and the one before wasn't. Ending each period on time and giving that warning are only tested.

The proofs stop short in these ways:
- **It isn't proved that a label reads, or reads as the number that's printed on it.** Turning runs into symbols and handing those to the check are only tested, and so is measuring the spread.
- They start from the scans and the options that the counting code is handed, and end before the report or the gate's line is worded.
- They don't rule out a crash or a hang. Indexes and arithmetic that the compiler can't prove safe are checked as the program runs.

These are only tested:
- Which parts of a row are searched, in which ways and at which sizes, and shrinking a row.
- Finding margins and start patterns, placing edges between pixels, turning runs into symbols in either direction, and measuring the spread. The vector code is compared with a plain reader in src/plain.tests, and the tests use a simulated camera with curve, shade, blur, oil, glare and noise, and with inks and backdrops of any brightness. No real scanner has been tried.
- The search through stains, and the vector code that says which rows are worth it. Ink a third as bright as its paper reads under a stain of any size and rim, alone or beside another label. Under a distinct rim, its spread is within 12 points of black ink's, and the mean of many bottles' is within 2. The search gives no code whose digits white glare crosses.
- A dim label reads through noise or a stain, beside any backdrop or a bright label.
- Unless there are both oil and soft edges, pale ink up to 140 reads and shows the spread that black ink would, to a twentieth of a module. Under oil, dark ink does so with edges up to a third of a module or 4 pixels. A clean row shows the spread that was printed, to a twentieth of a module or a quarter of a pixel. In dim light, ink that's 20 levels darker than its paper shows black ink's spread too.
- Each row of a scan has a number of its own, however wide the scan is and however it arrives.
- Reading the files, and handing over each scan with its name and its rows' readings. Reading on several cores gives what reading in order does, even if pixels look like headers.
- If what follows a scan doesn't begin as a picture, the error names that scan's bottle.
- A name of up to 200 bytes is kept whole, and a longer one stops the run, from a file or a pipe.
- A warning comes once the last byte of its period's last scan has, however long the headers are and wherever the input pauses.
- The trend and its warnings are the same with `--misprint` as without it, and misprints that are refused end the run before any scan is read.
- Reading the options and handing them on, and the text of the gate's lines. Each whole scan's line comes once its last byte has, and a damaged scan gets none. The lines are compared with a plain gate's and with `read`'s report, and the recipe for a lot's bottles is run.
- A bottle's median spread, which spreads make up each period, printing the warning, the report's text and the exit code.

## Speed
`read` uses every core, and `STET_CORES=1` keeps it to one. To time it on a season of 400,000 bottles, which is 2.6 GB:

    stet build bench/season.stet -o tmp/season
    tmp/season > tmp/season.pgm
    time tmp/lotcode read tmp/season.pgm > /dev/null

On four cores at 2 GHz with AVX-512, with the file in the system's cache, that takes about 1 s and 7 MB. With only AVX2 it takes 1.7 s, and on one core 3.5 s. Through a pipe it takes 2.3 to 3 s, most of which is the pipe's.

`gate` takes about 1.2 s on the same season, since each line is a write of its own.

About a seventh of that time goes on searching damaged rows for stained or dim labels. A row that has to be read through a stain takes several times as long as a clean one, and the worst pattern that was found takes about a second a megabyte.

Memory stays that small if the names count up and the lots follow one another. With a random name and lot for each bottle, 400,000 take about 53 MB.

## Finding your way in the source
A scan goes through these modules of src/ in turn.

| Job | Modules |
|-|-|
| Taking the options, and reading files and pipes on several cores | main, intake, pieces, bundles, progress, pgm, scans |
| Choosing how to read each part of a row | decode, which gives the order, and looks, halves, stains, gaps, screening |
| Finding dark and light runs with vector code | runs, edges, and plain_scan, which they're proved to match |
| Turning runs into a lot and a spread | starts, codes, fringe, symbology |
| Judging and counting the bottles | totals, bottle, tally, names, series, expected, misprints, trend |
| Writing the answers | report, gate |

The modules camera and sample simulate a bottling line. A module's own tests are beside it. Those in src/tests/rows/ read simulated labels, those in src/tests/command/ run the whole command, and the scripts in test/ run the built program. `stet prove` checks the proofs, and `stet test --scripts` runs all the tests. NOTES.md has the rules that a change has to keep.
