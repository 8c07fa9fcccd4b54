# Reviews

## 2027-01-08, at d88adc0
Two bugs, both with labels in dim light. No bottle was accepted under a number that its scan didn't show, and nothing panicked or hung.

**Tried.** Over 2 million bottles from a camera written apart from the project's, with varied size, curve, ink, light, backdrop, blur, noise, oil and one streak, and with two labels in a row. Files, pipes, named pipes, links, a file given twice, pauses of 5 minutes, a full disk, and 1,500 inputs with damaged headers. Odd names and options, and single scans of 100 MB.

### Bugs
The script at the end writes the inputs, each of 40 bottles. Run `lotcode read` on them.

**1. A dim label with a little noise is lost if its row holds something bright, so a bottle with two labels can pass.** The label has ink at 24 on paper at 50, 9 pixels a module, edges half a module wide, and noise of up to 4 levels.

| Input | Beside the label | Right answer | The program's |
|-|-|-|-|
| dark.pgm | a backdrop at 10 | 40 accepted | 40 accepted |
| bright.pgm | a backdrop at 220 | 40 accepted | 10 accepted, 30 unreadable |
| two.pgm | a bright label of 270106 | 40 for inspection | 20 for inspection, and 20 accepted in 270106, which `gate` passes |

Its ink is under half as bright as its paper, and dark.pgm shows that it stands clear of the noise. So it has to read "whatever lies beyond its margins" (NOTES.md's rule 6). It's more than 16 levels darker than its paper, so it has to be looked for beside another code, and the conflict has to send the bottle for inspection (SPEC.md, and rule 3). Without the noise, bright.pgm and two.pgm are right. It was worst at 8 and 9 pixels a module, and curved labels fail too. A bright backdrop lost none on paper at 80 or more.

**2. A dim label shows the wrong spread, which can hide the warning or bring a false one.** These have no noise, and edges half a module wide.

| Input | Ink on paper | Pixels a module | Printed spread | The program's answer |
|-|-|-|-|-|
| black.pgm | 0 on 30 | 12 | 15% | 15.2% and a warning, which is right |
| gray.pgm | 14 on 30 | 12 | 15% | 8.3%, no warning, exit code 0 |
| pale.pgm | 28 on 40 | 12 | 20% | 8.3%, no warning, exit code 0 |
| slight.pgm | 19 on 40 | 6 | 5% | 13.4%, a warning, exit code 1 |

Every bottle is accepted, so each should show black ink's spread to within 5 points (rule 8), and gray.pgm and pale.pgm should warn (rule 7). Neither rule leaves out dim light. It takes a very clean scan: with noise of one level, those two do warn. Of small curved labels with ink at 11 on paper at 24, 1 in 8 was over 5 points from its printed spread. So were some well-lit labels in scans whose top brightness is 15.

### For the owner to decide
- **A scan that's cut short in the middle of a stream can pass its bottle on the next one's label.** Send the header and first two rows of the sample's unreadable B0100, and then all of B0101, as a scanner that restarts might. The gate says `pass accepted 270107 B0100`, and then stops with exit code 2, blaming scan 2. Rule 14 gives a damaged scan no line, but the format can't show this damage in time. Should README.md say to fetch back the last bottle that passed before such an error?
- **Overexposure hides spread, with no sign of it.** With paper that would be at 350 but is clipped to 255, and edges half a module wide, 20% shows as 4.3%. README.md asks for brightness in proportion to light, but names only gamma. Should it warn of clipping too?
- **Small drops of oil make labels unreadable.** With ink at 88 on 220, at 6 pixels a module, one drop 16 pixels across that takes up to 45% of the light lost 898 of 2,000 bottles. At 60 pixels across it lost none. Rule 6 sets no limit on a stain's size, and the tests' stains are at least 120 pixels across. Should drops read?
- **A label that's turned from the camera stops reading.** At 110° of wrap, all of 1,000 read when turned 10°, and 63 when turned 15°. README.md gives no limit on the turn. Should it?
- **Spread that starts in the last few bottles brings no warning.** 100 clean bottles and then 10 at 40% end with exit code 0, since the last period reaches back. That's as NOTES.md says, but the next run starts with bad ink. Is that wanted?

### The bugs' inputs
```python
import random
P = "1124 1142 2114 1223 1241 1322 4112 2312 1421 4211 2411".split()

def label(lot, px, paper, ink, spread=0):  # flat, with edges half a module wide
    d = [int(c) for c in lot]
    d.append(sum((i + 1) * v for i, v in enumerate(d)) % 11)
    w = [int(c) for c in "2213" + "".join(P[v] for v in d) + "22133"]
    bars = [(sum(w[:i]) - spread / 2, sum(w[:i + 1]) + spread / 2) for i in range(0, 37, 2)]
    inked = lambda m: sum(max(0, min(b, m + .25) - max(a, m - .25)) for a, b in bars) / .5
    return [paper + (ink - paper) * inked(x / px - 10) for x in range(95 * px)]

def save(file, row, noise=0):  # 40 bottles of 8 rows
    random.seed(1)
    with open(file, "wb") as f:
        for n in range(40):
            f.write(b"P5\n# bottle B%d\n%d 8\n255\n" % (n, len(row)))
            f.write(bytes(round(v + random.uniform(-noise, noise)) for v in row * 8))

dim = label("270107", 9, 50, 24)
save("dark.pgm", [10] * 40 + dim + [10] * 40, noise=4)
save("bright.pgm", [220] * 40 + dim + [220] * 40, noise=4)
save("two.pgm", label("270106", 9, 220, 25) + dim, noise=4)
save("gray.pgm", label("270106", 12, 30, 14, spread=.15))
save("black.pgm", label("270106", 12, 30, 0, spread=.15))
save("pale.pgm", label("270106", 12, 40, 28, spread=.2))
save("slight.pgm", label("270106", 6, 40, 19, spread=.05))
```

## 2027-01-08, second review, at 08c0a55
The code is as it was at d88adc0, so the two bugs above still stand. One more bug, with oil stains in good light. Nothing panicked or hung.

**Tried.** Every one of the million lots at 4 pixels a module and 110° of wrap, in two inks, and all read right. Over a million more bottles, with a near camera, side light, Gaussian blur and noise, sharpening, thin and heavy ink, a dead pixel, a crease, a soft highlight, and oil with a sharp rim or as a lens. 12,000 pairs of labels, alone and side by side. A live pipe between large files, on 1, 2 and 4 cores. Sockets, terminals, non-blocking pipes, signals, and standard input that's partly read. Files that are emptied, replaced or added to in mid-run, and 50,000 files at once. Time stayed in proportion to size, for rows of 80,000 codes and for names in awkward orders.

### Bug
**3. An oil stain with a distinct rim makes a good label unreadable, so a bottle with two labels can pass.** The label has ink at 60 on paper at 220, 6 pixels a module, edges half a module wide, and no noise. Oil covers it from some point to its right end, and that point moves along the code from bottle to bottle. The oil takes 45% of the light, as the sample's does. Oily paper, at 121, is still twice as bright as any ink. The script at the end writes the inputs, each of 40 bottles. Run `lotcode read` on them.

| Input | The stain's rim | Right answer | The program's |
|-|-|-|-|
| rim24.pgm | 24 pixels wide | 40 accepted | 40 accepted |
| rim6.pgm | 6 pixels wide | 40 accepted | 25 accepted, 15 unreadable |
| rim1.pgm | 1 pixel wide | 40 accepted | 16 accepted, 24 unreadable |
| pair.pgm | 6 pixels wide, beside a clean label of 270106 | 40 for inspection | 25 for inspection, and 15 accepted in 270106, which `gate` passes |

SPEC.md is about oily labels, and NOTES.md's rule 6 says that this ink reads, leaving out "just oily scans whose edges are wider than both a third of a module and 4 pixels". These edges are 3 pixels wide, and neither README.md nor NOTES.md asks that a stain fade gently. The second label's conflict has to send the bottle for inspection (rule 3). It's akin to the small drops above, but a stain of any size does it. Of 2,000 curved labels with one sharp stain, 8 to 60 modules wide, these were lost:

| Ink on 220 | Oil takes 30% | 40% | 45% |
|-|-|-|-|
| 25 | 1 | 24 | 96 |
| 60 | 6 | 239 | 1,381 |
| 88 | 23 | 1,349 | 1,550 |

### For the owner to decide
- **One drop of oil that acts as a lens can get a bottle passed in the wrong lot.** lens.pgm is a label of 270108 under a drop 15 modules wide, which doubles the size of what's at its center. The gate says `pass accepted 270105`, which could well be a real pressing, so a recall of 270108 would miss it. With one such drop across every row, magnifying 1.5 to 2.5 times, 63 of 400,000 bottles were accepted in a wrong lot, and 7 in 8 were unreadable. Under 1.5 times, none of 400,000 was in a wrong lot. README.md allows that a fault in every row can be accepted, but names only two streaks of glare. Should it name drops, and advise `--lot`, which holds this bottle back?
- **A near camera can't read the full wrap.** At 110°, all of 500 read from 7 radii off the bottle's axis, and none from 5, which is 20 cm for a bottle 8 cm wide. From there, 105° reads. Should README.md give a least distance?
- **One dead pixel makes labels unreadable.** With one column stuck at black or white, at a random place, 3 to 5 bottles in 10 were lost, even at 40 pixels a module. Should a single pixel be passed over?
- **Ctrl-C on a live `read` loses the whole run's counts,** as does SIGTERM. The report only comes if the scanner ends first, between two scans. Should README.md say so, or should an interrupt print the report?
- **A file that the scanner is still writing is read only to the size that it had when it was opened.** With 300 scans added while `gate` was at work on 60,000, it wrote 60,000 lines and exited with 0. Should README.md say that a live scanner has to be piped in?

### The inputs
This follows the first review's script, and uses its `label` and `save`.
```python
def stained(file, rim, beside=[]):  # 40 bottles of 8 rows
    clean = label("270107", 6, 220, 60)
    with open(file, "wb") as f:
        for n in range(40):
            oil = lambda x: min(1, max(0, (x - 60 - 11 * n) / rim))
            row = beside + [v * (1 - .45 * oil(x)) for x, v in enumerate(clean)]
            f.write(b"P5\n# bottle B%d\n%d 8\n255\n" % (n, len(row)))
            f.write(bytes(round(v) for v in row * 8))

for rim in 24, 6, 1:
    stained(f"rim{rim}.pgm", rim)
stained("pair.pgm", 6, beside=label("270106", 6, 220, 60))

flat = label("270108", 8, 220, 25)
seen = lambda x: x - .5 * (x - 530) * max(0, 1 - ((x - 530) / 60) ** 2)
save("lens.pgm", [flat[round(seen(x))] for x in range(len(flat))])
```
