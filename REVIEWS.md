# Reviews
These describe the program as it was at each commit. The blurred pin, both hollows, the three values with decimals, the wide sheet and the error marks have since been fixed. README.md gives the rest as limits.

## 2027-01-07, at 3536b51

### What I tried
- 1,500 small random blocks against a model of my own, mixing air, `--bone lighter`, smoothing, margins, spacing and `--fragment`. The labels and all six CSV maps agreed every time.
- Barren blocks in eight ways of writing the readings, and 1,500 blocks with grain, blurred edges and air. That's where bugs 1 to 3 came from.
- Extreme readings and options, byte-order marks, files cut short or given twice, links, a full disk, and `labels` piped into `survey`. Nothing panicked, and no readings were lost.
- 131 million cells (7 s to survey, 36 s with `--smooth 2 --margin 30 --fragment 7`), a row of 3 million readings, and 2 million slices. I looked at three sheets in Chromium.

### Bugs, worst first

**1. A hollow with a blurred edge counts as rock, so the map has me cut into the skull.** This puts a hollow, 6 cells deep, in the top of the practice block. Its edge fades over 3 cells, as a scan's would.

    fossil invent --seed 3 | python3 -c 'import sys, math
    for z, s in enumerate(sys.stdin.read().split("\n\n")):
      for y, row in enumerate(s.splitlines()):
        print(*(int(n) - round(100 * min(1, max(0, (7.5 - math.dist((x, y, z), (84, 38, 0))) / 3))) for x, n in enumerate(row.split())))
      print()' > hollow.txt
    fossil survey hollow.txt

- Right: stop for air, or warn. With `--air 50`, the thinnest rock on top is 6 cells, and rule 5 rules out showing more. NOTES.md lets a group be missed if it's under 0.01% of the cells (144 here), or some 60 cells. This has 307 readings of 15 or less, and 521 of 50 or less, beside stone of 100. A sharp-edged hollow of 175 cells does stop the command.
- Did: exit 0, no warning, and `top  12 cells  fragment 1`. So does `-t 140`, and the CSV map has 12 there too. With `--smooth 1` that spot shows 16.

**2. Plain stone is split if its readings have three neighboring values with decimals.**

    python3 -c 'print(*[2.64]*20 + [2.65]*60 + [2.66]*20)' | fossil survey -

    python3 -c 'import random; random.seed(1)
    for z in range(100):
      for y in range(100): print(*("%.2f" % random.gauss(2.65, 0.02) for x in range(100)))
      print()' > barren.txt
    fossil survey barren.txt --smooth 2

- Right: exit 1, and ask for a threshold (SPEC.md, and rule 3). There's one peak and no valley. Each gap is just half of the range, and NOTES.md asks for over half. The same readings written as 264, 265 and 266 do stop, and so does barren.txt unsmoothed.
- Did: exit 0, with `Bone: density 2.655 or more (chosen from the histogram)`. The first keeps a fragment of 20 cells. The second keeps 426 fragments, of 10,678 cells, in a million cells that have no bone. Of the 300 such triples centered on 1.00 to 3.99, 201 are split.

**3. Smoothing splits a large barren block whose readings go in steps of more than one last digit,** as 12-bit readings that are stored in 16 bits do.

    python3 -c 'import random; random.seed(1)
    for z in range(100):
      for y in range(100): print(*(16 * round(random.gauss(100.3, 1)) for x in range(100)))
      print()' > steps.txt
    fossil survey steps.txt --smooth 2

- Right: exit 1 (rule 3), as it does unsmoothed, or without the `16 *`. Smoothing leaves just 1600 and 1616, which are neighboring values of this scan. That meets NOTES.md's rule for two values, but only rounding parts them, and README.md warns only of a tiny block.
- Did: exit 0, no warning, `density 1608 or more (chosen from the histogram)`, and 802 kept fragments of 34,650 cells. Whole numbers divided by 255 can be split too.

**4. On a wide block's sheet, thin bone can show as `no fragment below`.**

    python3 -c 'for z in range(3):
      for y in range(300): print(*(170 if z == 2 and x % 50 == 25 and 50 < y < 250 else 100 for x in range(1000)))
      print()' > wide.txt
    fossil depth wide.txt -o wide.svg

- Right: the top map shows 20 kept bones, each 1 cell by 199, under 2 cells of rock, as the CSV map does. Rule 5 lets me chip right through a blank spot.
- Did: in Chromium at the sheet's own size, the top and bottom maps are wholly blank but for the ring. The bones appear at three times that size. I didn't try a printer.

### For the owner to decide
I saw each of these. They're known or deliberate, but could hurt.
- **A map of one fragment doesn't mark the spots where another is in the way.** On README.md's jaw, from the top, 517 of the 658 spots show the depth to some other bone. One says 36 mm where the jaw is 134 mm down. It never shows too much rock, but only the ring's caption says which bone is met, and a CSV map says nothing. This is NOTES.md's open question.
- **A small hollow is missed, even with a sharp edge.** One of 5 x 5 x 5 cells of air over the practice skull is under the 0.01% limit. The survey says 12 cells where there are 7, with no warning.
- **An `--air` that's too low can turn a boulder into a fossil.** With stone near 100 in air near 5, and no bone, `--air 0` keeps the whole boulder as one fragment, with no warning. So does `--air 0 --smooth 1`. Without `--air`, it stops.
- **A slice that's given twice, or left out, gets no warning.** `slice1.txt slice2.txt slice2.txt slice3.txt` shows 3 cells of rock where there are 2, as overlapping shell patterns could.
- **Smoothing shaves bone, even with a margin.** On README.md's grainy scan, with `--smooth 1 --margin 2`, 1.7% of the top's spots over bone are too deep or blank, though a sheet would call them safe.

## 2027-01-07, second review, at 86dbe57
The code is as it was for the review above, so those findings still stand. I looked where it didn't.

### What I tried
- Choosing the threshold: 264 invented blocks at each `--smooth`, and blocks with metal pins, dense specks, dead cells, clipped readings and stretched readings. That's where the bug came from.
- `view`: about 600 small random blocks, with odd angles and spacings. The volumes matched `survey`, the SVG's picture matched the PPM, and a lone cell was always drawn where my own projection put it. I looked at two views and a map in Chromium.
- `histogram`: 300 random blocks, some with `--air` or `--under`. The counts always added up.
- 5,000 slice files, spreadsheet error marks, and `-o` to a pipe, a dangling link, and one name from eight runs at once. No readings were overwritten.
- 545,616 fragments (4 s to survey), a core of 4,000 slices seen end on (20 s), and `--width 6000` (24 s). Nothing panicked.

### Bug

**A metal pin with a blurred edge is taken for the bone, and the whole skull is mapped as `safe right through`.** This adds 2,000 to the practice block, so stone is near 2,100 and bone near 2,170. It runs a pin near 4,100 through one corner, well clear of the fossil. The pin's edge fades over one cell, as a scan's would.

    fossil invent --seed 3 | python3 -c 'import sys, math
    for z, s in enumerate(sys.stdin.read().split("\n\n")):
      for y, row in enumerate(s.splitlines()):
        print(*(int(n) + 2000 + round(2000 * min(1, max(0, 3.5 - math.hypot(x - 10 - z / 7, y - 80 + z / 13)))) for x, n in enumerate(row.split())))
      print()' > pin.txt
    fossil survey pin.txt
    fossil depth pin.txt --margin 3 -o pin.svg

- Right: exit 1, and ask for a threshold (rule 3). There are three groups, and NOTES.md says that the program then doesn't guess which is bone. It also says that the command asks when wild readings squeeze the rest into one row. None of its limits on missing a group applies: the bone has 21,900 cells, or 1.5% of the block, and `histogram pin.txt --under 2300` shows its peak and a deep valley. With a sharp edge, the same pin does stop the command: `they part at 2140 and 3153`. With `-t 2140`, all seven bones are found.
- Did: exit 0, no warning, and `Bone: density 3153 or more (chosen from the histogram)`. The pin is the only fragment, and the fossil isn't even counted as noise. All 3,100 of the top's spots over bone are blank, though the skull is 12 cells down. Without the first `+ 2000`, it stops, but only to ask about air. The true answer, `--air none`, then loses the fossil in the same way.

### For the owner to decide
I saw each of these. They follow the written rules, but could hurt.
- **A few dense specks hide a faint fossil.** `invent --contrast 24` stops and asks for a threshold, as README.md shows. Set 200 scattered cells of its 1,440,000 to 250, and it chooses 195 and exits with 0. The specks are all noise, and the sheet says `No fragment was kept`, for a block with seven bones. The histogram does have one clear valley, but should a split that keeps nothing count as clear?
- **A spreadsheet's `#N/A` or `#DIV/0!` is read as a comment,** though rule 6 refuses an unreadable reading. If it's the first reading of every slice, as a dead corner would be, that whole row is dropped with any bone in it. The practice block then reads as 160 x 89 x 100, with no warning, and each distance from the back is a cell short. With tabs, a last column of them is dropped too.
- **A sheet doesn't show the warnings about files out of order, or about more bone than stone,** as it does the one about air. With the practice block in slice1.txt to slice100.txt, `depth slice*.txt -o s.svg` warns on standard error and exits with 0. The sheet that gets pinned up maps a shuffled block, with 37 fragments for 7, and no mark.
