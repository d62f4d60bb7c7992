# Fossil Inside the Rock

`fossil` is for a museum preparator who wants to know where the bone lies before chipping at a block. It reads a scan of the block, as slices of density readings. It separates the bone from the stone, draws it from any angle, and maps how much rock covers it on each of the block's six faces.

Read the [limits](#limits) before you chip by a map, since a flawed scan can make one show too much rock.

## A first run
Build the program with `stet release -o out/fossil`. Then have it invent a block to practice on, and survey that. `--cell 2` says that each reading stands for a cube of 2 mm, which is called a *cell*.

    out/fossil invent --seed 3 -o block.txt
    out/fossil survey block.txt --cell 2

It prints:

    Block: 160 x 90 x 100 cells (columns x rows x slices)
    Bone: density 140 or more (chosen from the histogram)
    Kept: 7 fragments, 174,088 mm³
    Dropped as noise (under 8 cells each): 69 fragments, 1,112 mm³
    All bone: 175,200 mm³

    fragment       volume  columns  rows   slices
           1  125,808 mm³  54-146   27-63  13-65
           2   30,656 mm³  55-135   25-57  55-89
           3    4,264 mm³  21-34    28-49  36-49
           4    4,184 mm³  37-46    32-52  25-40
           5    4,112 mm³  12-28    20-41  54-63
           6    2,576 mm³  48-86    12-18  55-69
           7    2,488 mm³  40-77    62-68  66-82

    face    thinnest rock  over        at
    top             24 mm  fragment 1  169 mm from the left, 77 mm from the back
    bottom          22 mm  fragment 2  263 mm from the left, 71 mm from the front
    front           44 mm  fragment 7  151 mm from the left, 159 mm from the top
    back            22 mm  fragment 6  221 mm from the right, 109 mm from the top
    left            22 mm  fragment 5  57 mm from the back, 111 mm from the top
    right           28 mm  fragment 1  73 mm from the front, 89 mm from the top

The program chose 140 as the *threshold*, which is the density that divides bone from stone. Bone cells that touch, even at a corner, make one *fragment*. Fragments are numbered from the largest, so here 1 is the skull and 2 is the jaw. One of under 8 cells is dropped as *noise*, and the rest are *kept*. The last table says where a kept fragment comes nearest to each face.

Now map the rock over the bone, and open depth.svg in a browser:

    out/fossil depth block.txt --cell 2 -o depth.svg

An SVG page like this is a *sheet*, and this one has a *map* of each face. A *spot* on a map is one cell of that face. Its color gives its *depth*, which is the rock between it and the first kept fragment straight behind it, not counting air. A spot with no kept fragment behind it is *blank*, and is drawn gray. A *ring* marks the spot with the thinnest rock, and the caption says how thin that is.

The other commands and formats work in the same way, and each command has `--help`:

    out/fossil depth block.txt --face top -o top.csv     # one map as numbers, with - for a blank spot
    out/fossil view block.txt --cell 2 -o view.svg       # a lit view, with the fragments numbered
    out/fossil view block.txt --turn 120 --tilt 45 -o view.ppm
    out/fossil labels block.txt > labels.txt             # each cell's fragment number
    out/fossil histogram block.txt                       # a chart of the densities

`-o` can replace an earlier SVG or PPM picture. It won't replace readings, even invented ones, or a CSV map, which looks just like them. Remove those yourself, or choose another name.

The exit code is 1 if the command stops to ask you something, 2 for bad input or options, and 3 if the output can't be written.

## Your own readings
Write each row on a line, with spaces or commas between the numbers, and leave a blank line between slices. This block has two slices, each with two rows of four cells:

    100 100 100 100
    100 100 100 100

    100 170 170 100
    100 100 170 100

The first slice is the top of the block. Seen from above, its first row is at the back and its first column is on the left. Slices can also be in separate files, which are stacked in the order that you name them, and `-` reads standard input.

A `#` starts a comment. A line with only a comment, such as `# slice 2`, ends a slice just as a blank line does. **So a remark on its own line between two rows cuts the slice in two.** Put it after a row's readings, where it ends nothing. A spreadsheet's `#N/A`, `#DIV/0!`, `#VALUE!`, `#REF!`, `#NAME?`, `#NUM!` or `#NULL!` starts no comment, and is refused as an unreadable reading.

| Option | What it does |
|-|-|
| `--cell MM` | It gives a cell's size, so that lengths are in millimeters and not in cells. |
| `--spacing MM` | It gives the distance between slices, if that isn't the cell's size. |
| `--threshold DENSITY`, `-t` | It sets the threshold, which is otherwise chosen from the histogram. |
| `--bone lighter` | It says that the bone is less dense than the stone. Otherwise it's taken to be denser. |
| `--air DENSITY` | It says that readings at or below this density are air, and not rock. |
| `--air none` | It says that the scan has no air. Every reading is then stone or bone, and the command never warns or stops about air. |
| `--smallest CELLS` | It changes the size under which a fragment is noise, from 8 cells. 1 keeps everything. |

## When it stops to ask
A command that stops prints its question, and makes or saves nothing else.

### For a threshold
When the densities show no clear split, the program says so and asks for a threshold. Look at the histogram, and choose one:

    out/fossil invent --contrast 24 -o faint.txt
    out/fossil survey faint.txt                          # stops, and asks
    out/fossil histogram faint.txt
    out/fossil survey faint.txt --threshold 118

It also asks if there are three groups of densities, as with air or a metal pin beside the stone and the bone. If something very dense squeezes the stone and the bone into one row, `histogram --under DENSITY` charts only the readings that are less than that. It works with `--air`.

It asks too if the readings that aren't air have just two values, one last digit apart, since rounding alone can do that. So a mask of 0 and 1 needs `--threshold 1`.

### About air
Air that counts as rock makes a map show too much. So without `--air`, the program looks for three signs of air. It stops at the first that it finds, and offers both `--air=DENSITY` and `--air=none`.
1. **Groups below the threshold.** With `--threshold` or `--smooth`, it stops if the readings below the threshold, as scanned, fall into groups of their own.
2. **A very light group.** Without `--threshold`, it stops if the median of the readings below the threshold is less than a third of the median of the rest, as for a barren boulder in air. That goes for either `--bone`.
3. **A hollow,** even one with a blurred edge. It takes the median of the readings below the threshold, as scanned. If that's above 0, it stops for 8 or more touching cells that each read under a third of it, and offers half of the median.

With `--air DENSITY`, it looks only for the first sign, among the readings that aren't air. That then gives a warning that the density may be too low, on standard error and on the sheet.

## Keeping a margin
`--margin LENGTH` has `survey` and `depth` show the *safe depth*, which is the rock over the first cell that's less than that far from a kept fragment, in any direction, even through air. So the colored area spreads sideways too, and a spot is blank only if you can chip right through.

The margin is in millimeters with `--cell`, and otherwise in cells. Cells that touch are 0 apart, and just the margin is far enough. `over` names the fragment that's nearest to that first cell.

## One fragment at a time
`depth --fragment N` maps just one fragment. N is its number in the table that `survey` prints with the same options. These map the practice block's jaw:

    out/fossil depth block.txt --cell 2 --fragment 2 -o jaw.svg
    out/fossil depth block.txt --cell 2 --fragment 2 --face bottom -o jaw.csv
    out/fossil depth block.txt --cell 2 --fragment 2 --margin 3 -o safe-jaw.svg

Each map still spans its whole face, and the totals are still those of the whole block. The colors, rings and captions go by the spots over that fragment. With `--margin`, those are the spots whose lines have a cell that's too near to it.

- **Where another kept fragment is in the way, the depth stops there,** or at its margin, so that you never chip through one bone to reach another. On jaw.svg, the ring on the bottom is 22 mm over the jaw itself. The one on top says `36 mm, over fragment 1`, since the skull comes first. So dig from below.
- **A spot that's left out isn't safe to chip through,** since other bone may lie under it. It's `x` in a CSV map, and `not over fragment 2` on a sheet.

The number of noise, or of no fragment, is refused with exit code 2, and the message says how many fragments were kept.

## A grainy scan
`--smooth 1` or `--smooth 2` replaces each reading by the median of the 3 x 3 x 3 or 5 x 5 x 5 cells around it. Air that `--air` declares stays as it is, and counts in no median. Every command that reads a block takes this option, and then works on the smoothed readings. Only the checks for groups below the threshold and for a hollow look at them as scanned, since smoothing can hide a crack.

To practice, add grain of a third of the contrast to an invented block, which has a skull and six loose bones:

    out/fossil invent -o clean.txt
    python3 -c 'import random; random.seed(1)
    for row in open("clean.txt"): print(*(round(int(n) + random.gauss(0, 23)) for n in row.split()))' > grainy.txt

    out/fossil survey grainy.txt -t 135                  # 2,066 fragments
    out/fossil histogram grainy.txt --smooth 1           # stone near 100, bone near 160, and a dip between
    out/fossil survey grainy.txt -t 135 --smooth 1       # 7 fragments
    out/fossil depth grainy.txt -t 135 --smooth 1 --margin 2 -o safe.svg

Smoothing shaves the bone, so use a margin with it, and smooth no more than you need.

## Limits
### What can make a map show too much rock
Most of these get no warning.

**Air can pass for rock,** and is then smoothed as rock too.
- Without `--threshold`, air that reads a third of the stone or more may not be noticed, and the rock can then come out as one big fragment.
- A `--threshold` that's between the air and the stone leaves only one group below it, so that air isn't noticed.
- An `--air` that's too low can turn a boulder into a fossil. With stone near 100 in air near 5, `--air 0` keeps the whole boulder as one fragment.
- The rule for a hollow misses one with under 8 cells that are light enough, such as a thin crack that's all edge. It misses one whose air or filling reads a third of the median or more, as when every reading has 2,000 added. It misses any hollow if the median is 0 or less, or if you give `--air`. A hollow that it misses counts as rock, even with a sharp edge, if it's under 0.01% of the block.

**Bone can be missed.**
- A metal pin can be taken for the only bone, if the fossil makes no clear peak of its own. So if the block has metal in it, check the threshold against `histogram --under`. That can happen when:
  - the bone is too faint to be split from the stone even without the pin
  - the fossil has under about 100 cells or 0.01% of the block, or fewer cells than the pin's blurred edge
  - the readings have almost no grain, and the edge has so few values that the stone's and the bone's pass for neighbors
- A few dense specks can hide a faint fossil. The threshold then sets the specks apart, and no fragment is kept.
- A third group can be missed if it has under 8 cells, or under 0.01% of the block, or up to some 60 cells that no wide gap sets apart. If it lies between two large groups, the threshold can go through it.
- Noise counts as stone, and gets no margin. So a map doesn't protect a real splinter that small.
- Smoothing can erase thin bone, which no margin then protects. It shaves the rest, so a few spots that a sheet calls safe are too deep. On the grainy scan above, `--smooth 1` leaves 32% of the spots over bone too deep or blank. With a margin of two cells, under 2% are, but `--smooth 2` takes that back up to 9%.

**The block can be read wrongly.**
- A slice that's given twice, or left out, changes the depths by a slice.
- Files whose numbers are out of order are still stacked as given. The warning about that is only on standard error, and not on a sheet.
- A spreadsheet's mark that isn't listed above, such as `#SPILL!`, starts a comment. If it's in the same place in every slice, readings are dropped and nothing notices.

**A map can be read wrongly.**
- A depth is measured straight in from a face. It says nothing about chipping at a slant.
- On a wide block's sheet, spots share pixels, and each pixel shows the thinnest rock among them. That holds at the sheet's own size or larger. Shrinking it can still hide thin bone, and the ring covers a few pixels. The CSV map has every spot.
- A CSV map or a PPM picture can't show the warning about air, so look at standard error.

### What can show bone that isn't there
- Rounding or chance can split plain stone. That happens if it's written to three digits and crosses 100, and in one block of 8 cells in ten.
- Smoothing can split a tiny barren block by chance. It can split a large one whose readings go in steps of more than one last digit, such as 1600 and 1616, or are whole numbers divided by 255.
- With `--bone lighter`, the blurred skin between air and stone is taken for bone. That makes a shell round the block, with no rock over it. Raising `--air` to just below the bone's density removes most of it.
- The warning that there's more bone than stone is only on standard error, and not on a sheet.

### What can make it ask needlessly
- The rule for a hollow applies with `--bone lighter` too, where its median is the bone's. So bone that reads near 0 looks like air, and stops the command even with `--threshold`. `--air none` answers that.
- A fossil that's under 0.01% of the block needs `--threshold`.
- Only 0.01% of the readings at each end are ignored as wild, so none are in a block of under 10,000 cells. Any more can squeeze the rest into one row of the histogram, and the command then asks for a threshold.

### Other limits
- On a map of one fragment, a spot where another is in the way has no mark of its own. Only the ring's caption says which bone is met.
- Among four or more groups that are too small or too exact to make peaks, only the two widest gaps are found. The advice about air names the lower of those.
- Gaps between readings, `--margin`, `--cell` and `--spacing` are exact to 15 significant digits. Any more may be rounded as they're read.
- The program can't protect readings from the shell's own `>`, or from another program that puts them in place of an old picture just as that's being replaced.
- The block is held in memory. One of 130 million cells takes about 3 GB, and under 10 seconds to survey or draw on four cores. With `--smooth 2 --margin 30`, that's 5 GB and 40 seconds, or about 15 seconds for 40 million cells, which slow/speed.sh holds to under a minute.
- Nothing limits a size to what fits in memory. A huge `invent --columns` runs out, and `view --width 30000` would need about 17 GB.

## What's proved, and what's only tested
Stet's compiler proves some rules for every possible block. The rest are tested, on chosen and random blocks. `stet prove --thorough` checks the proofs, and `stet test --thorough --scripts` runs the tests.

The proofs about fragments and depth start once each reading has been sorted into air, stone or bone. They stop at counts of cells, before anything is printed or drawn. **They can't tell whether that sorting fits the real block,** so all the limits above still apply.

### Proved
- **Fragments.** Every bone cell has exactly one fragment number, and no other cell has one. Two bone cells have the same number if they're joined by touching bone, and only then. No number is skipped.
- **Totals.** A fragment's size is the number of cells that have its number. Noise is what's smaller than `--smallest`. The kept fragments and the noise add up to all the bone cells.
- **The threshold** is the one that you gave, or else one from a split that the program judged clear. A dip in the histogram counts as a valley only if it's at most half as high as a point on each side. The rest of that judgment is only tested.
- **Air.** Without `--air`, no survey, view, map or labels are made unless the check for air found no sign of it. What counts as a sign is only tested. With `--air`, a threshold that you give is never refused.
- **Depth.** The depth at a spot is exactly the rock, not counting air, between the face and the first cell that's in a kept fragment or less than the margin from one. So chipping that deep cuts no kept fragment, and keeps the margin. On a map of the whole block, a spot is blank only if there's no such cell behind it. No spot on a map has less rock than the one that's called thinnest.
- **One fragment.** Its map shows just the spots that have that fragment, or its margin, somewhere behind them. The depth there is as above, so it may end at another fragment. Nothing is promised of a spot that's left out. `--fragment` accepts the number of every kept fragment, and no other.
- **Smoothing** leaves declared air as it is, and turns nothing else into air.
- **Your files.** A file is replaced only after a check for readings has passed, and nothing else changes or removes one. A text that begins with a digit, a sign, a point, a comma, a `#` or a blank always counts as readings. That the check looks at the right file, and goes by what it finds, is only tested.
- **Damage.** Once a line or a file has been refused or couldn't be read, no block is made from the rest. Noticing the damage is only tested.

### Only tested
- **Reading.** Slices are read the same whatever parts them, and files are stacked in order.
- **Sorting.** Each reading becomes air, stone or bone by the threshold, `--air` and `--bone`. Smoothing tells air from rock in the same way.
- **The histogram.** Tests alone cover making it, allowing for chance, the rules for gaps and for rounding, finding a third group even beside a pin, placing the threshold, and what `--under` leaves out.
- **Air.** Tests alone cover finding the three signs, which of them comes first, and the density that's offered. `--air none` gives the same answers as a run that needs no `--air`.
- **Warnings.** There are warnings about air, on the sheets too, about more bone than stone, and about files out of order.
- **Smoothing.** A smoothed reading is the median of those around it. Smoothing is given your `--air`, and the checks for groups and for a hollow are given the readings as scanned.
- **Options.** Your `--fragment`, your margin and a cell's sizes are handed to the maps, and those lengths are turned into whole numbers of one unit. With a margin, the fragment that's named is the nearest.
- **Volumes.** No viewpoint, margin or choice of fragment changes a fragment, a volume or a total. Those are all found first, and can only be read after that.
- **Numbers.** The largest fragment comes first, and a view leaves out a fragment's number where it would mostly cover others.
- **Output.** Tests alone cover turning cells into millimeters, rounding down, and all that's printed or drawn. On small random blocks, with and without a margin, the survey, the labels and the CSV maps are compared with a plain model. So is the depth sheet, as read by its own legend and rulers, and so are the maps and the sheet of each fragment. Sheets whose spots share pixels are read by the pixel, to see that none shows too much rock.
- **Your files.** A picture is told from any other file, and from this run's own inputs.

As it runs, the program also checks that a block has one reading for each cell, and any index or arithmetic that isn't proved.
