# Fossil Inside the Rock

`fossil` shows where bone lies inside a block before anyone chips at it. From slices of density readings, it separates bone from stone, numbers the fragments, draws them through translucent stone from any angle, and maps the rock's thickness over the bone for each face.

## Running it
Build it with `stet release -o out/fossil`, and then:

    out/fossil invent --seed 3 -o block.txt              # a block to practice on
    out/fossil survey block.txt --cell 2                 # fragments, noise, and the thinnest rock on each face
    out/fossil view block.txt --cell 2 -o view.svg       # a lit view, with the fragments numbered
    out/fossil view block.txt --turn 120 --tilt 45 -o view.ppm
    out/fossil depth block.txt --cell 2 -o depth.svg     # maps of all six faces
    out/fossil depth block.txt --face top -o top.csv     # one face as numbers, with - where there's no bone
    out/fossil labels block.txt > labels.txt             # each cell's fragment number

When the densities show no clear split, it says so and asks for a threshold:

    out/fossil invent --contrast 24 -o faint.txt
    out/fossil survey faint.txt                          # stops, and asks
    out/fossil histogram faint.txt
    out/fossil survey faint.txt --threshold 118

It also asks if the readings that aren't air have just two values, one last digit apart, since rounding alone can do that. So a mask of 0 and 1 needs `--threshold 1`.

If something very dense, such as a metal pin, squeezes the stone and the bone into one row, `histogram --under DENSITY` charts only the readings that are less than that. It works with `--air`.

Stone, bone and a pin are three groups, so the command asks for a threshold, even if the pin's edge is blurred. **A pin can still be taken for the only bone,** with no warning, if the fossil makes no clear peak of its own. So if the block has metal in it, check the threshold against `histogram --under`. That can happen when:
- the bone is too faint to be split from the stone even without the pin
- the fossil has under about 100 cells or 0.01% of the block, or fewer cells than the pin's blurred edge
- the readings have almost no noise, and the edge has so few values that the stone's and the bone's pass for neighbors

On a wide block's sheet, spots share pixels, and each pixel shows the thinnest rock among them. That holds at the sheet's own size or larger. Shrinking it can still hide thin bone, and the CSV map has every spot.

`-o` can replace an earlier SVG or PPM picture. It won't replace readings, even invented ones, or a CSV map, which looks just like them. Remove those yourself, or choose another name.

Each command has `--help`. The exit code is 1 for no clear split or for signs of air, 2 for bad input or options, and 3 if the output can't be written.

## One fragment at a time
`depth --fragment N` maps just one fragment. N is its number in the table that `survey` prints with the same options. In the practice block, 1 is the skull and 2 is the jaw:

    out/fossil survey block.txt --cell 2                                      # 7 fragments
    out/fossil depth block.txt --cell 2 --fragment 2 -o jaw.svg               # the jaw, from all six faces
    out/fossil depth block.txt --cell 2 --fragment 2 --face bottom -o jaw.csv
    out/fossil depth block.txt --cell 2 --fragment 2 --margin 3 -o safe-jaw.svg

Each map still spans its whole face, and the totals are still those of the whole block. The colors, rings and captions go by the spots over that fragment. With `--margin`, those are the spots whose lines have a cell that's too near to it.

- **Where another kept fragment is in the way, the depth stops there,** or at its margin, so that you never chip through one bone to reach another. On jaw.svg, the ring on the bottom is 22 mm over the jaw itself. The one on top says `36 mm, over fragment 1`, since the skull comes first. So dig from below. Such a spot has no mark of its own, and only the ring's caption says which bone is met.
- **A spot that's left out isn't safe to chip through,** since other bone may lie under it. It's `x` in a CSV map, and `not over fragment 2` on a sheet.

The number of noise, or of no fragment, is refused with exit code 2, and the message says how many fragments were kept.

## A grainy scan
To practice, add noise of a third of the contrast to an invented block, which has a skull and six loose bones:

    out/fossil invent -o clean.txt
    python3 -c 'import random; random.seed(1)
    for row in open("clean.txt"): print(*(round(int(n) + random.gauss(0, 23)) for n in row.split()))' > grainy.txt

    out/fossil survey grainy.txt -t 135                  # 2,066 fragments
    out/fossil histogram grainy.txt --smooth 1           # stone near 100, bone near 160, and a dip between
    out/fossil survey grainy.txt -t 135 --smooth 1       # 7 fragments
    out/fossil depth grainy.txt -t 135 --smooth 1 --margin 2 -o safe.svg

Smoothing shaves the bone, so use a margin with it. Without one, 32% of the spots over bone are too deep or blank here. With two cells, under 2% are. Smooth no more than you need, since `--smooth 2` takes that back up to 9%.

**`--smooth 1` or `--smooth 2`** replaces each reading by the median of the 3 x 3 x 3 or 5 x 5 x 5 cells around it. Air that `--air` declares stays as it is, and counts in no median. Every command that reads a block takes it, and then works on the smoothed readings. Only the checks for groups below the threshold and for a hollow look at them as scanned, since smoothing can hide a crack.

**`--margin LENGTH`** has `survey` and `depth` show the safe depth, which is the rock over the first cell that's less than that far from a kept fragment, in any direction, even through air. So the marked area spreads sideways too, and a spot is blank only if you can chip right through. It's in millimeters with `--cell`, and otherwise in cells. Cells that touch are 0 apart, and just the margin is far enough. `over` names the fragment that's nearest to that first cell.

Their limits:
- **Smoothing can erase thin bone, which no margin then protects.** It shaves the rest, so a few spots that a sheet calls safe are too deep. Nor does noise get a margin.
- Smoothing can split a tiny barren block by chance. It can split a large one whose readings go in steps of more than one last digit, such as 1600 and 1616, or are whole numbers divided by 255.
- The limits about air still stand, below and in NOTES.md. Air that's neither declared nor noticed is smoothed as if it were rock.

## Your own readings
Write each row on a line, with spaces or commas between the numbers, and leave a blank line between slices. A `#` starts a comment. A line with only a comment, such as `# slice 2`, ends a slice just as a blank line does. **So a remark on its own line between two rows cuts the slice in two.** Put it after a row's readings, where it ends nothing. A spreadsheet's `#N/A`, `#DIV/0!`, `#VALUE!`, `#REF!`, `#NAME?`, `#NUM!` or `#NULL!` starts no comment, and is refused as an unreadable reading. Any other mark, such as `#SPILL!`, is still a comment. Slices can also be in separate files, named in order, and `-` reads standard input.

The first slice is the top of the block. Seen from above, its first row is at the back and its first column on the left.

| Option | Use it |
|-|-|
| `--cell MM`, `--spacing MM` | for millimeters in place of cells. `--spacing` is the distance between slices, if that differs |
| `--air DENSITY` | if the scan has air around the block. Readings at or below it aren't rock. With `--threshold` or `--smooth`, there's a warning if it seems too low, and both SVG sheets show it |
| `--air none` | to say that the scan has no air. Every reading is then stone or bone, and the command never warns or stops about air |
| `--bone lighter` | if the bone is less dense than the stone |
| `--smallest CELLS` | to change what's dropped as noise, from 8 cells. 1 keeps everything |

Air that counts as rock makes the maps show too much. So without `--air`, signs of air stop the command, with nothing printed or saved, and it offers both `--air=DENSITY` and `--air=none`:
- With `--threshold` or `--smooth`, it stops if the readings below the threshold, as scanned, fall into groups of their own.
- Without `--threshold`, it stops if the median of the readings below the threshold that it chose is less than a third of the median of the rest, as for a barren boulder in air. That goes for either `--bone`. **Air that reads higher than that isn't noticed,** and the rock can then come out as one big fragment.
- Failing those, it looks for a hollow, even one with a blurred edge. It takes the median of the readings below the threshold, as scanned. If that's above 0, it stops for 8 or more touching cells that each read under a third of it, and offers half of the median. **That misses** a hollow with fewer such cells, such as a thin crack that's all edge, and one whose air or filling reads a third of the median or more, as when every reading has 2,000 added. It also misses any hollow if the median is 0 or less, or if you give `--air`. With `--bone lighter`, that median is the bone's, so bone that reads near 0 looks like air and stops the command. `--air none` answers that.

The block is held in memory. One of 130 million cells takes about 3 GB, and under 10 seconds to survey or draw on four cores. With `--smooth 2 --margin 30`, that's 5 GB and 40 seconds, or about 15 seconds for 40 million cells, which slow/speed.sh holds to under a minute.

## Other limits
None of these gets a warning:
- **An `--air` that's too low can turn a boulder into a fossil.** With stone near 100 in air near 5, `--air 0` keeps the whole boulder as one fragment.
- **A small hollow counts as rock,** even with a sharp edge, if the rule above misses it and it's under 0.01% of the block.
- **A slice that's given twice, or left out,** changes the depths by a slice.
- **A few dense specks can hide a faint fossil.** The threshold then sets the specks apart, and no fragment is kept.

The warnings about files out of order, and about more bone than stone, are only on standard error, and not on a sheet.

## What's proved, and what's tested
The proofs about fragments and depth start once each reading has been sorted into air, stone or bone, and stop at counts of cells, before anything is printed or drawn. **They can't tell whether that sorting fits the real block.** Air that's taken for stone, or bone that's missed, makes a map show too much rock. The limits above include cases where air goes unnoticed, and where plain stone is split.

Proved, for every block:
- **Fragments.** Every bone cell has exactly one fragment number, and no other cell has one. Two bone cells have the same number if they're joined by touching bone, and only then. No number is skipped.
- **Totals.** A fragment's size is the number of cells that have its number. Noise is what's smaller than `--smallest`. The kept fragments and the noise add up to all the bone cells.
- **The threshold** is the one that you gave, or else one from a split that the program judged clear. A dip in the histogram counts as a valley only if it's at most half as high as a point on each side. The rest of that judgment is only tested.
- **Air.** Without `--air`, no survey, view, map or labels are made unless the check for air found no sign of it. What counts as a sign is only tested. With `--air`, a threshold that you give is never refused.
- **Depth.** The depth at a spot is exactly the rock, not counting air, between the face and the first cell that's in a kept fragment or less than the margin from one. So chipping that deep cuts no kept fragment, and keeps the margin. On a map of the whole block, a spot is blank only if there's no such cell behind it. No spot on a map has less rock than the one that's called thinnest.
- **One fragment.** Its map shows just the spots that have that fragment, or its margin, somewhere behind them. The depth there is as above, so it may end at another fragment. Nothing is promised of a spot that's left out. `--fragment` accepts the number of every kept fragment, and no other.
- **Smoothing** leaves declared air as it is, and turns nothing else into air.
- **Your files.** A file is replaced only after a check for readings has passed, and nothing else changes or removes one. A text that begins with a digit, a sign, a point, a comma, a `#` or a blank always counts as readings. That the check looks at the right file, and goes by what it finds, is only tested.
- **Damage.** Once a line or a file has been refused or couldn't be read, no block is made from the rest. Noticing the damage is only tested.

Only tested:
- Reading the slices, whatever parts them, and stacking the files in order.
- Sorting each reading into air, stone or bone by the threshold, `--air` and `--bone`. Smoothing tells air from rock in the same way.
- Telling a picture from any other file, and from this run's own inputs.
- Making the histogram, allowing for chance, the rules for gaps and for rounding, finding a third group, even beside a pin, and placing the threshold.
- Finding the signs of air, which are groups below a given threshold, the rule about a third and a hollow, and the density that's offered for it. That `--air none` gives the same answers as a run that needs no `--air`.
- The warnings about air, on the sheets too, about more bone than stone, and about files out of order.
- What `histogram --under` leaves out.
- That a smoothed reading is the median of those around it. That smoothing is given your `--air`, and that the check for groups is given the readings as scanned.
- Handing your `--fragment`, your margin and a cell's sizes to the maps, and turning those lengths into whole numbers of one unit. Which fragment is named as the nearest, when there's a margin.
- That a margin, or choosing a fragment, changes no fragment, volume or total. They're found before either is used, and can only be read after that.
- That the largest fragment comes first, and which badges a view leaves out.
- Turning cells into millimeters, rounding down, and all that's printed or drawn. On small random blocks, with and without a margin, the survey, the labels and the CSV maps are compared with a plain model. So is the depth sheet, as read by its own legend and rulers, and so are the maps and the sheet of each fragment. Sheets whose spots share pixels are read by the pixel, to see that none shows too much rock.
- That the viewpoint never changes a volume. Volumes are worked out before the camera is made, and drawing can only read them.

Checked as it runs: that a block has one reading for each cell, and any index or arithmetic that isn't proved.

It can't protect readings from the shell's own `>`, or from another program that puts them in place of an old picture just as that's being replaced.
