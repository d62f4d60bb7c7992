# Fossil Inside the Rock

`fossil` shows where bone lies inside a block before anyone chips at it. From slices of density readings, it separates bone from stone, numbers the fragments, draws them through translucent stone from any angle, and maps the rock's thickness over the bone for each face.

## Running it
Build it with `stet release -o out/fossil`, and then:

    out/fossil invent --seed 3 -o block.txt              # a block to practice on
    out/fossil survey block.txt --cell 2                 # fragments, noise, and the thinnest rock on each face
    out/fossil view block.txt --cell 2 -o view.svg       # a lit view, with the fragments numbered
    out/fossil view block.txt --turn 120 --tilt 45 -o view.ppm
    out/fossil depth block.txt --cell 2 -o depth.svg     # maps of all six faces
    out/fossil depth block.txt --face top -o top.csv     # one face as numbers, with - where there's no bone
    out/fossil labels block.txt > labels.txt             # each cell's fragment number

When the densities show no clear split, it says so and asks for a threshold:

    out/fossil invent --contrast 24 -o faint.txt
    out/fossil survey faint.txt                          # stops, and asks
    out/fossil histogram faint.txt
    out/fossil survey faint.txt --threshold 118

Each command has `--help`. The exit code is 1 for no clear split, 2 for bad input or options, and 3 if the output can't be written.

## Your own readings
Write each row on a line, with spaces or commas between the numbers, and leave a blank line between slices. A `#` starts a comment. Slices can also be in separate files, named in order, and `-` reads standard input.

The first slice is the top of the block. Seen from above, its first row is at the back and its first column on the left.

| Option | Use it |
|-|-|
| `--cell MM`, `--spacing MM` | for millimeters in place of cells. `--spacing` is the distance between slices, if that differs |
| `--air DENSITY` | if the scan has air around the block. Readings at or below it aren't rock. Without it, air counts as rock, and the maps show too much |
| `--bone lighter` | if the bone is less dense than the stone |
| `--smallest CELLS` | to change what's dropped as noise, from 8 cells. 1 keeps everything |

The block is held in memory. One of 130 million cells takes about 3 GB, and under 10 seconds to survey or draw on four cores.

## What's proved, and what's tested
Proved, for every block:
- Every cell that's taken for bone has exactly one fragment number, and no other cell has one. Bone cells that touch have the same number.
- A fragment's size is the number of cells that have its number. The kept fragments and those dropped as noise add up to all the bone cells.
- The threshold is the one that you gave, or else one from a split that was judged clear.
- Along a line of cells, the measured rock is exactly what lies before the first kept fragment, so taking away that much cuts into none.

Only tested:
- Reading the slices, refusing damaged ones, and never overwriting them.
- Judging whether a split is clear, placing the threshold, and comparing each reading with it.
- That bone which isn't joined gets different numbers, with the largest fragment first.
- Which line of cells lies behind each spot on a face, turning cells into millimeters, and all that's printed or drawn.
- That the viewpoint never changes a volume. Volumes are worked out before the camera is made, and drawing can only read them.

Indexes and arithmetic are checked as it runs, where they aren't proved.
