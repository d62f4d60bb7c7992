# Notes

## Rules that must always hold
1. Every bone cell belongs to exactly one numbered fragment, and no other cell belongs to any. Bone cells that touch are in the same fragment, and bone that isn't joined is in different ones.
2. No bone goes missing. The fragments that are kept and those dropped as noise add up to all the bone cells.
3. When the densities show no clear split, I'm told so and asked for a threshold. I never get a guess.
4. No viewpoint, margin or choice of one fragment changes a fragment's cells, number or volume, or any total.
5. If I chip only as deep as a map shows, or right through a blank spot, I never cut into a kept fragment, and none of the rock that I take is nearer than the margin to one. A spot that `--fragment` leaves out isn't blank, and promises nothing.
6. No sheet shows more rock than the CSV map has at a spot, or shows a blank where it has a depth.
7. My readings are never overwritten. A file with an unreadable reading, or an uneven row or slice, is refused and not half read.
8. A block reads the same whether blank lines, comment lines or both part its slices.
9. If I gave no `--air`, and the program sees signs of air, I get no survey, view, map or labels until I've said whether it's air. `--air none` only keeps it from warning or stopping about air, and changes no fragment, volume or thickness.
10. Smoothing never turns air into rock, or rock into air.
11. Moving the decimal point in every reading never changes whether a gap covers over half of their range.

## Other rules
These add to what SPEC.md and README.md say.

### Reading and saving
- A row with commas is split only at them, so decimal commas are refused where spaces separate the readings. So are an empty file, a reading beyond ±1e100, and lines that end in CR alone.
- A spreadsheet's error mark counts only in capitals, and not if a letter follows it, so `#n/a` and `#N/Apply` start comments.
- Files are out of order if their numbers go neither up nor down. All the numbers in a name count, from the left, and a name that has none is passed over.
- `--out` replaces an empty file as it does a picture. Any other file is refused with exit code 2.
- `view`, `depth` and `labels` print the threshold and the totals on standard error.

### The threshold
- A reading that equals the threshold goes with the denser material.
- A split is clear if the histogram has just one valley that's at most half as high as the peaks on both sides, and too deep to be chance. The threshold goes in the middle of its floor.
- With no such valley, as in a tiny block, a split is also clear if an empty gap covers over half of the readings' range, with at least 1% of them on each side. If there are only two different readings, and they're more than one last digit apart, 8 of each will do.
- A third group is found by a valley, or by two empty gaps that are each wider than the groups beside them, with at least 8 readings in every group.
- Readings that are only one last digit apart, such as 8 and 9 among whole numbers, are one group. Zeros at the end of the decimals don't count, so 2.50 and 2.60 are such a pair.
- If the middle half of the readings on one side of a split spans under an eighth of that side's histogram, as beside a pin's blurred edge, the search for a third group goes on ever closer to their median. A valley that's found that way counts only if a fifth of that side's readings beyond it lie within about three rows, so that a bump in the edge isn't a group.
- The wild 0.01% of the readings at each end are left out when a split is judged, but not out of the block. `histogram` charts them separately, above and below the rest.
- The stop for three groups also advises `--air`, unless `--air none` was given.
- `histogram --under` exits with 2 if it leaves nothing to chart.

### Air and smoothing
- A stop for no clear split comes before any for air.
- For groups below the threshold, the advice names the lowest place where they part. With no `--air`, they stop the command even if they're two kinds of stone, or two values that are one last digit apart. With a density after `--air`, two such values get no warning.
- Just a third, such as 0.7 beside 2.1, makes neither a very light group nor a hollow. A negative median on the lighter side always makes a very light group.
- A hollow's cells touch as bone's do, and it takes 8 whatever `--smallest` is.
- The median of an even count is always the lower of the two in the middle.
- `--smooth` takes 0, 1 or 2. It reaches that many cells along each axis, whatever `--spacing` is, and there are just fewer at the block's edge.

### Fragments and maps
- Fragments of the same size are numbered in the order written. Noise has the last numbers, so `--smallest` renumbers nothing.
- There's a warning whenever bone outnumbers stone, even with `--air none`.
- With `--margin`, a map stops at the first cell that's too near, even one of air. Distance is the straight line between two cells' nearest points, as the numbers are written, so three cells of 0.3 make 0.9.
- If two fragments are equally near, `over` names the lower number. The margin itself is shown with all its digits.
- With `--fragment`, a spot is shown even if that fragment is behind another, and has the same depth as on the map of the whole block.
- A `--fragment` that isn't a whole number of 1 or more is refused before the block is read, like any other bad option. Only the refusal of noise, or of no fragment, comes after a stop for no clear split or for air.
- A thickness is rounded down to six significant digits. A map's colors round down too, and the last one stands for that thickness or more.
- Where a sheet's spots are under 2 pixels long, a pixel stands for all the spots that it overlaps, and is blank only if none of them has a depth. With `--fragment`, the spots that are left out don't count.
- A view has no perspective, and is zoomed to fit the block. Its bone is smoothed, which changes no volume or thickness. An SVG view lists the 20 largest fragments. A fragment's number is left out of the picture, but not the list, if its circle would cover more pixels of all the other fragments together than of its own.
