# Notes

## Rules that must always hold
1. Every bone cell belongs to exactly one numbered fragment, and no other cell belongs to any. Bone cells that touch are in the same fragment, and bone that isn't joined is in different ones.
2. No bone goes missing. The fragments that are kept and those dropped as noise add up to all the bone cells.
3. When the densities show no clear split, I'm told so and asked for a threshold. I never get a guess.
4. Changing the viewpoint never changes a fragment's volume.
5. If I chip away only as much rock as the map shows, I never cut into a kept fragment.
6. My readings are never overwritten. A file with an unreadable reading, or an uneven row or slice, is refused and not half read.
7. `--air none` changes no fragment, volume or thickness. It only keeps the program from warning or stopping about air.
8. If I gave no `--air`, and the program sees signs of air, I get no survey, view, map or labels until I've said whether it's air.
9. A block reads the same whether blank lines, comment lines or both part its slices.
10. If I chip only as deep as the map shows, or right through a blank spot, none of the rock that I take is nearer than the margin to a kept fragment. A spot that `--fragment` leaves out isn't blank, and promises nothing.
11. Smoothing never turns air into rock, or rock into air.
12. A margin changes no fragment or volume.
13. Choosing a fragment changes no fragment's number or volume, and no total.
14. No sheet shows more rock than the CSV map has at a spot, or shows a blank where it has a depth.
15. Moving the decimal point in every reading never changes whether a gap covers over half of their range.

## Other rules
- Bone is taken to be denser than the stone, unless `--bone lighter` says otherwise.
- Cells touch if they share a face, an edge or a corner, so that a thin, slanting plate of bone stays in one piece.
- Noise is a fragment of fewer than 8 cells, unless `--smallest` gives another size. It counts as stone in the maps, so a real splinter that small gets no protection from them.
- If the densities fall into three groups, as with air around the block, the program doesn't guess which is bone. It says so and asks.
- A split is clear if the histogram has just one valley that's at most half as high as the peaks on both sides, and too deep to be chance. The threshold goes in the middle of its floor.
- With no such valley, as in a tiny block, a split is also clear if an empty gap covers over half of the readings' range, with at least 1% of them on each side. If there are only two different readings, and they're more than one last digit apart, 8 of each will do.
- If the readings that aren't air have just two values, one last digit apart, the split is never clear. Zeros at the end of the decimals don't count, so 2.50 and 2.60 are such a pair.
- A third group is found by a valley, or by two empty gaps that are each wider than the groups beside them, with at least 8 readings in every group. Readings that are only one last digit apart, such as 8 and 9 among whole numbers, are one group.
- If the middle half of the readings on one side of a split spans under an eighth of that side's histogram, as beside a pin's blurred edge, the search for a third group goes on ever closer to their median. A valley that's found that way counts only if a fifth of that side's readings beyond it lie within about three rows, so that a bump in the edge isn't a group.
- The lowest and highest 0.01% of the readings are left out when a split is judged, but not out of the block. So a fossil that's a smaller share than that needs `--threshold`. `histogram` charts those readings separately, above and below the rest.
- `histogram --under` exits with 2 if it leaves nothing to chart.
- With `--threshold` or with smoothing, it's a sign of air if the readings below the threshold, as they were scanned, fall into groups of their own, and the advice names the lowest place where they part. With no `--air` that stops the command, even for two kinds of stone, or for two values that are one last digit apart. With a density after `--air` it's a warning, except for two such values. A PPM picture and a CSV map can't show that warning, so for them it's only on standard error.
- For the rule about a third, the median of an even count is the lower of the two in the middle. Just a third, such as 0.7 beside 2.1, doesn't stop. A negative median on the lighter side always does.
- If a smoothed scan shows both signs of air, the stop names the groups below the threshold, since the rule about a third wouldn't point to a crack.
- A hollow's cells touch as bone's do, and `--smallest` doesn't change the 8. Its median is also the lower of the two in the middle, and a reading of just a third doesn't count. Every other stop for no clear split or for air comes first.
- There's a warning whenever bone outnumbers stone, even with `--air none`.
- With `--air none`, three groups still ask for a threshold, but that message leaves out its advice about air.
- A reading that equals the threshold goes with the denser material.
- Fragments are numbered from the largest, and ties go in the order written. Noise has the last numbers, so `--smallest` renumbers nothing.
- `--smooth` takes 0, 1 or 2. Each reading that isn't declared air becomes the median of such readings within that many cells along each axis, whatever `--spacing` is. There are just fewer at the block's edge, and the median of an even count is the lower of the two in the middle. All but the checks for groups below the threshold and for a hollow work on the smoothed readings.
- With `--margin`, a map stops at the first cell, even one of air, that's less than the margin from a kept fragment. Distance is the straight line between two cells' nearest points, even through air. Just the margin is far enough, as the numbers are written, so three cells of 0.3 make 0.9.
- With a margin, `over` names the kept fragment that's nearest to that first cell, or the lower number in a tie. The margin itself is shown with all its digits.
- With `--fragment`, a spot is shown if its line has a cell of that fragment, or one that's less than the margin from it, even behind another fragment. It has the same depth as on the map of the whole block, with no mark of its own if another fragment is in the way. The ring's caption names the fragment that chipping there meets first, which may not be the chosen one.
- A `--fragment` that isn't a whole number of 1 or more is refused before the block is read, like any other bad option. Only the refusal of noise, or of no fragment, comes after a stop for no clear split or for air.
- Thickness is measured straight in from a face, and doesn't count air. It says nothing about chipping at a slant.
- A thickness is rounded down to six significant digits. A map's colors round down too, and the last one stands for that thickness or more.
- Where a sheet's spots are under 2 pixels long, each pixel shows the thinnest rock among all the spots that it overlaps, and is blank only if none of them has a depth. With `--fragment`, the spots that are left out don't count. The ring is drawn over the colors.
- A view has no perspective, and is zoomed to fit the block. Its bone is smoothed, which changes no volume or thickness. An SVG view lists the 20 largest fragments. A badge is left out of the picture, but not the list, if its circle would cover more pixels of all the other fragments together than of its own.
- `view`, `depth` and `labels` print the threshold and the totals on standard error.
- A row with commas is split only at them, so decimal commas are refused where spaces separate the readings. So are an empty file, a reading beyond ±1e100, and lines that end in CR alone.
- A spreadsheet's error mark counts only in capitals, and not if a letter follows it, so `#n/a` and `#N/Apply` start comments.
- `--out` replaces only an empty file, or an SVG or PPM picture. Any other file may hold readings, so it's refused with exit code 2. That includes an invented block, and a CSV map, which looks just like a slice with `-` for its lost readings.
- Files are stacked in the order given. There's a warning if their numbers go neither up nor down. All the numbers in a name count, from the left, and a name that has none is passed over.
