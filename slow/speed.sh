#!/bin/sh
# On 40 million cells, a survey with the widest smoothing and a margin takes under a minute.
# The limit is for an optimized build, so run this in an empty folder with PROGRAM naming one.
set -eu

"$PROGRAM" invent --columns 490 -o block.txt
timeout 60 "$PROGRAM" survey block.txt --smooth 2 --margin 30 > survey.txt
grep -q '^Block: 490 x 275 x 306 cells' survey.txt
grep -q '^Kept: 7 fragments' survey.txt
grep -q '^face  *safe depth' survey.txt
