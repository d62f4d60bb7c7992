#!/bin/sh
# Runs a block of 11 million cells through every command.
set -eu

"$PROGRAM" invent --columns 320 -o block.txt
"$PROGRAM" histogram block.txt > histogram.txt
"$PROGRAM" survey block.txt > survey.txt
grep -q '^Kept: 7 fragments' survey.txt  # a skull, a jaw, three vertebrae and two ribs

# The labels account for all the bone that the survey reports.
labeled=$("$PROGRAM" labels block.txt 2> /dev/null | tr ' ' '\n' | grep -c '^[1-9]')
reported=$(sed -n 's/^All bone: \(.*\) cells/\1/p' survey.txt | tr -d ,)
[ "$labeled" = "$reported" ]

# The totals are the same from every viewpoint, and on the map.
head -n 5 survey.txt > expected
"$PROGRAM" view block.txt -o view.ppm 2> summary
diff expected summary
"$PROGRAM" view block.txt --turn 200 --tilt -60 -o view.svg 2> summary
diff expected summary
"$PROGRAM" depth block.txt -o depth.svg 2> summary
diff expected summary

# A threshold inside the stone's own range makes one huge, ragged fragment and a lot of noise.
"$PROGRAM" survey block.txt --threshold 104 > ragged.txt
grep -q '^All bone' ragged.txt
