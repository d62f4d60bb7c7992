#!/bin/sh
# Runs a block of 11 million cells through every command.
set -eu

"$PROGRAM" invent --columns 320 -o block.txt
"$PROGRAM" histogram block.txt > histogram.txt
"$PROGRAM" histogram block.txt --air none --under 1000 | diff histogram.txt -
"$PROGRAM" survey block.txt > survey.txt
grep -q '^Kept: 7 fragments' survey.txt  # a skull, a jaw, three vertebrae and two ribs

# The labels account for all the bone that the survey reports.
labeled=$("$PROGRAM" labels block.txt 2> /dev/null | tr ' ' '\n' | grep -c '^[1-9]')
reported=$(sed -n 's/^All bone: \(.*\) cells/\1/p' survey.txt | tr -d ,)
[ "$labeled" = "$reported" ]

# The totals are the same from every viewpoint, and on the map.
head -n 5 survey.txt > expected
"$PROGRAM" view block.txt -o view.ppm 2> summary
diff expected summary
"$PROGRAM" view block.txt --turn 200 --tilt -60 -o view.svg 2> summary
diff expected summary
"$PROGRAM" depth block.txt -o depth.svg 2> summary
diff expected summary

# A margin that's larger than the block leaves no safe depth anywhere.
"$PROGRAM" depth block.txt --smooth 1 --margin 1000 --face top -o safe.csv 2> summary
[ "$(tr , '\n' < safe.csv | sort -u)" = 0 ]

# The skull hides part of the jaw from above, and a map of just the jaw goes no deeper there.
for margin in 0 3; do
  "$PROGRAM" depth block.txt --margin $margin --face top --format csv 2> summary | tr , '\n' > whole
  "$PROGRAM" depth block.txt --margin $margin --face top --format csv --fragment 2 2> mapped |
    tr , '\n' > jaw
  echo 'Mapped: fragment 2' | cat summary - | diff - mapped
  paste whole jaw | awk '
    $2 == "x" { if ($1 != "-") left_out++; next }
    $2 == "-" || $2 != $1 { wrong++ }
    { shown++ }
    END { exit wrong || !shown || !left_out }'
done

# A slice of air on top stops the command, even with a threshold.
head -n 180 block.txt | sed 's/[0-9][0-9]*/-1000/g' > air.txt
code=0
"$PROGRAM" depth air.txt block.txt --threshold 135 -o airy.svg 2> stopped || code=$?
[ "$code" = 1 ]
[ ! -e airy.svg ]
grep -q -- '--air=none' stopped

# A threshold inside the stone's own range makes one huge, ragged fragment and a lot of noise.
"$PROGRAM" survey block.txt --threshold 104 > ragged.txt
grep -q '^All bone' ragged.txt
