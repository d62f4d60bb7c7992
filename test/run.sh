#!/bin/sh
# Tests the output and exit codes of the built program, $PROGRAM. It runs in an empty folder.
set -eu

# Runs a command, saves what it prints in the files out and err, and checks its exit code.
expect_exit() {
  expected_code=$1
  shift
  code=0
  "$@" > out 2> err || code=$?
  if [ "$code" != "$expected_code" ]; then
    echo "$*: expected exit code $expected_code, but got $code: $(cat err)"
    exit 1
  fi
}

expect_text() {
  grep -qF -- "$2" "$1" || { echo "expected '$2' in $1, but got: $(cat "$1")"; exit 1; }
}

printf '1 1 1\n1 9 1\n' > tiny.txt
expect_exit 1 "$PROGRAM" survey tiny.txt
expect_text err '--air=none'
expect_exit 0 "$PROGRAM" survey tiny.txt --air none
expect_text out 'Block: 3 x 2 x 1 cells'

# The readings are safe even when they come through a redirection or a link.
cp tiny.txt tiny.csv
ln -s tiny.csv link.csv
expect_exit 2 "$PROGRAM" depth - --air none --face top -o tiny.csv < tiny.csv
expect_text err 'would overwrite'
expect_exit 2 "$PROGRAM" depth tiny.csv --air none --face top -o link.csv
expect_text err 'would overwrite'
cmp tiny.txt tiny.csv
expect_exit 0 "$PROGRAM" depth - --air none --face top --smallest 1 -o top.csv < tiny.csv
expect_text top.csv '-,0,-'

# So are readings that come through a pipe, or that the command wasn't given.
cat tiny.csv | expect_exit 2 "$PROGRAM" depth - --air none --face top -o tiny.csv
expect_text err 'may hold readings'
expect_exit 2 "$PROGRAM" invent --columns 32 -o link.csv
expect_text err 'may hold readings'
cmp tiny.txt tiny.csv

# With its name forgotten, -o takes the first of the slices.
cp tiny.txt slice1.csv
cp tiny.txt slice2.csv
expect_exit 2 "$PROGRAM" depth --air none --face top -o slice*.csv
expect_text err 'may hold readings'
cmp tiny.txt slice1.csv

# An output can still be a device or a pipe.
expect_exit 0 "$PROGRAM" invent --columns 32 -o /dev/null
expect_exit 0 "$PROGRAM" invent --columns 32 -o /dev/stdout
"$PROGRAM" invent --columns 32 -o /dev/stdout | cmp - out

expect_exit 2 "$PROGRAM" survey missing
expect_text err 'no such file or folder'

expect_exit 0 "$PROGRAM" --help
expect_text out usage
