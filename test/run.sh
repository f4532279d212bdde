#!/bin/sh
# Runs the built program, $PROGRAM, on real files and pipes. It starts in an empty folder.
set -eu

cp "$(dirname "$0")/../examples/board.csv" .
"$PROGRAM" board.csv -o board.svg
"$PROGRAM" < board.csv | cmp - board.svg
grep -q 'Jan 2014 to Dec 2026' board.svg

code=0
"$PROGRAM" missing.csv 2> err || code=$?
[ "$code" = 2 ]
grep -q 'no such file or folder' err

# The input isn't overwritten when it's redirected either.
cp board.csv kept.csv
code=0
"$PROGRAM" -o board.csv < board.csv 2> err || code=$?
cmp board.csv kept.csv
[ "$code" = 2 ]
