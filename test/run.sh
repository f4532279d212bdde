#!/bin/sh
# Runs the built program, $PROGRAM, on real files and pipes. It starts in an empty folder.
set -eu

cp "$(dirname "$0")/../examples/board.csv" .
"$PROGRAM" board.csv -o board.svg
"$PROGRAM" < board.csv | cmp - board.svg
grep -q 'Jan 2014 to Dec 2026' board.svg

code=0
"$PROGRAM" missing.csv 2> err || code=$?
[ "$code" = 2 ]
grep -q 'no such file or folder' err

# The input isn't overwritten, however it's given and whatever the output calls it.
cp board.csv kept.csv
ln board.csv hard.svg
ln -s board.csv soft.svg
for input in "" - board.csv hard.svg soft.svg; do
  for output in board.csv "$PWD/board.csv" hard.svg soft.svg; do
    code=0
    "$PROGRAM" $input -o "$output" < board.csv 2> err || code=$?
    cmp "$output" kept.csv
    [ "$code" = 2 ]
    grep -q 'would overwrite the input' err
  done

  # Any other file is replaced.
  cp board.csv other.svg
  "$PROGRAM" $input -o other.svg < board.csv
  cmp other.svg board.svg
done
