#!/bin/sh
# Draws far more history than any job board has: 50 years of pure noise, which crosses itself tens of
# thousands of times, and 1,000 years of a drifting cycle.
set -eu

months() {
  awk -v count="$1" -v swing="$2" 'BEGIN {
    srand(1)
    print "month,openings,applicants"
    for (i = 0; i < count; i++) {
      openings = 5000 + swing * sin(i / 16) + 20 * rand()
      applicants = 9000 + swing * (cos(i / 16) + i / 300) + 20 * rand()
      printf "%d-%02d,%d,%d\n", 2000 + i / 12, i % 12 + 1, openings, applicants
    }
  }'
}

months 600 0 | "$PROGRAM" > noise.svg
grep -q 'No loop stands out' noise.svg
sed -n '/class="inset"/,$p' noise.svg | grep -q 'class="label"'

months 12000 1000 | "$PROGRAM" > cycle.svg
grep -q '>Loop 100: ' cycle.svg
grep -q '>Dec 2999</text>.*>last month<' cycle.svg

months 12000 1000 | "$PROGRAM" --smooth > calm.svg
grep -q '>Loop 100: ' calm.svg
grep -q '>Each dot is a three-month average, Jan 2000 to Dec 2999\.' calm.svg

# Every month that a date can name is averaged. Openings run 0.1, 0.2, 0.3 over and over.
awk 'BEGIN {
  print "month,openings,applicants"
  for (i = 0; i < 120000; i++) printf "%04d-%02d,0.%d,1e15\n", i / 12, i % 12 + 1, i % 3 + 1
}' | "$PROGRAM" --raw --smooth --table > table.csv
[ "$(grep -c ',0.2,1000000000000000,' table.csv)" = 119998 ]
