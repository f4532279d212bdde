#!/bin/sh
# Draws far more history than any job board has: 50 years of pure noise, which crosses itself tens of
# thousands of times, and 1,000 years of a drifting cycle.
set -eu

months() {
  awk -v count="$1" -v swing="$2" 'BEGIN {
    srand(1)
    print "month,openings,applicants"
    for (i = 0; i < count; i++) {
      openings = 5000 + swing * sin(i / 16) + 20 * rand()
      applicants = 9000 + swing * (cos(i / 16) + i / 300) + 20 * rand()
      printf "%d-%02d,%d,%d\n", 2000 + i / 12, i % 12 + 1, openings, applicants
    }
  }'
}

months 600 0 | "$PROGRAM" > noise.svg
grep -q 'No loop stands out' noise.svg
sed -n '/class="inset"/,$p' noise.svg | grep -q 'class="label"'

months 12000 1000 | "$PROGRAM" > cycle.svg
grep -q '>Loop 100: ' cycle.svg
grep -q '>Dec 2999</text>.*>last month<' cycle.svg
