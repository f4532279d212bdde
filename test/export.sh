#!/bin/sh
# Adds up a large export: 20 years of 50 sectors in 100 regions, which is 1,200,000 rows less one.
set -eu

awk 'BEGIN {
  print "month,sector,region,openings,applicants"
  for (i = 0; i < 240; i++)
    for (sector = 0; sector < 50; sector++)
      for (region = 0; region < 100; region++)
        if (i != 238 || sector != 7 || region != 42)
          printf "%d-%02d,S%d,R%d,0.1,%d\n", 2000 + i / 12, i % 12 + 1, sector, region, region
}' > export.csv

"$PROGRAM" export.csv --sum sector --sum region --from 2019-10 --table > table.csv 2> err
cmp table.csv - <<END
month,openings,applicants,applicants_per_opening,adjusted
2019-10,500,247500,495,yes
2019-11,,,,
2019-12,500,247500,495,yes
END
echo 'trail: 2019-11 has no total, as sector "S7", region "R42" lacks a figure' | cmp err -

# The lost row isn't in this market.
"$PROGRAM" export.csv --only sector=s8 --sum region > chart.svg 2> err
grep -q 'For sector s8, every region. Each dot is a month, Jan 2000 to Dec 2019.' chart.svg
grep -q 'Nov 2019: 10 openings, 4,950 applicants' chart.svg
[ ! -s err ]
