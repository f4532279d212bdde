# Reviews

## 2027-01-09, of 844716b

Three bugs, none of which crashes or loses data. The examples use this, which makes a file from pairs of openings and applicants, starting in Jan 2024:

    months() {
      echo month,openings,applicants
      printf '%s\n' "$@" | awk '{ printf "%d-%02d,%s\n", 2024 + (NR - 1) / 12, (NR - 1) % 12 + 1, $0 }'
    }

### Bugs, worst first

**1. A line that only rises is said to cross itself, and is broken there.**

    months 19,133 24,168 32,224 41,287 50,350 53,371 | tmp/main --smooth

Both averages rise every month, so the trail can't meet itself. It should be one unbroken line with no note, as it is without `--smooth`, or with every figure tripled. The program says "The trail crosses itself once, with later months bridging over earlier ones", and leaves a gap of 8 pixels just after March, with nothing passing over it.

Decimals do it without `--smooth`: `months 3.2,9.6 3.6,10.8 3.7,11.1 3.8,11.4 4.1,12.3 | tmp/main`. Of 300 rising seven-year histories with a fixed number of applicants per opening, `--raw --smooth` gave 39 a false crossing. Five of them got an inset, and the one that I looked at showed a straight line as "The worst tangle". I saw it only where the months lie on a straight line.

**2. A loop that ends exactly on its own line can be missed.**

    months 57,144 59,150 61,156 62,159 63,162 64,165 66,159 67,156 68,153 67,150 66,147 65,144 \
      64,147 62,153 61,156 60,159 | tmp/main --smooth

The last average is 61 openings and 156 applicants, which is exactly on the line from Apr 2024 (60⅔, 155) to May 2024 (62, 159). NOTES.md counts coming back to exactly the same spot as crossing, and no month is missing or retraced. So the chart should say "Loop: May 2024 to Mar 2025, counterclockwise, about 5 times as wide…", as it does with every figure tripled. The program shows no loop and no crossing.

The count of crossings is often a little off too. With `--raw --smooth`, in 156 of 400 seven-year histories of about 60 openings a month, it differed by up to three from the same rule worked in whole numbers. I didn't sort those into touches and retraced stretches.

**3. Part of a real cycle is taken for the season, however many years there are.**

    months $(awk 'BEGIN { for (i = 0; i < 360; i++)
      printf "%.0f,5000\n", 1000 + 300 * sin(i * 3.14159265 / 9) }') | tmp/main --table

This is 30 years of an 18-month cycle with no season, in which every calendar month averages 1,000 openings. Rule 6 of NOTES.md lets a real change be taken for the season only "with only a few years", so the figures should come out about as reported. The program gives Feb 2025's 705 as 663.2 and May 2025's 807 as 863.9, which is 7% off, with `yes` for `adjusted` and no warning. Nine years are just as far off as thirty. Cycles of two and three years were up to 4% and 3% off after thirty.

### For the owner to decide

These follow the rules as written, but could mislead someone.

- **`--smooth` can make a loop out of two odd months.** In `months 60,300 64,290 57,312 62,296 59,305 360,298 61,310 58,1000 63,294 60,303 56,309 62,297`, the market is level but for June's openings and August's applicants. Unsmoothed, "No loop stands out". Smoothed, there's a loop from May to October, "about 20 times as wide as an ordinary month's change".
- **`--smooth` can leave a real cycle unnamed,** which is the open question in NOTES.md. A four-year cycle of 60 ± 15 openings and 300 ± 45 applicants was called out in 7 of 100 histories.
- **A "three-month average" may be one month,** at the start or after a gap, so that dot is noisier than the rest. In 300 smoothed histories of pure noise, the first of 84 months was labeled an extreme in 96, against 14 unsmoothed. And if the months just before `--from` have no total, nothing says that the first averages lack them.
- **`--sum` adds in an export's own subtotals.** North 10, South 10 and a "Total" or blank region of 20 come to 40, with no warning.
- **The subtitle can name a sector that isn't in the figures.** If Nursing has rows only in the South, `--only sector=Care --only sector=Nursing --only region=North` draws just Care, under "For sector Care + Nursing, region North."
- **A file that's cut short inside its last figure is accepted.** A last line of `2024-02,1310,79`, cut from 7925, is read as 79 applicants.
- **A trail that nearly closes gets no loop and no note.** A square seven changes wide that ends a tenth of a change from its start has neither.

`cat board.csv | tmp/main --table -o board.csv` still replaces the input, but the owner has accepted that limit.

### What else I tried, and found right

- 5,000 made-up histories of 1 to 120 months, with shuffled rows, zeros, ties, gaps, spikes and figures from 0.000001 to 1e15, under mixes of `--smooth`, `--raw` and `--from`. None crashed. Each SVG parsed, had no overlapping labels, dated its inset, and agreed with its table. Unadjusted averages and their extreme months matched exact fractions.
- 1,600 histories of pure noise, level or growing, smoothed or not. None had a loop called out.
- 9,450 single lasting changes, which came out as README.md says, and single crashes in five or six years, which came within 4%.
- A byte order mark, CRLF, a file given twice, bad dates and figures, years 0 and 9999, markup and bytes that aren't UTF-8 in options, a table piped back in, output through a link or to a full disk, and README.md's two tables.
- A century of level or circling figures, each in under a second, and three charts in Chromium.
