# Reviews

## 2027-01-09, of 844716b

Three bugs, none of which crashes or loses data. The examples use this, which makes a file from pairs of openings and applicants, starting in Jan 2024:

    months() {
      echo month,openings,applicants
      printf '%s\n' "$@" | awk '{ printf "%d-%02d,%s\n", 2024 + (NR - 1) / 12, (NR - 1) % 12 + 1, $0 }'
    }

### Bugs, worst first

**1. A line that only rises is said to cross itself, and is broken there.**

    months 19,133 24,168 32,224 41,287 50,350 53,371 | tmp/main --smooth

Both averages rise every month, so the trail can't meet itself. It should be one unbroken line with no note, as it is without `--smooth`, or with every figure tripled. The program says "The trail crosses itself once, with later months bridging over earlier ones", and leaves a gap of 8 pixels just after March, with nothing passing over it.

Decimals do it without `--smooth`: `months 3.2,9.6 3.6,10.8 3.7,11.1 3.8,11.4 4.1,12.3 | tmp/main`. Of 300 rising seven-year histories with a fixed number of applicants per opening, `--raw --smooth` gave 39 a false crossing. Five of them got an inset, and the one that I looked at showed a straight line as "The worst tangle". I saw it only where the months lie on a straight line.

**2. A loop that ends exactly on its own line can be missed.**

    months 57,144 59,150 61,156 62,159 63,162 64,165 66,159 67,156 68,153 67,150 66,147 65,144 \
      64,147 62,153 61,156 60,159 | tmp/main --smooth

The last average is 61 openings and 156 applicants, which is exactly on the line from Apr 2024 (60⅔, 155) to May 2024 (62, 159). NOTES.md counts coming back to exactly the same spot as crossing, and no month is missing or retraced. So the chart should say "Loop: May 2024 to Mar 2025, counterclockwise, about 5 times as wide…", as it does with every figure tripled. The program shows no loop and no crossing.

The count of crossings is often a little off too. With `--raw --smooth`, in 156 of 400 seven-year histories of about 60 openings a month, it differed by up to three from the same rule worked in whole numbers. I didn't sort those into touches and retraced stretches.

**3. Part of a real cycle is taken for the season, however many years there are.**

    months $(awk 'BEGIN { for (i = 0; i < 360; i++)
      printf "%.0f,5000\n", 1000 + 300 * sin(i * 3.14159265 / 9) }') | tmp/main --table

This is 30 years of an 18-month cycle with no season, in which every calendar month averages 1,000 openings. Rule 6 of NOTES.md lets a real change be taken for the season only "with only a few years", so the figures should come out about as reported. The program gives Feb 2025's 705 as 663.2 and May 2025's 807 as 863.9, which is 7% off, with `yes` for `adjusted` and no warning. Nine years are just as far off as thirty. Cycles of two and three years were up to 4% and 3% off after thirty.

### For the owner to decide

These follow the rules as written, but could mislead someone.

- **`--smooth` can make a loop out of two odd months.** In `months 60,300 64,290 57,312 62,296 59,305 360,298 61,310 58,1000 63,294 60,303 56,309 62,297`, the market is level but for June's openings and August's applicants. Unsmoothed, "No loop stands out". Smoothed, there's a loop from May to October, "about 20 times as wide as an ordinary month's change".
- **`--smooth` can leave a real cycle unnamed,** which is the open question in NOTES.md. A four-year cycle of 60 ± 15 openings and 300 ± 45 applicants was called out in 7 of 100 histories.
- **A "three-month average" may be one month,** at the start or after a gap, so that dot is noisier than the rest. In 300 smoothed histories of pure noise, the first of 84 months was labeled an extreme in 96, against 14 unsmoothed. And if the months just before `--from` have no total, nothing says that the first averages lack them.
- **`--sum` adds in an export's own subtotals.** North 10, South 10 and a "Total" or blank region of 20 come to 40, with no warning.
- **The subtitle can name a sector that isn't in the figures.** If Nursing has rows only in the South, `--only sector=Care --only sector=Nursing --only region=North` draws just Care, under "For sector Care + Nursing, region North."
- **A file that's cut short inside its last figure is accepted.** A last line of `2024-02,1310,79`, cut from 7925, is read as 79 applicants.
- **A trail that nearly closes gets no loop and no note.** A square seven changes wide that ends a tenth of a change from its start has neither.

`cat board.csv | tmp/main --table -o board.csv` still replaces the input, but the owner has accepted that limit.

### What else I tried, and found right

- 5,000 made-up histories of 1 to 120 months, with shuffled rows, zeros, ties, gaps, spikes and figures from 0.000001 to 1e15, under mixes of `--smooth`, `--raw` and `--from`. None crashed. Each SVG parsed, had no overlapping labels, dated its inset, and agreed with its table. Unadjusted averages and their extreme months matched exact fractions.
- 1,600 histories of pure noise, level or growing, smoothed or not. None had a loop called out.
- 9,450 single lasting changes, which came out as README.md says, and single crashes in five or six years, which came within 4%.
- A byte order mark, CRLF, a file given twice, bad dates and figures, years 0 and 9999, markup and bytes that aren't UTF-8 in options, a table piped back in, output through a link or to a full disk, and README.md's two tables.
- A century of level or circling figures, each in under a second, and three charts in Chromium.

## 2027-01-09, second review, of 5965052

Three more bugs, of which the first is common. None crashes or loses data. The code is as it was in the review above, so its bugs are still open. The examples use its `months`.

### Bugs, worst first

**1. One loop is called out as two or three.**

    months 102,493 101,499 98,491 99,509 101,502 100,491 70,550 60,750 100,850 130,700 102,508 100,493 \
      101,501 98,502 101,499 101,494 99,500 98,492 102,497 100,506 99,507 102,507 98,502 99,504 | tmp/main

The market is level, within 2%, but for one trip out and back from July to October 2024. The trail goes round once, so there should be one loop, since the spec asks for real loops, separated from jitter. The program shades the same shape three times, puts three labels on it, and says:

    Loop 1: Mar 2024 to Nov 2024, counterclockwise, about 3 times as wide as an ordinary month's change.
    Loop 2: Apr 2024 to Feb 2025, counterclockwise, about 8 times as wide as an ordinary month's change.
    Loop 3: Jul 2024 to May 2025, counterclockwise, about 17 times as wide as an ordinary month's change.

I made 200 ten-year histories of a level market with 1.5% jitter and one 12-month loop. Two or three loops were called out in 178 of them, or 173 with `--raw` and 194 with `--smooth`. In 120, that one year was called a loop of over three years, such as "Dec 2018 to May 2024" for 2019. An 18-month loop was counted twice in 181, a 24-month one in 4, and a 36-month one in none. It's rare if the market also grows.

The rule on repeats in NOTES.md lets this through, but I count it as a bug: an employer is told of three cycles where there was one.

**2. A label can seem to name the wrong dot.**

    months 3,8 4,8 0,1 2,6 0,9 2,6 1,9 0,0 3,0 1,8 0,0 0,2 3,0 | tmp/main

"Aug 2024, fewest applicants (tied)" should be seen to point at 0 applicants, as rule 3 promises labels that can be read. It's printed beside Dec 2024's dot, at 2 applicants. Its leader is 165 pixels long and lies along the trail's own line, so all that can be told apart is a stub that ends at December's dot.

A first, last or extreme month's leader lay mostly along the line in 21 of 150 histories with single-digit figures, in 10 of 150 with one month far from the rest, and in none of 600 others.

**3. Different values in a Shift-JIS file can be taken for one.** These are イ and ツ:

    printf 'month,group,openings,applicants\n2024-01,\x83\x43,1,2\n2024-01,\x83\x63,30,40\n' |
      tmp/main --sum group --table

NOTES.md says that in a file that isn't UTF-8, values are still told apart. So this should give 31 openings and 42 applicants, as it does in UTF-8. The program refuses it with "line 3: 2024-01 is already on line 2". With the second row in 2024-02, `--only group=$'\x83\x43'` should keep just January, but prints the other group's February too, with no warning. It's rare in practice: no two of Japan's prefectures have names that clash this way.

### For the owner to decide

These follow the rules as written, but could mislead someone.

- **A season that changes is drawn as real loops.** Here a season of 20% stops after seven years. The last three have 1,000 to 1,010 openings in every month, but are plotted from 835 to 1,253, with three loops, under "Seasonally adjusted." and with no warning. A season that only faded, from 25% to 10% over ten years, gave two to six loops in each of 100 histories that had no other cycle.

      months $(awk 'BEGIN { for (i = 0; i < 120; i++) { s = i < 84 ? 0.2 : 0; t = i * 3.14159265 / 6
        printf "%.0f,%.0f\n", 1000 * (1 + s * sin(t)) + i * 7 % 11, 5000 * (1 + s * cos(t)) + i * 17 % 53 } }') |
        tmp/main --from 2031-01

- **The rule on repeats can drop the largest loop on the page.** Here a five-year loop fills the plot, with a two-year one inside it. Only the inner one is called out. A figure of eight that starts at the far end of one half likewise has only its other half called out. Whoever fixes bug 1 will be changing the same rule.

      months $(awk 'BEGIN { for (i = 0; i < 68; i++) { t = (i - 2.3) * 3.14159265 / 30; r = 0.3 + cos(t)
        printf "%.0f,%.0f\n", 1000 + 300 * r * sin(t) + i, 5000 + 1500 * r * cos(t) } }') | tmp/main --raw

- **Several lasting changes can be partly taken for the season, with no warning.** With a rise or fall of up to 40% about once a year, and no jitter, the worst month of 300 histories was 14% off in five years, and 8% off in ten. README.md gives figures only for a single such change. This is akin to bug 3 of the review above.
- **Ditto marks lose a month.** If two rows running have a lone `"` in a notes column, the second row is read as part of the first one's note, and its month is shown as missing. That's valid CSV.

### What else I tried, and found right

- 900 charts measured in Chromium with Liberation Sans, and long titles in English, Russian and Japanese. No text overlapped other text or left the page, and every chart had an arrow. The line ran under 39 labels of first, last or extreme months, mostly on single-digit boards. The worst of those could just be read.
- Thousands of adjusted histories of 3 to 10 years, with no jitter. With seasons of up to 20 to 1, or steady growth with up to 30% of months missing, all came within 0.01%. From five years on, slow crashes came within 2%, and crashes of up to 95% within 8%.
- About 40 odd spellings of figures, months and CSV, including CR line ends and stray quotes. Apart from the ditto marks and bug 3, each was read rightly or refused.
- `-o` to the input by a hard link or /dev/stdin was refused. It writes to a named pipe, keeps a file's permissions, and leaves the old chart whole if the write fails partway.
- Fifty years of ties, noise or yearly loops, and exports with 50,000 or 500,000 parts, each in under a second.
