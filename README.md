# Jobs and Applicants Trail

This program, `trail`, lets a job board show employers how hiring has changed. It reads the board's monthly openings and applicants from CSV, plots one against the other, joins the months in order, and writes the chart as SVG.

It removes the usual seasonal swing, shades the loops that are larger than the month-to-month noise, puts dates and arrows at the turns, and enlarges the worst tangle in an inset. Where the trail crosses itself, the later stretch bridges the earlier one.

## Drawing a chart

Run these commands from the top of the project. The first builds the program as tmp/main, and the second draws a made-up board. Open tmp/board.svg in a browser to see the chart.

    stet build
    tmp/main examples/board.csv -o tmp/board.svg

Your own file should be CSV like this:

    month,openings,applicants
    2024-01,1250,8040
    2024-02,,
    2024-03,1310,7925

Rows and columns may be in any order, and other columns are ignored. A month with no row, or with a blank figure, is missing.

The program can also read standard input and write to standard output. Here `--title` sets the heading, and `--raw` keeps the seasonal swing, which suits figures that are already adjusted:

    tmp/main --raw --title "Hiring, as reported" < examples/board.csv > tmp/raw.svg

## Showing one employer's market

The file examples/export.csv is a made-up export, with a row for each month, sector and region:

    month,sector,region,openings,applicants
    2019-01,Care,North,851,4086
    2019-01,Care,South,1076,5171
    2019-01,Nursing,North,399,1915

This command draws two of its sectors together, in every region, from January 2022 on:

    tmp/main examples/export.csv --only sector=Care --only sector=Nursing --sum region \
      --from 2022-01 -o tmp/care.svg

The subtitle begins "For sector Care + Nursing, every region." The export lacks one row, so September is missing, and standard error says why:

    trail: 2022-09 has no total, as sector "Care", region "South" lacks a figure

This command prints three months of the same market as a table of figures to quote:

    tmp/main examples/export.csv --only sector=Care --only sector=Nursing --sum region \
      --from 2022-08 --to 2022-10 --table

The table looks like this:

    month,openings,applicants,applicants_per_opening,adjusted
    2022-08,2157,16521,7.658,rough
    2022-09,,,,
    2022-10,2279,16123,7.074,rough

- **`--only COLUMN=VALUE`** keeps the rows with that value, and may be repeated. A row has to match every column that's named, by any of that column's values. Surrounding spaces and the case of A to Z don't matter. Other rows' months and figures aren't checked.
- **`--sum COLUMN`** adds up a month's rows across that column, and may be repeated too. Each combination of values that the kept rows have in the `--only` and `--sum` columns is a *part*. A month has a total only if every part has both figures for it, even a part that starts late or ends early.
- **An export's own totals** aren't added in. If a `--sum` column's kept rows have "Total", "Subtotal", "Grand total" or "All" as well as any other value, the file is refused, and you can pick the total or its parts with `--only`. Surrounding spaces and case don't matter, and a value that `--only` chooses is never refused.
- **`--from MONTH` and `--to MONTH`** show only those months, inclusive, and may reach beyond the data. The season, and all that's said about it, still comes from the market's whole history. Everything else goes by the months shown.
- **`--table`** writes CSV and no chart, from the first month shown to the last. Its figures are those that you see by hovering over the chart's dots, without commas. The ratio is taken before rounding, and is blank if openings are 0. The last column is `yes`, `rough` or `no`, and says whether the season was removed.

## Calming a small market

A market with few openings draws a scribble. The option `--smooth` plots each month at the mean of its own figures and those of the two calendar months before it:

    tmp/main examples/export.csv --only sector=Nursing --only region=North --smooth -o tmp/calm.svg

The subtitle then says "Each dot is a three-month average". The line, labels, loops, inset, hover text and table all follow the averages. This command prints three of them:

    tmp/main examples/export.csv --only sector=Nursing --only region=North --smooth \
      --from 2022-08 --to 2022-10 --table

The table looks like this:

    month,openings,applicants,applicants_per_opening,adjusted
    2022-08,284.2,2267,7.977,rough
    2022-09,291.6,2240,7.679,rough
    2022-10,299.4,2211,7.385,rough

The program takes the totals first, then removes the season, then takes the averages, and last cuts out the period. So August here still rests on June and July. Unadjusted figures are averaged too. A missing month stays missing and is left out of the next two averages, which reach no further back. A zero counts like any other figure. The table's ratio is the average applicants over the average openings, and its last column speaks of the season alone.

## When something is wrong

The program says what's wrong on standard error, and exits with one of three codes.

- It exits with 1, and writes no chart or table, for a mistake in the data. Examples are a bad month or figure, a named column that's absent or repeated, a chosen value that no row has, a part that's listed twice in a month, a summed column that has its own total, and having no month to show.
- It exits with 2 for input that can't be read, or for a wrong option. Examples are `--only` without "=", choosing or summing by month, openings or applicants, a bad month, `--from` after `--to`, and an `-o` that would overwrite the input.
- It exits with 3 if the chart or table can't be written.

## How it decides

- **The season** is each calendar month's median ratio to the trend of the year around it. It's removed only when each of the twelve calendar months counts at least three times. A month counts only if both its figures are above zero, so a board that has a zero every August is never adjusted. Otherwise both measures are left as reported, and the subtitle says that it needs each calendar month three times, adding "without a zero" if only zeros stand in the way. If a chart is adjusted and some calendar month counts fewer than five times, the last note under the plot says that the adjustment is rough.
- **Noise** is each measure's median change from one month to the next, leaving out months in which it didn't change, as reported or as adjusted. With `--smooth` it's measured before averaging, since averages drift into loops even in pure noise.
- **A loop** is called out only if it's at least three such changes wide. Its width is four times its area over its perimeter, so a sliver or a scribble doesn't count. A *closing* is a stretch of the trail that ends by crossing its own start, and jitter can give one trip round several of them. The trip is called out once, and is dated by the closing that has the fewest months and is wide enough. Where a cycle goes round more than once, each *lap* is a loop, and counting the laps comes before choosing the fewest months. A loop inside another is called out too, and the outer one has to be wide enough without it.
- **A break in the line** can hide a loop, so the note on missing months adds "No loop is called out across a break." If such a trail crosses itself with no loop, the chart says only that no *unbroken* loop stands out from the noise.
- **The extreme months** are those with the most and the fewest openings and applicants, as plotted. They're always labeled, as are the first and last months. A label that's far from its dot is joined to it by a thin line, called a *leader*.
- **The inset** is always dated. If it's too crowded for any date, its earliest dot gets one anyway, on a white patch that covers some of the line. If it has no dot, a note under the plot says "The inset shows lines from May 2015 to Oct 2016", which runs from the start of the earliest line in view to the end of the latest.
- **The proportions** make the trail travel as far across as up and down, between 3:4 and 1.9:1.

## What's proved and what's tested

Stet proves the program's claims for every input, while a test tries only some inputs. These commands run the proofs and then the tests:

    stet prove --thorough
    stet test --thorough --scripts

The rules below are proved, except where they say otherwise. The proofs don't rule out a crash. They start from the options as the program understood them, so reading what you typed, including its case and spaces, is only tested. They stop at the layout, which is the plan of what goes where, so writing the SVG, the table and the messages is only tested too.

### The figures

- **The months that are read,** without `--only` or `--sum`, are just the rows that have both figures, taken from the right columns.
- **A file is refused** if a kept row has a bad month or figure, a part has a month twice, no row has a chosen value, or a summed column with no chosen value has one of the four names for a total beside another value. Otherwise it's read, unless the program finds a total above 1e15. This is proved for valid CSV with rows of one length, and with each needed column just once. Refusing other files, a total that's too large, or a period with no month to show is only tested.
- **A file in which no month has both figures** is refused with exit code 1, and no chart or table is written. With `--only` or `--sum`, a month needs both for every part. Any other file that's read goes on to have its figures worked out.
- **A month has a total** exactly when every part has both figures for it. The total is the exact sum of one figure from each part, so the order of rows can't change it. A month that only some parts have is noted, with a part that lacks it. That part's name is only tested, and so is turning decimals into whole units and back for the sum.
- **The season** is removed exactly when `--raw` is off and every calendar month appears at least three times with both figures above zero. Just then, the subtitle ends "Seasonally adjusted." Otherwise no figure is changed, except by `--smooth`, and zeros are given as the reason exactly when they alone stand in the way. Adjusting never adds, loses or moves a month. The adjusted figures themselves are only tested, and the limits below say how close they are.
- **The warning** that the adjustment is rough appears exactly when the chart is adjusted and some calendar month counts fewer than five times. It's always the last note.
- **Averaging** never changes which months are shown. Each average is made from just that measure's figures for its own month and the two calendar months before it, leaving out any that are missing. That it's their exact mean is only tested. That it's never above the largest of them or below the smallest is checked on every call, and the program would stop rather than plot it.
- **A period** keeps just the months from its first to its last. It changes neither their figures nor whether they're called adjusted or rough.
- **The order of work** is totals, season, averages and then the period. The table and the chart are handed the same result, in strict date order. That they print the same figures is only tested.

### The chart

- **Crossings** are looked for between every two pieces of the line that aren't neighbors. Whether they meet is worked out exactly, in whole numbers, but that and where they meet are only tested. The next two rules go by the crossings that the program found.
- **The line** joins each month to the very next one and to no other, in date order, in the plot and the inset. Between two such months that are in view, it's unbroken except within 8 pixels of a crossing at which it's the earlier stretch. That a bridge leaves a visible gap, that every month is in view in the plot, and lines that leave the inset are only tested.
- **A loop** that's called out is closed by a crossing, has no missing month, and measures at least three ordinary changes wide. Any unbroken loop that wide is called out, or shares months with one that is. Width goes by the greatest noise of the whole trail, of the loop's own months, and around its start and its end. The formula for width, the width of a loop with another inside it, that each trip is called out just once, and which closing dates it are only tested.
- **The noise** that a loop has to beat is measured before any averaging. The changes that count are those from one month to the very next that aren't zero, as reported or as adjusted. Working out the noise from them is only tested.
- **The first and last months** shown have a label, and so does a month with the most, and one with the fewest, of each measure as plotted. Every label of a month names that month and points at its place. The words under it, such as "most openings", choosing the earliest of tied months, that labels don't overlap, and that a leader keeps off the line and other dots are only tested.
- **The inset** has a date exactly when it has a dot, and otherwise it gets its note. A date on a white patch is the earliest dot's. The months in the note, that it appears at no other time, and that no line shows through a date are only tested.

Tests read the SVG back, on generated trails. They check that each dot is at its figures by the axes, and that the line, bridges, labels, inset and loops are drawn where they should be. The rest of the subtitle and the notes, the proportions, the turns, the arrows and the choice of tangle are only tested too.

## Limits

### Files

- A figure has to be 0, or from 0.000001 to 1e15, with no thousands separators. Anything else is refused as a mistake in the data, and so is a total above 1e15.
- Only the four names above are recognized as an export's own totals, so "Totals", "All regions" or a blank is added like any part.
- Two different values in a Shift-JIS file can be taken for one, so save such a file as UTF-8 first.
- The program won't overwrite its input, whether that's named or redirected by `<`, but it can't tell where a pipe's input comes from.
- Every pair of months is compared, so time grows faster than the data. A few decades take well under a second. It took 6 seconds to draw 250 years of pure noise, and 35 to draw 10,000 years of a random walk, or 50 with `--smooth`. Adding up an export of 1,200,000 rows took about a second and 280 MB.

### Loops and labels

- Where a cycle goes round more than once, the count of laps can be off by one, and a lap can be dated as one long loop around others.
- With `--smooth`, two one-month spikes can make a loop. The first dot, or one after a gap, may be a single month, although the subtitle calls it an average.
- The subtitle names every chosen value, even one with no rows in the chosen region.
- The leader of an ordinary date, which isn't a first, last or extreme month, can lie along the line.
- Text widths are estimates for Helvetica and Arial, and no test uses a real font.

### The seasonal adjustment

With only a few years, some of a real change can be taken for the season. Tests compare the adjusted figures with the truth, on made-up histories that have growth, a season of up to 30%, and jitter of up to 3%, with and without missing months. With no crash, and up to about a tenth of the months missing, every month is within 6% of the truth, or 0.1% if there's no jitter. The change from a month to the same month of another year is kept, however few years there are.

A crash here is a fall of 20% to 60% that recovers within about two years. The table gives the error in a history's worst month, for 100 histories with no month missing:

| Years | Crashes | Half are within | Nine in ten are within | Worst in a search of thousands |
|-|-|-|-|-|
| 3 | 1 | 5% | 12% | 57% |
| 4 | 1 | 3.5% | 7% | 16% |
| 5 | 1 | 3% | 3.5% | 6% |
| 5 | 2 | 4% | 8% | 25% |
| 8 | 2 | 3% | 3.5% | 8% |

A single lasting rise or fall, with no jitter, growth or missing month, comes out exactly, except after 12, 18 or 24 months of a history that's just 36 long. A fall of 40% there left a month over 10% off for about one season in ten, and 26% at worst.

The season is one fixed pattern, so there are three things that it can't follow however long the history, and the chart gives no warning of them:

- A real cycle of up to about three years can be partly taken for the season. Thirty years of an 18-month cycle that swung 30% each way left some months 7% off.
- So can repeated lasting changes. With a rise or fall of up to 40% about once a year, the worst month of 300 ten-year histories was 8% off.
- A season that fades or stops is still removed at its usual size, which can draw loops that never happened. When a season of 20% stopped after seven years, level figures of 1,000 were plotted from 835 to 1,253.

A history with most of its months missing can be much further off, however often each calendar month counts, and it gets no further warning. In ones whose figures jumped between 1 and 10, a 10 was drawn at up to 100.
