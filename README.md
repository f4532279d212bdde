# Jobs and Applicants Trail

`trail` plots a job board's monthly openings against its applicants, joins the months in order, and writes an SVG. It removes the seasonal swing, shades the loops that are larger than the noise, puts dates and arrows at the turns, and enlarges the worst tangle in an inset. Where the trail crosses itself, the later stretch bridges the earlier one.

## Running it

    stet build
    tmp/main examples/board.csv -o tmp/board.svg
    tmp/main --raw --title "Hiring, as reported" < examples/board.csv > tmp/raw.svg

`--raw` keeps the seasonal swing, as for figures that are already adjusted. The example's figures are made up. The input is CSV like this:

    month,openings,applicants
    2024-01,1250,8040
    2024-02,,
    2024-03,1310,7925

Rows and columns may be in any order, and other columns are ignored. A month with no row, or with a blank figure, is missing. The exit code is 1 for a mistake in the data, 2 for a wrong option or input that can't be read, and 3 if the chart can't be written.

## How it decides

- **The season** is each calendar month's median ratio to the trend of the year around it. It's removed only when each of the twelve calendar months counts at least three times. A month counts only if both its figures are above zero, so a board that has a zero every August is never adjusted. Otherwise both measures are drawn as reported, and the subtitle says that it needs each calendar month three times, adding "without a zero" if only zeros stand in the way. With only a few years, some of a real change can still be taken for the season, and the last section says how much. So if a chart is adjusted and some calendar month counts fewer than five times, the last note under the plot says that the adjustment is rough.
- **Noise** is each measure's median change from one month to the next.
- **A loop** is called out only if it's at least three such changes wide. Its width is four times its area over its perimeter, so a sliver or a scribble doesn't count. If the line has a break, the note on missing months adds "No loop is called out across a break." And if the trail then crosses itself with no loop, the chart says only that no *unbroken* loop stands out from the noise.
- **The inset** is always dated. If it's too crowded for any date, its earliest dot gets one anyway, on a white patch that covers some of the line. If it has no dot, a note under the plot says "The inset shows lines from May 2015 to Oct 2016", which runs from the start of the earliest line in view to the end of the latest.
- **The proportions** make the trail travel as far across as up and down, between 3:4 and 1.9:1.

Every pair of months is compared, so time grows faster than the data. A few decades take well under a second. 250 years of pure noise took 6 seconds, and 10,000 years of a random walk about a minute.

## What's proved and what's tested

These are proved, for every input. The proofs don't rule out a crash of the program.

- **Reading.** Each month that's read has the month and figures of a row, taken from the right columns, and each row that has both figures is read. Given valid CSV with rows of one length and each of the three columns once, the file is accepted exactly when some row has both figures, no month or figure is invalid, and no month is listed twice. Refusing any other file, and the messages, are only tested.
- **The order.** The months are in strict date order, and seasonal adjustment doesn't add, lose or move one. The command lays out what it read, passes on `--raw`, and draws that layout.
- **The subtitle** ends "Seasonally adjusted." exactly when `--raw` is off and every calendar month appears at least three times with both figures above zero. Otherwise the layout has the very figures that were read, and it gives zeros as the reason exactly when they alone stop the adjustment. The wording of the reasons, and that the subtitle fits on the page, are only tested. So are the adjusted figures, as below.
- **The warning** that the adjustment is rough is the last note exactly when the chart is adjusted and some calendar month appears fewer than five times with both figures above zero. Otherwise it isn't among the notes.
- **The inset's date.** In the layout, an inset has a date exactly when it has a dot, and a date on a white patch is the earliest dot's. An inset with no date gets its note. The months in that note, that it appears at no other time, and that no line shows through a date, are only tested.
- **The line.** In the layout of the plot and of the inset, each stroke lies between a month and the very next one, and the strokes are in date order. If both such months are in the frame, strokes cover the whole way between them, except within 8 pixels of a crossing at which they're the earlier stretch. Every two pieces that aren't neighbors are checked for a crossing. Whether and where two pieces meet, that a bridge leaves a visible gap and is drawn over earlier dots and arrows, that every month is in the plot's frame, and lines that leave the inset are only tested.
- **Labels.** In the layout, the first and last months have a label, and so does a month with the most, and one with the fewest, of each measure as plotted. Every label of a month, in the plot or the inset, is headed by that month and points at its place. The roles under the heading, that the earliest of tied months is chosen, and that labels don't overlap, are only tested.
- **Loops.** Each loop that's called out is closed by a crossing, has no missing month, and has a measured width of at least three. If no other is inside it, that's the width of its own outline, in the greatest noise of the whole trail, of its own months, and around its start and its end. No unbroken stretch that a crossing closes, and that's three wide both in that noise and in the whole trail's, is missed unless it shares months with a loop that's called out. Noise is taken from just the changes between one month and the very next that aren't zero, as reported or as plotted. Picking out a period's months, the median and its lower limit, the formula for width, loops inside loops, and repeats are only tested, against plain versions.

The proofs stop at the layout. Tests read the SVG back, on generated trails, and check that each dot is at its figures by the axes, and that the line, the bridges, the labels with their roles, the inset and the loops are drawn where they should be. The sentences about noise and breaks, the proportions, the turns, the arrows and the choice of tangle are only tested too. Text widths are estimates for Helvetica and Arial, and no test uses a real font.

### How close the adjusted figures are

Tests compare them with the truth, on made-up histories that have growth, a season of up to 30%, and jitter of up to 3%, with and without missing months. With no crash, and up to about a tenth of the months missing, every month is within 6% of the truth, or 0.1% if there's no jitter. A crash here is a fall of 20% to 60% that recovers within about two years. This is the error in a history's worst month, for 100 histories with no month missing:

| Years | Crashes | Half are within | Nine in ten are within | Worst in a search of thousands |
|-|-|-|-|-|
| 3 | 1 | 5% | 12% | 57% |
| 4 | 1 | 3.5% | 7% | 16% |
| 5 | 1 | 3% | 3.5% | 6% |
| 5 | 2 | 4% | 8% | 25% |
| 8 | 2 | 3% | 3.5% | 8% |

A single lasting rise or fall, with no jitter, growth or missing month, comes out exactly, except after 12, 18 or 24 months of a history that's just 36 long. A fall of 40% there left a month over 10% off for about one season in ten, and 26% at worst.

A history with most of its months missing can be much further off, however often each calendar month counts. In ones whose figures jumped between 1 and 10, a 10 was drawn at up to 100.

The change from a month to the same month of another year is kept, however few years there are.
