# Jobs and Applicants Trail

`trail` plots a job board's monthly openings against its applicants, joins the months in order, and writes an SVG. It removes the seasonal swing, shades the loops that are larger than the noise, puts dates and arrows at the turns, and enlarges the worst tangle in an inset. Where the trail crosses itself, the later stretch bridges the earlier one.

## Running it

    stet build
    tmp/main examples/board.csv -o tmp/board.svg
    tmp/main --raw --title "Hiring, as reported" < examples/board.csv > tmp/raw.svg

`--raw` keeps the seasonal swing, as for figures that are already adjusted. The example's figures are made up. The input is CSV like this:

    month,openings,applicants
    2024-01,1250,8040
    2024-02,,
    2024-03,1310,7925

Rows and columns may be in any order, and other columns are ignored. A month with no row, or with a blank figure, is missing. The exit code is 1 for a mistake in the data, 2 for a wrong option or input that can't be read, and 3 if the chart can't be written.

## How it decides

- **The season** is each calendar month's median ratio to the trend of the year around it. It's removed only when each of the twelve calendar months appears at least three times. A missing month doesn't count, and a month with a zero does. Otherwise both measures are drawn as reported, and the chart says so. With only a few years, some of a real change can still be taken for the season.
- **Noise** is each measure's median change from one month to the next.
- **A loop** is called out only if it's at least three such changes wide. Its width is four times its area over its perimeter, so a sliver or a scribble doesn't count.
- **The proportions** make the trail travel as far across as up and down, between 3:4 and 1.9:1.

Every pair of months is compared, so time grows faster than the data. A few decades take well under a second. 250 years of pure noise took 6 seconds, and 10,000 years of a random walk about a minute.

## What's proved and what's tested

These are proved, for every input:

- The months are in strict date order, and seasonal adjustment doesn't add, lose or move one.
- The subtitle ends "Seasonally adjusted." exactly when `--raw` is off and every calendar month appears at least three times. Otherwise the layout has the very figures that were read. Passing on `--raw`, leaving out months with a blank, and placing each dot at its figures are only tested.
- A piece of the line only ever joins a month to the very next one, and the trail has a piece for every such pair. That each piece is then drawn, apart from under a bridge, is only tested.
- In the layout, the first and last months have a label, and so does a month with the most, and one with the fewest, of each measure as plotted.
- No loop that's called out has a missing month in it, or a measured width under three. Measuring the width and the noise is only tested.

The rest is only tested, with examples and generated trails: reading the CSV, the adjusted figures, finding crossings and loops, the bridges, the turns, the arrows and the inset, that labels name the right month and don't overlap, and that the SVG shows what was laid out. Text widths are estimates for Helvetica and Arial.
