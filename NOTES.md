# Notes

## Rules that must always hold
1. The line only ever joins a month to the very next one, whatever order my rows are in. A missing month breaks it. Nothing is made up to fill the break, and no loop runs across it.
2. The first, last and extreme months of those shown are always labeled, and I can read those labels.
3. Every inset is dated, by a label or by its note.
4. One trip round is called out as one loop, and only when it's larger than the ordinary month-to-month noise. With `--smooth`, that's the noise of single months. Where a cycle goes round more than once, I accept that the count of laps can be off by one.
5. Where the trail crosses itself, the later stretch is on top. The line is bridged only where the trail really meets itself.
6. Removing the seasonal swing doesn't remove a real change, except that with only a few years some of one can be taken for the season. For a single crash and its recovery, that means fewer than five years. And the season is one fixed pattern, so a short cycle, repeated lasting changes, or a season that itself changes can distort the adjusted figures, however long the history.
7. The chart says "Seasonally adjusted." exactly when I didn't ask for `--raw` and every calendar month appears at least three times with both figures above zero, in the chosen market's whole history. It adds that this is rough exactly when some calendar month so appears fewer than five times.
8. When the chart isn't adjusted, every figure is drawn as I reported it, or is the total of those that I reported. With `--smooth`, it's the average of such figures.
9. A total never leaves out a part, or counts one twice. A row called "Total" is never added to its own parts unless I chose it.
10. Neither the order of my rows nor choosing a period ever changes a month's figures.
11. Averaging never changes which months are shown, and an average is never above the largest figure that it's made from, or below the smallest.
12. The table and the chart show the same months and figures.
13. A file in which no month has both figures is refused.

## Other rules

### Reading the file
- A month may be written as any date in it, such as 2024-03-01, in the file or in `--from` and `--to`.
- Other columns may share a heading, but month, openings and applicants each have to appear just once.
- A row with blank figures still makes a part, and still counts if its month is listed twice. A row whose every cell is blank is skipped.
- A month that's outside the period is still checked, and so is its total, since the season rests on them. A row that `--only` leaves out still needs as many cells as the header.
- `--only` splits at its first "=". With nothing after that, it keeps the rows whose cell is blank, and the subtitle calls that value "(blank)".
- In a file that isn't UTF-8, values are compared byte by byte, and `--only` has to give the same bytes. Any byte that would be a letter from A to Z has its case ignored, even if it's half of another character.
- A total's name is refused even if the other value is blank, is another name for a total, is in a different month or has no figures. The message names the column's first kept row that's called a total.
- The line about a month with no total names the first part in the file that lacks a figure, as that part's first row spells it. These lines are printed even if the run then fails for having no month to show.

### Figures
- Totals and averages are worked out in exact decimals and rounded once, so 0.1 and 0.2 add up to a tie with 0.3, and 0.1, 0.2 and 0.3 average to a tie with 0.2.
- Both measures are adjusted or neither is. A zero stays zero. Once a history is adjusted, a figure above zero helps to set its own measure's season even if that month's other figure is zero. No figure is scaled by more than the ratio of its measure's largest figure to its smallest above zero.
- If a month that's averaged in from before `--from` is missing, neither the chart nor standard error says so. Nor are missing months shown as gaps before the period's first full month, or after its last.

### Crossings and loops
- Crossings go by the exact decimals, and by averages before they're rounded. So on an unadjusted chart, tripling every figure never changes them. A figure or a total of over 15 significant digits counts as it was rounded.
- Coming back to exactly the same spot counts as crossing. Retracing a stretch, or touching the line with the loose end beside a missing month, may not. A trail that nearly closes has no loop.
- Turns go by the same noise as loops. Noise is never less than the least by which two reported figures in the period differ.
- The closing that dates a loop also gives its shading and its width. Of closings with equally few months, the earliest wins.
- A closing that shares months with other loops is a repeat unless it still goes round without them, however many of its months they take. What's left has to be wide enough, and open by no more than its width. So a last lap counts once it's about two thirds done.
- Where laps follow one track, a closing that takes more than about a sixth of each of two laps gives way to the laps' own. Two laps may share a few months.

### The chart
- Openings go up the side, and applicants along the bottom. The axes fit the data, and needn't start at zero.
- Of months that tie for an extreme, the earliest is labeled.
- Wherever there's room, the leader of a first, last or extreme month neither runs along the line nor passes through another dot. Crossing the line is fine, and so is a dot that overlaps its own. A place has room if the words cover at most one piece of the line there, or no more than they otherwise would.
- Other dates, and the labels of loops, are left out where there's no room. Such a loop is still shaded, and listed under the plot.
- There's an inset only if three crossings are close together, and it shows at least three. It goes in an empty part of the plot, or else beside it. The white patch under a crowded inset's date may hide other dots.
- The note on an inset with no dot goes by the lines that are drawn in it, so it leaves out one that only clips a corner and is wholly under a bridge there. It comes before the note on missing months.
- Hovering over a dot shows its month and its figures as plotted, to four significant digits or the nearest whole number, whichever is finer.
