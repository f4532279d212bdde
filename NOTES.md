# Notes

## Open questions about the spec
- Where a cycle keeps to one track, where does one lap end and the next begin? The ticket dates a trip by its closing with the fewest months, but such a track closes all along the way, and a closing from the middle of one lap to the middle of the next would leave one loop for two. So for now the count comes first, by the rule on laps below. Over many laps the count can still be off by one. And if the months left between laps, or at both ends, add up to a whole lap, that's called out as one long loop around the others, since it's wide enough without them.

## Rules that must always hold
1. The line only ever joins a month to the very next one, whatever order my rows are in.
2. A missing month breaks the line. Nothing is made up to fill it, and no loop runs across it.
3. The first, last and extreme months of those shown are always labeled, and I can read those labels.
4. One trip round is called out as one loop, and only when it's larger than the ordinary month-to-month noise. With `--smooth`, a loop has to beat the noise of single months.
5. Where the trail crosses itself, the later stretch is on top. The line is bridged only where the trail really meets itself.
6. Removing the seasonal swing doesn't remove a real change, except that with only a few years some of one can be taken for the season. For a single crash and its recovery, that means fewer than five years. And the season is one fixed pattern, so a short cycle, repeated lasting changes, or a season that itself changes can distort the adjusted figures, however long the history.
7. The chart says "Seasonally adjusted." exactly when I didn't ask for `--raw` and every calendar month appears at least three times with both figures above zero, in the chosen market's whole history.
8. When it doesn't say so, every figure is drawn as I reported it, or is the total of those that I reported. With `--smooth`, it's the average of such figures.
9. An adjusted chart says that it's rough exactly when some calendar month appears fewer than five times with both figures above zero, in that same history. A very patchy one gets no further warning.
10. Every inset is dated, by a label or by its note.
11. A total never leaves out a part, or counts one twice. A row called "Total" is never added to its own parts unless I chose it.
12. The order of my rows never changes a figure.
13. Choosing a period never changes a month's figures.
14. The table and the chart show the same months and figures.
15. The same months are shown with `--smooth` as without it.
16. An average is never above the largest figure that it's made from, or below the smallest.
17. A file in which no month has both figures is refused.

## Other rules
- Openings go up the side, and applicants along the bottom.
- An extreme month has the most or the fewest openings or applicants as plotted. Of tied months, the earliest is labeled.
- A month may be written as any date in it, such as 2024-03-01, in the file or in `--from` and `--to`. A month that's listed twice for one part is refused, even if one row is blank.
- A figure is 0, or from 0.000001 to 1e15, with no thousands separators. Anything else is refused.
- A total is the exact decimal sum of its figures, so 0.1 and 0.2 tie with 0.3.
- An average is the exact decimal mean of its figures, rounded once, so 0.1, 0.2 and 0.3 tie with three months of 0.2.
- The first months of a period are averaged with those before `--from`. If one of those is missing, neither the chart nor standard error says so.
- A month that's outside the period is still checked, and so is its total, since the season rests on them. A row that `--only` leaves out still needs as many cells as the header.
- A row with blank figures still makes a part, but one whose every cell is blank doesn't.
- A total's name is refused beside any other value in the column's kept rows: a blank one, another name for a total, or one in a different month or with no figures. The message names the column's first such row.
- In a file that isn't UTF-8, values are still told apart, and `--only` has to give the same bytes.
- `--only` splits at its first "=". With nothing after that, it keeps the rows whose cell is blank, and the subtitle calls that value "(blank)".
- The line about a month with no total names the first part in the file that lacks a figure, as that part's first row spells it. These lines are printed even if the run then fails for having no month to show.
- Missing months before the first full one in the period, or after the last, aren't shown as gaps.
- `--out` refuses to overwrite the input, whether it's named or redirected by `<`. It can't tell where a pipe's input comes from.
- Other columns may share a heading, but each of the three, and each that an option names, has to appear just once.
- Both measures are adjusted or neither is. A zero stays zero. Once a history is adjusted, a figure above zero helps to set its own measure's season even if that month's other figure is zero. No figure is scaled by more than the ratio of its measure's largest figure to its smallest above zero.
- Noise is measured before any averaging, for turns as well as loops. It leaves out months in which the measure didn't change, as reported or as adjusted. It's never less than the least by which two reported figures in the period differ. A loop has to beat the noise of the whole trail, of its own months, and around its start and its end.
- Crossings go by the exact decimals, and by averages before they're rounded. So on an unadjusted chart, tripling every figure never changes them. A figure or a total of over 15 significant digits counts as it was rounded.
- Coming back to exactly the same spot counts as crossing. Retracing a stretch, or touching the line with the loose end beside a missing month, may not. A trail that nearly closes has no loop.
- Of a trip's closings that are wide enough, the one with the fewest months gives its dates, shading and width, and the earliest wins a tie.
- A loop inside another is called out too. The outer one has to be wide enough without it, and is then no repeat of it, however many months it takes.
- A closing that shares months with other loops is a repeat unless it still goes round without them. What's left has to be wide enough, and open by no more than its width. So a last lap counts once it's about two thirds done.
- Where laps follow one track, a closing that takes more than about a sixth of each of two laps gives way to the laps' own, even if it has fewer months. Two laps may share a few months.
- A loop with no room for its label is still shaded, and listed under the plot.
- Wherever there's room, the leader of a first, last or extreme month neither runs along the line nor passes through another dot. Crossing the line is fine, and so is a dot that overlaps its own. A place has room if the words cover at most one piece of the line there, or no more than they otherwise would.
- Dates other than the first, last and extreme months are left out where there's no room, except for the one that a crowded inset needs. That one is on solid white, and may hide other dots as well as some line.
- There's an inset only if three crossings are close together, and it shows at least three. It goes in an empty part of the plot, or else beside it.
- The note on an inset with no dot goes by the lines that are drawn in it, so it leaves out one that only clips a corner and is wholly under a bridge there. It comes before the note on missing months.
- The axes fit the data, and needn't start at zero.
- Hovering over a dot shows its month and its figures as plotted, to four significant digits or the nearest whole number, whichever is finer.
