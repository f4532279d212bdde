# Notes

## Open questions about the spec
- **Which measure goes where?** "Openings against applicants" is read as openings up the side and applicants along the bottom, as in a Beveridge curve.
- **What is an extreme month?** It's taken to be a month with the most or the fewest openings or applicants *as plotted*, so after the seasonal swing is removed. Of tied months, the earliest is labeled.
- **How much larger than noise must a loop be?** Three times. Pure noise often makes loops a little wider than one ordinary month's change, and those shouldn't be called out.
- **What if the history is too short to show a season?** The figures are drawn as reported, and the chart says so.

## Rules that must always hold
1. The line only ever joins a month to the very next one, whatever order my rows are in.
2. A missing month breaks the line. Nothing is made up to fill it, and no loop runs across it.
3. The first, last and extreme months are always labeled, and I can read those labels.
4. A loop is called out only when it's larger than the ordinary month-to-month noise.
5. Where the trail crosses itself, the later stretch is on top.
6. Removing the seasonal swing doesn't remove a real change, and the chart says whether it was removed.
