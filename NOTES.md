# Notes

## Open questions
None.

## Rules that must always hold
1. Water is never counted twice: a total never includes both a gauge and another that drains through it.
2. No measured water is left out: every gauge above with a reading is either counted, or drains through one that is.
3. A missing reading is never taken for zero. The next gauges above stand in, and on the screen or in a report I can see each one and whom it stands in for.
4. The figures add up: a total's flow and its area come from the same counted gauges, and the rest is what's unmeasured and missed.
5. Rivers that share a name are kept apart.
6. Upstream is really upstream: the keys and the diagram follow the links in my files, and files that don't describe a river network are refused, with the reason.
7. None of the marks -999, -9999, -99999 and -999999 is ever counted as a flow.
8. I'm told of each doubt just when my files and options have it, so the gauges counted above a gauge never drain more than it does without my being told.
9. The list's order never changes which gauges it has, or their figures or remarks.
10. Each day in a history, shown or printed, has the main screen's figures and stand-ins for that day.
11. A day is called odd just when the rules in README.md's "Odd days" say so. A day that isn't judged never looks like one that passed.

## Other rules

### The files
- The files are refused, with the line, for a repeated id, an unknown reach or gauge, a loop, a cell that can't be read, a row with more or fewer cells than the header, two columns with a name that's read, two different flows for one gauge and day, or no reaches or flows at all.
- Ids are matched exactly, so 01 isn't 1. Blank rows are skipped, and headings are matched whatever their case.
- Numbers are kept to a millionth, so -999.0000001 is the mark -999.
- A mark matches a cell with its exact text or its number, even one such as `NA` that needs no mark, so `na` doesn't match `NA`.
- A flow of 0 is a reading. If one row gives a gauge's flow for a day and another is blank or marked as missing, the flow is taken.

### The network
- Reaches join at the top of the reach that they flow into, so they're above every gauge on it.
- Gauges on one reach are ordered by area, and those with none are below all that have one. Of two with the same area, or both with none, the later in the file is downstream.
- A river is an unbroken run of reaches with one name, ignoring case. Where two of its name flow in, the larger carries it on, or the earlier in the file if they're the same size. A reach with another name or none, such as a lake, ends it. Names that differ in their inner spaces, or by Turkish capitals, are different names.
- A river is shown with the id of its last reach, which tells it from others of its name.

### The figures
- Totals compare the same day's readings, with no allowance for travel time. If the gauges above give more than a gauge reads, the shortfall is shown as negative.
- The share missed is by that day's counted gauges. If their areas add up to more than the basin's, the program says so and gives no share.
- Flows are shown to three places and areas to one, unless that would show them as zero. Wherever one area is called smaller than another, both are given in full if they'd look the same when rounded. A long figure takes its room from the name beside it.

### The notice of doubts
- For each doubt, it gives the number of reaches, gauges or marks that have it, and the first of them in its file or among my options.
- A reach that's too small is named with its largest inflow, the earlier of equals. A gauge that's too small is named with its area and the sum of its nearest gauges'.
- Ties are counted by the reach. It names the first gauge that ties with an earlier one, and the earliest of those. A gauge with no area doesn't tie with one that has its reach's area.
- A mark is named in quotes, and each `--missing` counts, even if it repeats another.
- A blank line follows each doubt unless there are all four, so that the notice can be read whole at 80 by 24 with ids and marks of up to 40 columns. No key reaches the screen behind it.

### The main screen
- It opens on the last day in the flows, at the gauge with the largest basin. The day stays within the flows' first and last.
- The diagram shows one basin at a time. A tributary that's ungauged or has more than 12 gauges and confluences is folded until the cursor enters it. While ungauged rivers are hidden, only its gauges count. Branches more than 10 deep share a lane.
- At a river's top confluence, ↑ carries on into the tributary. Of two nearest gauges of the same size, PgUp goes to the one that's drawn lower.
- In the list of gauges above, nearest gauges of the same size, and the gauges under a gap, go from the diagram's bottom up. When the day changes, the choice stays on its row, or the last one, and doesn't follow its gauge.
- In that list, ids of up to 40 columns are never cut short. If a remark such as "stands in for" doesn't fit beside its gauge, it goes on the next row. The diagram gives up rows so that the list shows three gauges with their remarks, and the rest are scrolled to.
- Search ignores case and accents, and lists exact matches first, and then by basin size among matches that are as good. Its list cuts ids of over 40 columns and long names, and the chosen row is given in full below it.

### The history
- `=` opens the history of the diagram's gauge or mouth, even while I'm choosing in the list of gauges above. In a search it's an ordinary character, but it can't begin one.
- Gaps and stand-ins are named in the list's order, and each kind says how many more didn't fit. A silent gauge above a gap isn't named.
- The summary gives the usual ratio whenever a day has a ratio, even if no day is judged. Means are rounded once, like flows.
- A day with a reading and no gauge counted above stays in the means, with all its water unmeasured, and the summary counts such days. If they're all like that, there's no mean from above.
- The chart's scale fits the days around the chosen one, and always includes 0. Any flow but 0 has a bar, however small it is.
- If the figures are too long for one row, each day takes more rows, and none is cut.

### The reports
- `--history` and `--total` take a gauge's exact id, and not a mouth's. Their lines end in LF, and ids are written as they are, in quotes if CSV needs them. Doubts don't change their exit code.
- A second `--history` is refused even if it names the same gauge. That, and asking for both reports, are refused before the files are read.
- If its gauges are refused, a report prints nothing, and gives one reason: the first unknown id, or else one gauge that's repeated or one pair that overlaps. Whether they're refused doesn't depend on the readings.
- In a total, a stand-in is "for" the gauge that I named, even if other silent gauges lie between them. Those aren't gaps. Each gauge's stand-ins go from the diagram's bottom up, and not by size as in that gauge's own list.
