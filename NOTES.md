# Notes

## Open questions
None.

## Rules that must always hold
1. Water is never counted twice: an upstream total never includes both a gauge and another that drains through it.
2. No measured water is left out: every gauge above with a reading is either counted, or drains through one that is.
3. When a gauge has no reading that day, the next ones above it stand in, and I can see whom they stand in for. A missing reading is never taken for zero.
4. The figures add up: the flow and the area accounted for are those of the counted gauges, and the rest is what's unmeasured and missed.
5. Rivers that share a name are kept apart.
6. Upstream is really upstream: the keys and the diagram follow the links in my files, and files that don't describe a river network are refused, with the reason.
7. None of the marks -999, -9999, -99999 and -999999 is ever counted as a flow.
8. I'm told of each doubt just when my files and options have it.
9. The list's order never changes which gauges it has, or their figures or remarks.
10. Each day in a history, shown or printed, has the main screen's figures and stand-ins for that day.
11. A day is called odd just when the rules in README.md's "Odd days" say so. A day that isn't judged never looks like one that passed.
12. A total's flow and its area always come from the same gauges.
13. In a total, a missing reading is never taken for zero, and every stand-in that's counted is named.
14. If the gauges counted above a gauge ever drain more than it does, I've been told of a doubt.

## Other rules
- Reaches join at the top of the reach that they flow into, so they're above every gauge on it.
- Gauges on one reach are ordered by area, and those with none are below all that have one. Of two with the same area, or both with none, the later in the file is downstream.
- The notice of doubts counts reaches. Of those that are too small, it names the first in the file and its largest inflow, the earlier of equals, with their areas in full if they'd look the same when rounded. Of tied gauges, it names the first that ties with an earlier one, and the earliest of those. A gauge with no area doesn't tie with one that has its reach's area. No key reaches the screen behind the notice.
- Of the gauges that drain less than their nearest gauges together, the notice gives the number and the first in the gauges' file, with its area and that sum, in full if they'd look the same when rounded.
- Of the marks that match no cell, the notice gives the number and the first that I gave, in quotes. Each `--missing` counts, even if it repeats another. A mark matches a cell with its exact text or its number, even one such as `NA` that needs no mark, so `na` doesn't match `NA`.
- With all four doubts, the notice has no blank lines between them, so that it can be read whole at 80 by 24 with ids and marks of up to 40 columns.
- A river is an unbroken run of reaches with one name, ignoring case. Where two of its name flow in, the larger carries it on, or the earlier in the file if they're the same size. A reach with another name or none, such as a lake, ends it. Names that differ in their inner spaces, or by Turkish capitals, are different names.
- A river is shown with the id of its last reach, which tells it from others of its name. Its mouth has a total for the gauges above, as a gauge does.
- Totals compare the same day's readings, with no allowance for travel time.
- If one row gives a gauge's flow for a day and another is blank or marked as missing, the flow is taken.
- A flow of 0 is a reading. If the gauges above give more than a gauge reads, the shortfall is shown as negative.
- The share missed is by that day's counted gauges. If their areas add up to more than the basin's, the program says so and gives no share. Both areas are given in full if they'd look the same when rounded.
- The files are refused, with the line, for a repeated id, an unknown reach or gauge, a loop, a cell that can't be read, a row with more or fewer cells than the header, two columns with a name that's read, two different flows for one gauge and day, or no reaches or flows at all. Ids are matched exactly, so 01 isn't 1. Blank rows are skipped, and headings are matched whatever their case.
- A last line with no line ending is read, and a quoted cell may span lines.
- Marks other than the four, such as -999.9, and a misnamed area column, are treated in a total as they are on the screen.
- Numbers are kept to a millionth, so -999.0000001 is the mark -999. Flows are shown to three places and areas to one, unless that would show them as zero. A long figure takes its room from the name beside it.
- It opens on the last day in the flows, at the gauge with the largest basin. The day stays within the flows' first and last.
- The diagram shows one basin at a time. A tributary that's ungauged or has more than 12 gauges and confluences is folded until the cursor enters it. While ungauged rivers are hidden, only its gauges count. Branches more than 10 deep share a lane.
- In the list of gauges above, nearest gauges of the same size, and the gauges under one with no reading, go from the diagram's bottom up. When the day changes, the choice stays on its row, or the last one, and doesn't follow its gauge.
- In the list of gauges above, ids of up to 40 columns are never cut short. If a remark such as "stands in for" doesn't fit beside its gauge, it goes on the next row. The diagram gives up rows so that the list shows three gauges with their remarks, and the rest are scrolled to.
- At a river's top confluence, ↑ carries on into the tributary. Of two nearest gauges of the same size, PgUp goes to the one that's drawn lower.
- Search ignores case and accents, and lists exact matches first, and then by basin size among matches that are as good. Its list cuts ids of over 40 columns and long names, and the chosen row is given in full below it.
- `=` opens the history of the diagram's gauge or mouth, even while I'm choosing in the list of gauges above. In a search it's an ordinary character, but it can't begin one.
- In a history, a gap is a nearest gauge with no reading, as on the main screen. A silent gauge further up isn't named. Gaps and stand-ins are in the list's order, and each kind says how many more didn't fit.
- The summary gives the usual ratio whenever a day has a ratio, even if no day is judged. Means are rounded once, like flows.
- A day with a reading and no gauge counted above stays in the means, with all its water unmeasured, and the summary counts such days. If they're all like that, there's no mean from above.
- The chart's scale fits the days around the chosen one, and always includes 0. Any flow but 0 has a bar, however small it is.
- If a history's figures are too long for one row, each day takes more rows, and none is cut.
- `--history` and `--total` take a gauge's exact id, and not a mouth's. Their lines end in LF, and ids are written as they are, in quotes if CSV needs them. Doubts don't change their exit code. Asking for both, or giving `--history` more than once, even for one gauge, is refused with exit code 2, before the files are read.
- In a total, a stand-in is "for" the gauge that I named, even if other silent gauges lie between them. Those aren't gaps. Each gauge's stand-ins go from the diagram's bottom up, as the list has them under a gap, and not by size as in that gauge's own list.
- A total whose gauges are repeated, or drain through one another, is refused with exit code 1, and nothing is printed.
- A total that's refused gives one reason: the first unknown id, or else one gauge that's repeated or one pair that overlaps. Whether it's refused doesn't depend on the readings.
