# Reviews

## 2027-01-07, after `--total` was added

### What I tried
- `--total` and `--history` against a model of my own, on 1,500 random networks with shuffled rows and columns, odd ids, ties, zero areas, repeats and marks. Every figure, stand-in and refusal agreed. The order within one gauge's stand-ins was checked only on the ticket's cases 1 and 3.
- Odd numbers, dates and options, and files that were cut short, doubled, linked, piped, wrongly quoted or not UTF-8.
- The screen in a real terminal, with keys in bursts, pasting, names in other scripts or with control characters, huge flows, and 1,400 bursts of random keys at sizes from 1 by 1 to 200 by 60. Nothing panicked.
- The ticket's case 7, a chain of 200,000 rivers, and a basin of 500,000 reaches with a century of flows.

I found one bug, which is about time. I found no wrong figure.

### Bug: one mistyped year turns seconds into minutes, and freezes the screen
This makes a river of case 7's size, with a second gauge on each tributary:

    import datetime as d
    N = range(1000); days = [d.date(2016, 1, 1) + d.timedelta(i) for i in range(3653)]
    def w(f, head, rows): open(f, 'w').write(head + '\n' + ''.join(r + '\n' for r in rows))
    w('r.csv', 'reach,river,flows_into,area_km2', ['m,Main,,9000'] + [f't{i},T,m,5' for i in N])
    w('g.csv', 'gauge,name,reach,area_km2', ['end,,m,'] + [f'g{i},,t{i},\ns{i},,t{i},2' for i in N])
    w('f.csv', 'gauge,date,flow_m3s', [f'{k}{i},{x},1' for k in 'gs' for i in N for x in days])

Its total takes 2.4 s, with loading. Now add one row with 1025 for 2025:

    echo g1,1025-03-04,1 >> f.csv
    tmp/main r.csv g.csv f.csv $(seq -f '--total g%g' 0 999) > bay.csv

**The right answer** is 365,546 rows within seconds. The typo adds one reading, and 361,892 of the rows are just a date and `,,0,1000,`. `--total g1` prints as many rows from the same files in 1 s.

**What it did:** it took 269 s, with nothing on standard error. On the screen, `=` at the opening gauge froze the program for 266 s. It showed no sign of work, and Ctrl-Q and Ctrl-C did nothing until it was over. On similar files, with 0202-03-04 or 9999-12-31 as the stray date, I stopped `--total` after 400 s. With the first of those, `--history` had printed nothing by then.

Long, sparse records are slow without any typo. With 8,000 gauges, of which 600 had up to 33 years of flows within one century, the lowest gauge's `--total` took 21 s, its `--history` 69 s, and `=` 24 s.

### For the owner to decide
These aren't bugs, but each could mislead. All use the sample, and exit with 0 and no warning.

1. **A total says nothing of areas that can't be right.** Give 1040 an area of 30, for 300. `--total 1040` then has an area of 30 on most days, and 128 on 03-04, when two gauges above it stand in. The screen would say "check the areas". Likewise, 2400 for 2030's 240, on a reach of 250, makes case 1's area 2700. Should either be a doubt?
2. **A flows file that's cut off in its last number is used.** If it ends in `1060,2026-03-07,1`, for 14.47, the total is 1. Should a last line with no line ending be a doubt? Some good files end that way too.
3. **`--history 1040 --history 1050` prints only 1050's history,** and the CSV doesn't name its gauge. That's an easy slip now that `--total` is repeated. Should it be refused?
4. **Two ditto marks in an ignored column swallow rows.** Add a `note` column to the flows, with a lone `"` in 1040's rows for 03-05 and 03-06. That's valid CSV for one cell over two lines, so 03-06's reading is lost, and stand-ins give 4.52 for 8.32. Should a cell with a line break be a doubt?
5. **Two things that you settled for the screen now reach a total, where they're harder to see.** A mark of -999.9 in 1040's blank makes case 1's flow for 03-04 -985.11, with no gap. If the gauges' areas are headed `area`, and no two gauges share a reach, the reaches' areas are used, and case 1 has 550 for 540. Do those answers stand?

## 2027-01-07, a second look at the same code

### What I tried
The review above compared the reports with a model, so I looked mainly at the screen's answers.

- The main screen in a real terminal, against a model of my own, with about 10,000 random steps on 150 random networks. The figures, shares, †, stand-ins and "counted" marks agreed, and so did where ←, PgUp, PgDn, the list and a search led. I didn't model where ↑ and → lead, or the branches' lines.
- The history against another, with 5,000 keys on 200 records that had gaps, zeros, negative flows and long ids. The bars, scale, marks, `<` and `>`, and the gaps and stand-ins with their "more" counts all agreed.
- Searching for 30 names in several scripts, in capitals and without accents. The mouse, resizing while in the list, long names at 80 by 24, and whether a key, click or paste gets behind a dialog.
- Four signals, quitting from dialogs, a full disk and having no terminal. The terminal was always restored, and lost output gave exit code 1.
- A flows file of 5.6 GB with 115 million readings, whose total took 20 s and 10 GB. In one basin of 2.7 million reaches, moves answered at once, and a search took about 0.2 s a letter.

I found no new bug. The code hasn't changed since the bug above was found, so that's still open.

### For the owner to decide
All use the sample.

1. **A `--missing` mark that matches nothing gives no warning.** Put -99 in 1040's blank for 03-04, and give two marks as `--missing -99,-88`. That's taken as one mark, so `--total 1040` prints `2026-03-04,-99,300,0,` and exits with 0, where `--missing -99` gives 8.17 from stand-ins. The same happens with a typographic minus, as in `−99` pasted from a document. Should a mark that's never used be a doubt?
2. **`--history` doesn't say when the areas disagree.** Give 1040 an area of 150. The screen says "check the areas" on 03-05, as NOTES.md has it. `--history 1040` just leaves the share and the ratio blank on six days, with nothing on standard error and exit code 0. Blanks are what you asked for, but 03-05 is no longer called low, and nothing says why. Should it warn? This goes with question 1 above.
3. **A gap can hide areas that can't be right.** With that same area of 150, the screen for 03-04 says that the gauges above miss 14.7%, though the nearest ones drain 180 km². "With no gaps they'd miss" is left out, and nothing says "check the areas". Should it say so on such days too?
4. **"Check the areas" can give two that look the same.** Give 1025 an area of 18.04, and go to Fern Brook's mouth. It reads "18.0 km², but gauges above drain 18.0, so check the areas". The opening notice gives such areas in full. Should this line too?
