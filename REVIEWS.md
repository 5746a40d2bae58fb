# Reviews

## 2027-01-08, at c4854c6
**No bug found.** Four cases below can hurt a user, though the program follows its rules in each.

### What was tried
- 1,500 random records against a new model that lists every way the weather could go. The exact
  chances, exclusions, windows, stretches, yearly counts and exit codes all agreed. The records had
  gaps, ties, rainless and always-wet months, seasons of every length, and years from 5 to the 9990s.
- Files with other separators, decimal commas, Latin-1, quotes, and a note that looks like a row. Files
  that were doubled, cut short, linked or slowly piped, and the report fed back in.
- Each option at and past its edges, and planting in the years 0 and 9999 and around 29 February.
- Size. 10,000 years of readings take 5 s and 470 MB. A year of dates takes 0.2 s for a 100-day crop,
  3 s for a one-year crop and 28 s for a two-year one. Nothing panicked.

NOTES.md says that only `--missing` may be given more than once, but so may `--counts`, `--exact` and
`--history`. That does no harm.

### For the owner to decide
Each case changes README.md's example, which gives 2027-10-01 to 2027-10-10 at 21.68%. Each exits
with 0, and none prints a warning.

1. **Should a month with no dry reading at all be trusted?** Some observers write down only the days
   when it rained. Blank the example's zeros outside November to January, with
   `sed -E '/-(11|12|01)-..,/!s/,0\.0$/,/'`. The window is then given as **11.27%**, with no further
   year left out. October has only wet days after wet days, so it's taken to rain daily for certain,
   and its 0 pairs after a dry day are never needed. With every zero blanked, nothing is recommended
   at first, but `--min-coverage 50` then gives **0.00%**. This follows from NOTES.md's "Weather that
   never came in a large enough sample has no chance", and from coverage being asked only of the
   season's months.
2. **Should a sample exclude a date whose chance it barely moves?** Use a crop with the one period
   `120,140,7`, and `--from 2027-07-15`. It recommends 2027-10-05 to 2027-10-14 at **35.33%**. Yet
   2027-08-06 to 2027-08-15 is at **7.34%**, and is excluded for its few pairs after a wet day in
   August. Making every August mostly wet, or mostly dry, moves those ten exact chances by less than
   1e-46. `--max-chance 30` leaves them out too. Step 4 of README.md counts any influence, however
   small, so a crop that's sensitive only late in its life can be sent to a much worse window.
3. **Should a cell that runs over several lines be refused, or reported?** In a file typed by hand,
   two ditto marks make one quoted cell, and a row is lost. This crop loses its flowering period, and
   gets 2027-11-24 to 2027-12-03 at **8.03%**:

       crop,stage,first_day,last_day,dry_days
       maize,emergence,0,15,10
       ",flowering,55,75,7
       ",grain filling,76,100,12

   It's valid CSV, and Python reads it the same way. But the report never lists the periods that it
   used, so nothing shows the loss. In a rain file, ditto marks turn every other day into a gap.
4. **Should a `--missing` value that looks like a list be refused?** Put 99.9 in the blank cells, with
   `sed 's/,$/,99.9/'`, and pass `--missing 99.9,-9999`. That's taken as one code, which matches
   nothing, so 99.9 is read as rain. It gives 2027-10-02 to 2027-10-11 at **17.79%**. README.md warns
   of an unnamed 99.9, but this user believes that they've named it.

## 2027-01-08, a second review, at 945cace
**Two bugs found,** both in reading files with decimal commas. Neither gives a wrong chance. Each
input below changes README.md's example, which gives 2027-10-01 to 2027-10-10 at 21.68%.

### Bugs, worst first
1. **A valid file is refused if an unused column's name has several commas.** Pass the record through
   `sed 's/,/;/; s/\./,/; 1s/$/;status (real, estimado, duvidoso, acumulado)/; 2,$s/$/;real/'`:

       date;rain_mm;status (real, estimado, duvidoso, acumulado)
       1991-01-01;0,0;real

   - Right answer: the example's report. README.md says "Both files may have semicolons, decimal
     commas and other columns", and Python's CSV writer gives just these bytes for these cells.
   - What it did: exit 2, with `the first row has no column named date`, which is false.
   - Quoting that name gives `line 1: an unquoted cell contains a quote`, and quoting all three gives
     `line 1: there's text after a cell's closing quote`. It also fails with tabs for semicolons, and
     with the name `Posto 121, Quixadá, CE, Brasil`.
   - The file is read correctly with one comma fewer in the name, with decimal points, or with line
     5's reading blank. So one gauge's export can work, and the next one's be refused.
2. **Two early rows with an extra cell are blamed on the header.** Use
   `sed 's/,/;/; s/\./,/; 5,6s/$/;estimado/'`, as if a note had been typed beside two readings.
   - Right answer: `line 5: a row has a different number of cells than the header`. That's how it
     reports the same two notes on lines 50 and 51.
   - What it did: exit 2, with `the first row has no column named date`. That row is `date;rain_mm`,
     so the user is sent to mend a line that's right.

### What else was tried
- One record written in 3,000 ways, with mixed separators, quoting, encodings, line endings, orders,
  blank rows and other columns. All gave the same report. With a name like bug 1's among the possible
  columns, 182 of another 3,000 were refused, and none was misread.
- About 60 odd amounts, dates and files, names that differ only in case, and `--missing` with its
  value left off. Nothing panicked.
- Records of 3 to 12 years, unread Sundays, blank years, months filled with zeros, and a window that
  falls in two seasons' years. No record of 3, 4 or 6 years got a recommendation.
- A year of dates for an 18-month crop takes 6 s. `--exact`, `--window 90` and `--history` each add
  under 1 s. The example's exact fractions are all in lowest terms.

### For the owner to decide
Each of these follows the written rules, and exits with 0 with no warning. The first review's four
cases are still open.

1. **Should a rainless month in the rainy season be questioned?** A gauge that nobody read may be
   filled in with zeros. Three such Decembers, by `sed -E '/^(1995|2005|2015)-12/s/,.*/,0.0/'`, move
   the window to 2027-10-24 to 2027-11-02, at **38.28%**.
2. **Should a `--missing` code that matches no cell be reported?** A Brazilian spreadsheet may write
   9999 as `9.999`. With `sed 's/,/;/; s/\./,/; s/;$/;9.999/'` and `--missing 9999`, each gap is read
   as about 10 mm of rain, which gives **18.27%**. A code with a stray space or CR matches nothing
   either, so `sed 's/,$/,99.9/'` with `--missing ' 99.9'` gives **17.79%**.
3. **Should the report say when its dates belong to two different seasons?** With `--season 2-4`,
   September goes with the season before it, and October with the one after, but both get the same
   outlook. Add `--from 2027-09-26 --to 2027-10-05 --history`. Each year's row then mixes plantings a
   year apart, and 2003-10-10 is the first damage of both 2003 and 2004. With `--outlook 100/0/0`,
   `at least` jumps from **10.00%** on 30 September to **40.00%** on 1 October.
4. **Should a year that's all blank be listed as left out?** After `sed -E '/^200[0-4]/s/,.*/,/'`,
   "Years left out for gaps" has 1999/00 and 2004/05. The four seasons between them have rows in the
   file but are in no list, so that line understates what was lost.
