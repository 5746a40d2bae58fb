# Reviews

## 2027-01-08, at c4854c6
**No bug found.** Four cases below can hurt a user, though the program follows its rules in each.

### What was tried
- 1,500 random records against a new model that lists every way the weather could go. The exact
  chances, exclusions, windows, stretches, yearly counts and exit codes all agreed. The records had
  gaps, ties, rainless and always-wet months, seasons of every length, and years from 5 to the 9990s.
- Files with other separators, decimal commas, Latin-1, quotes, and a note that looks like a row. Files
  that were doubled, cut short, linked or slowly piped, and the report fed back in.
- Each option at and past its edges, and planting in the years 0 and 9999 and around 29 February.
- Size. 10,000 years of readings take 5 s and 470 MB. A year of dates takes 0.2 s for a 100-day crop,
  3 s for a one-year crop and 28 s for a two-year one. Nothing panicked.

NOTES.md says that only `--missing` may be given more than once, but so may `--counts`, `--exact` and
`--history`. That does no harm.

### For the owner to decide
Each case changes README.md's example, which gives 2027-10-01 to 2027-10-10 at 21.68%. Each exits
with 0, and none prints a warning.

1. **Should a month with no dry reading at all be trusted?** Some observers write down only the days
   when it rained. Blank the example's zeros outside November to January, with
   `sed -E '/-(11|12|01)-..,/!s/,0\.0$/,/'`. The window is then given as **11.27%**, with no further
   year left out. October has only wet days after wet days, so it's taken to rain daily for certain,
   and its 0 pairs after a dry day are never needed. With every zero blanked, nothing is recommended
   at first, but `--min-coverage 50` then gives **0.00%**. This follows from NOTES.md's "Weather that
   never came in a large enough sample has no chance", and from coverage being asked only of the
   season's months.
2. **Should a sample exclude a date whose chance it barely moves?** Use a crop with the one period
   `120,140,7`, and `--from 2027-07-15`. It recommends 2027-10-05 to 2027-10-14 at **35.33%**. Yet
   2027-08-06 to 2027-08-15 is at **7.34%**, and is excluded for its few pairs after a wet day in
   August. Making every August mostly wet, or mostly dry, moves those ten exact chances by less than
   1e-46. `--max-chance 30` leaves them out too. Step 4 of README.md counts any influence, however
   small, so a crop that's sensitive only late in its life can be sent to a much worse window.
3. **Should a cell that runs over several lines be refused, or reported?** In a file typed by hand,
   two ditto marks make one quoted cell, and a row is lost. This crop loses its flowering period, and
   gets 2027-11-24 to 2027-12-03 at **8.03%**:

       crop,stage,first_day,last_day,dry_days
       maize,emergence,0,15,10
       ",flowering,55,75,7
       ",grain filling,76,100,12

   It's valid CSV, and Python reads it the same way. But the report never lists the periods that it
   used, so nothing shows the loss. In a rain file, ditto marks turn every other day into a gap.
4. **Should a `--missing` value that looks like a list be refused?** Put 99.9 in the blank cells, with
   `sed 's/,$/,99.9/'`, and pass `--missing 99.9,-9999`. That's taken as one code, which matches
   nothing, so 99.9 is read as rain. It gives 2027-10-02 to 2027-10-11 at **17.79%**. README.md warns
   of an unnamed 99.9, but this user believes that they've named it.
