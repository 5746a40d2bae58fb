# Notes

## Rules that must always hold
1. A missing reading is never taken for a dry day, and the days on either side of it are never
   counted as following each other.
2. No amount above `--max-mm` is ever counted as rain, or taken as a gap unless `--missing` names it.
3. A record is refused for unwritten zeros just when some calendar month, over all the years, has 20
   or more readings, none of exactly 0, and 20 or more missing days between the record's first and
   last readings.
4. If a file's first row names the needed columns under just one of the four separators, the file is
   read by that one, whatever its other columns and rows hold.
5. A year is never put in a drier class than a year that had less rain.
6. A date's chance is exactly that of all the ways the weather could go that have a damaging spell,
   weighted by the outlook. A dry run carries on across the end of a month or a year, and a season
   with several spells counts once.
7. A date is excluded just when it depends on too little data.
8. No date that's excluded or of certain damage is ever recommended, in a window or a stretch, even by
   `--max-chance 100`. Whenever some window has no such date, the safest of those is recommended.
9. The stretches hold just the dates that rule 8 allows and whose exact chance is at most
   `--max-chance`. They never overlap or touch, and each shows the highest chance of its own dates.
10. A replay is called damaged or spared only if no weather on its missing days could make it
    otherwise, and unknown only if it could go either way.
11. Each classed year counts exactly once for each date, however many spells it had.
12. `--history` and `--max-chance` only add their sections. The rest of the report and the exit code
    are the same with them as without them.
13. A `--missing` code gets a warning just when a report is printed and the code matches no `rain_mm`
    cell. The warning changes neither the report nor the exit code.

## Other rules
These are the ones that neither SPEC.md nor README.md gives.

### Options
- An option that takes a value may be given only once, apart from `--missing`. The flags `--counts`,
  `--exact` and `--history` may be repeated, which changes nothing.
- With fewer than ten dates and no `--window`, the window is all of them. A `--window` that's longer
  than the dates is refused.
- `--max-chance` is read by value, as `--wet-mm` is, so 3e1 and 30.0000000 are both 30. A decimal comma
  is refused.
- Each `--missing` names one code, so `999,9` is one number. A code matches by value, so 999 finds
  999.0. One beyond about 9 million million, or with more than six decimals, has to be written just as
  it is in the file.
- Warnings are in the order of the `--missing` codes, and a repeated code gets one. But
  `--missing 999 --missing 999.0` are two codes, and each may get a warning.
- A cell in a year that's left out for gaps counts as a code's match. `--missing na` doesn't match NA,
  though that's a gap anyway.

### Files
- Only the first mistake is reported. The options are checked first, then the record and then the
  crop, each from the top down. Messages give the file's true line numbers.
- A repeated date, a negative amount that isn't a `--missing` code, a number with more than six
  decimals, a period whose spell can't fit after planting, and two columns with one name, even unused
  ones, are all refused.
- The message for an amount above `--max-mm` names the file and the line, and mentions `--max-mm` and
  `--missing`.
- Every month is checked for unwritten zeros, in the season or not, and left out for gaps or not.
  The message names the file and the first such month from January.
- A blank row is skipped however many cells it has. A tab counts as a space there, as it does around a
  value and after a ditto mark.
- If several separators name the needed columns, the shape of the first 20 rows decides between them.
  If none does, the mistake is reported under the one that names the most.
- A ditto mark is refused in the header too, in a row that's otherwise blank, and when no later quote
  closes it. The message names the line where its row begins.

### Chances
- A pair belongs to the month and the year of its second day.
- The pairs that a date needs may come from any number of years, however few.
- The planting day's weather is unknown: it's as likely to be dry as any counted day of that month
  and year type.
- One year type holds from planting to the last sensitive day.
- Odds are never smoothed or borrowed. Weather that never came in a large enough sample has no chance,
  so a month that has never had rain is taken to be dry for certain.
- Chances are rounded only for printing. Nothing is decided from a rounded number.
- A chance that would round to 0.00% or 100.00%, but isn't exactly that, is shown as <0.01% or >99.99%.

### Past years
- A replay may begin before the year 0, or reach past 9999. Those days are missing, like any others
  outside the record.
- In a year with no 29 February, a window with both the 28th and the 29th counts the 28th's replay
  twice, once for each date.
- `first damage` is the sensitive day on which a run of dry readings is first long enough, and not
  the day that the run began. A missing day could hide earlier damage.
