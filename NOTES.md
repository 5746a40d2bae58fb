# Notes

## Open questions about the spec
- Are `--missing 999 --missing 999.0` two "different codes"? They match the same cells, but they're
  taken to be two, so that each spelling that was typed gets its own warning if it matches nothing.

## Rules that must always hold
1. A missing reading is never taken for a dry day, and the days on either side of it are never
   counted as following each other.
2. A date's chance is exactly that of all the ways the weather could go that have a damaging spell,
   weighted by the outlook. A season with several spells counts once.
3. A dry run carries on across the end of a month or a year.
4. A date that depends on too little data is never recommended, in a window or a stretch, and no
   other date is excluded.
5. No date of certain damage is ever recommended, even by `--max-chance 100`. Whenever some window has
   enough data and no such date, the safest of those is.
6. A year is never put in a drier class than a year that had less rain.
7. No amount above `--max-mm` is ever counted as rain, or taken as a gap unless `--missing` names it.
8. A replay is called damaged or spared only if no weather on its missing days could make it
   otherwise, and unknown only if it could go either way.
9. Each classed year counts exactly once for each date, however many spells it had.
10. `--history` only adds its sections. The chances, the exclusions, the recommendation and the exit
    code are the same with it as without it.
11. No date in a stretch has an exact chance above `--max-chance`. Every other date is in one, unless
    rule 4 or 5 forbids it. A date that they forbid ends a stretch.
12. Stretches never overlap or touch, and each shows the highest chance of its own dates.
13. `--max-chance` only adds its section. The rest of the report and the exit code are the same with it
    as without it.
14. A record is refused for unwritten zeros just when some calendar month, over all the years, has 20
    or more readings, none of exactly 0, and 20 or more missing days between the record's first and
    last readings.
15. If a file's first row names the needed columns under just one of the four separators, the file is
    read by that one, whatever its other columns and rows hold.
16. A `--missing` code gets a warning just when a report is printed and the code matches no `rain_mm`
    cell. The warning changes neither the report nor the exit code.

## Other rules
- A spell may begin before its sensitive period, though not before planting.
- The planting day's weather is unknown: it's as likely to be dry as any counted day of that month
  and year type.
- The pairs that a date needs may come from any number of years, however few.
- Chances are rounded only for printing. Nothing is decided from a rounded number.
- A month's rain, for ranking years, is the mean of its readings times its length.
- Years with equal totals all get the type at the middle of the ranks that they share.
- A year that's left out for gaps adds no pairs to any type.
- A month outside the season takes the type of the nearer season, or of the earlier one on a tie.
- A pair belongs to the month and the year of its second day.
- One year type holds from planting to the last sensitive day.
- Odds are never smoothed or borrowed. An excluded date's chance is still printed, unless a sample
  that it needs has no pairs at all. Then it's shown as `-`, as is a year type with no weight.
- Weather that never came in a large enough sample has no chance, so a month that has never had rain
  is taken to be dry for certain.
- With no recommendation, the last line blames too little data only if no window has enough.
  Otherwise it blames certain damage.
- Of equally safe windows, the earliest is recommended.
- With fewer than ten dates and no `--window`, the window is all of them. A `--window` that's longer
  than the dates is refused.
- Percentages are rounded half up, but only an exact 0 or 1 is shown as 0.00% or 100.00%. Others
  that would round to those are shown as <0.01% and >99.99%.
- A repeated date, a negative amount that isn't a `--missing` code, a number with more than six
  decimals, and a period whose spell can't fit after planting are all refused.
- An amount above `--max-mm` is refused even in a year that would be left out for gaps. The message
  names the file and the line, and mentions `--max-mm` and `--missing`.
- Every month is checked for unwritten zeros, in the season or not, and left out for gaps or not.
  The message names the file and the first such month from January.
- A `--missing` code matches by value, so 999 finds 999.0. One beyond about 9 million million, or with
  more than six decimals, has to be written just as it is in the file.
- Warnings are in the order of the `--missing` codes, and a repeated code gets one. A cell in a year
  that's left out for gaps counts as a match. `--missing na` doesn't match NA, though that's a gap
  anyway.
- Below the header, a row whose cells are all empty or spaces is skipped, however many cells it has.
  A tab counts as a space, as it does around a value. Messages give the file's true line numbers.
- If several separators name the needed columns, the shape of the first 20 rows decides between them.
  If none does, the mistake is reported under the one that names the most.
- A ditto mark is refused in the header too, in a row that's otherwise blank, and when no later quote
  closes it. A tab after it counts as a space. The message names the line where its row begins.
- Two columns with one name are refused, even unused ones.
- A date with slashes is read with the day first.
- Only `--missing` may be given more than once. Each names one code, so `999,9` is one number.
- A replay may begin before the year 0, or reach past 9999. Those days are missing, like any others
  outside the record.
- In a year with no 29 February, a window with both the 28th and the 29th counts the 28th's replay
  twice, once for each date.
- `first damage` is the sensitive day on which a run of dry readings is first long enough, and not
  the day that the run began. A missing day could hide earlier damage.
- `--max-chance` is read by value, as `--wet-mm` is, so 3e1 and 30.0000000 are both 30. A decimal comma
  is refused.
