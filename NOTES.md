# Notes

## Open questions about the spec
- **Should an implausible amount be refused?** The spec gives no limit, so a gauge's 999 is rain unless
  `--missing` names it. That makes dates look safer: with 999 in the example's 2% of gaps, its 21.68%
  becomes 16.76%. The alternative is a highest daily amount, which the team would have to choose.
- **Can the safest window be too risky to name?** Taken as no: it's named with its chance, even if
  that's 100% or excluded dates look safer. On a short record, only poor dates may have enough data.
  The alternative is a highest acceptable chance.
- **Do the outlook's weights apply to dates outside its months?** Taken as yes, with no warning. The
  alternative is to refuse such dates.
- **Who says which past years were dry, normal or wet?** The team supplies no such list, so the
  command ranks the years by their rain in the outlook's months, and cuts them into thirds.
- **Does a spell have to lie wholly inside a sensitive period?** Taken as no, which gives the higher
  chance: a run damages the crop if it's long enough on any day of the period, even if it began
  earlier. Dry days before planting aren't counted.
- **What's the weather on the planting day?** Taken as unknown: it's as likely to be dry as any
  counted day of that month and year type. Sowing only after rain isn't modeled.
- **How little data is too little?** Taken as fewer than 20 counted pairs of days behind any odds that
  the date's chance needs, however few years they come from. `--min-pairs` changes that.
- **What makes a window the safest?** Taken as the ten days in a row whose worst date has the lowest
  chance. `--window` changes the length.
- **How is an exact chance printed?** Its fraction has hundreds of digits, so the table rounds it to a
  percentage, and `--exact` adds the fraction. Nothing is decided from a rounded number.

## Rules that must always hold
1. A missing reading is never taken for a dry day, and the days on either side of it are never
   counted as following each other.
2. A date's chance is exactly that of all the ways the weather could go that have a damaging spell,
   weighted by the outlook. A season with several spells counts once.
3. A dry run carries on across the end of a month or a year.
4. A date that depends on too little data is never recommended, and no other date is excluded.
5. No window that could be recommended is safer than the one that is.
6. A year is never put in a drier class than a year that had less rain.

## Other rules
- A month's rain, for ranking years, is the mean of its readings times its length.
- Years with equal totals all get the type at the middle of the ranks that they share.
- A year that's left out for gaps adds no pairs to any type.
- A month outside the season takes the type of the nearer season, or of the earlier one on a tie.
- A pair belongs to the month and the year of its second day.
- One year type holds from planting to the last sensitive day.
- Odds are never smoothed or borrowed. An excluded date's chance is still printed, unless a sample
  that it needs has no pairs at all. Then it's shown as `-`, as is a year type with no weight.
- Weather that never came in a large enough sample has no chance, so a month that has never had rain
  is taken to be dry for certain.
- Of equally safe windows, the earliest is recommended.
- With fewer than ten dates and no `--window`, the window is all of them. A `--window` that's longer
  than the dates is refused.
- Percentages are rounded half up, but only an exact 0 or 1 is shown as 0.00% or 100.00%. Others
  that would round to those are shown as <0.01% and >99.99%.
- A repeated date, a negative amount that isn't a `--missing` code, a number with more than six
  decimals, and a period whose spell can't fit after planting are all refused.
- A row of nothing but separators is refused, and so are two columns with one name, even unused ones.
- A date with slashes is read with the day first.
- Only `--missing` may be given more than once. Each names one code, so `999,9` is one number.
