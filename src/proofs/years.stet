// Why the years' totals are `season_rain`, and why their classes follow those.
part of years

// Whether `months` has just the number and the sum of each month's entries.
spec fn is_summary(months: Map<YearMonth, MonthOnRecord>, entries: [Entry]) -> Bool {
  every month: YearMonth {
    number = month_number(month.year, month.month)
    match months.get(month) {
      some(recorded) => recorded.days == days_read(entries, number)
        and recorded.rain.value() == rain_read(entries, number)
      none => days_read(entries, number) == 0 and rain_read(entries, number) == 0
    }
  }
}

proof fn covered_month_is_on_record(readings: Readings, month: Int, min_coverage: Percent) {
  claim if has_coverage(readings, month, min_coverage) { 0 <= month <= month_number(9999, 12) }

  count_range(
    readings.entry_list(),
    entry => month_number(entry.key.year, entry.key.month) == month,
  )
}

proof fn covered_years_are_on_record(
  months: Map<YearMonth, MonthOnRecord>,
  readings: Readings,
  season: Season,
  min_coverage: Percent,
) {
  require is_summary(months, readings.entry_list())
  claim every year: Int {
    if is_covered(readings, season, year, min_coverage) {
      0 <= year <= 9999 and months.has(YearMonth { year, month: season.first })
    }
  } by {
    covered_month_is_on_record(readings, season.start(year), min_coverage)
  }
}

proof fn ranks_follow_rain(less: Fraction, more: Fraction, totals: [Fraction]) {
  require not is_less(more, less)
  claim totals.count(other => is_less(other, less)) <= totals.count(other => is_less(other, more))
  claim totals.count(other => is_less(more, other)) <= totals.count(other => is_less(less, other))

  if totals.last() is some(last) { ranks_follow_rain(less, more, totals[..totals.size - 1]) }
}
