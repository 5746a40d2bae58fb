// Why the years' totals are `season_rain`, and why their classes follow those.
part of years

// Whether `months` has just the number and the sum of each month's entries.
spec fn is_summary(months: Map<YearMonth, MonthOnRecord>, entries: [Entry]) -> Bool {
  every month: YearMonth {
    number = month_number(month.year, month.month)
    match months.get(month) {
      some(recorded) => recorded.days == days_read(entries, number)
        and recorded.rain.value() == rain_read(entries, number)
      none => days_read(entries, number) == 0 and rain_read(entries, number) == 0
    }
  }
}

proof fn covered_month_is_on_record(readings: Readings, month: Int, min_coverage: MinCoverage) {
  claim if has_coverage(readings, month, min_coverage) { 0 <= month <= month_number(9999, 12) }
}

proof fn covered_years_are_on_record(
  months: Map<YearMonth, MonthOnRecord>,
  readings: Readings,
  season: Season,
  min_coverage: MinCoverage,
) {
  require is_summary(months, readings.entry_list())
  claim every year: Int {
    if is_covered(readings, season, year, min_coverage) {
      0 <= year <= 9999 and months.has(YearMonth { year, month: season.first })
    }
  } by {
    covered_month_is_on_record(readings, season.start(year), min_coverage)
  }
}

spec fn lead_among(total: Fraction, totals: [Fraction]) -> Int {
  totals.count(other => is_less(other, total)) - totals.count(other => is_less(total, other))
}

proof fn leads_agree(
  readings: Readings,
  season: Season,
  year: Int,
  total: Fraction,
  years: [Int],
  totals: [Fraction],
) {
  require total.value() == season_rain(readings, season, year), years.size == totals.size
  require every at, each in totals { each.value() == season_rain(readings, season, years[at]) }
  claim lead_among(total, totals) == lead_of(readings, season, year, years)

  if years.size > 0 {
    leads_agree(readings, season, year, total, years[..years.size - 1], totals[..totals.size - 1])
  }
}

proof fn thirds_follow_rain(readings: Readings, season: Season, year_types: YearTypes) {
  require every year in year_types.keys() { season_rain(readings, season, year).is_known() }
  require every year, year_type in year_types {
    is_third(year_type, lead_of(readings, season, year, year_types.keys()), year_types.size)
  }

  claim every less, less_type in year_types {
    every more, more_type in year_types {
      if season_rain(readings, season, less).is_at_most(season_rain(readings, season, more)) {
        Int(less_type) <= Int(more_type)
      }
    }
  } by {
    leads_follow_rain(readings, season, less, more, year_types.keys())
  }
}

proof fn leads_follow_rain(readings: Readings, season: Season, less: Int, more: Int, years: [Int]) {
  require every year in years { season_rain(readings, season, year).is_known() }
  require season_rain(readings, season, less).is_at_most(season_rain(readings, season, more))
  claim lead_of(readings, season, less, years) <= lead_of(readings, season, more, years)

  if years.last() is some(last) {
    leads_follow_rain(readings, season, less, more, years[..years.size - 1])
  }
}
