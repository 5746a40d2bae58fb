// Sorts the years on record into dry, normal and wet thirds, by the rain in their seasons.
part proofs/years

import big { Nat }
import time { Date, Year, YearMonth }
import ./fraction { Fraction, is_less, natural }
import ./gauge { Millimeters, Readings }
import ./ratio { Ratio }
import ./season { Season, month_number }

pub type YearType = dry | normal | wet

// By `Season.year_of`. A year whose season has too many gaps has no entry.
pub type YearTypes = Map<Int, YearType>

// It's a percent.
pub type MinCoverage = Int where 1 <= it <= 100

// A year needs readings on `min_coverage` percent of the days in each month of its season.
pub fn classify(readings: Readings, season: Season, min_coverage: MinCoverage) -> YearTypes {
  claim every year: Int {
    result.has(year) == is_covered(readings, season, year, min_coverage)
  }

  claim every year, year_type in result {
    is_third(year_type, lead_of(readings, season, year, result.keys()), result.size)
  }

  // A year is never in a drier class than one that had less rain, or just as much.
  claim every less, less_type in result {
    every more, more_type in result {
      if season_rain(readings, season, less).is_at_most(season_rain(readings, season, more)) {
        Int(less_type) <= Int(more_type)
      }
    }
  }

  totals = season_totals(readings, season, min_coverage)
  all_totals = totals.values()
  year_types = Map.of(totals.entry_list(), year => (year.key, third_of(year.value, all_totals)))
  prove year_types.keys() == totals.keys()
  prove every year, total in totals {
    lead_among(total, all_totals) == lead_of(readings, season, year, totals.keys())
  } by {
    leads_agree(readings, season, year, total, totals.keys(), all_totals)
  }

  prove every year, year_type in year_types {
    totals.has(year) and is_third(year_type, lead_among(totals[year], all_totals), all_totals.size)
  }

  prove every year in year_types.keys() { season_rain(readings, season, year).is_known() }
  proof thirds_follow_rain(readings, season, year_types)
  year_types
}

// How many of the years had less rain than this one, less how many had more.
spec fn lead_of(readings: Readings, season: Season, year: Int, years: [Int]) -> Int {
  rain = season_rain(readings, season, year)
  years.count(other => not rain.is_at_most(season_rain(readings, season, other)))
    - years.count(other => not season_rain(readings, season, other).is_at_most(rain))
}

// Leads run from about minus the number of years to about plus it, and that range is cut in three.
spec fn is_third(year_type: YearType, lead: Int, years: Int) -> Bool {
  (year_type == :dry) == (3 * lead < -years) and (year_type == :wet) == (3 * lead > years)
}

type Entry = MapEntry<Date, Millimeters>

spec fn is_covered(
  readings: Readings,
  season: Season,
  year: Int,
  min_coverage: MinCoverage,
) -> Bool {
  every month in season.start(year)..=season.end(year) {
    has_coverage(readings, month, min_coverage)
  }
}

spec fn has_coverage(readings: Readings, month: Int, min_coverage: MinCoverage) -> Bool {
  days_read(readings.entry_list(), month) * 100 >= length_of(month) * min_coverage
}

// What a season's rain means. Each month gives the mean of its readings times its length, so a
// missing day is never taken for a dry one.
spec fn season_rain(readings: Readings, season: Season, year: Int) -> Ratio {
  rain_between(readings, season.start(year), season.end(year))
}

spec fn rain_between(readings: Readings, first: Int, last: Int) -> Ratio {
  decreases last - first + 1

  if last < first { return ratio.of(0, 1) }
  entries = readings.entry_list()
  rain_between(readings, first, last - 1)
    .plus(ratio.of(rain_read(entries, last) * length_of(last), days_read(entries, last)))
}

spec fn length_of(month: Int) -> Int {
  time.month_length(month.floor_div(12), month.floor_mod(12) + 1)
}

spec fn days_read(entries: [Entry], month: Int) -> Int {
  entries.count(entry => month_number(entry.key.year, entry.key.month) == month)
}

spec fn rain_read(entries: [Entry], month: Int) -> Int {
  entries.sum(entry => if month_number(entry.key.year, entry.key.month) == month {
    entry.value.units
  } else {
    0
  })
}

// The years that have readings, but no type.
pub fn left_out(readings: Readings, season: Season, year_types: YearTypes) -> List<Int> {
  on_record = Set.of(readings.map((date, _) => season.year_of(date)))
  on_record.keys().filter(year => not year_types.has(year))
}

// Years that tie stand together in the middle of the ranks that they share, so they get one type.
fn third_of(total: Fraction, all_totals: [Fraction]) -> YearType {
  claim is_third(result, lead_among(total, all_totals), all_totals.size)

  drier = all_totals.count(other => other.is_below(total))
  wetter = all_totals.count(other => total.is_below(other))
  if 3 * (wetter - drier) > all_totals.size { return :dry }
  if 3 * (drier - wetter) > all_totals.size { return :wet }
  :normal
}

// `rain` is in the smallest unit of a reading, since totals are only compared with each other.
data MonthOnRecord { days: Int = 0, rain: Nat = Nat.zero() }

fn season_totals(
  readings: Readings,
  season: Season,
  min_coverage: MinCoverage,
) -> Map<Int, Fraction> {
  claim every year: Int {
    result.has(year) == is_covered(readings, season, year, min_coverage)
  }

  claim every year, total in result { total.value() == season_rain(readings, season, year) }

  months = months_on_record(readings)
  var totals = Map<Int, Fraction>()
  proof covered_years_are_on_record(months, readings, season, min_coverage)
  starts = months.keys().filter(month => month.month == season.first).map(month => month.year)
  prove every year: Int {
    if is_covered(readings, season, year, min_coverage) {
      any start in starts { start == year }
    }
  }

  for at, year in starts {
    invariant every earlier in starts[..at] {
      totals.has(earlier) == is_covered(readings, season, earlier, min_coverage)
    }

    invariant every each, _ in totals { is_covered(readings, season, each, min_coverage) }

    totals[year] =
      season_total(months, season, year, min_coverage, proof_only(readings)) else continue
  }

  totals
}

// It's none if any month of the season has too few readings.
fn season_total(
  months: Map<YearMonth, MonthOnRecord>,
  season: Season,
  year: Year,
  min_coverage: MinCoverage,
  readings: ProofOnly<Readings>,
) -> Fraction? {
  proved require is_summary(months, readings.entry_list())
  claim (result is not none) == is_covered(readings, season, year, min_coverage)
  claim if result is some(total) { total.value() == season_rain(readings, season, year) }

  var total = Fraction.of(0, 1)
  proof covered_month_is_on_record(readings, season.end(year), min_coverage)
  for at, month in try season.months(year) {
    invariant total.value()
      == rain_between(readings, season.start(year), season.start(year) + at - 1)
    invariant every earlier in season.start(year)..season.start(year) + at {
      has_coverage(readings, earlier, min_coverage)
    }

    prove has_coverage(readings, month_number(month.year, month.month), min_coverage)
      == (months.get(month) is some(found)
        and found.days * 100 >= time.days_in_month(month.year, month.month) * min_coverage)
    recorded = try months.get(month)
    length = time.days_in_month(month.year, month.month)
    if recorded.days * 100 < length * min_coverage { return none }

    // A plain sum would count each missing day as one with no rain.
    total = total.plus(Fraction(recorded.rain.mul(natural(length)), natural(recorded.days)))
  }

  total
}

fn months_on_record(readings: Readings) -> Map<YearMonth, MonthOnRecord> {
  claim is_summary(result, readings.entry_list())

  var months = Map<YearMonth, MonthOnRecord>()
  spec var done = 0
  for date, rain in readings {
    invariant is_summary(months, readings.entry_list()[..done])

    edit month = months.get_or_insert(date.year_month(), MonthOnRecord {})
    month.days += 1
    month.rain = month.rain.add(natural(rain.units))
    spec done += 1
  }

  months
}
