// Sorts the years on record into dry, normal and wet thirds, by the rain in their seasons.
import big { Nat }
import time { YearMonth }
import ./fraction { Fraction, is_less, natural }
import ./gauge { Readings }
import ./season { Season }

pub type YearType = dry | normal | wet

// By `Season.year_of`. A year whose season has too many gaps has no entry.
pub type YearTypes = Map<Int, YearType>

pub type Percent = Int where 1 <= it <= 100

// A year needs readings on `min_coverage` percent of the days in each month of its season.
pub fn classify(readings: Readings, season: Season, min_coverage: Percent) -> YearTypes {
  totals = season_totals(readings, season, min_coverage)
  all_totals = totals.values()
  Map.of(totals.entry_list(), year => (year.key, third_of(year.value, all_totals)))
}

// The years that have readings, but no type.
pub fn left_out(readings: Readings, season: Season, year_types: YearTypes) -> List<Int> {
  on_record = Set.of(readings.map((date, _) => season.year_of(date)))
  on_record.keys().filter(year => not year_types.has(year))
}

// Years that tie stand together in the middle of the ranks that they share, so they get one type.
fn third_of(total: Fraction, all_totals: [Fraction]) -> YearType {
  spec lead = all_totals.count(other => is_less(other, total))
    - all_totals.count(other => is_less(total, other))
  claim (result == :dry) == (3 * lead < -all_totals.size)
  claim (result == :wet) == (3 * lead > all_totals.size)

  drier = all_totals.count(other => other.is_below(total))
  wetter = all_totals.count(other => total.is_below(other))
  if 3 * (wetter - drier) > all_totals.size { return :dry }
  if 3 * (drier - wetter) > all_totals.size { return :wet }
  :normal
}

// A year is never in a drier class than one that had less rain, or just as much.
pub proof fn classes_follow_rain(less: Fraction, more: Fraction, all_totals: [Fraction]) {
  require not is_less(more, less)
  claim Int(third_of(less, all_totals)) <= Int(third_of(more, all_totals))

  ranks_follow_rain(less, more, all_totals)
}

proof fn ranks_follow_rain(less: Fraction, more: Fraction, totals: [Fraction]) {
  require not is_less(more, less)
  claim totals.count(other => is_less(other, less)) <= totals.count(other => is_less(other, more))
  claim totals.count(other => is_less(more, other)) <= totals.count(other => is_less(less, other))

  if totals.last() is some(last) { ranks_follow_rain(less, more, totals[..totals.size - 1]) }
}

// `rain` is in the smallest unit of a reading, since totals are only compared with each other.
data MonthOnRecord { days: Int = 0, rain: Nat = Nat.zero() }

fn season_totals(readings: Readings, season: Season, min_coverage: Percent) -> Map<Int, Fraction> {
  var estimates = Map<Int, List<Fraction>>()
  for month, recorded in months_on_record(readings) {
    length = time.days_in_month(month.year, month.month)
    if not season.has(month.month) or recorded.days * 100 < length * min_coverage { continue }

    // A plain sum would count each missing day as one with no rain.
    estimate = Fraction(recorded.rain.mul(natural(length)), natural(recorded.days))
    estimates.get_or_insert(season.year_of(month.first_day()), []).push(estimate)
  }

  estimates.retain((_, months) => months.size == season.month_count())
  Map.of(estimates.entry_list(), year => (year.key, sum(year.value)))
}

fn months_on_record(readings: Readings) -> Map<YearMonth, MonthOnRecord> {
  var months = Map<YearMonth, MonthOnRecord>()
  for date, rain in readings {
    edit month = months.get_or_insert(date.year_month(), MonthOnRecord {})
    month.days += 1
    month.rain = month.rain.add(natural(rain.units))
  }

  months
}

fn sum(fractions: [Fraction]) -> Fraction {
  var total = Fraction.of(0, 1)
  for each in fractions { total = total.plus(each) }
  total
}
