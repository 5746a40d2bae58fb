// Counts how often wet and dry days follow each other, by year type and month.
import time { Date, Month }
import ./gauge { Millimeters, Readings }
import ./season { Season }
import ./years { YearType, YearTypes }

pub type Weather = dry | wet

// Two days in a row. The month and the year type are those of the second.
pub data Pair { year_type: YearType, month: Month, before: Weather, after: Weather }

pub data Counts { pairs: Map<Pair, Size> }

pub fn Counts.of(self, pair: Pair) -> Size { @pairs.get(pair) else 0 }

// How often a day of this weather was followed by a dry day, and by a wet one.
pub fn Counts.following(self, year_type: YearType, month: Month, before: Weather) -> (Size, Size) {
  (
    @of(Pair { year_type, month, before, after: :dry }),
    @of(Pair { year_type, month, before, after: :wet }),
  )
}

pub fn count(
  readings: Readings,
  season: Season,
  year_types: YearTypes,
  wet_mm: Millimeters,
) -> Counts {
  claim every pair: Pair {
    result.of(pair)
      == readings.keys().count(day => ends_on(day, pair, readings, season, year_types, wet_mm))
  }

  // Gaps are never filled or bridged, so readings with a gap between each two give no pairs at all.
  claim if every a, _ in readings {
    every b, _ in readings { time.days_between(a, b) != 1 }
  } {
    result.pairs.is_empty()
  }

  var counts = Counts { pairs: Map() }
  dates = readings.keys()
  for at, date in dates {
    invariant every pair: Pair {
      counts.of(pair)
        == dates[..at].count(day => ends_on(day, pair, readings, season, year_types, wet_mm))
    }

    year_type = year_types.get(season.year_of(date)) else continue
    day_before = date.plus_days(-1) else continue
    rain_before = readings.get(day_before) else continue
    before = weather(rain_before, wet_mm)
    after = weather(readings[date], wet_mm)
    counts.pairs.get_or_insert(Pair { year_type, month: date.month, before, after }, 0) += 1
  }

  counts
}

spec fn ends_on(
  date: Date,
  pair: Pair,
  readings: Readings,
  season: Season,
  year_types: YearTypes,
  wet_mm: Millimeters,
) -> Bool {
  date.month == pair.month
    and year_types.get(season.year_of(date)) == pair.year_type
    and was_read_as(readings, date.plus_days(-1), pair.before, wet_mm)
    and was_read_as(readings, date, pair.after, wet_mm)
}

spec fn was_read_as(readings: Readings, date: Date?, kind: Weather, wet_mm: Millimeters) -> Bool {
  date is some(day) and readings.get(day) is some(rain) and (rain < wet_mm) == (kind == :dry)
}

pub fn weather(rain: Millimeters, wet_mm: Millimeters) -> Weather {
  if rain >= wet_mm { :wet } else { :dry }
}
