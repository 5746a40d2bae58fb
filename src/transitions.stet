// Counts how often wet and dry days follow each other, by year type and month.
import time { Date, Month }
import ./gauge { Millimeters, Readings }
import ./season { Season }
import ./years { YearType, YearTypes }

pub type Weather = dry | wet

// Two days in a row. The month and the year type are those of the second.
pub data Pair { year_type: YearType, month: Month, before: Weather, after: Weather }

pub data Counts { pairs: Map<Pair, Size> }

pub fn Counts.of(self, pair: Pair) -> Size { @pairs.get(pair) else 0 }

// How often a day of this weather was followed by a dry day, and by a wet one.
pub fn Counts.following(self, year_type: YearType, month: Month, before: Weather) -> (Size, Size) {
  (
    @of(Pair { year_type, month, before, after: :dry }),
    @of(Pair { year_type, month, before, after: :wet }),
  )
}

pub fn count(
  readings: Readings,
  season: Season,
  year_types: YearTypes,
  wet_from: Millimeters,
) -> Counts {
  var pairs = Map<Pair, Size>()
  for date, rain in readings {
    year_type = year_types.get(season.year_of(date)) else continue
    day_before = date.plus_days(-1) else continue
    rain_before = readings.get(day_before) else continue
    before = weather(rain_before, wet_from)
    after = weather(rain, wet_from)
    pairs.get_or_insert(Pair { year_type, month: date.month, before, after }, 0) += 1
  }

  Counts { pairs }
}

fn weather(rain: Millimeters, wet_from: Millimeters) -> Weather {
  if rain >= wet_from { :wet } else { :dry }
}
