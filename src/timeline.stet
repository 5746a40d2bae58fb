// The record's weather in calendar order, so that a replay needn't look up each day by its date.
import ./gauge { Millimeters, Readings }
import ./transitions { Weather }

// Days go by `Date.day_number`. A missing one has none.
pub type Timeline { first_day: Int, days: List<Weather?> }

pub fn Timeline.new(readings: Readings, wet_from: Millimeters) -> Timeline {
  numbers = readings.map((date, _) => date.day_number())
  (some(first_day), some(last_day)) = (numbers.min(), numbers.max())
    else return Timeline { first_day: 0, days: [] }
  var days: List<Weather?> = List.filled(last_day - first_day + 1, none)
  for date, rain in readings {
    days[date.day_number() - first_day] = transitions.weather(rain, wet_from)
  }

  Timeline { first_day, days }
}

// It's none for a missing day, which includes any day outside the record.
pub fn Timeline.on(self, day: Int) -> Weather? { try @days.get(day - @first_day) }
