// The record's weather in calendar order, so that a replay needn't look up each day by its date.
import time
import ./gauge { Millimeters, Readings }
import ./transitions { Weather }

// Days go by `Date.day_number`. A missing one has none.
pub type Timeline { first_day: Int, days: List<Weather?> }

pub fn Timeline.new(readings: Readings, wet_mm: Millimeters) -> Timeline {
  claim every day: Int { result.weather(day) == weather_read(readings, wet_mm, day) }

  numbers = readings.map((date, _) => date.day_number())
  (some(first_day), some(last_day)) = (numbers.min(), numbers.max())
    else return Timeline { first_day: 0, days: [] }
  prove every date, _ in readings { first_day <= time.epoch_day(date) <= last_day }
  var days: List<Weather?> = List.filled(last_day - first_day + 1, none)
  for date, rain in readings {
    invariant every at, weather in days {
      is_done = not _rest.has(time.date_of_epoch_day(first_day + at))
      weather == if is_done { weather_read(readings, wet_mm, first_day + at) } else { none }
    }

    days[date.day_number() - first_day] = transitions.weather(rain, wet_mm)
  }

  Timeline { first_day, days }
}

// It's none for a missing day, which includes any day outside the record.
pub fn Timeline.on(self, day: Int) -> Weather? {
  claim result == @weather(day)

  try @days.get(day - @first_day)
}

pub spec fn Timeline.weather(self, day: Int) -> Weather? {
  if 0 <= day - @first_day < @days.size { @days[day - @first_day] } else { none }
}

spec fn weather_read(readings: Readings, wet_mm: Millimeters, day: Int) -> Weather? {
  date = time.date_of_epoch_day(day)
  if time.epoch_day(date) != day { return none }  // It's outside the calendar.
  rain = readings.get(date) else return none
  if rain < wet_mm { :dry } else { :wet }
}
