import time { Date }
import ./gauge { Millimeters, Readings }

pub fn day(text: Str) -> Date { Date.parse(text) else panic("a test has a bad date") }

// Records the same amount on each day from `first` to `last`.
pub fn fill(edit readings: Readings, first: Str, last: Str, rain: Millimeters) {
  for date in day(first).through(day(last)) { readings[date] = rain }
}
