import time { Date }
import ./gauge { Millimeters, Readings }

pub fn day(text: Str) -> Date { Date.parse(text) else panic("a test has a bad date") }

// Records the same amount on each day from `first` to `last`.
pub fn fill(edit readings: Readings, first: Str, last: Str, rain: Millimeters) {
  for date in day(first).through(day(last)) { readings[date] = rain }
}

// Records a day for each mark, from `first` on. A d is dry, a w has 1 mm, and a ? is missing.
pub fn add_weather(edit readings: Readings, first: Date, marks: Str) {
  for at, mark in marks.bytes {
    if mark == '?' { continue }
    readings[Date.from_day_number(first.day_number() + at)] = if mark == 'w' { 1 } else { 0 }
  }
}
