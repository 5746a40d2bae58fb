// Reads the daily record of a rain gauge.
import time { Date, Month }
import ./number { Number }
import ./sheet { Mistake, mistake_on }

pub type Millimeters = Number where it >= 0

// A day whose reading is missing has no entry, so it has no amount that could be taken for dry.
pub type Readings = Map<Date, Millimeters>

// `unmatched_codes` are the missing codes that no cell has. They may have been mistyped.
pub data Record { readings: Readings, unmatched_codes: List<Text> }

const missing_words: List<Text> = ["", "na", "nan", "null"]

// A month with no zero is refused once it reaches both of these.
const enough_readings = 20
const many_missing_days = 20

// `missing_codes` are this gauge's own marks for a missing reading, such as -9999.
pub fn parse(text: Str, missing_codes: [Text], max_mm: Millimeters) -> Record {
  claim if succeeds {
    every _, rain in result.readings { rain <= max_mm }
  }

  claim if succeeds {
    every month: Month { not lacks_zeros(result.readings, month) }
  }

  var readings = Readings(), lines = Map<Date, Int>(), missing_cells = Set<Text>()
  sheet.each_row(text, ["date", "rain_mm"], (line, cells) => {
    // This is kept because the proof of the first claim needs a longer search without it.
    invariant every _, rain in readings { rain <= max_mm }

    date = parse_date(cells[0])
      else fail mistake_on(line, "date has to be a real day, as 2020-12-31 or 31/12/2020")
    if lines.get(date) is some(earlier) {
      fail mistake_on(line, "{date} is already on line {earlier}")
    }

    lines[date] = line
    match parse_reading(line, cells[1], missing_codes, max_mm) {
      some(rain) => readings[date] = rain
      none => missing_cells.add(cells[1])
    }
  })

  if readings.is_empty() { fail Mistake { message: "there are no readings" } }
  for month in 1..=12 {
    if lacks_zeros(readings, month) {
      fail Mistake {
        message: "{time.month_names[month - 1]} has many missing days and no reading of 0:"
          + " days without rain have to be written as 0",
      }
    }
  }

  Record { readings, unmatched_codes: unmatched(missing_codes, missing_cells.keys()) }
}

// Whether it looks as if only the rainy days were written down, in this month of every year. It
// would then be taken to rain daily.
fn lacks_zeros(readings: Readings, month: Month) -> Bool {
  not readings.any((date, rain) => date.month == month and rain == 0)
    and readings.count((date, _) => date.month == month) >= enough_readings
    and missing_days(readings, month) >= many_missing_days
}

// Only the days between the record's first and last readings count.
fn missing_days(readings: Readings, month: Month) -> Int {
  dates = readings.keys()
  (some(first), some(last)) = (dates.min(), dates.max()) else return 0
  first.through(last).count(date => date.month == month and not readings.has(date))
}

// It's none if the reading is missing.
fn parse_reading(line: Int, cell: Str, codes: [Text], max_mm: Millimeters) -> Millimeters? {
  claim (succeeds and result is none) == is_missing(cell, codes)
  claim if not is_missing(cell, codes) and number.parse(cell) is some(amount) {
    if 0 <= amount <= max_mm { succeeds and result is some(rain) and rain == amount } else { fails }
  }

  if is_missing(cell, codes) { return none }
  if is_above(cell, max_mm) {
    limit = max_mm.text().without_trailing_zeros()
    fail mistake_on(line, "rain_mm has to be at most {limit} (--max-mm), or a --missing code")
  }

  parse_amount(cell) else fail mistake_on(
    line,
    "rain_mm has to be 0 or more, with at most 6 decimals, or blank, or a --missing code",
  )
}

fn is_above(cell: Str, limit: Millimeters) -> Bool {
  if number.parse(cell) is some(amount) { return amount > limit }

  // A number that doesn't fit, such as 1e30, is refused either way. This only picks its message.
  cell.replace(",", ".").to_float() is some(rough) and rough > F64(limit)
}

fn parse_amount(text: Str) -> Millimeters? { Millimeters.of(try number.parse(text)) }

fn parse_date(text: Str) -> Date? {
  [day, month, year] = text.split('/').list() else return Date.parse(text)
  Date.parse("{year}-{month.pad_start(2, '0')}-{day.pad_start(2, '0')}")
}

fn is_missing(cell: Str, codes: [Text]) -> Bool {
  missing_words.has(cell.lower_ascii()) or codes.any(code => matches(code, cell))
}

// A code matches by value too, so that 999 finds 999.0.
fn matches(code: Str, cell: Str) -> Bool {
  code == cell or (number.parse(code) is some(value) and number.parse(cell) == value)
}

// Each code that matches none of the cells, once, in the order given.
fn unmatched(codes: [Text], cells: [Text]) -> List<Text> {
  claim every code: Text {
    result.has(code) == (codes.has(code) and every cell in cells { not matches(code, cell) })
  }

  claim result.all_distinct(code => code)

  Set.of(codes).keys().filter(code => not cells.any(cell => matches(code, cell)))
}
