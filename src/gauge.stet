// Reads the daily record of a rain gauge.
import time { Date }
import ./sheet { Mistake, mistake_on }

pub type Millimeters = sheet.Number where it >= 0

// A day whose reading is missing has no entry, so it has no amount that could be taken for dry.
pub type Readings = Map<Date, Millimeters>

const missing_words: List<Text> = ["", "na", "nan", "null"]

// `missing_codes` are this gauge's own marks for a missing reading, such as -9999.
pub fn parse(text: Str, missing_codes: [Text]) -> Readings {
  var readings = Readings(), lines = Map<Date, Int>()
  sheet.each_row(text, ["date", "rain_mm"], (line, cells) => {
    date = parse_date(cells[0])
      else fail mistake_on(line, "date has to be a real day, as 2020-12-31 or 31/12/2020")
    if lines.get(date) is some(earlier) {
      fail mistake_on(line, "{date} is already on line {earlier}")
    }

    lines[date] = line
    if is_missing(cells[1], missing_codes) { return }
    readings[date] = parse_amount(cells[1]) else fail mistake_on(
      line,
      "rain_mm has to be 0 or more, with at most 6 decimals, or blank, or a --missing code",
    )
  })

  if readings.is_empty() { fail Mistake { message: "there are no readings" } }
  readings
}

pub fn parse_amount(text: Str) -> Millimeters? { Millimeters.of(try sheet.number(text)) }

fn parse_date(text: Str) -> Date? {
  [day, month, year] = text.split('/').list() else return Date.parse(text)
  Date.parse("{year}-{month.pad_start(2, '0')}-{day.pad_start(2, '0')}")
}

// A code matches by value too, so that 999 finds 999.0.
fn is_missing(cell: Str, codes: [Text]) -> Bool {
  missing_words.has(cell.lower_ascii()) or codes.any(code => {
    code == cell or (sheet.number(code) is some(value) and sheet.number(cell) == value)
  })
}
