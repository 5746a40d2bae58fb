import random
import ./helpers { day }

fn listed(text: Str, codes: [Text] = [], max_mm: Millimeters = 10_000) -> Text {
  record = parse(text, codes, max_mm) catch mistake { return mistake.message }
  record.readings.map((date, rain) => "{date}={rain.text().without_trailing_zeros()}").join(" ")
}

test "columns are found by name, and rows may be in any order" {
  expect listed("station, Rain_mm ,DATE\nA1, 2.5,2020-01-02\nA1,0,2020-01-01\n")
    == "2020-01-02=2.5 2020-01-01=0"
}

test "a Brazilian spreadsheet has semicolons, decimal commas and the day first" {
  expect listed("\u{feff}date;rain_mm\r\n02/03/2020;12,5\r\n3/3/2020;0,2\r\n")
    == "2020-03-02=12.5 2020-03-03=0.2"
}

test "a missing reading isn't kept as an amount" {
  mark = each("", " ", "NA", "NaN", "null", "-9999", "999.0", "falha")
  expect listed("date,rain_mm\n2020-01-01,0\n2020-01-02,{mark}\n", ["-9999", "999", "falha"])
    == "2020-01-01=0"
}

test "an amount that can't be rain is refused" {
  amount = each("-9999", "-0.1", "trace", "0.0000001", "1e30", "1.234.5")
  expect listed("date,rain_mm\n2020-01-01,{amount}\n").starts_with("line 2: rain_mm has to be")
}

test "an amount above the limit is refused however it's written, unless it's a code" {
  amount = each("150.500001", "150,6", "1e3", "999,0000001", "99999999999999", "9.96921e36")
  text = "date;rain_mm\n2020-01-01;150,5\n2020-01-02;{amount}\n"
  expect listed(text, max_mm: 150.5)
    == "line 3: rain_mm has to be at most 150.5 (--max-mm), or a --missing code"
  expect listed(text, [amount], max_mm: 150.5) == "2020-01-01=150.5"
}

test "a date that doesn't exist, or has no century, is refused" {
  date = each("2021-02-29", "12/31/2020", "01/01/20", "2020/01/01", "")
  expect listed("date,rain_mm\n{date},1\n").starts_with("line 2: date has to be")
}

test "a date can't be given twice, even without a reading" {
  expect listed("date,rain_mm\n2020-01-01,\n01/01/2020,3\n")
    == "line 3: 2020-01-01 is already on line 2"
}

test "a file has to have its columns and a reading" {
  expect listed("") == "the first row has no column named date"
  expect listed("date,rain\n") == "the first row has no column named rain_mm"
  expect listed("date,rain_mm\n2020-01-01,NA\n") == "there are no readings"
}

test "a decimal comma between commas isn't read as its whole part" {
  expect listed("date,rain_mm\n2020-01-01,0,9\n")
    == "line 2: a row has a different number of cells than the header"
}

type Tenths = Int where 0 <= it <= 20_000
type Mark = blank | word | code
type Row = absent | missing(Mark) | reading(Tenths)

test "a record reads back as just the readings that were written" (
  rows: List<Row>,
  is_brazilian: Bool,
  is_reversed: Bool,
) {
  (separator, point) = if is_brazilian { (";", ",") } else { (",", ".") }
  var lines: List<Text> = ["2020-02-24{separator}0"]
  var expected = Map.of_pairs([(day("2020-02-24"), 0)])

  // With a zero in each month, no record is refused for having none.
  for month in 1..=12 {
    date = day("2019-{month.zero_pad(2)}-01")
    lines.push("{date}{separator}0")
    expected[date] = 0
  }

  for at, row in rows {
    date = day("2020-02-25").plus_days(at) else panic("there are few rows")
    cell: Text = match row {
      :absent => continue
      :missing(:blank) => ""
      :missing(:word) => "NA"
      :missing(:code) => "999{point}00"
      :reading(tenths) => "{tenths / 10}{point}{tenths % 10}"
    }

    if row is :reading(tenths) and tenths != 9990 { expected[date] = tenths * 100_000 }
    written = if is_brazilian { "{date.day}/{date.month}/{date.year}" } else { "{date}" }
    lines.push("{written}{separator}{cell}")
  }

  if is_reversed { lines.reverse() }
  readings = parse("date{separator}rain_mm\n{lines.join("\n")}", ["999"], max_mm: 2000).readings
  expect Map.of(readings.entry_list(), entry => (entry.key, entry.value.units)) == expected
}

test "a code matches a whole cell, and no amount that's only like it" {
  amount = each("99", "9999", "99.9", "999.000001", "1999")
  expect listed("date,rain_mm\n2020-01-01,{amount}\n", ["999"]) == "2020-01-01={amount}"
}

test "a code that isn't a number doesn't let other words through" {
  expect listed("date,rain_mm\n2020-01-01,trace\n", ["falha"]).starts_with("line 2: rain_mm has to")
}

// The month for which a record is refused, if any. A row is a date and its cell.
fn refused_month(rows: [(Date, Text)]) -> Text? {
  lines = rows.map(((date, cell)) => "{date},{cell}\n")
  _ = parse("date,rain_mm\n{lines.join("")}", ["999"], max_mm: 700) catch mistake {
    expect mistake.message.ends_with("days without rain have to be written as 0")
    return mistake.message.cut(' ').0
  }

  none
}

// Two years, in which each month has close to 20 readings or close to 20 missing days.
fn draw_record(edit rng: random.Rng) -> List<(Date, Text)> {
  start = day("2019-01-01").day_number() + rng.below(366)
  dates = List.filled_by(730, at => Date.from_day_number(start + at))
  var rows = List<(Date, Text)>()
  for month in 1..=12 {
    var days = dates.filter(date => date.month == month)
    rng.shuffle(edit days)
    edge = 19 + rng.below(3)
    reading_count = if rng.below(2) == 0 { edge } else { days.size - edge }
    least = ["0", "0.0", "-0", "0", "0", "0", "0.000001"][rng.below(7)]
    for at, date in days {
      if at < reading_count {
        rows.push((date, if at == 0 { least } else { "8" }))
      } else if rng.below(4) > 0 {
        rows.push((date, ["", "NA", "999"][rng.below(3)]))
      }
    }
  }

  rng.shuffle(edit rows)
  rows
}

test "a record is refused just when a month has 20 readings, no zero and 20 missing days" (
  seed: u64,
) {
  var rng = random.new(seed)
  rows = draw_record(edit rng)
  var amounts = Map<Date, F64>()
  for (date, cell) in rows {
    if cell != "999" and cell.to_float() is some(amount) { amounts[date] = amount }
  }

  dates = amounts.keys().sorted()
  var readings = [0; 12], zeros = [0; 12], gaps = [0; 12]
  for date in dates[0].through(dates[dates.size - 1]) {
    if amounts.has(date) { readings[date.month - 1] += 1 } else { gaps[date.month - 1] += 1 }
    if amounts.get(date) == 0.0 { zeros[date.month - 1] += 1 }
  }

  for at, name in time.month_names {
    if readings[at] >= 20 and zeros[at] == 0 and gaps[at] >= 20 {
      expect refused_month(rows) == name
      return
    }
  }

  expect refused_month(rows) is none
}

fn rows_of(first: Str, last: Str, cell: Str) -> List<(Date, Text)> {
  day(first).through(day(last)).map(date => (date, Text(cell)))
}

test "only the missing days between the first and the last reading count against a month" {
  // These have 19 missing days between them, one of which is a leap day.
  wet = rows_of("2020-02-05", "2020-02-20", "8") + rows_of("2021-02-11", "2021-02-20", "8")
  blanks = rows_of("2019-02-01", "2020-02-04", "") + rows_of("2021-02-21", "2022-02-28", "999")
  expect refused_month(wet + blanks) is none
  expect refused_month(wet + rows_of("2020-02-04", "2020-02-04", "8")) is none
  date = each("2020-02-03", "2021-02-22", "2020-01-31", "2021-03-01")
  expect refused_month(wet + rows_of(date, date, "8")) == "February"
}
