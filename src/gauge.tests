fn listed(text: Str, codes: [Text] = []) -> Text {
  readings = parse(text, codes) catch mistake { return mistake.message }
  readings.map((date, rain) => "{date}={rain.text().without_trailing_zeros()}").join(" ")
}

test "columns are found by name, and rows may be in any order" {
  expect listed("station, Rain_mm ,DATE\nA1, 2.5,2020-01-02\nA1,0,2020-01-01\n")
    == "2020-01-02=2.5 2020-01-01=0"
}

test "a Brazilian spreadsheet has semicolons, decimal commas and the day first" {
  expect listed("\u{feff}date;rain_mm\r\n02/03/2020;12,5\r\n3/3/2020;0,2\r\n")
    == "2020-03-02=12.5 2020-03-03=0.2"
}

test "a missing reading isn't kept as an amount" {
  mark = each("", " ", "NA", "NaN", "null", "-9999", "999.0", "falha")
  expect listed("date,rain_mm\n2020-01-01,0\n2020-01-02,{mark}\n", ["-9999", "999", "falha"])
    == "2020-01-01=0"
}

test "an amount that can't be rain is refused" {
  amount = each("-9999", "-0.1", "trace", "0.0000001", "1e30", "1.234.5")
  expect listed("date,rain_mm\n2020-01-01,{amount}\n").starts_with("line 2: rain_mm has to be")
}

test "a date that doesn't exist, or has no century, is refused" {
  date = each("2021-02-29", "12/31/2020", "01/01/20", "2020/01/01", "")
  expect listed("date,rain_mm\n{date},1\n").starts_with("line 2: date has to be")
}

test "a date can't be given twice, even without a reading" {
  expect listed("date,rain_mm\n2020-01-01,\n01/01/2020,3\n")
    == "line 3: 2020-01-01 is already on line 2"
}

test "a file has to have its columns and a reading" {
  expect listed("") == "the first row has no column named date"
  expect listed("date,rain\n") == "the first row has no column named rain_mm"
  expect listed("date,rain_mm\n2020-01-01,NA\n") == "there are no readings"
}

test "a decimal comma between commas isn't read as its whole part" {
  expect listed("date,rain_mm\n2020-01-01,0,9\n")
    == "line 2: a row has a different number of cells than the header"
}
