// The records, crops and options that the command's tests share, and the helpers that write others.
import time { Date }
import server/scenarios { CommandResult }
import ../helpers { day }

// Each part has its first date, and an amount for each day. An underscore is a blank cell, and a
// dash is a day with no row.
pub fn rain_csv(parts: [(Str, Str)]) -> Text {
  var text = "date,rain_mm\n"
  for (first, amounts) in parts {
    for at, amount in amounts.words().list() {
      date = Date.from_day_number(day(first).day_number() + at)
      if amount != "-" { text.add("{date},{amount.replace("_", "")}\n") }
    }
  }

  text
}

// The amounts for this many days, which go through `cycle` over and over.
pub fn repeating(cycle: Str, days: Size) -> Text {
  amounts = cycle.words().list()
  List.filled_by(days, at => amounts[at % amounts.size]).join(" ")
}

// Each period is a row, such as "0,5,3".
pub fn crop_csv(periods: [Str]) -> Text {
  "first_day,last_day,dry_days\n" + periods.map(period => "{period}\n").join("")
}

// Rewrites a file with semicolons and decimal commas.
pub fn brazilian(text: Str) -> Text { text.replace(",", ";").replace(".", ",") }

// Adds a last column to a file of semicolons.
pub fn with_column(text: Str, name: Str, cell: Str) -> Text {
  rows = text.lines()
  "{rows[0]};{name}\n" + rows[1..].map(row => "{row};{cell}\n").join("")
}

// It rains every fifth day in 2001, every third in 2002, and every other in 2003.
pub fn three_aprils(dry: Str = "0", wet: Str = "8") -> Text {
  rain_csv([
    ("2001-04-01", repeating("{dry} {dry} {dry} {dry} {wet}", 30)),
    ("2002-04-01", repeating("{dry} {dry} {wet}", 30)),
    ("2003-04-01", repeating("{dry} {wet}", 30)),
  ])
}

// Three seasons from December to February.
pub fn three_summers() -> Text {
  rain_csv([
    ("2020-12-01", repeating("5 5 0 0 5 0", 31)),
    ("2021-01-01", repeating("5 5 0 0 0 0 0", 31)),
    ("2021-02-01", repeating("5 5 0 0 5 0 0", 28)),
    ("2021-12-01", repeating("10 10 10 0 0 10 0", 31)),
    ("2022-01-01", repeating("10 10 0 0 0 0", 31)),
    ("2022-02-01", repeating("10 10 0 0", 28)),
    ("2022-12-01", repeating("20 20 0 20 20 0 0 20", 31)),
    ("2023-01-01", repeating("20 20 0 0 0", 31)),
    ("2023-02-01", repeating("20 20 20 0 0", 28)),
  ])
}

// Three different records of January 2020. In the first two, the 15th is on line 16.
pub fn whole_mm_january(fifteenth: Str) -> Text {
  rain_csv([("2020-01-01", whole_mm_january_amounts(fifteenth))])
}

pub fn decimal_january(fifteenth: Str) -> Text {
  rain_csv([("2020-01-01", decimal_january_amounts(fifteenth))])
}

pub fn rainless_january() -> Text { rain_csv([("2020-01-01", repeating("0", 31))]) }

// Their amounts, for a record that has other months too.
pub fn whole_mm_january_amounts(fifteenth: Str) -> Text {
  "0 0 5 12 0 0 0 3 0 8 20 4 0 0 {fifteenth} 0 6 0 0 9 15 0 0 0 2 0 7 11 0 0 1"
}

pub fn decimal_january_amounts(fifteenth: Str) -> Text {
  "0.0 0.0 5.5 12.5 0.0 0.0 0.0 3.5 0.0 8.5 20.5 4.5 0.0 0.0 {fifteenth}"
    + " 0.0 6.5 0.0 0.0 9.5 2.5 0.0 0.0 0.0 0.0 14.5 7.5 0.0 1.5 0.0 0.0"
}

pub const two_day_crop: Text = crop_csv(["0,1,2"])
pub const six_day_crop: Text = crop_csv(["0,5,3"])
pub const two_period_crop: Text = crop_csv(["0,5,4", "6,9,3"])

// One dry day in three weeks damages it, so its chance is all but certain.
pub const frail_crop: Text = crop_csv(["0,20,1"])

// These go with `three_aprils`, for a test that has its own dates.
pub const april_outlook = "--season 4-4 --outlook 50/30/20"

// The options that go with `three_aprils`. The last date needs May, which has no data.
pub fn late_april(season: Str = "4-4", outlook: Str = "50/30/20") -> Text {
  "--season {season} --outlook {outlook} --from 2027-04-28 --to 2027-04-30"
}

// The options that go with the Januaries.
pub fn early_january(outlook: Str = "0/1/0") -> Text {
  "--season 1-1 --outlook {outlook} --from 2028-01-05 --to 2028-01-07 --window 2 --min-pairs 5"
}

// What `early_january` prints if 2020 is the only year, and each date has this chance.
pub fn january_report(chance: Str) -> CommandResult {
  CommandResult {
    stdout: """
      Years classed as dry: none
      Years classed as normal: 2020
      Years classed as wet: none

      Chance of a damaging dry spell (outlook: 0.00% dry, 100.00% normal, 0.00% wet)
      planting    if dry  if normal  if wet  {"chance".pad_start(chance.size)}
      2028-01-05       -  {chance.pad_start(9)}       -  {chance}
      2028-01-06       -  {chance.pad_start(9)}       -  {chance}
      2028-01-07       -  {chance.pad_start(9)}       -  {chance}

      Safest 2-day window: 2028-01-05 to 2028-01-06 (highest chance {chance})

      """,
  }
}
