import ./crop { Crop, Period }
import ./gauge { Readings }
import ./helpers { add_weather, day }
import ./timeline { Timeline }

// Each year has its first days of April, as marks for `add_weather`. One with no type is left out.
fn aprils(years: [(Int, YearType?, Str)], periods: [Period]) -> History {
  var readings = Readings(), year_types = YearTypes()
  for (year, classed, days) in years {
    if classed is some(year_type) { year_types[year] = year_type }
    add_weather(edit readings, Date { year, month: 4, day: 1 }, days)
  }

  replayer = Replayer(Timeline(readings, 1), Crop { periods })
  History { replayer, season: Season { first: 4, last: 4 }, year_types }
}

const two_in_five = [Period { first_day: 0, last_day: 4, dry_days: 2 }]

// 2001 has two spells, 2004 is left out, and no year is wet.
fn five_aprils() -> History {
  aprils(
    [
      (2005, :normal, "wwddww"),
      (2001, :dry, "ddwddw"),
      (2002, :dry, "d?wwww"),
      (2003, :dry, "dwdwdd"),
      (2004, none, "dddddd"),
    ],
    two_in_five,
  )
}

test "each classed year counts once, and unknown years stay in the divisor" {
  summary = five_aprils().of_date(day("2027-04-01"), Outlook { dry: 3, normal: 1, wet: 0 })
  expect summary.years == Tally { damaged: 2, spared: 1, unknown: 1 }
  expect summary.at_least?.exact_text() == "1/2"  // 3/4 * 1/3 + 1/4
  expect summary.at_most?.exact_text() == "3/4"   // 3/4 * 2/3 + 1/4
}

test "a year whose type has no weight is counted, but adds to neither share" {
  summary = five_aprils().of_date(day("2027-04-01"), Outlook { dry: 1, normal: 0, wet: 0 })
  expect summary.years == Tally { damaged: 2, spared: 1, unknown: 1 }
  expect summary.at_least?.exact_text() == "1/3" and summary.at_most?.exact_text() == "2/3"
}

test "there are no shares if a type that has weight has no years" {
  summary = five_aprils().of_date(day("2027-04-01"), Outlook { dry: 1, normal: 1, wet: 1 })
  expect summary.years == Tally { damaged: 2, spared: 1, unknown: 1 }
  expect summary.at_least is none and summary.at_most is none
}

test "each classed year has a row for the window, oldest first" {
  rows = five_aprils().by_year([day("2027-04-01"), day("2027-04-02")])
  expect rows.map(row => (row.year, row.year_type, row.dates, row.first_damage)) == [
    (2001, :dry, Tally { damaged: 2, spared: 0, unknown: 0 }, day("2001-04-02")),
    (2002, :dry, Tally { damaged: 0, spared: 1, unknown: 1 }, none),
    (2003, :dry, Tally { damaged: 1, spared: 1, unknown: 0 }, day("2003-04-06")),
    (2005, :normal, Tally { damaged: 2, spared: 0, unknown: 0 }, day("2005-04-04")),
  ]
}

test "the first damage needn't be to the first planting" {
  periods = [
    Period { first_day: 0, last_day: 0, dry_days: 1 },
    Period { first_day: 4, last_day: 4, dry_days: 1 },
  ]
  rows =
    aprils([(2001, :normal, "wdwwdw")], periods).by_year([day("2027-04-01"), day("2027-04-02")])
  expect rows[0].dates.damaged == 2 and rows[0].first_damage == day("2001-04-02")
}
