// Which years get a type, which days are wet, and which pairs are counted.
import server/scenarios { CommandResult }
import ../main { run_on }
import ./samples {
  late_april, rain_csv, repeating, six_day_crop, three_aprils, two_day_crop, whole_mm_january,
}

// Whether 2004 gets a type, if its season is this one month and has this many readings.
fn is_classed(month: Int, readings: Int, options: Str) -> Bool {
  rain = rain_csv([("2004-{month.zero_pad(2)}-01", repeating("0", readings))])
  ran = run_on(rain, two_day_crop, "{late_april(season: "{month}-{month}")} {options}")
  has_type = ran.stdout.contains("Years classed as normal: 2004\n")
  expect ran.stdout.contains("Years left out for gaps: 2004\n") == not has_type
  has_type
}

test "a year with too many gaps is named, and changes no chance" with scenarios {
  before = run_on(three_aprils(), two_day_crop, late_april()).stdout
  expect run_on(three_aprils() + "2004-04-01,0\n2004-04-02,0\n", two_day_crop, late_april()).stdout
    == before.replace("wet: 2003\n", "wet: 2003\nYears left out for gaps: 2004\n")
}

test "a season month needs readings on 80% of its days, or what --min-coverage says"
    with scenarios {
  // 24 of 30 days is just 80%, and 23 of 29 is between 79% and 80%.
  expect is_classed(4, 24, "")
  expect not is_classed(2, 23, "")
  expect not is_classed(4, 24, "--min-coverage 81")
  expect is_classed(2, 23, "--min-coverage 79")
}

test "a day is wet from 1 mm, or from what --wet-mm says" with scenarios {
  options = "{late_april()} --counts --exact"
  before = run_on(three_aprils(), two_day_crop, options)
  expect run_on(three_aprils(dry: "0.999999", wet: "1"), two_day_crop, options) == before
  expect run_on(three_aprils(dry: "7.999999"), two_day_crop, "{options} --wet-mm 8") == before
  expect run_on(three_aprils(wet: "0.2"), two_day_crop, "{options} --wet-mm 0.2") == before
}

test "--counts has no pair with a blank or absent day, and counts a pair in its second day's month"
    with scenarios {
  rain = whole_mm_january("-").replace("01-06,0", "01-06,") + "2020-02-01,0\n"
  options = "--season 1-1 --outlook 0/1/0 --from 2028-01-05 --to 2028-01-06 --window 2"
  expect run_on(rain, six_day_crop, "{options} --min-pairs 5 --counts") == CommandResult {
    stdout: """
      Years classed as dry: none
      Years classed as normal: 2020
      Years classed as wet: none

      Pairs of days
      years   month      dry>dry  dry>wet  wet>dry  wet>wet
      dry     January          0        0        0        0
      dry     February         0        0        0        0
      dry     March            0        0        0        0
      dry     April            0        0        0        0
      dry     May              0        0        0        0
      dry     June             0        0        0        0
      dry     July             0        0        0        0
      dry     August           0        0        0        0
      dry     September        0        0        0        0
      dry     October          0        0        0        0
      dry     November         0        0        0        0
      dry     December         0        0        0        0
      normal  January          6        8        7        5
      normal  February         0        0        1        0
      normal  March            0        0        0        0
      normal  April            0        0        0        0
      normal  May              0        0        0        0
      normal  June             0        0        0        0
      normal  July             0        0        0        0
      normal  August           0        0        0        0
      normal  September        0        0        0        0
      normal  October          0        0        0        0
      normal  November         0        0        0        0
      normal  December         0        0        0        0
      wet     January          0        0        0        0
      wet     February         0        0        0        0
      wet     March            0        0        0        0
      wet     April            0        0        0        0
      wet     May              0        0        0        0
      wet     June             0        0        0        0
      wet     July             0        0        0        0
      wet     August           0        0        0        0
      wet     September        0        0        0        0
      wet     October          0        0        0        0
      wet     November         0        0        0        0
      wet     December         0        0        0        0

      Chance of a damaging dry spell (outlook: 0.00% dry, 100.00% normal, 0.00% wet)
      planting    if dry  if normal  if wet  chance
      2028-01-05       -     25.14%       -  25.14%
      2028-01-06       -     25.14%       -  25.14%

      Safest 2-day window: 2028-01-05 to 2028-01-06 (highest chance 25.14%)

      """,
  }
}

test "years that tie share a type, and a year with no reading isn't listed as left out"
    with scenarios {
  rain = rain_csv([
    ("2015-04-01", repeating("0 0 6 6 0", 30)),
    ("2016-04-01", repeating("0 9 0", 30)),
    ("2017-04-01", repeating("0 0 0 0 9 9", 30)),
    ("2018-04-01", repeating("0 7 7 0", 24) + " _ _ _ _ _ _"),
    ("2019-04-01", "_ _ _"),
    ("2020-04-01", "0 0 4"),
  ])
  options = "--season 4-4 --outlook 45/35/20 --from 2028-04-05 --to 2028-04-06 --window 2"
  expect run_on(rain, six_day_crop, "{options} --min-pairs 5") == CommandResult {
    stdout: """
      Years classed as dry: 2015
      Years classed as normal: 2016 2017
      Years classed as wet: 2018
      Years left out for gaps: 2020

      Chance of a damaging dry spell (outlook: 45.00% dry, 35.00% normal, 20.00% wet)
      planting    if dry  if normal  if wet  chance
      2028-04-05  50.53%     53.57%  26.05%  46.70%
      2028-04-06  50.53%     53.57%  26.05%  46.70%

      Safest 2-day window: 2028-04-05 to 2028-04-06 (highest chance 46.70%)

      """,
  }
}
