// What --history adds to the report.
import server/scenarios { CommandResult }
import ../main { run_on, sections_of }
import ./samples {
  crop_csv, late_april, rain_csv, repeating, six_day_crop, three_aprils, two_day_crop,
  whole_mm_january_amounts,
}

test "--history counts each date's years, and each year's dates in the window" with scenarios {
  options = "--season 1-1 --outlook 50/30/20 --from 2028-01-02 --to 2028-01-05"
    + " --window 4 --min-pairs 1"
  rain = rain_csv([
    ("2019-01-01", "10 10 0 0 0 10 0 0 0 10 10 0 10 0 10 0 10 0 0 10"),
    ("2019-01-21", "10 0 10 0 10 0 10 0 10 0 10"),
    ("2020-01-01", "10 10 10 0 10 10 0 10 10 0 0 0 10 10 10 0 10 10 0 10"),
    ("2020-01-21", "10 0 10 10 0 10 10 0 10 10 0"),
    ("2021-01-01", "10 10 10 0 10 10 0 0 10 10 10 0 10 10 10 10 10 0 10 10"),
    ("2021-01-21", "10 10 10 0 10 10 10 10 0 10 10"),
  ])
  expect run_on(rain, crop_csv(["0,7,3"]), "{options} --history") == CommandResult {
    stdout: """
      Years classed as dry: 2019
      Years classed as normal: 2020
      Years classed as wet: 2021

      Chance of a damaging dry spell (outlook: 50.00% dry, 30.00% normal, 20.00% wet)
      planting    if dry  if normal  if wet  chance
      2028-01-02  22.50%      7.16%   2.51%  13.90%
      2028-01-03  22.50%      7.16%   2.51%  13.90%
      2028-01-04  22.50%      7.16%   2.51%  13.90%
      2028-01-05  22.50%      7.16%   2.51%  13.90%

      Past years by planting date
      planting    damaged  spared  unknown  at least  at most
      2028-01-02        1       2        0    50.00%   50.00%
      2028-01-03        1       2        0    50.00%   50.00%
      2028-01-04        1       2        0    50.00%   50.00%
      2028-01-05        2       1        0    80.00%   80.00%

      Past years in the safest window
      year  type    damaged  spared  unknown  first damage
      2019  dry           4       0        0    2019-01-05
      2020  normal        1       3        0    2020-01-12
      2021  wet           0       4        0             -

      Safest 4-day window: 2028-01-02 to 2028-01-05 (highest chance 13.90%)

      """,
  }
}

test "--history only adds its sections, just before the last line" with scenarios {
  // These give a window, too little data and certain damage.
  (wet_day, min_pairs, has_window) = each((8, 5, true), (8, 99, false), (0, 5, false))
  rain = three_aprils(wet: "{wet_day}")
  options = late_april(outlook: "0/1/0")
    + " --window 2 --min-pairs {min_pairs} {each("", "--exact --counts")}"
  ran = run_on(rain, two_day_crop, "{options} --history")
  var sections = sections_of(ran)
  if has_window {
    expect sections.remove(sections.size - 2).starts_with("Past years in the safest window\n")
  }

  expect sections.remove(sections.size - 2).starts_with("Past years by planting date\n")
  expect run_on(rain, two_day_crop, options)
    == CommandResult { ..ran, stdout: sections.join("\n\n") }
}

test "with no classed year, --history still has a row for each date" with scenarios {
  ran = run_on(three_aprils(), two_day_crop, "{late_april(season: "5-5")} --history")
  expect ran.exit_code == 1
  expect ran.stdout.ends_with("""

    Past years by planting date
    planting    damaged  spared  unknown  at least  at most
    2027-04-28        0       0        0         -        -
    2027-04-29        0       0        0         -        -
    2027-04-30        0       0        0         -        -

    No recommendation: every 3-day window has a date with too little data.

    """)
}

test "a replay takes a blank, a --missing code and an absent row as missing" with scenarios {
  options = "--season 1-1 --outlook 50/30/20 --from 2028-01-02 --to 2028-01-04"
    + " --window 3 --min-pairs 1 --missing 999"
  rain = rain_csv([
    ("2019-01-01", "10 10 0 _ 0 10 0 10 0 10 0 0 0 10 0 0 10 0 0 10"),
    ("2019-01-21", "10 0 10 0 10 0 10 0 10 0 10"),
    ("2020-01-01", "10 10 10 999 0 10 0 0 10 10 0 0 10 10 10 0 10 10 0 10"),
    ("2020-01-21", "10 0 10 10 0 10 10 0 10 10 0"),
    ("2021-01-01", "10 10 10"),
    ("2021-01-05", "10 0 0 0 10 10 10 0 10 10 10 10 10 0 10 10 10 10 10 0"),
    ("2021-01-25", "10 10 10 10 0 10 10"),
  ])
  expect run_on(rain, crop_csv(["0,5,3"]), "{options} --history") == CommandResult {
    stdout: """
      Years classed as dry: 2019
      Years classed as normal: 2020
      Years classed as wet: 2021

      Chance of a damaging dry spell (outlook: 50.00% dry, 30.00% normal, 20.00% wet)
      planting    if dry  if normal  if wet  chance
      2028-01-02  12.19%      4.86%   6.41%   8.84%
      2028-01-03  12.19%      4.86%   6.41%   8.84%
      2028-01-04  12.19%      4.86%   6.41%   8.84%

      Past years by planting date
      planting    damaged  spared  unknown  at least  at most
      2028-01-02        0       2        1     0.00%   50.00%
      2028-01-03        1       1        1    20.00%   70.00%
      2028-01-04        1       2        0    20.00%   20.00%

      Past years in the safest window
      year  type    damaged  spared  unknown  first damage
      2019  dry           0       1        2             -
      2020  normal        0       3        0             -
      2021  wet           2       1        0    2021-01-08

      Safest 3-day window: 2028-01-02 to 2028-01-04 (highest chance 8.84%)

      """,
  }
}

test "a replay goes by --wet-mm, and by each of the crop's periods" with scenarios {
  options = "--season 1-1 --outlook 0/1/0 --from 2028-01-02 --to 2028-01-07"
    + " --window 3 --min-pairs 1 --wet-mm 2"
  rain = rain_csv([
    ("2020-01-01", "10 0 1 0 0 2 10 0 2 0 10 0 0 10 10 0 10 10 0 10"),
    ("2020-01-21", "10 0 10 10 0 10 10 0 10 10 0"),
  ])
  expect run_on(rain, crop_csv(["2,3,3", "7,8,2"]), "{options} --history") == CommandResult {
    stdout: """
      Years classed as dry: none
      Years classed as normal: 2020
      Years classed as wet: none

      Chance of a damaging dry spell (outlook: 0.00% dry, 100.00% normal, 0.00% wet)
      planting    if dry  if normal  if wet  chance
      2028-01-02       -     29.54%       -  29.54%
      2028-01-03       -     29.54%       -  29.54%
      2028-01-04       -     29.54%       -  29.54%
      2028-01-05       -     29.54%       -  29.54%
      2028-01-06       -     29.54%       -  29.54%
      2028-01-07       -     29.54%       -  29.54%

      Past years by planting date
      planting    damaged  spared  unknown  at least  at most
      2028-01-02        1       0        0   100.00%  100.00%
      2028-01-03        1       0        0   100.00%  100.00%
      2028-01-04        0       1        0     0.00%    0.00%
      2028-01-05        1       0        0   100.00%  100.00%
      2028-01-06        1       0        0   100.00%  100.00%
      2028-01-07        0       1        0     0.00%    0.00%

      Past years in the safest window
      year  type    damaged  spared  unknown  first damage
      2020  normal        2       1        0    2020-01-04

      Safest 3-day window: 2028-01-02 to 2028-01-04 (highest chance 29.54%)

      """,
  }
}

test "a replay uses the readings of a year that was left out" with scenarios {
  options = "--season 6-6 --outlook 0/1/0 --from 2027-12-29 --to 2027-12-31"
    + " --window 1 --min-pairs 1 --min-coverage 1"
  rain = rain_csv([("2019-06-01", "10"), ("2019-12-27", "10 0 10 10 0 0 0 10 10 0")])
  expect run_on(rain, crop_csv(["0,3,3"]), "{options} --history") == CommandResult {
    stdout: """
      Years classed as dry: none
      Years classed as normal: 2019
      Years classed as wet: none
      Years left out for gaps: 2020

      Chance of a damaging dry spell (outlook: 0.00% dry, 100.00% normal, 0.00% wet)
      planting    if dry  if normal  if wet  chance
      2027-12-29       -      0.00%       -   0.00%
      2027-12-30       -          -       -       -  excluded: 0 pairs after a dry day in January of normal years
      2027-12-31       -          -       -       -  excluded: 0 pairs after a dry day in January of normal years

      Past years by planting date
      planting    damaged  spared  unknown  at least  at most
      2027-12-29        0       1        0     0.00%    0.00%
      2027-12-30        1       0        0   100.00%  100.00%
      2027-12-31        1       0        0   100.00%  100.00%

      Past years in the safest window
      year  type    damaged  spared  unknown  first damage
      2019  normal        0       1        0             -

      Safest 1-day window: 2027-12-29 to 2027-12-29 (highest chance 0.00%)

      """,
  }
}

test "excluded dates are replayed, and with no window there's no table of years" with scenarios {
  options = "--season 1-1 --outlook 45/35/20 --from 2028-01-26 --to 2028-01-29 --window 2"
  rain = rain_csv([
    ("2020-01-01", "10 10 10 0 10 10 0 10 10 0 0 0 10 10 10 0 10 10 0 10"),
    ("2020-01-21", "10 0 10 10 0 0 0 10 10 0 0"),
  ])
  expect run_on(rain, crop_csv(["0,4,3"]), "{options} --history") == CommandResult {
    exit_code: 1,
    stdout: """
      Years classed as dry: none
      Years classed as normal: 2020
      Years classed as wet: none

      Chance of a damaging dry spell (outlook: 45.00% dry, 35.00% normal, 20.00% wet)
      planting    if dry  if normal  if wet  chance
      2028-01-26       -     16.28%       -       -  excluded: 0 pairs in January of dry years
      2028-01-27       -     16.28%       -       -  excluded: 0 pairs in January of dry years
      2028-01-28       -          -       -       -  excluded: 0 pairs in January of dry years
      2028-01-29       -          -       -       -  excluded: 0 pairs in January of dry years

      Past years by planting date
      planting    damaged  spared  unknown  at least  at most
      2028-01-26        0       1        0         -        -
      2028-01-27        0       1        0         -        -
      2028-01-28        0       0        1         -        -
      2028-01-29        0       0        1         -        -

      No recommendation: every 2-day window has a date with too little data.

      """,
  }
}

test "a replay runs over New Year, and its sections follow the exact chances" with scenarios {
  options = "--season 12-1 --outlook 45/35/20 --from 2027-12-29 --to 2028-01-02"
    + " --window 2 --min-pairs 1 --min-coverage 30 --exact"
  rain = rain_csv([
    ("2018-12-22", "10 10 0 10 0 10 10 10 0 0 0 10 0 10 0 0 10 10 0 10"),
    ("2019-12-22", "10 10 0 0 10 10 10 0 10 10 0 0 0 10 10 10 0 10 10 10"),
    ("2020-12-22", "10 10 0 0 10 10 10 10 0 10 10 0 10 10 0 0 10 10 10 40"),
  ])
  expect run_on(rain, crop_csv(["0,3,3"]), "{options} --history") == CommandResult {
    stdout: """
      Years classed as dry: 2018/19
      Years classed as normal: 2019/20
      Years classed as wet: 2020/21

      Chance of a damaging dry spell (outlook: 45.00% dry, 35.00% normal, 20.00% wet)
      planting    if dry  if normal  if wet  chance
      2027-12-29   8.02%      7.41%   6.17%   7.44%
      2027-12-30   8.02%     11.11%   6.17%   8.73%
      2027-12-31   9.57%     13.89%   5.82%  10.33%
      2028-01-01   9.72%     15.00%   5.56%  10.74%
      2028-01-02   9.72%     15.00%   5.56%  10.74%

      Exact chances
      2027-12-29  241/3240
      2027-12-30  283/3240
      2027-12-31  781/7560
      2028-01-01  773/7200
      2028-01-02  773/7200

      Past years by planting date
      planting    damaged  spared  unknown  at least  at most
      2027-12-29        1       2        0    45.00%   45.00%
      2027-12-30        1       2        0    45.00%   45.00%
      2027-12-31        1       2        0    35.00%   35.00%
      2028-01-01        1       2        0    35.00%   35.00%
      2028-01-02        0       3        0     0.00%    0.00%

      Past years in the safest window
      year     type    damaged  spared  unknown  first damage
      2018/19  dry           2       0        0    2019-01-01
      2019/20  normal        0       2        0             -
      2020/21  wet           0       2        0             -

      Safest 2-day window: 2027-12-29 to 2027-12-30 (highest chance 8.73%)

      """,
  }
}

test "29 February is replayed from the 28th in a year that has none" with scenarios {
  options = "--season 2-3 --outlook 1/1/2 --from 2028-02-28 --to 2028-03-01"
    + " --window 3 --min-pairs 1 --min-coverage 30"
  rain = rain_csv([
    ("2019-02-20", "10 10 0 10 0 0 10 10 0 0 10 0 10 0 0 10 10 0 10"),
    ("2020-02-20", "10 10 0 0 10 10 0 10 10 0 0 10 10 0 0 10 10 0 10 10"),
    ("2021-02-20", "10 10 0 0 10 10 0 10 10 0 0 10 10 10 0 10 10 10 40"),
  ])
  expect run_on(rain, crop_csv(["0,1,2"]), "{options} --history") == CommandResult {
    stdout: """
      Years classed as dry: 2019
      Years classed as normal: 2020
      Years classed as wet: 2021

      Chance of a damaging dry spell (outlook: 25.00% dry, 25.00% normal, 50.00% wet)
      planting    if dry  if normal  if wet  chance
      2028-02-28  16.67%     14.81%  12.50%  14.12%
      2028-02-29  16.67%     17.78%  12.50%  14.86%
      2028-03-01  16.67%     16.00%  10.00%  13.17%

      Past years by planting date
      planting    damaged  spared  unknown  at least  at most
      2028-02-28        1       2        0    25.00%   25.00%
      2028-02-29        2       1        0    50.00%   50.00%
      2028-03-01        1       2        0    50.00%   50.00%

      Past years in the safest window
      year  type    damaged  spared  unknown  first damage
      2019  dry           2       1        0    2019-03-01
      2020  normal        1       2        0    2020-03-01
      2021  wet           1       2        0    2021-03-02

      Safest 3-day window: 2028-02-28 to 2028-03-01 (highest chance 14.86%)

      """,
  }
}

test "December is replayed with the next January, in every classed year and no other"
    with scenarios {
  options = "--season 1-1 --outlook 0/1/0 --from 2027-12-26 --to 2027-12-28"
    + " --window 2 --min-pairs 1 --min-coverage 30"
  rain = rain_csv([
    ("2018-12-26", "10 0 0 0 10 0 10 0 10 0 0 10 10 0 10 0"),
    ("2019-12-26", "10 10 0 0 10 0 10 10 0 0 10 10 0 10 10 0"),
    ("2021-01-01", "10 10 0 10 10 10 0 0 10 40"),
    ("2021-12-26", "0 0 0 0 0 0 0 10"),
  ])
  expect run_on(rain, crop_csv(["0,3,3"]), "{options} --history") == CommandResult {
    stdout: """
      Years classed as dry: 2019
      Years classed as normal: 2020
      Years classed as wet: 2021
      Years left out for gaps: 2022

      Chance of a damaging dry spell (outlook: 0.00% dry, 100.00% normal, 0.00% wet)
      planting    if dry  if normal  if wet  chance
      2027-12-26       -     21.67%       -  21.67%
      2027-12-27       -     21.67%       -  21.67%
      2027-12-28       -     21.67%       -  21.67%

      Past years by planting date
      planting    damaged  spared  unknown  at least  at most
      2027-12-26        1       1        1     0.00%    0.00%
      2027-12-27        1       1        1     0.00%    0.00%
      2027-12-28        0       2        1     0.00%    0.00%

      Past years in the safest window
      year  type    damaged  spared  unknown  first damage
      2019  dry           2       0        0    2018-12-29
      2020  normal        0       2        0             -
      2021  wet           0       0        2             -

      Safest 2-day window: 2027-12-26 to 2027-12-27 (highest chance 21.67%)

      """,
  }
}

test "a replay may begin before the calendar does, or after it ends" with scenarios {
  (month, year, date, counts) = each(
    (1, "0000", "2027-12-29", "1       0        0"),
    (1, "0000", "2027-12-28", "0       0        1"),
    (12, "9999", "2027-12-29", "1       0        0"),
    (12, "9999", "2027-12-30", "0       0        1"),
    (12, "9999", "2028-02-29", "0       0        1"),
  )
  rain = rain_csv([("{year}-{month.zero_pad(2)}-01", repeating("0", 31))])
  options = "--season {month}-{month} --outlook 50/30/20 --from {date} --to {date}"
  ran = run_on(rain, six_day_crop, "{options} --history")
  expect ran.exit_code == 1 and ran.stdout.contains("\n{date}        {counts} ")
}

test "a window across the midpoint between two seasons has plantings a year apart in one row"
    with scenarios {
  options =
    "--season 1-1 --outlook 0/1/0 --from 2028-07-30 --to 2028-08-02" + " --window 4 --min-pairs 1"
  rain = rain_csv([
    ("2019-07-28", "5 0 0 5 0 5 0 0 5"),
    ("2020-01-01", whole_mm_january_amounts("0")),
    ("2020-07-28", "5 5 0 0 0 5 5 0 0"),
  ])
  expect run_on(rain, crop_csv(["0,1,2"]), "{options} --history") == CommandResult {
    stdout: """
      Years classed as dry: none
      Years classed as normal: 2020
      Years classed as wet: none
      Years left out for gaps: 2019 2021

      Chance of a damaging dry spell (outlook: 0.00% dry, 100.00% normal, 0.00% wet)
      planting    if dry  if normal  if wet  chance
      2028-07-30       -     66.67%       -  66.67%
      2028-07-31       -     22.22%       -  22.22%
      2028-08-01       -     20.00%       -  20.00%
      2028-08-02       -     20.00%       -  20.00%

      Past years by planting date
      planting    damaged  spared  unknown  at least  at most
      2028-07-30        1       0        0   100.00%  100.00%
      2028-07-31        1       0        0   100.00%  100.00%
      2028-08-01        0       1        0     0.00%    0.00%
      2028-08-02        0       1        0     0.00%    0.00%

      Past years in the safest window
      year  type    damaged  spared  unknown  first damage
      2020  normal        2       2        0    2020-07-31

      Safest 4-day window: 2028-07-30 to 2028-08-02 (highest chance 66.67%)

      """,
  }
}
