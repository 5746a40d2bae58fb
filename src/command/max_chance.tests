// What --max-chance adds to the report.
import server/scenarios { CommandResult }
import ../main { run_on, sections_of }
import ./samples {
  april_outlook, crop_csv, early_january, frail_crop, late_april, rain_csv, rainless_january,
  six_day_crop, three_aprils, three_summers, two_day_crop, whole_mm_january_amounts,
  whole_mm_january,
}

// The rows of the section that --max-chance adds, or its line "none".
fn recommended_rows(ran: CommandResult) -> List<Text> {
  sections = sections_of(ran)
  lines = sections[sections.size - 2].lines()
  lines[1..].filter(line => not line.starts_with("from ")).map(line => Text(line))
}

test "--max-chance recommends more dates than the window has" with scenarios {
  options = "--season 12-2 --min-pairs 1 --outlook 50/30/20 --from 2027-12-25 --to 2028-01-01"
  ran = run_on(three_summers(), six_day_crop, "{options} --window 3 --max-chance 35")
  expect ran == CommandResult {
    stdout: """
      Years classed as dry: 2020/21
      Years classed as normal: 2021/22
      Years classed as wet: 2022/23

      Chance of a damaging dry spell (outlook: 50.00% dry, 30.00% normal, 20.00% wet)
      planting    if dry  if normal  if wet  chance
      2027-12-25  16.67%     13.33%  15.33%  15.40%
      2027-12-26  16.67%     13.33%  15.33%  15.40%
      2027-12-27  21.85%     17.04%  17.80%  19.60%
      2027-12-28  39.48%     29.07%  24.56%  33.37%
      2027-12-29  50.32%     41.45%  33.20%  44.24%
      2027-12-30  60.06%     51.27%  40.20%  53.45%
      2027-12-31  66.95%     58.39%  45.37%  60.07%
      2028-01-01  70.75%     63.51%  48.43%  64.11%

      Recommended dates (chance at most 35.00%)
      from        to          days  highest chance
      2027-12-25  2027-12-28     4          33.37%

      Safest 3-day window: 2027-12-25 to 2027-12-27 (highest chance 19.60%)

      """,
  }
}

test "--max-chance only adds its section, just before the last line" with scenarios {
  // These give a window, a stretch with no window, too little data and certain damage.
  (wet_day, limits, exit_code) = each(
    (8, "--window 2 --min-pairs 5", 0),
    (8, "--window 3 --min-pairs 5", 1),
    (8, "--window 2 --min-pairs 99", 1),
    (0, "--window 2 --min-pairs 5", 1),
  )
  rain = three_aprils(wet: "{wet_day}")
  options = late_april(outlook: "0/1/0") + " {limits} {each("", "--exact --counts --history")}"
  ran = run_on(rain, two_day_crop, "{options} --max-chance {each(0, 100)}")
  var sections = sections_of(ran)
  expect ran.exit_code == exit_code
  expect sections.remove(sections.size - 2).starts_with("Recommended dates (")
  expect run_on(rain, two_day_crop, options)
    == CommandResult { ..ran, stdout: sections.join("\n\n") }
}

test "with no stretch, the line none takes the table's place" with scenarios {
  options = "--season 12-2 --min-pairs 1 --outlook 50/30/20 --from 2027-12-26 --to 2027-12-28"
  expect run_on(three_summers(), six_day_crop, "{options} --max-chance 0") == CommandResult {
    stdout: """
      Years classed as dry: 2020/21
      Years classed as normal: 2021/22
      Years classed as wet: 2022/23

      Chance of a damaging dry spell (outlook: 50.00% dry, 30.00% normal, 20.00% wet)
      planting    if dry  if normal  if wet  chance
      2027-12-26  16.67%     13.33%  15.33%  15.40%
      2027-12-27  21.85%     17.04%  17.80%  19.60%
      2027-12-28  39.48%     29.07%  24.56%  33.37%

      Recommended dates (chance at most 0.00%)
      none

      Safest 3-day window: 2027-12-26 to 2027-12-28 (highest chance 33.37%)

      """,
  }
}

test "a chance equal to --max-chance is accepted" with scenarios {
  options = "--season 12-2 --min-pairs 1 --outlook 0/1/0 --from 2028-01-30 --to 2028-02-02"
  crop_file = crop_csv(["0,0,1"])
  ran = run_on(three_summers(), crop_file, "{options} --window 2 --exact --max-chance 50")
  expect ran == CommandResult {
    stdout: """
      Years classed as dry: 2020/21
      Years classed as normal: 2021/22
      Years classed as wet: 2022/23

      Chance of a damaging dry spell (outlook: 0.00% dry, 100.00% normal, 0.00% wet)
      planting    if dry  if normal  if wet  chance
      2028-01-30       -     64.52%       -  64.52%
      2028-01-31       -     64.52%       -  64.52%
      2028-02-01       -     50.00%       -  50.00%
      2028-02-02       -     50.00%       -  50.00%

      Exact chances
      2028-01-30  20/31
      2028-01-31  20/31
      2028-02-01  1/2
      2028-02-02  1/2

      Recommended dates (chance at most 50.00%)
      from        to          days  highest chance
      2028-02-01  2028-02-02     2          50.00%

      Safest 2-day window: 2028-02-01 to 2028-02-02 (highest chance 50.00%)

      """,
  }
}

test "a chance that only rounds to --max-chance isn't accepted" with scenarios {
  options = "--season 12-2 --min-pairs 1 --outlook 50/30/20 --from 2027-12-26 --to 2027-12-31"
  ran = run_on(three_summers(), six_day_crop, "{options} --window 2 --max-chance 33.37")
  expect ran == CommandResult {
    stdout: """
      Years classed as dry: 2020/21
      Years classed as normal: 2021/22
      Years classed as wet: 2022/23

      Chance of a damaging dry spell (outlook: 50.00% dry, 30.00% normal, 20.00% wet)
      planting    if dry  if normal  if wet  chance
      2027-12-26  16.67%     13.33%  15.33%  15.40%
      2027-12-27  21.85%     17.04%  17.80%  19.60%
      2027-12-28  39.48%     29.07%  24.56%  33.37%
      2027-12-29  50.32%     41.45%  33.20%  44.24%
      2027-12-30  60.06%     51.27%  40.20%  53.45%
      2027-12-31  66.95%     58.39%  45.37%  60.07%

      Recommended dates (chance at most 33.37%)
      from        to          days  highest chance
      2027-12-26  2027-12-27     2          19.60%

      Safest 2-day window: 2027-12-26 to 2027-12-27 (highest chance 19.60%)

      """,
  }
}

test "--max-chance doesn't recommend an excluded date, though its chance is printed"
    with scenarios {
  options = "{late_april()} --max-chance 40"
  expect recommended_rows(run_on(three_aprils(), two_day_crop, "{options} --min-pairs 15"))
    == ["2027-04-28  2027-04-29     2          39.57%"]
  expect recommended_rows(run_on(three_aprils(), two_day_crop, "{options} --min-pairs 16"))
    == ["none"]
}

test "--max-chance 100 recommends a chance shown as >99.99%, and not certain damage"
    with scenarios {
  options = "{early_january()} --max-chance 100"
  expect recommended_rows(run_on(whole_mm_january("0"), frail_crop, options))
    == ["2028-01-05  2028-01-07     3         >99.99%"]
  expect recommended_rows(run_on(rainless_january(), frail_crop, options)) == ["none"]
}

test "a single date is a stretch, whatever --window is" with scenarios {
  options = "{april_outlook} --from 2027-04-29 --to 2027-04-30 --min-pairs 5 --max-chance 40"
  expect recommended_rows(run_on(three_aprils(), two_day_crop, "{options} --window {each(1, 2)}"))
    == ["2027-04-29  2027-04-29     1          39.57%"]
}

test "stretches carry on into a new month, and stay within --from and --to" with scenarios {
  options = "--season 12-2 --min-pairs 1 --outlook 50/30/20 --from 2027-12-26 --to 2028-02-03"
  expect run_on(three_summers(), six_day_crop, "{options} --max-chance 45") == CommandResult {
    stdout: """
      Years classed as dry: 2020/21
      Years classed as normal: 2021/22
      Years classed as wet: 2022/23

      Chance of a damaging dry spell (outlook: 50.00% dry, 30.00% normal, 20.00% wet)
      planting    if dry  if normal  if wet  chance
      2027-12-26  16.67%     13.33%  15.33%  15.40%
      2027-12-27  21.85%     17.04%  17.80%  19.60%
      2027-12-28  39.48%     29.07%  24.56%  33.37%
      2027-12-29  50.32%     41.45%  33.20%  44.24%
      2027-12-30  60.06%     51.27%  40.20%  53.45%
      2027-12-31  66.95%     58.39%  45.37%  60.07%
      2028-01-01  70.75%     63.51%  48.43%  64.11%
      2028-01-02  70.75%     63.51%  48.43%  64.11%
      2028-01-03  70.75%     63.51%  48.43%  64.11%
      2028-01-04  70.75%     63.51%  48.43%  64.11%
      2028-01-05  70.75%     63.51%  48.43%  64.11%
      2028-01-06  70.75%     63.51%  48.43%  64.11%
      2028-01-07  70.75%     63.51%  48.43%  64.11%
      2028-01-08  70.75%     63.51%  48.43%  64.11%
      2028-01-09  70.75%     63.51%  48.43%  64.11%
      2028-01-10  70.75%     63.51%  48.43%  64.11%
      2028-01-11  70.75%     63.51%  48.43%  64.11%
      2028-01-12  70.75%     63.51%  48.43%  64.11%
      2028-01-13  70.75%     63.51%  48.43%  64.11%
      2028-01-14  70.75%     63.51%  48.43%  64.11%
      2028-01-15  70.75%     63.51%  48.43%  64.11%
      2028-01-16  70.75%     63.51%  48.43%  64.11%
      2028-01-17  70.75%     63.51%  48.43%  64.11%
      2028-01-18  70.75%     63.51%  48.43%  64.11%
      2028-01-19  70.75%     63.51%  48.43%  64.11%
      2028-01-20  70.75%     63.51%  48.43%  64.11%
      2028-01-21  70.75%     63.51%  48.43%  64.11%
      2028-01-22  70.75%     63.51%  48.43%  64.11%
      2028-01-23  70.75%     63.51%  48.43%  64.11%
      2028-01-24  70.75%     63.51%  48.43%  64.11%
      2028-01-25  70.75%     63.51%  48.43%  64.11%
      2028-01-26  70.75%     63.51%  48.43%  64.11%
      2028-01-27  67.39%     60.95%  46.67%  61.31%
      2028-01-28  61.90%     56.55%  43.52%  56.62%
      2028-01-29  57.89%     52.28%  38.02%  52.23%
      2028-01-30  43.42%     42.12%  30.65%  40.48%
      2028-01-31  36.84%     36.81%  25.94%  34.65%
      2028-02-01  35.71%     34.72%  22.32%  32.74%
      2028-02-02  35.71%     34.72%  22.32%  32.74%
      2028-02-03  35.71%     34.72%  22.32%  32.74%

      Recommended dates (chance at most 45.00%)
      from        to          days  highest chance
      2027-12-26  2027-12-29     4          44.24%
      2028-01-30  2028-02-03     5          40.48%

      Safest 10-day window: 2027-12-26 to 2028-01-04 (highest chance 64.11%)

      """,
  }
}

test "a stretch carries on into a new year, and its section follows the past years" with scenarios {
  options = "--season 12-2 --min-pairs 1 --outlook 50/30/20 --from 2027-12-30 --to 2028-01-02"
  ran = run_on(three_summers(), six_day_crop, "{options} --window 2 --history --max-chance 90")
  expect ran == CommandResult {
    stdout: """
      Years classed as dry: 2020/21
      Years classed as normal: 2021/22
      Years classed as wet: 2022/23

      Chance of a damaging dry spell (outlook: 50.00% dry, 30.00% normal, 20.00% wet)
      planting    if dry  if normal  if wet  chance
      2027-12-30  60.06%     51.27%  40.20%  53.45%
      2027-12-31  66.95%     58.39%  45.37%  60.07%
      2028-01-01  70.75%     63.51%  48.43%  64.11%
      2028-01-02  70.75%     63.51%  48.43%  64.11%

      Past years by planting date
      planting    damaged  spared  unknown  at least  at most
      2027-12-30        0       3        0     0.00%    0.00%
      2027-12-31        3       0        0   100.00%  100.00%
      2028-01-01        3       0        0   100.00%  100.00%
      2028-01-02        3       0        0   100.00%  100.00%

      Past years in the safest window
      year     type    damaged  spared  unknown  first damage
      2020/21  dry           1       1        0    2021-01-05
      2021/22  normal        1       1        0    2022-01-05
      2022/23  wet           1       1        0    2023-01-05

      Recommended dates (chance at most 90.00%)
      from        to          days  highest chance
      2027-12-30  2028-01-02     4          64.11%

      Safest 2-day window: 2027-12-30 to 2027-12-31 (highest chance 60.07%)

      """,
  }
}

test "the heading's percent is rounded like a chance" with scenarios {
  (percent, shown) = each(
    ("0.000001", "<0.01%"),
    ("12.344999", "12.34%"),
    ("12.345", "12.35%"),
    ("3e1", "30.00%"),
    ("30.0000000", "30.00%"),
    ("99.999999", ">99.99%"),
    ("100", "100.00%"),
  )
  ran = run_on(three_aprils(), two_day_crop, "{late_april()} --max-chance {percent}")
  expect ran.stdout.contains("\nRecommended dates (chance at most {shown})\n")
}

test "an excluded date keeps its exact chance, and ends a stretch even at 100%" with scenarios {
  rain =
    rain_csv([("2020-01-01", whole_mm_january_amounts("0")), ("2020-02-01", "0 4 4 0 0 5 6 0 7")])
  options = "--season 1-1 --outlook 0/1/0 --from 2028-01-27 --to 2028-01-30 --window 2"
    + " --min-pairs 5 --exact --max-chance 100"
  expect run_on(rain, crop_csv(["0,3,2"]), options) == CommandResult {
    stdout: """
      Years classed as dry: none
      Years classed as normal: 2020
      Years classed as wet: none

      Chance of a damaging dry spell (outlook: 0.00% dry, 100.00% normal, 0.00% wet)
      planting    if dry  if normal  if wet  chance
      2028-01-27       -     59.54%       -  59.54%
      2028-01-28       -     59.54%       -  59.54%
      2028-01-29       -     51.83%       -  51.83%  excluded: 4 pairs after a dry day in February of normal years
      2028-01-30       -     44.29%       -  44.29%  excluded: 4 pairs after a dry day in February of normal years

      Exact chances
      2028-01-27  13889/23328
      2028-01-28  13889/23328
      2028-01-29  26869/51840  excluded
      2028-01-30  4783/10800  excluded

      Recommended dates (chance at most 100.00%)
      from        to          days  highest chance
      2028-01-27  2028-01-28     2          59.54%

      Safest 2-day window: 2028-01-27 to 2028-01-28 (highest chance 59.54%)

      """,
  }
}
