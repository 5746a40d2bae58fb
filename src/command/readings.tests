// Which cells are rain and which are gaps: --missing, --max-mm and zeros that were never written.
import server/scenarios { CommandResult }
import ../main { refusal, run_on, warning }
import ../number { Number }
import ./samples {
  decimal_january_amounts, early_january, january_report, late_april, rain_csv, repeating,
  six_day_crop, three_aprils, two_day_crop, two_period_crop, whole_mm_january,
}

// `three_aprils`, with this in place of the 0 on line 3.
fn aprils_with(cell: Str) -> Text { three_aprils().replace("2001-04-02,0", "2001-04-02,{cell}") }

// Its Decembers have 20 readings, no zero and 20 missing days, if Christmas Eve is one of those.
fn run_with_rainy_decembers(christmas_eve: Str) -> CommandResult {
  rain = rain_csv([
    ("2019-12-23", "3.0 {christmas_eve} 5.0 - 0.4 _ 9.0 - 4.0"),
    ("2020-01-01", decimal_january_amounts("_")),
    ("2020-12-01", "_ 6.0 - 8.0 _ 3.0 - 5.0 _ 7.0 - 9.0 _ 4.0 - 6.0 _ 8.0 - 3.0 _ 5.0 - 7.0"),
    ("2020-12-25", "_ 9.0 - 4.0 _ 6.0"),
    ("2021-01-01", "4.0 0.0 0.0 18.0 22.0 0.0 3.0 0.0 0.0 0.0 11.0 9.0 0.0 6.0 0.0 0.0 30.0 2.0"),
    ("2021-01-19", "0.0 5.0 0.0 0.0 8.0 13.0 0.0 0.0 0.0 7.0 16.0 0.0 2.0"),
  ])
  run_on(rain, two_period_crop, early_january(outlook: "1/0/1"))
}

type Amount = Number where 0 < it <= 1_000_000

test "a reading that --missing names is left out, just as a blank one is" with scenarios {
  options = "{late_april()} --counts --exact --min-pairs 5"
  with_blank = run_on(aprils_with(""), two_day_crop, options)

  // Two pairs are lost with that day, and none is gained by joining its neighbors.
  expect with_blank.stdout.contains("dry     April           16        6        5        0\n")
  code = each("999", "-9999", "falha")
  unused = ["999", "-9999", "falha"].filter(other => other != code)
  codes = "--missing 999 --missing -9999 --missing falha"
  expect run_on(aprils_with(code), two_day_crop, "{options} {codes}")
    == CommandResult { ..with_blank, stderr: unused.map(other => warning(other)).join("") }
}

test "an unnamed code that isn't above --max-mm is rain" with scenarios {
  (code, option) = each(("99.9", ""), ("999", "--max-mm 999"))
  ran = run_on(aprils_with(code), two_day_crop, "{late_april()} --missing 888 {option}")
  expect ran.stdout.contains("classed as wet: 2001\n")
}

test "a 999 that --missing doesn't name is refused" with scenarios {
  ran = run_on(aprils_with("999"), two_day_crop, "{late_april()} {each("", "--missing 888")}")
  expect refusal(ran)
    == "dryspell: rain.csv: line 3: rain_mm has to be at most 700 (--max-mm), or a --missing code"
}

test "an amount equal to --max-mm is rain, and a named code above it is a gap" with scenarios {
  (amount, option, chance) = each(
    ("700", "", "30.77%"),
    ("812.5", "--max-mm 812.5", "30.77%"),
    ("999.0", "--missing 999", "33.62%"),
  )
  expect run_on(whole_mm_january(amount), six_day_crop, "{early_january()} {option}")
    == january_report(chance)
}

test "too much rain is reported on its true line, even below a skipped row" with scenarios {
  expect refusal(run_on(whole_mm_january("999"), six_day_crop, early_january()))
    .contains("line 16: rain_mm has to be at most 700 (--max-mm)")
  rain = whole_mm_january("150.1").replace("2020-01-03", ",\n2020-01-03")
  expect refusal(run_on(rain, six_day_crop, "{early_january()} --max-mm 150"))
    .starts_with("dryspell: rain.csv: line 17: ")
}

// 2004 has no other reading, so it's left out for gaps.
test "an amount is a gap if --missing names it, and else rain up to --max-mm and refused above" (
  max_mm: Amount,
  drawn: Amount,
  is_named: Bool,
  is_left_out: Bool,
) with scenarios {
  has_option = each(false, true)
  limit: Number = if has_option { max_mm } else { 700 }
  amount: Number = each(limit, limit + 0.000001, drawn)
  var options = "{late_april()} --counts"
  if has_option { options += " --max-mm {limit}" }
  if is_named { options += " --missing {amount}" }

  // The amount goes in the last row, which has no line ending.
  last_date = if is_left_out { "2004-04-30" } else { "2001-04-30" }
  blank = rain_csv([("2001-04-01", repeating("0", 29))]) + "{last_date},"
  with_blank = run_on(blank, two_day_crop, options)
  rain = "{blank}{amount}"
  if is_named {
    expect with_blank.exit_code == 1 and with_blank.stderr == warning("{amount}")
    expect run_on(rain, two_day_crop, options) == CommandResult { ..with_blank, stderr: "" }
  } else if amount > limit {
    message = refusal(run_on(rain, two_day_crop, options))
    expect message.starts_with("dryspell: rain.csv: line 31: ")
    expect message.contains("--missing") and message.contains("--max-mm")
  } else {
    expect run_on(rain, two_day_crop, "{options} --wet-mm {amount}").stdout.contains(
      if is_left_out { "for gaps: 2004\n" } else { "normal  April           28        1 " }
    )
  }
}

test "a record whose observer wrote down only the rainy days is refused" with scenarios {
  expect run_with_rainy_decembers("_") == CommandResult {
    exit_code: 2,
    stderr: "dryspell: rain.csv: December has many missing days and no reading of 0:"
      + " days without rain have to be written as 0\n",
  }
}

test "a month with no zero is trusted if it has only 19 missing days" with scenarios {
  expect run_with_rainy_decembers("6.0") == CommandResult {
    stdout: """
      Years classed as dry: 2020
      Years classed as normal: none
      Years classed as wet: 2021

      Chance of a damaging dry spell (outlook: 50.00% dry, 0.00% normal, 50.00% wet)
      planting    if dry  if normal  if wet  chance
      2028-01-05  52.72%          -  33.67%  43.19%
      2028-01-06  52.72%          -  33.67%  43.19%
      2028-01-07  52.72%          -  33.67%  43.19%

      Safest 2-day window: 2028-01-05 to 2028-01-06 (highest chance 43.19%)

      """,
  }
}
