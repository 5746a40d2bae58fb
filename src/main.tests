// These tests run the real main on a simulated machine.
import server/scenarios { CommandResult, run_command, start_command }
import ./command/samples {
  april_outlook, brazilian, crop_csv, decimal_january, decimal_january_amounts, early_january,
  frail_crop, january_report, late_april, rain_csv, rainless_january, repeating, six_day_crop,
  three_aprils, two_day_crop, two_period_crop, whole_mm_january, with_column,
}

// Runs `scene` on a machine that has these as rain.csv and crop.csv.
fn with_files(rain: [u8], crop_file: [u8], scene: fn()) {
  scenarios.run(main, autostart: false, files: [("rain.csv", rain), ("crop.csv", crop_file)], scene)
}

// Runs the command once on these two files.
pub fn run_on(rain: [u8], crop_file: [u8], options: Str) -> CommandResult {
  var ran = CommandResult {}
  with_files(rain, crop_file, () => {
    ran = run_command("--rain rain.csv --crop crop.csv {options}")
  })

  ran
}

// The message of a run that has to have been refused.
pub fn refusal(ran: CommandResult) -> Text {
  expect ran.exit_code == 2 and ran.stdout == ""
  ran.stderr.lines()[0]
}

fn warning(code: Str) -> Text { "dryspell: warning: --missing \"{code}\" matches no cell\n" }

pub fn sections_of(ran: CommandResult) -> List<Text> {
  ran.stdout.split_text("\n\n").map(section => Text(section))
}

// By hand, a dry year gives 23/29 * 18/24, a normal one 19/29 * 10/20, and a wet one 0.
test "it prints each date's chance and the safest window" with scenarios {
  ran = run_on(three_aprils(), two_day_crop, "{late_april()} --min-pairs 5 --window 2")
  expect ran == CommandResult {
    stdout: """
      Years classed as dry: 2001
      Years classed as normal: 2002
      Years classed as wet: 2003

      Chance of a damaging dry spell (outlook: 50.00% dry, 30.00% normal, 20.00% wet)
      planting    if dry  if normal  if wet  chance
      2027-04-28  59.48%     32.76%   0.00%  39.57%
      2027-04-29  59.48%     32.76%   0.00%  39.57%
      2027-04-30       -          -       -       -  excluded: 0 pairs after a dry day in May of dry years

      Safest 2-day window: 2027-04-28 to 2027-04-29 (highest chance 39.57%)

      """,
  }
}

test "with too little data it prints the chances, recommends nothing and exits with 1"
    with scenarios {
  ran = run_on(three_aprils(), two_day_crop, "{late_april()} --min-pairs 16")
  expect ran.exit_code == 1
  expect ran.stdout.contains("39.57%  excluded: 15 pairs after a dry day in April of wet years\n")
  expect ran.stdout.ends_with(
    "\nNo recommendation: every 3-day window has a date with too little data.\n"
  )
}

test "in a month that has never had rain, it recommends nothing and exits with 1" with scenarios {
  options = "{late_april(outlook: "0/1/0")} --window 2"
  expect run_on(three_aprils(wet: "0"), two_day_crop, options) == CommandResult {
    exit_code: 1,
    stdout: """
      Years classed as dry: none
      Years classed as normal: 2001 2002 2003
      Years classed as wet: none

      Chance of a damaging dry spell (outlook: 0.00% dry, 100.00% normal, 0.00% wet)
      planting    if dry  if normal  if wet   chance
      2027-04-28       -    100.00%       -  100.00%
      2027-04-29       -    100.00%       -  100.00%
      2027-04-30       -          -       -        -  excluded: 0 pairs after a dry day in May of normal years

      No recommendation: every 2-day window with enough data has a date of certain damage.

      """,
  }
}

test "--exact prints the fractions, and --counts the pairs behind them" with scenarios {
  ran = run_on(three_aprils(), two_day_crop, "{late_april()} --min-pairs 5 --exact --counts")
  lines = ran.stdout.lines().map(line => Text(line))
  expect lines.has("2027-04-28  459/1160")
  expect lines.has("2027-04-30  -  excluded")
  expect lines.has("years   month      dry>dry  dry>wet  wet>dry  wet>wet")
  expect lines.has("dry     April           18        6        5        0")
}

test "--exact and --counts each add only their own part" with scenarios {
  option = each("--exact", "--counts")
  printed = run_on(three_aprils(), two_day_crop, "{late_april()} {option}").stdout
  expect printed.contains("Exact chances\n") == (option == "--exact")
  expect printed.contains("Pairs of days\n") == (option == "--counts")
}

test "a year with too many gaps is named, and changes no chance" with scenarios {
  before = run_on(three_aprils(), two_day_crop, late_april()).stdout
  expect run_on(three_aprils() + "2004-04-01,0\n2004-04-02,0\n", two_day_crop, late_april()).stdout
    == before.replace("wet: 2003\n", "wet: 2003\nYears left out for gaps: 2004\n")
}

// `three_aprils`, with this in place of the 0 on line 3.
fn aprils_with(cell: Str) -> Text { three_aprils().replace("2001-04-02,0", "2001-04-02,{cell}") }

test "a reading that --missing names is left out, just as a blank one is" with scenarios {
  options = "{late_april()} --counts --exact --min-pairs 5"
  with_blank = run_on(aprils_with(""), two_day_crop, options)

  // Two pairs are lost with that day, and none is gained by joining its neighbors.
  expect with_blank.stdout.contains("dry     April           16        6        5        0\n")
  code = each("999", "-9999", "falha")
  unused = ["999", "-9999", "falha"].filter(other => other != code)
  codes = "--missing 999 --missing -9999 --missing falha"
  expect run_on(aprils_with(code), two_day_crop, "{options} {codes}")
    == CommandResult { ..with_blank, stderr: unused.map(other => warning(other)).join("") }
}

test "an unnamed code that isn't above --max-mm is rain" with scenarios {
  (code, option) = each(("99.9", ""), ("999", "--max-mm 999"))
  ran = run_on(aprils_with(code), two_day_crop, "{late_april()} --missing 888 {option}")
  expect ran.stdout.contains("classed as wet: 2001\n")
}

// Whether 2004 gets a type, if its season is this one month and has this many readings.
fn is_classed(month: Int, readings: Int, options: Str) -> Bool {
  rain = rain_csv([("2004-{month.zero_pad(2)}-01", repeating("0", readings))])
  ran = run_on(rain, two_day_crop, "{late_april(season: "{month}-{month}")} {options}")
  has_type = ran.stdout.contains("Years classed as normal: 2004\n")
  expect ran.stdout.contains("Years left out for gaps: 2004\n") == not has_type
  has_type
}

test "a season month needs readings on 80% of its days, or what --min-coverage says"
    with scenarios {
  // 24 of 30 days is just 80%, and 23 of 29 is between 79% and 80%.
  expect is_classed(4, 24, "")
  expect not is_classed(2, 23, "")
  expect not is_classed(4, 24, "--min-coverage 81")
  expect is_classed(2, 23, "--min-coverage 79")
}

test "a date needs 20 pairs, or what --min-pairs says" with scenarios {
  // Two normal years, each with ten wet days that have a day after them.
  april = repeating("8 0 0", 30)
  rain = rain_csv([("2001-04-01", april), ("2002-04-01", april)])
  crop_file = crop_csv(["1,1,1"])
  options = "{late_april(outlook: "0/1/0")} --window 1"
  expect run_on(rain, crop_file, options).exit_code == 0
  expect run_on(rain, crop_file, "{options} --min-pairs 21").exit_code == 1

  // Rain on the record's last day has no day after it.
  later = rain.replace("2002-04-28,8", "2002-04-28,0").replace("2002-04-30,0", "2002-04-30,8")
  ran = run_on(later, crop_file, options)
  expect ran.exit_code == 1 and ran.stdout.contains("excluded: 19 pairs after a wet day in April")
  expect run_on(later, crop_file, "{options} --min-pairs 19").exit_code == 0
}

test "a day is wet from 1 mm, or from what --wet-mm says" with scenarios {
  options = "{late_april()} --counts --exact"
  before = run_on(three_aprils(), two_day_crop, options)
  expect run_on(three_aprils(dry: "0.999999", wet: "1"), two_day_crop, options) == before
  expect run_on(three_aprils(dry: "7.999999"), two_day_crop, "{options} --wet-mm 8") == before
  expect run_on(three_aprils(wet: "0.2"), two_day_crop, "{options} --wet-mm 0.2") == before
}

test "the window is ten days, or every date if there are fewer" with scenarios {
  (to, length) = each((9, 9), (10, 10), (11, 10))
  dates = "--from 2027-04-01 --to 2027-04-{to.zero_pad(2)}"
  ran = run_on(three_aprils(), two_day_crop, "{april_outlook} {dates} --min-pairs 5")
  expect ran.stdout.contains(
    "Safest {length}-day window: 2027-04-01 to 2027-04-{length.zero_pad(2)} "
  )
}

test "a file's mistake is reported with its name" with scenarios {
  with_files(three_aprils(), two_day_crop, () => {
    expect refusal(run_command("--rain rain.csv --crop x.csv {late_april()}"))
      == "dryspell: x.csv: no such file or folder"
  })

  expect refusal(run_on(three_aprils() + "2001-04-01,3\n", two_day_crop, late_april()))
    == "dryspell: rain.csv: line 92: 2001-04-01 is already on line 2"
}

test "a 999 that --missing doesn't name is refused" with scenarios {
  ran = run_on(aprils_with("999"), two_day_crop, "{late_april()} {each("", "--missing 888")}")
  expect refusal(ran)
    == "dryspell: rain.csv: line 3: rain_mm has to be at most 700 (--max-mm), or a --missing code"
}

type Amount = sheet.Number where 0 < it <= 1_000_000

// 2004 has no other reading, so it's left out for gaps.
test "an amount is a gap if --missing names it, and else rain up to --max-mm and refused above" (
  max_mm: Amount,
  drawn: Amount,
  is_named: Bool,
  is_left_out: Bool,
) with scenarios {
  has_option = each(false, true)
  limit: sheet.Number = if has_option { max_mm } else { 700 }
  amount: sheet.Number = each(limit, limit + 0.000001, drawn)
  var options = "{late_april()} --counts"
  if has_option { options += " --max-mm {limit}" }
  if is_named { options += " --missing {amount}" }

  // The amount goes in the last row, which has no line ending.
  last_date = if is_left_out { "2004-04-30" } else { "2001-04-30" }
  blank = rain_csv([("2001-04-01", repeating("0", 29))]) + "{last_date},"
  with_blank = run_on(blank, two_day_crop, options)
  rain = "{blank}{amount}"
  if is_named {
    expect with_blank.exit_code == 1 and with_blank.stderr == warning("{amount}")
    expect run_on(rain, two_day_crop, options) == CommandResult { ..with_blank, stderr: "" }
  } else if amount > limit {
    message = refusal(run_on(rain, two_day_crop, options))
    expect message.starts_with("dryspell: rain.csv: line 31: ")
    expect message.contains("--missing") and message.contains("--max-mm")
  } else {
    expect run_on(rain, two_day_crop, "{options} --wet-mm {amount}").stdout.contains(
      if is_left_out { "for gaps: 2004\n" } else { "normal  April           28        1 " }
    )
  }
}

test "an amount equal to --max-mm is rain, and a named code above it is a gap" with scenarios {
  (amount, option, chance) = each(
    ("700", "", "30.77%"),
    ("812.5", "--max-mm 812.5", "30.77%"),
    ("999.0", "--missing 999", "33.62%"),
  )
  expect run_on(whole_mm_january(amount), six_day_crop, "{early_january()} {option}")
    == january_report(chance)
}

test "too much rain is reported on its true line, even below a skipped row" with scenarios {
  expect refusal(run_on(whole_mm_january("999"), six_day_crop, early_january()))
    .contains("line 16: rain_mm has to be at most 700 (--max-mm)")
  rain = whole_mm_january("150.1").replace("2020-01-03", ",\n2020-01-03")
  expect refusal(run_on(rain, six_day_crop, "{early_january()} --max-mm 150"))
    .starts_with("dryspell: rain.csv: line 17: ")
}

test "a chance shown as >99.99% is recommended, and one of 100.00% isn't" with scenarios {
  expect run_on(whole_mm_january("0"), frail_crop, early_january()) == january_report(">99.99%")
  expect run_on(rainless_january(), six_day_crop, early_january()) == CommandResult {
    exit_code: 1,
    stdout: january_report("100.00%").stdout.replace(
      "Safest 2-day window: 2028-01-05 to 2028-01-06 (highest chance 100.00%)",
      "No recommendation: every 2-day window with enough data has a date of certain damage.",
    ),
  }
}

test "rows of only separators are skipped in both files" with scenarios {
  rain = whole_mm_january("0").replace(",", ";").replace("2020-01-09", " ; \n2020-01-09")
  expect run_on("{rain};\n;\n", "{six_day_crop},,\n", early_january()) == january_report("40.86%")
}

test "a stage's name may be in Latin-1" with scenarios {
  crop_file = concat(["stage;first_day;last_day;dry_days\nemerg", [0xea], "ncia;0;1;2\n"])
  expect run_on(three_aprils(), crop_file, late_april())
    == run_on(three_aprils(), two_day_crop, late_april())
}

test "a damaged file is read or refused, without a crash" (position: u16, new_byte: u8?)
    with scenarios {
  var rain = three_aprils().into_bytes()
  at = Int(position) % rain.size
  if new_byte is some(byte) { rain[at] = byte } else { rain.truncate(at) }
  ran = run_on(rain, two_day_crop, late_april())
  expect ran.exit_code == if ran.stderr.starts_with("dryspell: rain.csv: ") { 2 } else { 1 }
}

test "a reader that goes away ends the tool with 141" with scenarios {
  with_files(three_aprils(), two_day_crop, () => {
    process = start_command("--rain rain.csv --crop crop.csv {late_april()}")
    process.close_output()
    expect process.wait_for_exit(1m) == 141
  })
}

// Its Decembers have 20 readings, no zero and 20 missing days, if Christmas Eve is one of those.
fn run_with_rainy_decembers(christmas_eve: Str) -> CommandResult {
  rain = rain_csv([
    ("2019-12-23", "3.0 {christmas_eve} 5.0 - 0.4 _ 9.0 - 4.0"),
    ("2020-01-01", decimal_january_amounts("_")),
    ("2020-12-01", "_ 6.0 - 8.0 _ 3.0 - 5.0 _ 7.0 - 9.0 _ 4.0 - 6.0 _ 8.0 - 3.0 _ 5.0 - 7.0"),
    ("2020-12-25", "_ 9.0 - 4.0 _ 6.0"),
    ("2021-01-01", "4.0 0.0 0.0 18.0 22.0 0.0 3.0 0.0 0.0 0.0 11.0 9.0 0.0 6.0 0.0 0.0 30.0 2.0"),
    ("2021-01-19", "0.0 5.0 0.0 0.0 8.0 13.0 0.0 0.0 0.0 7.0 16.0 0.0 2.0"),
  ])
  run_on(rain, two_period_crop, early_january(outlook: "1/0/1"))
}

test "a record whose observer wrote down only the rainy days is refused" with scenarios {
  expect run_with_rainy_decembers("_") == CommandResult {
    exit_code: 2,
    stderr: "dryspell: rain.csv: December has many missing days and no reading of 0:"
      + " days without rain have to be written as 0\n",
  }
}

test "a month with no zero is trusted if it has only 19 missing days" with scenarios {
  expect run_with_rainy_decembers("6.0") == CommandResult {
    stdout: """
      Years classed as dry: 2020
      Years classed as normal: none
      Years classed as wet: 2021

      Chance of a damaging dry spell (outlook: 50.00% dry, 0.00% normal, 50.00% wet)
      planting    if dry  if normal  if wet  chance
      2028-01-05  52.72%          -  33.67%  43.19%
      2028-01-06  52.72%          -  33.67%  43.19%
      2028-01-07  52.72%          -  33.67%  43.19%

      Safest 2-day window: 2028-01-05 to 2028-01-06 (highest chance 43.19%)

      """,
  }
}

test "an unused column's name may have commas, in either file" with scenarios {
  (separator, quote) = (each(";", "\t"), each("", `"`))
  name = "{quote}status (real, estimado, duvidoso, acumulado){quote}"
  rain = with_column(brazilian(decimal_january("0.0")), name, "real")
  crop_file = with_column(brazilian(two_period_crop), name, "a, b, c, d")
  expect run_on(rain.replace(";", separator), two_period_crop, early_january())
    == january_report("59.61%")
  expect run_on(decimal_january("_"), crop_file.replace(";", separator), early_january())
    == january_report("51.66%")
}

test "early rows with an extra cell are blamed, and not the header" with scenarios {
  rain = brazilian(decimal_january("0.0"))
    .replace("04;12,5", "04;12,5;estimado")
    .replace("05;0,0", "05;0,0;estimado")
  expect run_on(rain, two_period_crop, early_january()) == CommandResult {
    exit_code: 2,
    stderr: "dryspell: rain.csv: line 5: a row has a different number of cells than the header\n",
  }
}

const ditto_problem = "a ditto mark (\") joins this row to the next: write the value out in full"

test "ditto marks are refused in either file, and don't lose a row" with scenarios {
  crop_file = "crop,stage,first_day,last_day,dry_days\nbeans,emergence,0,5,4\n"
    + "\",flowering,6,9,3\n\",filling,10,12,5\n"
  rain = with_column(brazilian(decimal_january("_")), "observer", "Ana")
    .replace("06;0,0;Ana", "06;0,0;\"")
    .replace("07;0,0;Ana", "07;0,0;\"")
  expect run_on(decimal_january("_"), crop_file, early_january())
    == CommandResult { exit_code: 2, stderr: "dryspell: crop.csv: line 3: {ditto_problem}\n" }
  expect run_on(rain, two_period_crop, early_january())
    == CommandResult { exit_code: 2, stderr: "dryspell: rain.csv: line 7: {ditto_problem}\n" }
}

test "a note may have several lines, or begin with the separator" with scenarios {
  crop_file = "stage,first_day,last_day,dry_days,note\n"
    + "emergence,0,5,4,\"sandy soil,\nshallow roots\"\nflowering,6,9,3,\", see above\"\n"
  expect run_on(decimal_january("_"), crop_file, early_january()) == january_report("51.66%")
}

test "a --missing code that matches no cell gets a warning, and the report is the same"
    with scenarios {
  rain = decimal_january("999")
  ran = run_on(rain, two_period_crop, "{early_january()} --missing 999 --missing 99.9,-9999")
  expect ran == CommandResult {
    ..january_report("51.66%"),
    stderr: "dryspell: warning: --missing \"99.9,-9999\" matches no cell\n",
  }
}

// Spellings with the same meaning match each other, and no others do.
table Spelling | written: Str | meaning: Int {
  whole        | "999"        | 1
  with_comma   | "999,0"      | 1
  longer       | "9999"       | 2
  negative     | "-9999"      | 3
  small        | "99.9"       | 4
  list         | "99.9,-9999" | 5
  word         | "NA"         | 6
  lower_word   | "na"         | 7
  own_word     | "falha"      | 8
  blank        | ""           | 9
}

type Spellings = List<Spelling> where it.size <= 6

// The drawn cells are in 2004, which is left out for gaps, and every spelling is in a note.
test "a code gets one warning just when a report is printed and it matches no cell" (
  codes: Spellings,
  others: Spellings,
  used: u8,
) with scenarios {
  cells = codes.first_items(Int(used) % 7) + others.first_items(2)
  var rain = with_column(brazilian(three_aprils()), "note", "x")
  for at, cell in cells { rain.add("{at + 1}/4/2004; {cell.written};x\n") }
  for at, note in Spelling.all { rain.add("{at + 1}/5/2004;0;{note.written}\n") }

  var options = "", warnings = ""
  for at, code in codes {
    options.add(" --missing '{code.written}'")
    if not codes[..at].has(code) and not cells.any(cell => cell.meaning == code.meaning) {
      warnings.add(warning(code.written))
    }
  }

  is_refused = cells.any(cell => {
    cell is not :small | :word | :lower_word | :blank
      and not codes.any(code => code.meaning == cell.meaning)
  })

  (min_pairs, exit_code) = each((5, 0), (99, 1))
  ran = run_on(rain, two_day_crop, "{late_april()} --window 1 --min-pairs {min_pairs}{options}")
  if is_refused {
    expect ran.exit_code == 2 and ran.stdout == "" and not ran.stderr.contains("warning")
  } else {
    expect ran.exit_code == exit_code and ran.stderr == warnings
  }
}

test "a run that's refused after its record was read gives no warning" with scenarios {
  ran = run_on(decimal_january("_"), crop_csv([]), "{early_january()} --missing 999")
  expect ran == CommandResult {
    exit_code: 2,
    stderr: "dryspell: crop.csv: there are no sensitive periods\n",
  }
}

test "a warning shows a code's stray space or line break, on one line" with scenarios {
  (code, shown) = each((" 0.0", " 0.0"), ("0.0\r", `0.0\x0d`), ("0.0\n", `0.0\x0a`), (`\N`, `\N`))
  ran = run_on(decimal_january("_"), two_period_crop, "{early_january()} --missing '{code}'")
  expect ran.stderr == warning(shown)
}
