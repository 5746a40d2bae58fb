// These tests run the real main on a simulated machine.
import server/scenarios { CommandResult, run_command, start_command }
import ./command/samples {
  april_outlook, crop_csv, early_january, frail_crop, january_report, late_april, rain_csv,
  rainless_january, repeating, six_day_crop, three_aprils, two_day_crop, whole_mm_january,
}

// Runs `scene` on a machine that has these as rain.csv and crop.csv.
pub fn with_files(rain: [u8], crop_file: [u8], scene: fn()) {
  scenarios.run(main, autostart: false, files: [("rain.csv", rain), ("crop.csv", crop_file)], scene)
}

// Runs the command once on these two files.
pub fn run_on(rain: [u8], crop_file: [u8], options: Str) -> CommandResult {
  var ran = CommandResult {}
  with_files(rain, crop_file, () => {
    ran = run_command("--rain rain.csv --crop crop.csv {options}")
  })

  ran
}

// The message of a run that has to have been refused.
pub fn refusal(ran: CommandResult) -> Text {
  expect ran.exit_code == 2 and ran.stdout == ""
  ran.stderr.lines()[0]
}

pub fn warning(code: Str) -> Text { "dryspell: warning: --missing \"{code}\" matches no cell\n" }

pub fn sections_of(ran: CommandResult) -> List<Text> {
  ran.stdout.split_text("\n\n").map(section => Text(section))
}

// By hand, a dry year gives 23/29 * 18/24, a normal one 19/29 * 10/20, and a wet one 0.
test "it prints each date's chance and the safest window" with scenarios {
  ran = run_on(three_aprils(), two_day_crop, "{late_april()} --min-pairs 5 --window 2")
  expect ran == CommandResult {
    stdout: """
      Years classed as dry: 2001
      Years classed as normal: 2002
      Years classed as wet: 2003

      Chance of a damaging dry spell (outlook: 50.00% dry, 30.00% normal, 20.00% wet)
      planting    if dry  if normal  if wet  chance
      2027-04-28  59.48%     32.76%   0.00%  39.57%
      2027-04-29  59.48%     32.76%   0.00%  39.57%
      2027-04-30       -          -       -       -  excluded: 0 pairs after a dry day in May of dry years

      Safest 2-day window: 2027-04-28 to 2027-04-29 (highest chance 39.57%)

      """,
  }
}

test "with too little data it prints the chances, recommends nothing and exits with 1"
    with scenarios {
  ran = run_on(three_aprils(), two_day_crop, "{late_april()} --min-pairs 16")
  expect ran.exit_code == 1
  expect ran.stdout.contains("39.57%  excluded: 15 pairs after a dry day in April of wet years\n")
  expect ran.stdout.ends_with(
    "\nNo recommendation: every 3-day window has a date with too little data.\n"
  )
}

test "in a month that has never had rain, it recommends nothing and exits with 1" with scenarios {
  options = "{late_april(outlook: "0/1/0")} --window 2"
  expect run_on(three_aprils(wet: "0"), two_day_crop, options) == CommandResult {
    exit_code: 1,
    stdout: """
      Years classed as dry: none
      Years classed as normal: 2001 2002 2003
      Years classed as wet: none

      Chance of a damaging dry spell (outlook: 0.00% dry, 100.00% normal, 0.00% wet)
      planting    if dry  if normal  if wet   chance
      2027-04-28       -    100.00%       -  100.00%
      2027-04-29       -    100.00%       -  100.00%
      2027-04-30       -          -       -        -  excluded: 0 pairs after a dry day in May of normal years

      No recommendation: every 2-day window with enough data has a date of certain damage.

      """,
  }
}

test "--exact prints the fractions, and --counts the pairs behind them" with scenarios {
  ran = run_on(three_aprils(), two_day_crop, "{late_april()} --min-pairs 5 --exact --counts")
  lines = ran.stdout.lines().map(line => Text(line))
  expect lines.has("2027-04-28  459/1160")
  expect lines.has("2027-04-30  -  excluded")
  expect lines.has("years   month      dry>dry  dry>wet  wet>dry  wet>wet")
  expect lines.has("dry     April           18        6        5        0")
}

test "--exact and --counts each add only their own part" with scenarios {
  option = each("--exact", "--counts")
  printed = run_on(three_aprils(), two_day_crop, "{late_april()} {option}").stdout
  expect printed.contains("Exact chances\n") == (option == "--exact")
  expect printed.contains("Pairs of days\n") == (option == "--counts")
}

test "a year with too many gaps is named, and changes no chance" with scenarios {
  before = run_on(three_aprils(), two_day_crop, late_april()).stdout
  expect run_on(three_aprils() + "2004-04-01,0\n2004-04-02,0\n", two_day_crop, late_april()).stdout
    == before.replace("wet: 2003\n", "wet: 2003\nYears left out for gaps: 2004\n")
}

// Whether 2004 gets a type, if its season is this one month and has this many readings.
fn is_classed(month: Int, readings: Int, options: Str) -> Bool {
  rain = rain_csv([("2004-{month.zero_pad(2)}-01", repeating("0", readings))])
  ran = run_on(rain, two_day_crop, "{late_april(season: "{month}-{month}")} {options}")
  has_type = ran.stdout.contains("Years classed as normal: 2004\n")
  expect ran.stdout.contains("Years left out for gaps: 2004\n") == not has_type
  has_type
}

test "a season month needs readings on 80% of its days, or what --min-coverage says"
    with scenarios {
  // 24 of 30 days is just 80%, and 23 of 29 is between 79% and 80%.
  expect is_classed(4, 24, "")
  expect not is_classed(2, 23, "")
  expect not is_classed(4, 24, "--min-coverage 81")
  expect is_classed(2, 23, "--min-coverage 79")
}

test "a date needs 20 pairs, or what --min-pairs says" with scenarios {
  // Two normal years, each with ten wet days that have a day after them.
  april = repeating("8 0 0", 30)
  rain = rain_csv([("2001-04-01", april), ("2002-04-01", april)])
  crop_file = crop_csv(["1,1,1"])
  options = "{late_april(outlook: "0/1/0")} --window 1"
  expect run_on(rain, crop_file, options).exit_code == 0
  expect run_on(rain, crop_file, "{options} --min-pairs 21").exit_code == 1

  // Rain on the record's last day has no day after it.
  later = rain.replace("2002-04-28,8", "2002-04-28,0").replace("2002-04-30,0", "2002-04-30,8")
  ran = run_on(later, crop_file, options)
  expect ran.exit_code == 1 and ran.stdout.contains("excluded: 19 pairs after a wet day in April")
  expect run_on(later, crop_file, "{options} --min-pairs 19").exit_code == 0
}

test "a day is wet from 1 mm, or from what --wet-mm says" with scenarios {
  options = "{late_april()} --counts --exact"
  before = run_on(three_aprils(), two_day_crop, options)
  expect run_on(three_aprils(dry: "0.999999", wet: "1"), two_day_crop, options) == before
  expect run_on(three_aprils(dry: "7.999999"), two_day_crop, "{options} --wet-mm 8") == before
  expect run_on(three_aprils(wet: "0.2"), two_day_crop, "{options} --wet-mm 0.2") == before
}

test "the window is ten days, or every date if there are fewer" with scenarios {
  (to, length) = each((9, 9), (10, 10), (11, 10))
  dates = "--from 2027-04-01 --to 2027-04-{to.zero_pad(2)}"
  ran = run_on(three_aprils(), two_day_crop, "{april_outlook} {dates} --min-pairs 5")
  expect ran.stdout.contains(
    "Safest {length}-day window: 2027-04-01 to 2027-04-{length.zero_pad(2)} "
  )
}

test "a chance shown as >99.99% is recommended, and one of 100.00% isn't" with scenarios {
  expect run_on(whole_mm_january("0"), frail_crop, early_january()) == january_report(">99.99%")
  expect run_on(rainless_january(), six_day_crop, early_january()) == CommandResult {
    exit_code: 1,
    stdout: january_report("100.00%").stdout.replace(
      "Safest 2-day window: 2028-01-05 to 2028-01-06 (highest chance 100.00%)",
      "No recommendation: every 2-day window with enough data has a date of certain damage.",
    ),
  }
}

test "a reader that goes away ends the tool with 141" with scenarios {
  with_files(three_aprils(), two_day_crop, () => {
    process = start_command("--rain rain.csv --crop crop.csv {late_april()}")
    process.close_output()
    expect process.wait_for_exit(1m) == 141
  })
}
