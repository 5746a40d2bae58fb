// The report as a whole, and what --exact and --counts add to it.
import server/scenarios { CommandResult, start_command }
import ../main { run_on, with_files }
import ./samples { late_april, three_aprils, two_day_crop }

// By hand, a dry year gives 23/29 * 18/24, a normal one 19/29 * 10/20, and a wet one 0.
test "it prints each date's chance and the safest window" with scenarios {
  ran = run_on(three_aprils(), two_day_crop, "{late_april()} --min-pairs 5 --window 2")
  expect ran == CommandResult {
    stdout: """
      Years classed as dry: 2001
      Years classed as normal: 2002
      Years classed as wet: 2003

      Chance of a damaging dry spell (outlook: 50.00% dry, 30.00% normal, 20.00% wet)
      planting    if dry  if normal  if wet  chance
      2027-04-28  59.48%     32.76%   0.00%  39.57%
      2027-04-29  59.48%     32.76%   0.00%  39.57%
      2027-04-30       -          -       -       -  excluded: 0 pairs after a dry day in May of dry years

      Safest 2-day window: 2027-04-28 to 2027-04-29 (highest chance 39.57%)

      """,
  }
}

test "--exact prints the fractions, and --counts the pairs behind them" with scenarios {
  ran = run_on(three_aprils(), two_day_crop, "{late_april()} --min-pairs 5 --exact --counts")
  lines = ran.stdout.lines().map(line => Text(line))
  expect lines.has("2027-04-28  459/1160")
  expect lines.has("2027-04-30  -  excluded")
  expect lines.has("years   month      dry>dry  dry>wet  wet>dry  wet>wet")
  expect lines.has("dry     April           18        6        5        0")
}

test "--exact and --counts each add only their own part" with scenarios {
  option = each("--exact", "--counts")
  printed = run_on(three_aprils(), two_day_crop, "{late_april()} {option}").stdout
  expect printed.contains("Exact chances\n") == (option == "--exact")
  expect printed.contains("Pairs of days\n") == (option == "--counts")
}

test "a reader that goes away ends the tool with 141" with scenarios {
  with_files(three_aprils(), two_day_crop, () => {
    process = start_command("--rain rain.csv --crop crop.csv {late_april()}")
    process.close_output()
    expect process.wait_for_exit(1m) == 141
  })
}
