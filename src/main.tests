// These tests run the real main on a simulated machine.
import server/scenarios { CommandResult, run_command, start_command, write_file }

// Three Aprils. It rains every fifth day in 2001, every third in 2002, and every other in 2003.
fn three_aprils() -> Text {
  var text = "date,rain_mm\n"
  for (year, cycle) in [(2001, 5), (2002, 3), (2003, 2)] {
    for day in 1..=30 {
      text.add("{year}-04-{day.zero_pad(2)},{if day % cycle == 0 { 8 } else { 0 }}\n")
    }
  }

  text
}

fn with_tool(scene: fn()) {
  scenarios.run(main, autostart: false, () => {
    write_file("rain.csv", three_aprils())
    write_file("crop.csv", "first_day,last_day,dry_days\n0,1,2\n")
    scene()
  })
}

const inputs = "--rain rain.csv --crop crop.csv --season 4-4 --outlook 50/30/20"
const late_april = "{inputs} --from 2027-04-28 --to 2027-04-30"

// By hand, a dry year gives 23/29 * 18/24, a normal one 19/29 * 10/20, and a wet one 0.
test "it prints each date's chance and the safest window" with scenarios {
  with_tool(() => {
    expect run_command("{late_april} --min-pairs 5 --window 2") == CommandResult {
      stdout: """
        Years classed as dry: 2001
        Years classed as normal: 2002
        Years classed as wet: 2003

        Chance of a damaging dry spell (outlook: 50.00% dry, 30.00% normal, 20.00% wet)
        planting    if dry  if normal  if wet  chance
        2027-04-28  59.48%     32.76%   0.00%  39.57%
        2027-04-29  59.48%     32.76%   0.00%  39.57%
        2027-04-30       -          -       -       -  excluded: 0 pairs after a dry day in May of dry years

        Safest 2-day window: 2027-04-28 to 2027-04-29 (highest chance 39.57%)

        """,
    }
  })
}

test "with too little data it prints the chances, recommends nothing and exits with 1"
    with scenarios {
  with_tool(() => {
    ran = run_command("{late_april} --min-pairs 6")
    expect ran.exit_code == 1
    expect ran.stdout.contains("39.57%  excluded: 5 pairs after a wet day in April of dry years\n")
    expect ran.stdout.ends_with(
      "\nNo recommendation: every 3-day window has a date with too little data.\n"
    )
  })
}

test "--exact prints the fractions, and --counts the pairs behind them" with scenarios {
  with_tool(() => {
    lines = run_command("{late_april} --min-pairs 5 --exact --counts").stdout
      .lines()
      .map(line => Text(line))
    expect lines.has("2027-04-28  459/1160")
    expect lines.has("2027-04-30  -  excluded")
    expect lines.has("years   month      dry>dry  dry>wet  wet>dry  wet>wet")
    expect lines.has("dry     April           18        6        5        0")
  })
}

test "a year with too many gaps is named, and changes no chance" with scenarios {
  with_tool(() => {
    before = run_command(late_april).stdout
    write_file("rain.csv", three_aprils() + "2004-04-01,0\n2004-04-02,0\n")
    expect run_command(late_april).stdout
      == before.replace("wet: 2003\n", "wet: 2003\nYears left out for gaps: 2004\n")
  })
}

fn refusal(arguments: Str) -> Text {
  ran = run_command(arguments)
  expect ran.exit_code == 2 and ran.stdout == ""
  ran.stderr.lines()[0]
}

test "a wrong option is refused" with scenarios {
  with_tool(() => {
    expect refusal("{inputs} --from 2027-04-02 --to 2027-04-01")
      == "dryspell: --to is before --from (see --help)"
    expect refusal("{late_april} --window 4") == "dryspell: --window is longer than --from to --to"
    expect refusal("{inputs} --from 9999-12-31 --to 9999-12-31")
      == "dryspell: the crop's last sensitive day is after the year 9999"
    for option in ["--window", "--wet-mm", "--min-pairs", "--min-coverage"] {
      expect refusal("{late_april} {option} 0").starts_with("dryspell: {option} ")
    }
  })
}

test "a file's mistake is reported with its name" with scenarios {
  with_tool(() => {
    expect refusal(late_april.replace("crop.csv", "x.csv"))
      == "dryspell: x.csv: no such file or folder"
    write_file("rain.csv", three_aprils() + "2001-04-01,3\n")
    expect refusal(late_april) == "dryspell: rain.csv: line 92: 2001-04-01 is already on line 2"
  })
}

test "a stage's name may be in Latin-1" with scenarios {
  with_tool(() => {
    before = run_command(late_april)
    write_file("crop.csv", concat([
      "stage;first_day;last_day;dry_days\nemerg",
      [0xea],
      "ncia;0;1;2\n",
    ]))
    expect run_command(late_april) == before
  })
}

test "a damaged file is read or refused, without a crash" (position: u16, new_byte: u8?)
    with scenarios {
  var rain = three_aprils().into_bytes()
  at = Int(position) % rain.size
  if new_byte is some(byte) { rain[at] = byte } else { rain.truncate(at) }
  with_tool(() => {
    write_file("rain.csv", rain)
    ran = run_command(late_april)
    expect ran.exit_code == if ran.stderr.starts_with("dryspell: rain.csv: ") { 2 } else { 1 }
  })
}

test "a reader that goes away ends the tool with 141" with scenarios {
  with_tool(() => {
    process = start_command(late_april)
    process.close_output()
    expect process.wait_for_exit(1m) == 141
  })
}
