// How the two files are read as CSV, and how their mistakes are reported.
import server/scenarios { CommandResult, run_command }
import ../main { refusal, run_on, with_files }
import ./samples {
  brazilian, decimal_january, early_january, january_report, late_april, six_day_crop, three_aprils,
  two_day_crop, two_period_crop, whole_mm_january, with_column,
}

const ditto_problem = "a ditto mark (\") joins this row to the next: write the value out in full"

test "a file's mistake is reported with its name" with scenarios {
  with_files(three_aprils(), two_day_crop, () => {
    expect refusal(run_command("--rain rain.csv --crop x.csv {late_april()}"))
      == "dryspell: x.csv: no such file or folder"
  })

  expect refusal(run_on(three_aprils() + "2001-04-01,3\n", two_day_crop, late_april()))
    == "dryspell: rain.csv: line 92: 2001-04-01 is already on line 2"
}

test "a damaged file is read or refused, without a crash" (position: u16, new_byte: u8?)
    with scenarios {
  var rain = three_aprils().into_bytes()
  at = Int(position) % rain.size
  if new_byte is some(byte) { rain[at] = byte } else { rain.truncate(at) }
  ran = run_on(rain, two_day_crop, late_april())
  expect ran.exit_code == if ran.stderr.starts_with("dryspell: rain.csv: ") { 2 } else { 1 }
}

test "a stage's name may be in Latin-1" with scenarios {
  crop_file = concat(["stage;first_day;last_day;dry_days\nemerg", [0xea], "ncia;0;1;2\n"])
  expect run_on(three_aprils(), crop_file, late_april())
    == run_on(three_aprils(), two_day_crop, late_april())
}

test "rows of only separators are skipped in both files" with scenarios {
  rain = whole_mm_january("0").replace(",", ";").replace("2020-01-09", " ; \n2020-01-09")
  expect run_on("{rain};\n;\n", "{six_day_crop},,\n", early_january()) == january_report("40.86%")
}

test "an unused column's name may have commas, in either file" with scenarios {
  (separator, quote) = (each(";", "\t"), each("", `"`))
  name = "{quote}status (real, estimado, duvidoso, acumulado){quote}"
  rain = with_column(brazilian(decimal_january("0.0")), name, "real")
  crop_file = with_column(brazilian(two_period_crop), name, "a, b, c, d")
  expect run_on(rain.replace(";", separator), two_period_crop, early_january())
    == january_report("59.61%")
  expect run_on(decimal_january("_"), crop_file.replace(";", separator), early_january())
    == january_report("51.66%")
}

test "early rows with an extra cell are blamed, and not the header" with scenarios {
  rain = brazilian(decimal_january("0.0"))
    .replace("04;12,5", "04;12,5;estimado")
    .replace("05;0,0", "05;0,0;estimado")
  expect run_on(rain, two_period_crop, early_january()) == CommandResult {
    exit_code: 2,
    stderr: "dryspell: rain.csv: line 5: a row has a different number of cells than the header\n",
  }
}

test "ditto marks are refused in either file, and don't lose a row" with scenarios {
  crop_file = "crop,stage,first_day,last_day,dry_days\nbeans,emergence,0,5,4\n"
    + "\",flowering,6,9,3\n\",filling,10,12,5\n"
  rain = with_column(brazilian(decimal_january("_")), "observer", "Ana")
    .replace("06;0,0;Ana", "06;0,0;\"")
    .replace("07;0,0;Ana", "07;0,0;\"")
  expect run_on(decimal_january("_"), crop_file, early_january())
    == CommandResult { exit_code: 2, stderr: "dryspell: crop.csv: line 3: {ditto_problem}\n" }
  expect run_on(rain, two_period_crop, early_january())
    == CommandResult { exit_code: 2, stderr: "dryspell: rain.csv: line 7: {ditto_problem}\n" }
}

test "a note may have several lines, or begin with the separator" with scenarios {
  crop_file = "stage,first_day,last_day,dry_days,note\n"
    + "emergence,0,5,4,\"sandy soil,\nshallow roots\"\nflowering,6,9,3,\", see above\"\n"
  expect run_on(decimal_january("_"), crop_file, early_january()) == january_report("51.66%")
}

test "each file may have its own separator, with its columns and rows in any order" with scenarios {
  amounts = "0 0 5,5 12,5 0 NA 0 3 0 8 20 4 0 0 null 0 6 0,9 0 9 15 0 NaN 0 2 0 7 11 0 0 1"
  var rain = "\u{feff} Rain_MM |posto|DATE\r\n"
  for at, amount in reverse amounts.words().list() {
    rain.add("{amount}|Quixadá, CE|{at + 1}/1/2020\r\n")
  }

  crop_file = "dry_days\tstage\tfirst_day\tlast_day\r\n3\temergence\t0\t5\r\n"
  expect run_on(rain, crop_file, early_january()) == january_report("15.51%")
}

test "a repeated date is reported ahead of a ditto mark below it" with scenarios {
  rain = "date,rain_mm,observer\n2020-01-01,,Ana\n2020-01-02,0,Ana\n1/1/2020,3,Ana\n"
    + "2020-01-03,0,\"\n2020-01-04,5,\"\n"
  options = "--season 1-1 --outlook 0/1/0 --from 2028-01-05 --to 2028-01-07 --min-pairs 5"
  expect refusal(run_on(rain, six_day_crop, options))
    == "dryspell: rain.csv: line 4: 2020-01-01 is already on line 2"
}
