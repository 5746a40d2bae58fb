// Which options are refused.
import server/scenarios
import ../main { refusal, run_on }
import ./samples {
  april_outlook, crop_csv, late_april, rain_csv, six_day_crop, three_aprils, two_day_crop,
}

// Why these options are refused, with files that have no mistake.
fn complaint(options: Str) -> Text { refusal(run_on(three_aprils(), two_day_crop, options)) }

test "a wrong option is refused" with scenarios {
  expect complaint("{april_outlook} --from 2027-04-02 --to 2027-04-01")
    == "dryspell: --to is before --from (see --help)"
  expect complaint("{late_april()} --window 4")
    == "dryspell: --window is longer than --from to --to"
  expect complaint("{april_outlook} --from 9999-12-31 --to 9999-12-31")
    == "dryspell: the crop's last sensitive day is after the year 9999"
  for option in ["--window", "--wet-mm", "--max-mm", "--min-pairs", "--min-coverage"] {
    expect complaint("{late_april()} {option} 0").starts_with("dryspell: {option} ")
  }
}

test "a second file or value is refused, and doesn't quietly replace the first" with scenarios {
  (option, value) = each(("--rain", "rain.csv"), ("--crop", "crop.csv"), ("--outlook", "1/1/1"))
  expect complaint("{late_april()} {option} {value}")
    == "dryspell: {option} was given twice (see --help)"
}

test "--max-chance takes one number from 0 to 100, with at most six decimals" with scenarios {
  wrong = each(
    "",
    "-0.000001",
    "100.000001",
    "100.01",
    "0.0000001",
    "1e30",
    "nan",
    "30,5",
    "30%",
    "1 --max-chance 2",
  )
  expect complaint("{late_april()} --max-chance {wrong}").starts_with("dryspell: --max-chance ")
}

test "the crop's last sensitive day may be the calendar's last day, and no later" with scenarios {
  crop_file = crop_csv(["0,1,2", "2,9,2"])
  options = "{april_outlook} --from 9999-12-22"
  ran = run_on(three_aprils(), crop_file, "{options} --to 9999-12-22")
  expect ran.exit_code == 1 and ran.stdout.contains("\n9999-12-22 ")
  expect refusal(run_on(three_aprils(), crop_file, "{options} --to 9999-12-23"))
    == "dryspell: the crop's last sensitive day is after the year 9999"
}

test "a --window that's too long is reported ahead of a mistake in a file" with scenarios {
  options = "--season 1-1 --outlook 0/1/0 --from 2028-01-05 --to 2028-01-07 --window 4"
  expect refusal(run_on(rain_csv([("2020-01-01", "-1")]), six_day_crop, options))
    == "dryspell: --window is longer than --from to --to"
}
