// Which dates are excluded, and which window is recommended.
import server/scenarios { CommandResult }
import ../main { run_on }
import ./samples {
  april_outlook, crop_csv, early_january, frail_crop, january_report, late_april, rain_csv,
  rainless_january, repeating, six_day_crop, three_aprils, two_day_crop, whole_mm_january,
}

test "with too little data it prints the chances, recommends nothing and exits with 1"
    with scenarios {
  ran = run_on(three_aprils(), two_day_crop, "{late_april()} --min-pairs 16")
  expect ran.exit_code == 1
  expect ran.stdout.contains("39.57%  excluded: 15 pairs after a dry day in April of wet years\n")
  expect ran.stdout.ends_with(
    "\nNo recommendation: every 3-day window has a date with too little data.\n"
  )
}

test "a date needs 20 pairs, or what --min-pairs says" with scenarios {
  // Two normal years, each with ten wet days that have a day after them.
  april = repeating("8 0 0", 30)
  rain = rain_csv([("2001-04-01", april), ("2002-04-01", april)])
  crop_file = crop_csv(["1,1,1"])
  options = "{late_april(outlook: "0/1/0")} --window 1"
  expect run_on(rain, crop_file, options).exit_code == 0
  expect run_on(rain, crop_file, "{options} --min-pairs 21").exit_code == 1

  // Rain on the record's last day has no day after it.
  later = rain.replace("2002-04-28,8", "2002-04-28,0").replace("2002-04-30,0", "2002-04-30,8")
  ran = run_on(later, crop_file, options)
  expect ran.exit_code == 1 and ran.stdout.contains("excluded: 19 pairs after a wet day in April")
  expect run_on(later, crop_file, "{options} --min-pairs 19").exit_code == 0
}

test "the window is ten days, or every date if there are fewer" with scenarios {
  (to, length) = each((9, 9), (10, 10), (11, 10))
  dates = "--from 2027-04-01 --to 2027-04-{to.zero_pad(2)}"
  ran = run_on(three_aprils(), two_day_crop, "{april_outlook} {dates} --min-pairs 5")
  expect ran.stdout.contains(
    "Safest {length}-day window: 2027-04-01 to 2027-04-{length.zero_pad(2)} "
  )
}

test "in a month that has never had rain, it recommends nothing and exits with 1" with scenarios {
  options = "{late_april(outlook: "0/1/0")} --window 2"
  expect run_on(three_aprils(wet: "0"), two_day_crop, options) == CommandResult {
    exit_code: 1,
    stdout: """
      Years classed as dry: none
      Years classed as normal: 2001 2002 2003
      Years classed as wet: none

      Chance of a damaging dry spell (outlook: 0.00% dry, 100.00% normal, 0.00% wet)
      planting    if dry  if normal  if wet   chance
      2027-04-28       -    100.00%       -  100.00%
      2027-04-29       -    100.00%       -  100.00%
      2027-04-30       -          -       -        -  excluded: 0 pairs after a dry day in May of normal years

      No recommendation: every 2-day window with enough data has a date of certain damage.

      """,
  }
}

test "a chance shown as >99.99% is recommended, and one of 100.00% isn't" with scenarios {
  expect run_on(whole_mm_january("0"), frail_crop, early_january()) == january_report(">99.99%")
  expect run_on(rainless_january(), six_day_crop, early_january()) == CommandResult {
    exit_code: 1,
    stdout: january_report("100.00%").stdout.replace(
      "Safest 2-day window: 2028-01-05 to 2028-01-06 (highest chance 100.00%)",
      "No recommendation: every 2-day window with enough data has a date of certain damage.",
    ),
  }
}
