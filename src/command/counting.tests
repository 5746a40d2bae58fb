// Which years get a type, and which days are counted as wet.
import server/scenarios
import ../main { run_on }
import ./samples { late_april, rain_csv, repeating, three_aprils, two_day_crop }

// Whether 2004 gets a type, if its season is this one month and has this many readings.
fn is_classed(month: Int, readings: Int, options: Str) -> Bool {
  rain = rain_csv([("2004-{month.zero_pad(2)}-01", repeating("0", readings))])
  ran = run_on(rain, two_day_crop, "{late_april(season: "{month}-{month}")} {options}")
  has_type = ran.stdout.contains("Years classed as normal: 2004\n")
  expect ran.stdout.contains("Years left out for gaps: 2004\n") == not has_type
  has_type
}

test "a year with too many gaps is named, and changes no chance" with scenarios {
  before = run_on(three_aprils(), two_day_crop, late_april()).stdout
  expect run_on(three_aprils() + "2004-04-01,0\n2004-04-02,0\n", two_day_crop, late_april()).stdout
    == before.replace("wet: 2003\n", "wet: 2003\nYears left out for gaps: 2004\n")
}

test "a season month needs readings on 80% of its days, or what --min-coverage says"
    with scenarios {
  // 24 of 30 days is just 80%, and 23 of 29 is between 79% and 80%.
  expect is_classed(4, 24, "")
  expect not is_classed(2, 23, "")
  expect not is_classed(4, 24, "--min-coverage 81")
  expect is_classed(2, 23, "--min-coverage 79")
}

test "a day is wet from 1 mm, or from what --wet-mm says" with scenarios {
  options = "{late_april()} --counts --exact"
  before = run_on(three_aprils(), two_day_crop, options)
  expect run_on(three_aprils(dry: "0.999999", wet: "1"), two_day_crop, options) == before
  expect run_on(three_aprils(dry: "7.999999"), two_day_crop, "{options} --wet-mm 8") == before
  expect run_on(three_aprils(wet: "0.2"), two_day_crop, "{options} --wet-mm 0.2") == before
}
