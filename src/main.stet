// The dryspell command. This is the only module that reads files or prints.
import cli
import io
import system
import time { Date }
import ./crop { Crop }
import ./gauge { Readings }
import ./history { History, Past }
import ./number { Number }
import ./outlook { Outlook }
import ./planting { MinPairs, Model }
import ./replay { Replayer }
import ./report { Acceptable, Findings }
import ./season { Season }
import ./sheet { Mistake }
import ./stretch { MaxChance }
import ./timeline { Timeline }
import ./transitions
import ./years { MinCoverage }

const default_window_days = 10

type WindowDays = Int where it >= 1
type Threshold = Number where it > 0

// Prints each planting date's chance of a damaging dry spell, and the safest window to plant in.
data Options {
  rain: cli.File,  // CSV of daily rain, with the columns date and rain_mm
  crop: cli.File,  // CSV of sensitive periods, with first_day, last_day and dry_days
  season: Season,  // the months that the outlook is for, such as 11-1
  outlook: Outlook,  // the weights of dry, normal and wet years, such as 45/35/20
  from: Date,  // the first planting date, such as 2027-10-01
  to: Date,  // the last planting date
  window: WindowDays?,  // days in the window (default: 10, or every date if there are fewer)
  wet_mm: Threshold = 1,  // a day with at least this much rain is wet
  max_mm: Threshold = 700,  // the most rain that one day may have
  min_pairs: MinPairs = 20,  // pairs of days needed for each month, year type and weather
  min_coverage: MinCoverage = 80,  // percent of each season month that a year needs readings for
  missing: List<Text>,  // a code for a missing reading, such as -9999
  counts: Bool,  // also print the counted pairs of days
  exact: Bool,  // also print each chance as a fraction
  history: Bool,  // also print how each date would have fared in past years
  max_chance: MaxChance?,  // also recommend the dates whose chance is at most this percent
} where from <= to, "--to is before --from"

Options is cli.Cli {
  season as "--season MONTH-MONTH",
  outlook as "--outlook DRY/NORMAL/WET",
  from as "--from DATE",
  to as "--to DATE",
  wet_mm as "--wet-mm MM",
  max_mm as "--max-mm MM",
  missing as "--missing CODE",
  max_chance as "--max-chance PERCENT"
}

data Outcome { text: Text, has_recommendation: Bool, unmatched_codes: List<Text> }

fn main() -> u8 {
  // A warning only follows a report that was written in full.
  claim before warn_unmatched(_) { io.with_stdout returned _ }

  // Otherwise a second --rain or --crop would quietly replace the first.
  options = cli.read<Options>("dryspell", reject_repeats: true) catch e { return cli.report(e) }
  outcome = run(options) catch mistake {
    return io.report(2, "dryspell: {system.unquoted_line(mistake.message)}")
  }

  io.with_stdout(add => add(outcome.text)) catch e {
    return io.report(101, "dryspell: the output is incomplete: {e}")
  }

  for code in outcome.unmatched_codes { warn_unmatched(code) }
  if outcome.has_recommendation { 0 } else { 1 }
}

fn warn_unmatched(code: Str) {
  Log.line(system.unquoted_line("dryspell: warning: --missing \"{code}\" matches no cell"))
}

// The first mistake is the one that's reported, so the order of these steps matters.
fn run(options: Options) -> Outcome {
  dates = options.from.through(options.to)
  window_days = window_days_among(dates, options.window)
  record = load(options.rain, text => gauge.parse(text, options.missing, options.max_mm))
  crop = load_crop(options.crop, last_planting: options.to)
  findings = analyze(record.readings, crop, dates, window_days, options)
  Outcome {
    text: report.whole(findings, shows_counts: options.counts, shows_exact: options.exact),
    has_recommendation: findings.advice.recommendation is :plant(_),
    unmatched_codes: record.unmatched_codes,
  }
}

fn window_days_among(dates: [Date], asked: WindowDays?) -> Int {
  days = asked else min(default_window_days, dates.size)
  if days > dates.size {
    fail Mistake { message: "--window is longer than --from to --to" }
  }

  days
}

fn load_crop(file: cli.File, last_planting: Date) -> Crop {
  loaded = load(file, text => crop.parse(text))
  if last_planting.plus_days(loaded.last_sensitive_day()) is none {
    fail Mistake { message: "the crop's last sensitive day is after the year 9999" }
  }

  loaded
}

fn load<T: Owned>(file: cli.File, parse: fn(Str) -> T fails Mistake) -> T {
  bytes = io.read(file.path()) catch e { fail Mistake { message: "{e.unquoted()}" } }

  // The columns that matter are ASCII, so the others may be in any encoding, such as Latin-1.
  parse(bytes.utf8_lossy()) catch mistake {
    fail Mistake { message: "{file.text()}: {mistake.message}" }
  }
}

// Works out all that the report says. Every mistake has been refused by now.
fn analyze(
  readings: Readings,
  crop: Crop,
  dates: [Date],
  window_days: Int,
  options: Options,
) -> Findings {
  (season, outlook) = (options.season, options.outlook)
  year_types = years.classify(readings, season, options.min_coverage)
  counts = transitions.count(readings, season, year_types, options.wet_mm)
  advice = Model { counts, crop, outlook, min_pairs: options.min_pairs }.advise(dates, window_days)

  var past: Past? = none
  if options.history {
    replayer = Replayer(Timeline(readings, options.wet_mm), crop)
    past = History { replayer, season, year_types }.summarize(dates, outlook, advice.recommendation)
  }

  Findings {
    season,
    outlook,
    dates,
    window_days,
    year_types,
    left_out: years.left_out(readings, season, year_types),
    counts,
    advice,
    past,
    acceptable: options.max_chance.map(max_chance => Acceptable {
      max_chance,
      stretches: advice.stretches(max_chance),
    }),
  }
}
