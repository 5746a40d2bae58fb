// The dryspell command. This is the only module that reads files or prints.
import cli
import io
import system
import time { Date }
import ./crop
import ./gauge
import ./history { History }
import ./number { Number }
import ./outlook { Outlook }
import ./planting { MinPairs, Model }
import ./replay { Replayer }
import ./report
import ./season { Season }
import ./sheet { Mistake }
import ./stretch { MaxChance }
import ./timeline { Timeline }
import ./transitions
import ./years { Percent }

const default_window_days = 10

type WindowDays = Int where it >= 1
type Threshold = Number where it > 0

// Prints each planting date's chance of a damaging dry spell, and the safest window to plant in.
data Options {
  rain: cli.File,              // CSV of daily rain, with the columns date and rain_mm
  crop: cli.File,              // CSV of sensitive periods, with first_day, last_day and dry_days
  season: Season,              // the months that the outlook is for, such as 11-1
  outlook: Outlook,            // the weights of dry, normal and wet years, such as 45/35/20
  from: Date,                  // the first planting date, such as 2027-10-01
  to: Date,                    // the last planting date
  window: WindowDays?,         // days in the window (default: 10, or every date if there are fewer)
  wet_mm: Threshold = 1,       // a day with at least this much rain is wet
  max_mm: Threshold = 700,     // the most rain that one day may have
  min_pairs: MinPairs = 20,    // pairs of days needed for each month, year type and weather
  min_coverage: Percent = 80,  // percent of each season month that a year needs readings for
  missing: List<Text>,         // a code for a missing reading, such as -9999
  counts: Bool,                // also print the counted pairs of days
  exact: Bool,                 // also print each chance as a fraction
  history: Bool,               // also print how each date would have fared in past years
  max_chance: MaxChance?,      // also recommend the dates whose chance is at most this percent
} where from <= to, "--to is before --from"

Options is cli.Cli {
  season as "--season MONTH-MONTH",
  outlook as "--outlook DRY/NORMAL/WET",
  from as "--from DATE",
  to as "--to DATE",
  wet_mm as "--wet-mm MM",
  max_mm as "--max-mm MM",
  missing as "--missing CODE",
  max_chance as "--max-chance PERCENT"
}

data Outcome { text: Text, has_recommendation: Bool, unmatched_codes: List<Text> }

fn main() -> u8 {
  // A warning only follows a report that was written in full.
  claim before warn_unmatched(_) { io.with_stdout returned _ }

  // Otherwise a second --rain or --crop would quietly replace the first.
  options = cli.read<Options>("dryspell", reject_repeats: true) catch e { return cli.report(e) }
  outcome = run(options) catch mistake {
    return io.report(2, "dryspell: {system.unquoted_line(mistake.message)}")
  }

  io.with_stdout(add => add(outcome.text)) catch e {
    return io.report(101, "dryspell: the output is incomplete: {e}")
  }

  for code in outcome.unmatched_codes { warn_unmatched(code) }
  if outcome.has_recommendation { 0 } else { 1 }
}

fn warn_unmatched(code: Str) {
  Log.line(system.unquoted_line("dryspell: warning: --missing \"{code}\" matches no cell"))
}

fn run(options: Options) -> Outcome {
  dates = options.from.through(options.to)
  window_days = options.window else min(default_window_days, dates.size)
  if window_days > dates.size {
    fail Mistake { message: "--window is longer than --from to --to" }
  }

  record = load(options.rain, text => gauge.parse(text, options.missing, options.max_mm))
  readings = record.readings
  planted = load(options.crop, text => crop.parse(text))
  if options.to.plus_days(planted.last_sensitive_day()) is none {
    fail Mistake { message: "the crop's last sensitive day is after the year 9999" }
  }

  year_types = years.classify(readings, options.season, options.min_coverage)
  counts = transitions.count(readings, options.season, year_types, options.wet_mm)
  model = Model { counts, crop: planted, outlook: options.outlook, min_pairs: options.min_pairs }
  advice = model.advise(dates, window_days)

  left_out = years.left_out(readings, options.season, year_types)
  var sections: List<Text> = [report.year_list(options.season, year_types, left_out)]
  if options.counts { sections.push(report.pair_counts(model.counts)) }
  sections.push(report.chances(advice.assessments, options.outlook))
  if options.exact { sections.push(report.exact_chances(advice.assessments)) }
  if options.history {
    replayer = Replayer(Timeline(readings, options.wet_mm), model.crop)
    past = History { replayer, season: options.season, year_types }
    sections.push(report.past_by_date(dates.map(date => past.of_date(date, options.outlook))))
    if advice.recommendation is :plant(window) {
      sections.push(report.past_in_window(options.season, past.by_year(window.among(dates))))
    }
  }

  if options.max_chance is some(max_chance) {
    sections.push(report.recommended_dates(dates, advice.stretches(max_chance), max_chance))
  }

  sections.push(report.recommendation(dates, advice.recommendation, window_days))
  Outcome {
    text: sections.join("\n"),
    has_recommendation: advice.recommendation is :plant(_),
    unmatched_codes: record.unmatched_codes,
  }
}

fn load<T: Owned>(file: cli.File, parse: fn(Str) -> T fails Mistake) -> T {
  bytes = io.read(file.path()) catch e { fail Mistake { message: "{e.unquoted()}" } }

  // The columns that matter are ASCII, so the others may be in any encoding, such as Latin-1.
  parse(bytes.utf8_lossy()) catch mistake {
    fail Mistake { message: "{file.text()}: {mistake.message}" }
  }
}
