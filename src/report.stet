// Puts the results into words and tables.
import time { Date }
import unicode
import ./fraction { Fraction }
import ./history { DateSummary, Past, Tally, YearSummary }
import ./outlook { Outlook }
import ./planting { Advice, Assessment, Sample }
import ./season { Season }
import ./span { Span }
import ./stretch { MaxChance }
import ./transitions { Counts }
import ./window { Recommendation }
import ./years { YearType, YearTypes }

pub data Findings {
  season: Season,
  outlook: Outlook,
  dates: List<Date>,
  window_days: Int,
  year_types: YearTypes,
  left_out: List<Int>,  // The years that have readings, but no type.
  counts: Counts,
  advice: Advice,
  past: Past?,              // It's only there with --history.
  acceptable: Acceptable?,  // It's only there with --max-chance.
}

pub data Acceptable { max_chance: MaxChance, stretches: List<Span> }

// The report's sections in order, with a blank line between each two.
pub fn whole(found: Findings, shows_counts: Bool, shows_exact: Bool) -> Text {
  var sections: List<Text> = [year_list(found.season, found.year_types, found.left_out)]
  if shows_counts { sections.push(pair_counts(found.counts)) }
  sections.push(chances(found.advice.assessments, found.outlook))
  if shows_exact { sections.push(exact_chances(found.advice.assessments)) }
  if found.past is some(past) {
    sections.push(past_by_date(past.by_date))
    if past.in_window is some(summaries) { sections.push(past_in_window(found.season, summaries)) }
  }

  if found.acceptable is some(acceptable) {
    sections.push(recommended_dates(found.dates, acceptable.stretches, acceptable.max_chance))
  }

  sections.push(recommendation(found.dates, found.advice.recommendation, found.window_days))
  sections.join("\n")
}

fn year_list(season: Season, year_types: YearTypes, left_out: [Int]) -> Text {
  var text = ""
  for year_type in YearType.all {
    members = year_types.keys().filter(year => year_types.get(year) == year_type)
    text.add(year_line("Years classed as {year_type.name}", season, members))
  }

  if not left_out.is_empty() {
    text.add(year_line("Years left out for gaps", season, left_out))
  }

  text
}

fn year_line(title: Str, season: Season, members: [Int]) -> Text {
  names = members.sorted().map(year => season.year_name(year))
  "{title}: {if names.is_empty() { "none" } else { names.join(" ") }}\n"
}

fn pair_counts(counts: Counts) -> Text {
  var rows: List<List<Text>> = [["years", "month", "dry>dry", "dry>wet", "wet>dry", "wet>wet"]]
  for year_type in YearType.all {
    for month in 1..=12 {
      (dry_dry, dry_wet) = counts.following(year_type, month, :dry)
      (wet_dry, wet_wet) = counts.following(year_type, month, :wet)
      labels: List<Text> = [year_type.name, time.month_names[month - 1]]
      rows.push(labels + [dry_dry, dry_wet, wet_dry, wet_wet].map(count => "{count}"))
    }
  }

  "Pairs of days\n" + unicode.format_table(rows, [:left, :left, :right, :right, :right, :right])
}

fn chances(assessments: [Assessment], outlook: Outlook) -> Text {
  var rows: List<List<Text>> = [["planting", "if dry", "if normal", "if wet", "chance"]]
  for assessment in assessments {
    var row: List<Text> = ["{assessment.date}"]
    for year_type in YearType.all { row.push(percent(assessment.by_type.get(year_type))) }
    row.push(percent(assessment.chance))
    if assessment.shortage is some(sample) { row.push("excluded: {describe(sample)}") }
    rows.push(row)
  }

  shares = YearType.all.map(each => "{outlook.share(each).percent_text()} {each.name}")
  "Chance of a damaging dry spell (outlook: {shares.join(", ")})\n"
    + unicode.format_table(rows, [:left, :right, :right, :right, :right])
}

fn percent(chance: Fraction?) -> Text { chance?.percent_text() else "-" }

fn describe(sample: Sample) -> Text {
  pairs = sample.pairs.with_noun("pair", "pairs")
  month = time.month_names[sample.month - 1]
  after = sample.before.map(weather => " after a {weather.name} day") else ""
  "{pairs}{after} in {month} of {sample.year_type.name} years"
}

fn exact_chances(assessments: [Assessment]) -> Text {
  var text = "Exact chances\n"
  for assessment in assessments {
    mark = if assessment.shortage is none { "" } else { "  excluded" }
    text.add("{assessment.date}  {assessment.chance?.exact_text() else "-"}{mark}\n")
  }

  text
}

fn past_by_date(summaries: [DateSummary]) -> Text {
  var rows: List<List<Text>> = [["planting", "damaged", "spared", "unknown", "at least", "at most"]]
  for summary in summaries {
    shares = [summary.at_least, summary.at_most].map(share => percent(share))
    rows.push(["{summary.date}"] + tally_cells(summary.years) + shares)
  }

  "Past years by planting date\n"
    + unicode.format_table(rows, [:left, :right, :right, :right, :right, :right])
}

fn past_in_window(season: Season, summaries: [YearSummary]) -> Text {
  var rows: List<List<Text>> = [["year", "type", "damaged", "spared", "unknown", "first damage"]]
  for summary in summaries {
    labels: List<Text> = [season.year_name(summary.year), summary.year_type.name]
    first_damage = summary.first_damage?.text() else "-"
    rows.push(labels + tally_cells(summary.dates) + [first_damage])
  }

  "Past years in the safest window\n"
    + unicode.format_table(rows, [:left, :left, :right, :right, :right, :right])
}

fn tally_cells(tally: Tally) -> List<Text> {
  ["{tally.damaged}", "{tally.spared}", "{tally.unknown}"]
}

fn recommended_dates(dates: [Date], stretches: [Span], max_chance: MaxChance) -> Text {
  heading = "Recommended dates (chance at most {stretch.as_fraction(max_chance).percent_text()})\n"
  if stretches.is_empty() { return heading + "none\n" }

  var rows: List<List<Text>> = [["from", "to", "days", "highest chance"]]
  for each in stretches {
    (first, last) = first_and_last(each.among(dates))
    rows.push(["{first}", "{last}", "{each.size()}", each.worst.percent_text()])
  }

  heading + unicode.format_table(rows, [:left, :left, :right, :right])
}

fn recommendation(dates: [Date], recommended: Recommendation, length: Int) -> Text {
  match recommended {
    :plant(window) => {
      (first, last) = first_and_last(window.among(dates))
      highest = window.worst.percent_text()
      "Safest {length}-day window: {first} to {last} (highest chance {highest})\n"
    }
    :too_little_data =>
      "No recommendation: every {length}-day window has a date with too little data.\n"
    :certain_damage => "No recommendation: every {length}-day window with enough data has a date of certain damage.\n"
  }
}

fn first_and_last(dates: [Date]) -> (Date, Date) { (dates[0], dates[dates.size - 1]) }
