// Puts the results into words and tables.
import time
import unicode
import ./fraction { Fraction }
import ./outlook { Outlook }
import ./planting { Assessment, Sample }
import ./window { Window }
import ./years { YearType }

pub fn chances(assessments: [Assessment], outlook: Outlook) -> Text {
  var rows: List<List<Text>> = [["planting", "if dry", "if normal", "if wet", "chance"]]
  for assessment in assessments {
    var row: List<Text> = ["{assessment.date}"]
    for year_type in YearType.all { row.push(percent(assessment.by_type.get(year_type))) }
    row.push(percent(assessment.chance))
    if assessment.shortage is some(sample) { row.push("excluded: {describe(sample)}") }
    rows.push(row)
  }

  shares = YearType.all.map(each => "{outlook.share(each).percent_text()} {each.name}")
  "Chance of a damaging dry spell (outlook: {shares.join(", ")})\n"
    + unicode.format_table(rows, [:left, :right, :right, :right, :right])
}

fn percent(chance: Fraction?) -> Text { chance?.percent_text() else "-" }

fn describe(sample: Sample) -> Text {
  pairs = sample.pairs.with_noun("pair", "pairs")
  month = time.month_names[sample.month - 1]
  "{pairs} after a {sample.before.name} day in {month} of {sample.year_type.name} years"
}

pub fn recommendation(assessments: [Assessment], safest: Window?, length: Int) -> Text {
  window = safest
    else return "No recommendation: every {length}-day window has a date with too little data.\n"
  first = assessments[window.start].date
  last = assessments[window.start + length - 1].date
  "Safest {length}-day window: {first} to {last} (highest chance {window.worst.percent_text()})\n"
}
