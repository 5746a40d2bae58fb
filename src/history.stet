// How the planting dates would have fared in each classed year.
import time { Date }
import ./fraction { Fraction }
import ./outlook { Outlook }
import ./replay { Replayer, Verdict }
import ./season { Season }
import ./years { YearType, YearTypes }

pub data History { replayer: Replayer, season: Season, year_types: YearTypes }

pub data Tally { damaged: Size, spared: Size, unknown: Size }

// The shares are none if a year type that has weight has no years.
pub data DateSummary { date: Date, years: Tally, at_least: Fraction?, at_most: Fraction? }

pub data YearSummary { year: Int, year_type: YearType, dates: Tally, first_damage: Date? }

pub fn History.of_date(self, date: Date, outlook: Outlook) -> DateSummary {
  var total = Tally { damaged: 0, spared: 0, unknown: 0 }
  var least = Map<YearType, Fraction>(), most = Map<YearType, Fraction>()
  for year_type in YearType.all {
    members = @year_types.keys().filter(year => @year_types.get(year) == year_type)
    if members.is_empty() { continue }
    tally = tally_of(members.map(year => @verdict(year, date)))
    total = total.plus(tally)
    least[year_type] = Fraction.of(tally.damaged, members.size)
    most[year_type] = Fraction.of(tally.damaged + tally.unknown, members.size)
  }

  DateSummary { date, years: total, at_least: outlook.blend(least), at_most: outlook.blend(most) }
}

// How these dates fared in each classed year, oldest first.
pub fn History.by_year(self, dates: [Date]) -> List<YearSummary> {
  @year_types.keys().sorted().map(year => @of_year(year, dates))
}

fn History.of_year(self, year: Int, dates: [Date]) -> YearSummary {
  verdicts = dates.map(date => @verdict(year, date))
  YearSummary {
    year,
    year_type: @year_types[year],
    dates: tally_of(verdicts),
    first_damage: first_damage(verdicts),
  }
}

// A later planting may be damaged sooner than an earlier one.
fn first_damage(verdicts: [Verdict]) -> Date? {
  days = verdicts.filter_map(verdict => if verdict is :damaged(day) { day } else { none })

  // A day that shows damage has a reading, so it has a date.
  Date.from_day_number(try days.min())
}

fn History.verdict(self, year: Int, date: Date) -> Verdict {
  @replayer.verdict(@season.same_day_in(year, date))
}

fn tally_of(verdicts: [Verdict]) -> Tally {
  Tally {
    damaged: verdicts.count(verdict => verdict is :damaged(_)),
    spared: verdicts.count(verdict => verdict is :spared),
    unknown: verdicts.count(verdict => verdict is :unknown),
  }
}

fn Tally.plus(self, other: Tally) -> Tally {
  Tally {
    damaged: @damaged + other.damaged,
    spared: @spared + other.spared,
    unknown: @unknown + other.unknown,
  }
}
