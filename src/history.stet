// How the planting dates would have fared in each classed year.
part proofs/history

import time { Date }
import ./fraction { Fraction }
import ./outlook { Outlook }
import ./ratio { Ratio }
import ./replay { Replayer, Verdict }
import ./season { Season }
import ./window { Recommendation }
import ./years { YearType, YearTypes }

pub data History { replayer: Replayer, season: Season, year_types: YearTypes }

pub data Tally { damaged: Size, spared: Size, unknown: Size }

// The shares are none if a year type that has weight has no years.
pub data DateSummary { date: Date, years: Tally, at_least: Fraction?, at_most: Fraction? }

pub data YearSummary { year: Int, year_type: YearType, dates: Tally, first_damage: Date? }

// `in_window` is none if no window is recommended.
pub data Past { by_date: List<DateSummary>, in_window: List<YearSummary>? }

pub fn History.summarize(self, dates: [Date], outlook: Outlook, advised: Recommendation) -> Past {
  Past {
    by_date: dates.map(date => @of_date(date, outlook)),
    in_window: if advised is :plant(window) { @by_year(window.among(dates)) } else { none },
  }
}

fn History.of_date(self, date: Date, outlook: Outlook) -> DateSummary {
  spec classed = @year_types.keys()
  claim result.date == date

  // Each classed year counts once, whatever its weight and however many spells it had.
  claim @is_tally(result.years, classed, date)
  claim (result.at_least is not none) == @has_years_for(outlook)
  claim (result.at_most is not none) == @has_years_for(outlook)
  claim if result.at_least is some(share) {
    share.value() == outlook.weighted(@least(:dry, date), @least(:normal, date), @least(:wet, date))
  }

  claim if result.at_most is some(share) {
    share.value() == outlook.weighted(@most(:dry, date), @most(:normal, date), @most(:wet, date))
  }

  // However many spells a year had, the shares are in order and never over 100%.
  claim if result.at_least is some(low) and result.at_most is some(high) {
    high.value().is_between(low.value(), ratio.of(1, 1))
  }

  var total = Tally { damaged: 0, spared: 0, unknown: 0 }
  var least = Map<YearType, Fraction>(), most = Map<YearType, Fraction>()
  for at, year_type in YearType.all {
    invariant @is_tally(total, @years_before(at, classed), date)
    invariant every each: YearType {
      least.has(each) == most.has(each)
        and least.has(each) == (Int(each) < at and @years_of(each).size > 0)
    }

    invariant every each, share in least { share.value() == @least(each, date) }
    invariant every each, share in most { share.value() == @most(each, date) }

    tally = @tally_of_type(year_type, date)
    proof one_more_type(self, classed, year_type, date)
    total = total.plus(tally)
    if tally.size() == 0 { continue }
    least[year_type] = Fraction.of(tally.damaged, tally.size())
    most[year_type] = Fraction.of(tally.damaged + tally.unknown, tally.size())
  }

  proof shares_are_in_order(self, date, outlook)
  DateSummary { date, years: total, at_least: outlook.blend(least), at_most: outlook.blend(most) }
}

fn History.tally_of_type(self, year_type: YearType, date: Date) -> Tally {
  claim @is_tally(result, @years_of(year_type), date)

  members = @year_types.keys().filter(year => @year_types.get(year) == year_type)
  verdicts = members.map(year => @verdict(year, date))
  proof counts_agree(
    verdicts,
    members,
    year => @was_damaged(year, date),
    year => @was_spared(year, date),
  )
  tally_of(verdicts)
}

// How these dates fared in each classed year, oldest first.
fn History.by_year(self, dates: [Date]) -> List<YearSummary> {
  claim result.map(row => row.year) == @year_types.keys().sorted()
  claim every row in result {
    @has_right_counts(row, dates) and @has_first_damage(row, dates)
  }

  @year_types.keys().sorted().map(year => @of_year(year, dates))
}

fn History.of_year(self, year: Int, dates: [Date]) -> YearSummary {
  claim result.year == year, @has_right_counts(result, dates), @has_first_damage(result, dates)

  verdicts = dates.map(date => @verdict(year, date))
  proof counts_agree(
    verdicts,
    dates,
    date => @was_damaged(year, date),
    date => @was_spared(year, date),
  )
  YearSummary {
    year,
    year_type: @year_types[year],
    dates: tally_of(verdicts),
    first_damage: first_damage(verdicts),
  }
}

// A later planting may be damaged sooner than an earlier one.
fn first_damage(verdicts: [Verdict]) -> Date? {
  claim every verdict in verdicts {
    if verdict is :damaged(day) { result is some(first) and time.epoch_day(first) <= day }
  }

  claim if result is some(first) {
    any verdict in verdicts { verdict is :damaged(day) and time.epoch_day(first) == day }
  }

  days = verdicts.filter_map(verdict => if verdict is :damaged(day) { day } else { none })

  // A day that shows damage has a reading, so it has a date.
  Date.from_day_number(try days.min())
}

fn History.verdict(self, year: Int, date: Date) -> Verdict {
  claim (result is :damaged(_)) == @was_damaged(year, date)
  claim (result is :spared) == @was_spared(year, date)

  @replayer.verdict(@season.same_day_in(year, date))
}

fn tally_of(verdicts: [Verdict]) -> Tally {
  claim result.size() == verdicts.size

  Tally {
    damaged: verdicts.count(verdict => verdict is :damaged(_)),
    spared: verdicts.count(verdict => verdict is :spared),
    unknown: verdicts.count(verdict => verdict is :unknown),
  }
}

fn Tally.plus(self, other: Tally) -> Tally {
  Tally {
    damaged: @damaged + other.damaged,
    spared: @spared + other.spared,
    unknown: @unknown + other.unknown,
  }
}

fn Tally.size(self) -> Int { @damaged + @spared + @unknown }

spec fn History.is_tally(self, tally: Tally, years: [Int], date: Date) -> Bool {
  tally.damaged == years.count(year => @was_damaged(year, date))
    and tally.spared == years.count(year => @was_spared(year, date))
    and tally.damaged + tally.spared + tally.unknown == years.size
}

spec fn History.was_damaged(self, year: Int, date: Date) -> Bool {
  @replayer.is_always_damaged(@season.same_day_in(year, date))
}

spec fn History.was_spared(self, year: Int, date: Date) -> Bool {
  @replayer.is_never_damaged(@season.same_day_in(year, date))
}

spec fn History.years_of(self, year_type: YearType) -> [Int] {
  @year_types.keys().filter(year => @year_types.get(year) == year_type)
}

spec fn History.has_years_for(self, outlook: Outlook) -> Bool {
  every year_type: YearType {
    outlook.weight(year_type) == 0 or @years_of(year_type).size > 0
  }
}

// The share of a type's years that were damaged, and the share that may have been.
spec fn History.least(self, year_type: YearType, date: Date) -> Ratio {
  members = @years_of(year_type)
  ratio.of(members.count(year => @was_damaged(year, date)), members.size)
}

spec fn History.most(self, year_type: YearType, date: Date) -> Ratio {
  members = @years_of(year_type)
  ratio.of(members.size - members.count(year => @was_spared(year, date)), members.size)
}

spec fn History.has_right_counts(self, row: YearSummary, dates: [Date]) -> Bool {
  @year_types.get(row.year) == row.year_type
    and row.dates.damaged == dates.count(date => @was_damaged(row.year, date))
    and row.dates.spared == dates.count(date => @was_spared(row.year, date))
    and row.dates.damaged + row.dates.spared + row.dates.unknown == dates.size
}

spec fn History.has_first_damage(self, row: YearSummary, dates: [Date]) -> Bool {
  first = row.first_damage else return row.dates.damaged == 0
  row.dates.damaged > 0
    and @shows_damage(row.year, dates, time.epoch_day(first))
    and every day: Int {
      if @shows_damage(row.year, dates, day) { time.epoch_day(first) <= day }
    }
}

spec fn History.shows_damage(self, year: Int, dates: [Date], day: Int) -> Bool {
  any date in dates { @replayer.shows_damage(@season.same_day_in(year, date), day) }
}
