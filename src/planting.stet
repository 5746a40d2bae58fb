// Each planting date's chance of a damaging spell, and whether there's enough data to trust it.
import time { Date, Month }
import ./crop { Crop }
import ./fraction { Fraction, is_less }
import ./outlook { Outlook }
import ./spell { Day, Odds }
import ./transitions { Counts, Pair, Weather }
import ./window { Window }
import ./years { YearType }

pub type MinPairs = Int where it >= 1

pub data Model { counts: Counts, crop: Crop, outlook: Outlook, min_pairs: MinPairs }

// The number of pairs of days behind one of the model's odds.
pub data Sample { year_type: YearType, month: Month, before: Weather, pairs: Int }

pub data Assessment {
  date: Date,
  by_type: Map<YearType, Fraction>,  // It lacks a type that has no weight, or an empty sample.
  chance: Fraction?,
  shortage: Sample?,  // The smallest sample that the date depends on, if that's too small.
}

pub data Advice { assessments: List<Assessment>, safest: Window? }

pub fn Model.advise(self, dates: [Date], window_days: Int) -> Advice {
  require window_days >= 1
  claim result.assessments.size == dates.size
  claim every at, assessment in result.assessments { assessment.date == dates[at] }

  // No recommended date has too little data, or a chance above the one that's given for the window.
  claim if result.safest is some(chosen) {
    every at in chosen.start..chosen.start + window_days {
      at < dates.size
        and @has_enough_data(dates[at])
        and result.assessments[at].chance is some(chance)
        and not is_less(chosen.worst, chance)
    }
  }

  // If any window has enough data, there's a recommendation, and that window is no safer.
  claim every start in 0..=dates.size - window_days {
    if every at in start..start + window_days { @has_enough_data(dates[at]) } {
      result.safest is some(chosen) and any at in start..start + window_days {
        result.assessments[at].chance is some(chance) and not is_less(chance, chosen.worst)
      }
    }
  }

  assessments = dates.map(date => @assess(date))
  trusted = assessments.map(assessment => assessment.trusted_chance())
  Advice { assessments, safest: window.safest(trusted, window_days) }
}

spec fn Model.has_enough_data(self, planted: Date) -> Bool {
  every day: Date {
    if any period in @crop.periods { 0 <= time.days_between(planted, day) <= period.last_day } {
      @has_enough_pairs(day.month)
    }
  }
}

spec fn Model.has_enough_pairs(self, month: Month) -> Bool {
  every year_type: YearType {
    every before: Weather { @is_enough(year_type, month, before) }
  }
}

spec fn Model.is_enough(self, year_type: YearType, month: Month, before: Weather) -> Bool {
  to_dry = @counts.of(Pair { year_type, month, before, after: :dry })
  to_wet = @counts.of(Pair { year_type, month, before, after: :wet })
  @outlook.weight(year_type) == 0 or to_dry + to_wet >= @min_pairs
}

fn Assessment.trusted_chance(self) -> Fraction? {
  if @shortage is none { @chance } else { none }
}

fn Model.assess(self, date: Date) -> Assessment {
  require date.plus_days(@crop.last_sensitive_day()) is not none
  claim result.date == date
  claim (result.shortage is none) == @has_enough_data(date)
  claim if result.shortage is none { result.chance is not none }

  last_date = date.plus_days(@crop.last_sensitive_day()) else panic("it's required")
  months = date.through(last_date).map(each => each.month)
  var by_type = Map<YearType, Fraction>()
  for year_type in YearType.all {
    if @outlook.weight(year_type) > 0 and @days(year_type, months) is some(days) {
      by_type[year_type] = spell.damage_chance(days)
    }
  }

  Assessment { date, chance: @outlook.blend(by_type), by_type, shortage: @shortage(months) }
}

// `months` has the month of each day from planting on. Odds are never made up for an empty sample.
fn Model.days(self, year_type: YearType, months: [Month]) -> List<Day>? {
  claim if @outlook.weight(year_type) > 0 and every month in months { @has_enough_pairs(month) } {
    result is not none
  }

  var days = List<Day>()
  for age, month in months {
    after_dry = try @odds(year_type, month, :dry)
    after_wet = try @odds(year_type, month, :wet)
    damaging_run = @crop.damaging_run(age)
    if age == 0 {
      // The weather before planting is unknown, so the day goes by all of its month's pairs.
      pooled = Odds { dry: after_dry.dry + after_wet.dry, wet: after_dry.wet + after_wet.wet }
      days.push(Day { after_dry: pooled, after_wet: pooled, damaging_run })
    } else {
      days.push(Day { after_dry, after_wet, damaging_run })
    }
  }

  days
}

fn Model.odds(self, year_type: YearType, month: Month, before: Weather) -> Odds? {
  (dry, wet) = @counts.following(year_type, month, before)
  if dry + wet > 0 { Odds { dry, wet } } else { none }
}

fn Model.shortage(self, months: [Month]) -> Sample? {
  claim (result is none) == every month in months { @has_enough_pairs(month) }

  months.filter_map(month => @shortage_in(month)).min_by(sample => sample.pairs)
}

fn Model.shortage_in(self, month: Month) -> Sample? {
  claim (result is none) == @has_enough_pairs(month)

  var smallest: Sample? = none
  for year_type in YearType.all {
    for before in Weather.all {
      (dry, wet) = @counts.following(year_type, month, before)
      if @outlook.weight(year_type) > 0 and dry + wet < (smallest?.pairs else @min_pairs) {
        smallest = Sample { year_type, month, before, pairs: dry + wet }
      }
    }
  }

  smallest
}
