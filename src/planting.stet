// Each planting date's chance of a damaging spell, and whether there's enough data to trust it.
part proofs/planting

import time { Date, Month }
import ./crop { Crop }
import ./fraction { Fraction, is_less }
import ./outlook { Outlook }
import ./ratio { Ratio }
import ./spell { Day, Odds }
import ./transitions { Counts, Pair, Weather }
import ./window { Window }
import ./years { YearType }

pub type MinPairs = Int where it >= 1

pub data Model { counts: Counts, crop: Crop, outlook: Outlook, min_pairs: MinPairs }

// The number of pairs of days behind one of the model's odds.
pub data Sample { year_type: YearType, month: Month, before: Weather, pairs: Int }

pub data Assessment {
  date: Date,
  by_type: Map<YearType, Fraction>,  // It lacks a type that has no weight, or an empty sample.
  chance: Fraction?,
  shortage: Sample?,  // The smallest sample that the date depends on, if that's too small.
}

pub data Advice { assessments: List<Assessment>, safest: Window? }

pub fn Model.advise(self, dates: [Date], window_days: Int) -> Advice {
  require window_days >= 1
  claim result.assessments.size == dates.size
  claim every at, assessment in result.assessments { assessment.date == dates[at] }
  claim every assessment in result.assessments { @has_right_chances(assessment) }

  // However many spells fit in a season, and whatever the weights are, no chance is over 100%.
  claim every assessment in result.assessments { is_probability(assessment.chance) }

  // An excluded date says why, and keeps its chance unless a sample that it needs is empty.
  claim every assessment in result.assessments {
    (assessment.shortage is none) == @has_enough_data(assessment.date) and @is_explained(assessment)
  }

  // No recommended date has too little data, or a chance above the one that's given for the window.
  claim if result.safest is some(chosen) {
    every at in chosen.start..chosen.start + window_days {
      at < dates.size
        and @has_enough_data(dates[at])
        and result.assessments[at].chance is some(chance)
        and not is_less(chosen.worst, chance)
    }
  }

  // If any window has enough data, there's a recommendation, and that window is no safer.
  claim every start in 0..=dates.size - window_days {
    if every at in start..start + window_days { @has_enough_data(dates[at]) } {
      result.safest is some(chosen) and any at in start..start + window_days {
        result.assessments[at].chance is some(chance) and not is_less(chance, chosen.worst)
      }
    }
  }

  // Of equally safe windows, it's the earliest.
  claim if result.safest is some(chosen) {
    every start in 0..chosen.start {
      any at in start..start + window_days {
        not @has_enough_data(dates[at])
          or (result.assessments[at].chance is some(chance) and is_less(chosen.worst, chance))
      }
    }
  }

  assessments = dates.map(date => @assess(date))
  trusted = assessments.map(assessment => assessment.trusted_chance())
  prove every at, chance in trusted { (chance is not none) == @has_enough_data(dates[at]) }
  prove every at, chance in trusted { chance is none or chance == assessments[at].chance }
  Advice { assessments, safest: window.safest(trusted, window_days) }
}

// Whichever chances an assessment gives are exact, whether or not its date is excluded.
spec fn Model.has_right_chances(self, assessment: Assessment) -> Bool {
  if assessment.chance is some(chance) and not chance.value().equals(@chance(assessment.date)) {
    return false
  }

  every year_type, chance in assessment.by_type {
    chance.value().equals(@chance_from(year_type, assessment.date, 0, 0))
  }
}

spec fn is_probability(chance: Fraction?) -> Bool {
  known = chance else return true
  known.value().is_between(ratio.of(0, 1), ratio.of(1, 1))
}

// What a planting date's chance means.
spec fn Model.chance(self, planted: Date) -> Ratio {
  @outlook.weighted(
    @chance_from(:dry, planted, 0, 0),
    @chance_from(:normal, planted, 0, 0),
    @chance_from(:wet, planted, 0, 0),
  )
}

// The chance of damage on the day that's `age` days after planting, or later, if the `run` days
// before it were dry. The first spell settles it, so a second can't be counted. The month only
// sets the odds, so it can't end a run.
spec fn Model.chance_from(self, year_type: YearType, planted: Date, age: Int, run: Int) -> Ratio {
  decreases @crop.periods.sum(period => period.last_day) + 1 - age

  if every period in @crop.periods { age > period.last_day } { return ratio.of(0, 1) }
  month = month_at(planted, age)
  dry = @pairs_for(year_type, month, age, run, :dry)
  wet = @pairs_for(year_type, month, age, run, :wet)
  if_dry = if @is_harmed(age, run + 1) {
    ratio.of(1, 1)
  } else {
    @chance_from(year_type, planted, age + 1, run + 1)
  }

  if_wet = @chance_from(year_type, planted, age + 1, 0)
  ratio.of(dry, dry + wet).times(if_dry).plus(ratio.of(wet, dry + wet).times(if_wet))
}

spec fn month_at(planted: Date, age: Int) -> Month {
  time.date_of_epoch_day(time.epoch_day(planted) + age).month
}

spec fn Model.is_harmed(self, age: Int, run: Int) -> Bool {
  any period in @crop.periods {
    period.first_day <= age <= period.last_day and run >= period.dry_days
  }
}

// How many of the pairs that a day goes by ended in this weather. The planting day goes by all of
// its month's pairs, and a later day by those that began as it does.
spec fn Model.pairs_for(
  self,
  year_type: YearType,
  month: Month,
  age: Int,
  run: Int,
  after: Weather,
) -> Int {
  from_dry = @counts.of(Pair { year_type, month, before: :dry, after })
  from_wet = @counts.of(Pair { year_type, month, before: :wet, after })
  if age == 0 { from_dry + from_wet } else if run > 0 { from_dry } else { from_wet }
}

spec fn Model.has_enough_data(self, planted: Date) -> Bool {
  every day: Date {
    if @depends_on(planted, day) { @has_pairs(day.month, @min_pairs) }
  }
}

spec fn Model.depends_on(self, planted: Date, day: Date) -> Bool {
  any period in @crop.periods { 0 <= time.days_between(planted, day) <= period.last_day }
}

// Whether each of the month's samples has this many pairs, in each year type that has weight.
spec fn Model.has_pairs(self, month: Month, at_least: Int) -> Bool {
  every year_type: YearType {
    every before: Weather {
      @outlook.weight(year_type) == 0 or @sample_size(year_type, month, before) >= at_least
    }
  }
}

spec fn Model.sample_size(self, year_type: YearType, month: Month, before: Weather) -> Int {
  @counts.of(Pair { year_type, month, before, after: :dry })
    + @counts.of(Pair { year_type, month, before, after: :wet })
}

spec fn Model.is_explained(self, assessment: Assessment) -> Bool {
  sample = assessment.shortage else return assessment.chance is not none
  @is_too_small(sample) and (assessment.chance is none) == (sample.pairs == 0) and any day: Date {
    @depends_on(assessment.date, day) and day.month == sample.month
  }
}

spec fn Model.is_too_small(self, sample: Sample) -> Bool {
  @outlook.weight(sample.year_type) > 0
    and sample.pairs == @sample_size(sample.year_type, sample.month, sample.before)
    and sample.pairs < @min_pairs
}

fn Assessment.trusted_chance(self) -> Fraction? {
  if @shortage is none { @chance } else { none }
}

fn Model.assess(self, date: Date) -> Assessment {
  require date.plus_days(@crop.last_sensitive_day()) is not none
  claim result.date == date
  claim @has_right_chances(result), is_probability(result.chance)
  claim (result.shortage is none) == @has_enough_data(date)
  claim @is_explained(result)

  last_date = date.plus_days(@crop.last_sensitive_day()) else panic("it's required")
  months = date.through(last_date).map(each => each.month)
  var by_type = Map<YearType, Fraction>()
  prove @is_calendar(months, date)
  for at, year_type in YearType.all {
    invariant every each: YearType {
      by_type.has(each)
        == (Int(each) < at and @outlook.weight(each) > 0 and @has_odds(each, months))
    }

    // Each chance so far is the one that the calendar gives.
    invariant every each, known in by_type { known.value().equals(@chance_from(each, date, 0, 0)) }

    if @outlook.weight(year_type) > 0 and @days(year_type, months) is some(days) {
      proof weights_give_chance(self, year_type, date, months, days, 0, 0)
      by_type[year_type] = spell.damage_chance(days)
    }
  }

  proof blend_gives_chance(self, date, by_type)
  proof blend_is_probability(@outlook, by_type)
  chance = @outlook.blend(by_type)
  shortage = @shortage(months)
  proof empty_samples_lose_chance(self, months, by_type, shortage)
  prove every day in date.through(last_date) { @depends_on(date, day) }
  Assessment { date, chance, by_type, shortage }
}

// `months` has the month of each day from planting on. Odds are never made up for an empty sample.
fn Model.days(self, year_type: YearType, months: [Month]) -> List<Day>? {
  claim (result is not none) == @has_odds(year_type, months)
  claim if result is some(found) { @are_days(found, year_type, months) }

  var days = List<Day>()
  for age, month in months {
    invariant days.size == age
    invariant every at, day in days { @is_day(day, year_type, months[at], at) }

    after_dry = try @odds(year_type, month, :dry)
    after_wet = try @odds(year_type, month, :wet)
    damaging_run = @crop.damaging_run(age)
    if age == 0 {
      // The weather before planting is unknown, so the day goes by all of its month's pairs.
      pooled = Odds { dry: after_dry.dry + after_wet.dry, wet: after_dry.wet + after_wet.wet }
      days.push(Day { after_dry: pooled, after_wet: pooled, damaging_run })
    } else {
      days.push(Day { after_dry, after_wet, damaging_run })
    }
  }

  days
}

fn Model.odds(self, year_type: YearType, month: Month, before: Weather) -> Odds? {
  (dry, wet) = @counts.following(year_type, month, before)
  if dry + wet > 0 { Odds { dry, wet } } else { none }
}

fn Model.shortage(self, months: [Month]) -> Sample? {
  claim (result is none) == every month in months { @has_pairs(month, @min_pairs) }
  claim if result is some(sample) {
    @is_too_small(sample)
      and months.has(sample.month)
      and every month in months { @has_pairs(month, sample.pairs) }
  }

  months.filter_map(month => @shortage_in(month)).min_by(sample => sample.pairs)
}

fn Model.shortage_in(self, month: Month) -> Sample? {
  claim (result is none) == @has_pairs(month, @min_pairs)
  claim if result is some(sample) {
    @is_too_small(sample) and sample.month == month and @has_pairs(month, sample.pairs)
  }

  var smallest: Sample? = none
  for year_type in YearType.all {
    for before in Weather.all {
      (dry, wet) = @counts.following(year_type, month, before)
      if @outlook.weight(year_type) > 0 and dry + wet < (smallest?.pairs else @min_pairs) {
        smallest = Sample { year_type, month, before, pairs: dry + wet }
      }
    }
  }

  smallest
}
