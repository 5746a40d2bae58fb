// Each planting date's chance of a damaging spell, and whether there's enough data to trust it.
// specs/planting.stet defines the terms that the claims here use.
part specs/planting, proofs/planting

import time { Date, Month }
import ./crop { Crop }
import ./fraction { Fraction, is_less }
import ./outlook { Outlook }
import ./ratio { Ratio }
import ./span { Span, is_certain }
import ./spell { Day, Odds }
import ./stretch { MaxChance }
import ./transitions { Counts, Pair, Weather }
import ./window { Recommendation }
import ./years { YearType }

pub type MinPairs = Int where it >= 1

pub data Model { counts: Counts, crop: Crop, outlook: Outlook, min_pairs: MinPairs }

// The number of pairs of days behind one of the model's odds. `before` is none for the planting
// day's, which go by all of its month's pairs.
pub data Sample { year_type: YearType, month: Month, before: Weather?, pairs: Int } where pairs >= 0

pub data Assessment {
  date: Date,
  by_type: Map<YearType, Fraction>,  // It lacks a type that has no weight, or no known chance.
  chance: Fraction?,
  shortage: Sample?,  // The smallest sample that the date depends on, if that's too small.
}

pub data Advice { assessments: List<Assessment>, recommendation: Recommendation }

pub fn Model.advise(self, dates: [Date], window_days: Int) -> Advice {
  require window_days >= 1
  claim result.assessments.size == dates.size
  claim every at, assessment in result.assessments { assessment.date == dates[at] }
  claim every assessment in result.assessments { @has_right_chances(assessment) }

  // However many spells fit in a season, and whatever the weights are, no chance is over 100%.
  claim every assessment in result.assessments { is_probability(assessment.chance) }

  // An excluded date says why, and keeps its chance unless a sample that it needs is empty.
  claim every assessment in result.assessments {
    (assessment.shortage is none) == @has_enough_data(assessment.date) and @is_explained(assessment)
  }

  // A year type's own chance is given if it has weight, and needs no empty sample.
  claim every assessment in result.assessments { @has_known_types(assessment) }

  // The window has as many dates as were asked for.
  claim if result.recommendation is :plant(chosen) { chosen.end == chosen.start + window_days }

  // No recommended date has too little data, or a chance above the one that's given for the window.
  claim if result.recommendation is :plant(chosen) {
    every at in chosen.start..chosen.start + window_days {
      at < dates.size
        and @has_enough_data(dates[at])
        and result.assessments[at].chance is some(chance)
        and not is_less(chosen.worst, chance)
    }
  }

  // Nobody is told to plant on a date of certain damage.
  claim if result.recommendation is :plant(chosen) {
    every at in chosen.start..chosen.start + window_days {
      not is_certain(result.assessments[at].chance)
    }
  }

  // Certain damage is blamed only if some window has enough data.
  claim if result.recommendation is :certain_damage {
    any start in 0..=dates.size - window_days { @is_trusted_window(dates, start, window_days) }
  }

  // A window with enough data is no safer than the recommended one. If none is recommended, that
  // window has a date of certain damage, and that's the reason that's given.
  claim every start in 0..=dates.size - window_days {
    if every at in start..start + window_days { @has_enough_data(dates[at]) } {
      match result.recommendation {
        :plant(chosen) => any at in start..start + window_days {
          result.assessments[at].chance is some(chance) and not is_less(chance, chosen.worst)
        }
        :certain_damage => any at in start..start + window_days {
          is_certain(result.assessments[at].chance)
        }
        :too_little_data => false
      }
    }
  }

  // Of equally safe windows, it's the earliest.
  claim if result.recommendation is :plant(chosen) {
    every start in 0..chosen.start {
      any at in start..start + window_days {
        not @has_enough_data(dates[at])
          or (result.assessments[at].chance is some(chance) and is_less(chosen.worst, chance))
      }
    }
  }

  assessments = dates.map(date => @assess(date))
  trusted = assessments.map(assessment => assessment.trusted_chance())
  prove every at, chance in trusted { (chance is not none) == @has_enough_data(dates[at]) }
  prove every at, chance in trusted { chance is none or chance == assessments[at].chance }
  prove if window.safest(trusted, window_days) is some(best) {
    @is_trusted_window(dates, best.start, window_days)
  }

  Advice { assessments, recommendation: window.recommend(trusted, window_days) }
}

fn Model.assess(self, date: Date) -> Assessment {
  require date.plus_days(@crop.last_sensitive_day()) is not none
  claim result.date == date
  claim @has_right_chances(result), is_probability(result.chance)
  claim (result.shortage is none) == @has_enough_data(date)
  claim @is_explained(result), @has_known_types(result)

  last_date = date.plus_days(@crop.last_sensitive_day()) else panic("it's required")
  months = date.through(last_date).map(each => each.month)
  var by_type = Map<YearType, Fraction>(), needed = List<Sample>()
  prove @is_calendar(months, date)
  for at, year_type in YearType.all {
    invariant every sample: Sample {
      needed.has(sample) == (Int(sample.year_type) < at and @depends_on(date, sample))
    }

    invariant every each: YearType {
      by_type.has(each)
        == (Int(each) < at and @outlook.weight(each) > 0 and @has_odds(each, date, 0, 0))
    }

    // Each chance so far is the one that the calendar gives.
    invariant every each, known in by_type {
      known.value().equals(@defined_chance_from(each, date, 0, 0))
    }

    if @outlook.weight(year_type) == 0 { continue }
    samples = @needed_samples(year_type, months, proof_only(date))
    if samples.all(sample => sample.pairs > 0) {
      days = @days(year_type, months)
      proof weights_give_chance(self, year_type, date, months, days, 0, 0)
      by_type[year_type] = spell.damage_chance(days)
    }

    needed.append(samples)
  }

  proof blend_gives_chance(self, date, by_type)
  proof blend_is_probability(@outlook, by_type)
  chance = @outlook.blend(by_type)
  shortage = needed.filter(sample => sample.pairs < @min_pairs).min_by(sample => sample.pairs)
  prove (chance is none) == any sample in needed { sample.pairs == 0 }
  Assessment { date, chance, by_type, shortage }
}

// The samples whose odds a date's chance rests on. `months` has the month of each day from planting
// on.
//
// It goes through those days, and keeps each length of dry run that can lead up to the day with the
// crop unharmed. A run that can no longer end in damage is dropped. Any other needs the sample that
// it goes by on that day, which also says what can follow:
// - If some of its pairs end dry, the run grows by a day, unless that harms the crop.
// - If some end wet, a run of 0 leads up to the next day. That's added once for all the runs.
// Weather that never came leads nowhere, so the samples that lie beyond it aren't needed.
fn Model.needed_samples(
  self,
  year_type: YearType,
  months: [Month],
  planted: ProofOnly<Date>,
) -> List<Sample> {
  proved require @is_calendar(months, planted)
  claim every sample: Sample {
    result.has(sample) == (sample.year_type == year_type and @is_needed_from(sample, planted, 0, 0))
  }

  var samples = List<Sample>()
  var runs: List<Size> = [0]  // The dry runs that an unharmed crop can have behind it.
  for age, month in months {
    invariant every sample in samples { sample.year_type == year_type }

    // Each needed sample has been found, or lies ahead of one of the runs.
    invariant every sample: Sample {
      if sample.year_type == year_type {
        @is_needed_from(sample, planted, 0, 0)
          == (samples.has(sample) or @is_needed_after(sample, planted, age, runs))
      }
    }

    damaging_run = @crop.damaging_run(age)
    var next = List<Size>(), can_rain = false
    for at, run in runs {
      // The same holds partway through the day, when some of the runs have moved on to the next.
      invariant every sample: Sample {
        if sample.year_type == year_type {
          @is_needed_from(sample, planted, 0, 0)
            == (samples.has(sample)
              or @is_needed_after(sample, planted, age, runs[at..])
              or @is_needed_after(sample, planted, age + 1, next)
              or (can_rain and @is_needed_from(sample, planted, age + 1, 0)))
        }
      }

      if not @crop.is_at_risk(age, run) { continue }
      before = day_before(age, run)
      (dry, wet) = @pairs(year_type, month, before)
      _ = samples.push_unique(Sample { year_type, month, before, pairs: dry + wet })
      if dry > 0 and not (damaging_run is some(limit) and run + 1 >= limit) { next.push(run + 1) }
      if wet > 0 { can_rain = true }
    }

    if can_rain { next.push(0) }
    runs = next
  }

  samples
}

// The weather before planting is unknown.
fn day_before(age: Int, run: Int) -> Weather? {
  if age == 0 { none } else if run > 0 { :dry } else { :wet }
}

fn Model.days(self, year_type: YearType, months: [Month]) -> List<Day> {
  claim @are_days(result, year_type, months)

  List.filled_by(months.size, age => Day {
    after_dry: @odds(year_type, months[age], day_before(age, run: 1)),
    after_wet: @odds(year_type, months[age], day_before(age, run: 0)),
    damaging_run: @crop.damaging_run(age),
  })
}

// A chance is only worked out if it needs no empty sample, so any odds will do for those. The
// claims on `assess` show that they never change it.
fn Model.odds(self, year_type: YearType, month: Month, before: Weather?) -> Odds {
  (dry, wet) = @pairs(year_type, month, before)
  if dry + wet > 0 { Odds { dry, wet } } else { Odds { dry: 1, wet: 0 } }
}

// How many of a sample's pairs end in a dry day, and how many in a wet one.
fn Model.pairs(self, year_type: YearType, month: Month, before: Weather?) -> (Size, Size) {
  if before is some(weather) { return @counts.following(year_type, month, weather) }
  (dry_dry, dry_wet) = @counts.following(year_type, month, :dry)
  (wet_dry, wet_wet) = @counts.following(year_type, month, :wet)
  (dry_dry + wet_dry, dry_wet + wet_wet)
}

pub fn Advice.stretches(self, max_chance: MaxChance) -> List<Span> {
  // Nobody is told to plant on a date that's excluded, of certain damage or above the limit.
  claim every each in result {
    every at in each.start..each.end {
      at < @assessments.size
        and @assessments[at].shortage is none
        and not is_certain(@assessments[at].chance)
        and @assessments[at].chance is some(chance)
        and stretch.is_within(chance, max_chance)
    }
  }

  // Every other date is recommended.
  claim every at, assessment in @assessments {
    if assessment.shortage is none and stretch.should_recommend(assessment.chance, max_chance) {
      stretch.covers(result, at)
    }
  }

  // A stretch gives the chance of one of its own dates, and none of them has a higher one.
  claim every each in result {
    (any at in each.start..each.end { @assessments[at].chance == each.worst })
      and every at in each.start..each.end {
        @assessments[at].chance is some(chance) and not is_less(each.worst, chance)
      }
  }

  claim stretch.are_apart(result)

  stretch.find_all(@assessments.map(assessment => assessment.trusted_chance()), max_chance)
}

fn Assessment.trusted_chance(self) -> Fraction? {
  if @shortage is none { @chance } else { none }
}
