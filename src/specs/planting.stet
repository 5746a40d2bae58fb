// What the claims in planting.stet mean. These are definitions for the prover, and none is built.
// They call none of that file's code, so that one slip can't change both.
//
// In each of them, `age` is the number of days since planting, and `run` is the number of dry days
// that led up to that day.
part of planting

// What a planting date's chance means.
spec fn Model.defined_chance(self, planted: Date) -> Ratio {
  @outlook.weighted(
    @defined_chance_from(:dry, planted, 0, 0),
    @defined_chance_from(:normal, planted, 0, 0),
    @defined_chance_from(:wet, planted, 0, 0),
  )
}

// The chance of damage on the day that's `age` days after planting, or later, if the `run` days
// before it were dry. The first spell settles it, so a second can't be counted. The month only
// sets the odds, so it can't end a run.
spec fn Model.defined_chance_from(
  self,
  year_type: YearType,
  planted: Date,
  age: Int,
  run: Int,
) -> Ratio {
  decreases @crop.periods.sum(period => period.last_day) + 1 - age

  if @is_safe(age, run) { return ratio.of(0, 1) }
  month = month_at(planted, age)
  dry = @pairs_for(year_type, month, age, run, :dry)
  wet = @pairs_for(year_type, month, age, run, :wet)

  // Weather that never comes adds 0 times 1, even if what would follow it is unknown.
  if_dry = if @is_harmed(age, run + 1) or dry == 0 {
    ratio.of(1, 1)
  } else {
    @defined_chance_from(year_type, planted, age + 1, run + 1)
  }

  if_wet = if wet == 0 {
    ratio.of(1, 1)
  } else {
    @defined_chance_from(year_type, planted, age + 1, 0)
  }

  ratio.of(dry, dry + wet).times(if_dry).plus(ratio.of(wet, dry + wet).times(if_wet))
}

spec fn month_at(planted: Date, age: Int) -> Month {
  time.date_of_epoch_day(time.epoch_day(planted) + age).month
}

spec fn Model.is_harmed(self, age: Int, run: Int) -> Bool {
  any period in @crop.periods {
    period.first_day <= age <= period.last_day and run >= period.dry_days
  }
}

// Whether each period is over, or ends too soon for this run or a later one to harm it.
spec fn Model.is_safe(self, age: Int, run: Int) -> Bool {
  every period in @crop.periods {
    period.last_day < age or period.last_day < age - run + period.dry_days - 1
  }
}

// How many of the pairs that a day goes by ended in this weather. The planting day goes by all of
// its month's pairs, and a later day by those that began as it does.
spec fn Model.pairs_for(
  self,
  year_type: YearType,
  month: Month,
  age: Int,
  run: Int,
  after: Weather,
) -> Int {
  from_dry = @counts.of(Pair { year_type, month, before: :dry, after })
  from_wet = @counts.of(Pair { year_type, month, before: :wet, after })
  if age == 0 { from_dry + from_wet } else if run > 0 { from_dry } else { from_wet }
}

// What enough data means.
spec fn Model.has_enough_data(self, planted: Date) -> Bool {
  every sample: Sample {
    if @depends_on(planted, sample) { sample.pairs >= @min_pairs }
  }
}

spec fn Model.is_trusted_window(self, dates: [Date], start: Int, length: Int) -> Bool {
  0 <= start <= dates.size - length
    and every at in start..start + length { @has_enough_data(dates[at]) }
}

spec fn Model.depends_on(self, planted: Date, sample: Sample) -> Bool {
  @outlook.weight(sample.year_type) > 0 and @is_needed_from(sample, planted, 0, 0)
}

// Whether the weather can lead from here to a day that goes by this sample, with the crop neither
// harmed nor safe yet.
spec fn Model.is_needed_from(self, sample: Sample, planted: Date, age: Int, run: Int) -> Bool {
  decreases @crop.periods.sum(period => period.last_day) + 1 - age

  if @is_safe(age, run) { return false }
  month = month_at(planted, age)
  dry = @pairs_for(sample.year_type, month, age, run, :dry)
  wet = @pairs_for(sample.year_type, month, age, run, :wet)
  (sample.month == month and sample.pairs == dry + wet and is_day_before(sample.before, age, run))
    or (dry > 0
      and not @is_harmed(age, run + 1)
      and @is_needed_from(sample, planted, age + 1, run + 1))
    or (wet > 0 and @is_needed_from(sample, planted, age + 1, 0))
}

spec fn is_day_before(before: Weather?, age: Int, run: Int) -> Bool {
  weather = before else return age == 0
  age != 0 and (weather == :dry) == (run > 0)
}

// Whether no sample that's needed from here on is empty.
spec fn Model.has_odds(self, year_type: YearType, planted: Date, age: Int, run: Int) -> Bool {
  every sample: Sample {
    if sample.year_type == year_type and @is_needed_from(sample, planted, age, run) {
      sample.pairs > 0
    }
  }
}

// Whichever chances an assessment gives are exact, whether or not its date is excluded.
spec fn Model.has_right_chances(self, assessment: Assessment) -> Bool {
  if assessment.chance is some(chance)
      and not chance.value().equals(@defined_chance(assessment.date)) {
    return false
  }

  every year_type, chance in assessment.by_type {
    chance.value().equals(@defined_chance_from(year_type, assessment.date, 0, 0))
  }
}

spec fn is_probability(chance: Fraction?) -> Bool {
  known = chance else return true
  known.value().is_between(ratio.of(0, 1), ratio.of(1, 1))
}

spec fn Model.has_known_types(self, assessment: Assessment) -> Bool {
  every year_type: YearType {
    assessment.by_type.has(year_type)
      == (@outlook.weight(year_type) > 0 and @has_odds(year_type, assessment.date, 0, 0))
  }
}

// An excluded date names the smallest sample that it depends on, and has a chance unless that one
// is empty. Any other date has a chance.
spec fn Model.is_explained(self, assessment: Assessment) -> Bool {
  sample = assessment.shortage else return assessment.chance is not none
  @depends_on(assessment.date, sample)
    and sample.pairs < @min_pairs
    and (assessment.chance is none) == (sample.pairs == 0)
    and every other: Sample {
      if @depends_on(assessment.date, other) { sample.pairs <= other.pairs }
    }
}
