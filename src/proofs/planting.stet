// Why the days that `Model.days` lists, and the weights that `spell` gives them, are
// `Model.chance`.
part of planting

// Whether `months` has the month of each day from planting to the last sensitive day.
spec fn Model.is_calendar(self, months: [Month], planted: Date) -> Bool {
  (every period in @crop.periods { period.last_day < months.size })
    and (any period in @crop.periods { period.last_day == months.size - 1 })
    and every age, month in months { month == month_at(planted, age) }
}

spec fn Model.has_odds(self, year_type: YearType, months: [Month]) -> Bool {
  every month in months {
    @sample_size(year_type, month, :dry) > 0 and @sample_size(year_type, month, :wet) > 0
  }
}

spec fn Model.are_days(self, days: [Day], year_type: YearType, months: [Month]) -> Bool {
  days.size == months.size and every age, day in days { @is_day(day, year_type, months[age], age) }
}

spec fn Model.is_day(self, day: Day, year_type: YearType, month: Month, age: Int) -> Bool {
  day.after_dry.dry == @pairs_for(year_type, month, age, 1, :dry)
    and day.after_dry.wet == @pairs_for(year_type, month, age, 1, :wet)
    and day.after_wet.dry == @pairs_for(year_type, month, age, 0, :dry)
    and day.after_wet.wet == @pairs_for(year_type, month, age, 0, :wet)
    and match day.damaging_run {
      some(limit) => @is_harmed(age, limit) and not @is_harmed(age, limit - 1)
      none => every period in @crop.periods { not (period.first_day <= age <= period.last_day) }
    }
}

proof fn weights_give_chance(
  model: Model,
  year_type: YearType,
  planted: Date,
  months: [Month],
  days: [Day],
  age: Int,
  run: Int,
) {
  require model.is_calendar(months, planted), model.are_days(days, year_type, months)
  require 0 <= age <= days.size
  claim spell.chance(days[age..], run).equals(model.chance_from(year_type, planted, age, run))
  decreases days.size - age

  if age < days.size {
    weights_give_chance(model, year_type, planted, months, days, age + 1, run + 1)
    weights_give_chance(model, year_type, planted, months, days, age + 1, 0)
    prove model.is_day(days[age], year_type, month_at(planted, age), age)
    if_dry = if model.is_harmed(age, run + 1) {
      ratio.of(1, 1)
    } else {
      model.chance_from(year_type, planted, age + 1, run + 1)
    }

    spell.chance_by_first_day(
      days[age..],
      run,
      if_dry,
      model.chance_from(year_type, planted, age + 1, 0),
    )
  }
}

proof fn blend_gives_chance(model: Model, planted: Date, by_type: Map<YearType, Fraction>) {
  require every year_type, chance in by_type {
    chance.value().equals(model.chance_from(year_type, planted, 0, 0))
  }

  claim if every year_type: YearType {
    model.outlook.weight(year_type) == 0 or by_type.has(year_type)
  } {
    model.outlook.weighted(
      outlook.chance_of(by_type, :dry),
      outlook.chance_of(by_type, :normal),
      outlook.chance_of(by_type, :wet),
    ).equals(model.chance(planted))
  }

  if every year_type: YearType {
    model.outlook.weight(year_type) == 0 or by_type.has(year_type)
  } {
    given = [
      outlook.chance_of(by_type, :dry),
      outlook.chance_of(by_type, :normal),
      outlook.chance_of(by_type, :wet),
    ]
    exact = [
      model.chance_from(:dry, planted, 0, 0),
      model.chance_from(:normal, planted, 0, 0),
      model.chance_from(:wet, planted, 0, 0),
    ]
    outlook.weighted_keeps_order(model.outlook, given, exact)
    outlook.weighted_keeps_order(model.outlook, exact, given)
  }
}

proof fn blend_is_probability(weights: Outlook, by_type: Map<YearType, Fraction>) {
  require every _, chance in by_type { is_probability(chance) }
  claim is_probability(weights.blend(by_type))

  if weights.blend(by_type) is not none {
    outlook.weighted_is_between(
      weights,
      outlook.chance_of(by_type, :dry),
      outlook.chance_of(by_type, :normal),
      outlook.chance_of(by_type, :wet),
      ratio.of(0, 1),
      ratio.of(1, 1),
    )
  }
}

proof fn empty_samples_lose_chance(
  model: Model,
  months: [Month],
  by_type: Map<YearType, Fraction>,
  shortage: Sample?,
) {
  require every each: YearType {
    by_type.has(each) == (model.outlook.weight(each) > 0 and model.has_odds(each, months))
  }

  require every month in months { model.has_pairs(month, shortage?.pairs else model.min_pairs) }
  require if shortage is some(sample) { model.is_too_small(sample) and months.has(sample.month) }
  claim (every each: YearType { model.outlook.weight(each) == 0 or by_type.has(each) })
    == (shortage?.pairs != 0)
}
