// Why the days that `Model.days` lists, and the weights that `spell` gives them, are
// `Model.defined_chance`.
part of planting

// Whether `months` has the month of each day from planting to the last sensitive day.
spec fn Model.is_calendar(self, months: [Month], planted: Date) -> Bool {
  (every period in @crop.periods { period.last_day < months.size })
    and (any period in @crop.periods { period.last_day == months.size - 1 })
    and every age, month in months { month == month_at(planted, age) }
}

spec fn Model.is_needed_after(self, sample: Sample, planted: Date, age: Int, runs: [Size]) -> Bool {
  any run in runs { @is_needed_from(sample, planted, age, run) }
}

spec fn Model.are_days(self, days: [Day], year_type: YearType, months: [Month]) -> Bool {
  days.size == months.size and every age, day in days { @is_day(day, year_type, months[age], age) }
}

spec fn Model.is_day(self, day: Day, year_type: YearType, month: Month, age: Int) -> Bool {
  @are_odds(day.after_dry, year_type, month, age, 1)
    and @are_odds(day.after_wet, year_type, month, age, 0)
    and match day.damaging_run {
      some(limit) => @is_harmed(age, limit) and not @is_harmed(age, limit - 1)
      none => every period in @crop.periods { not (period.first_day <= age <= period.last_day) }
    }
}

// An empty sample may have any odds.
spec fn Model.are_odds(
  self,
  odds: Odds,
  year_type: YearType,
  month: Month,
  age: Int,
  run: Int,
) -> Bool {
  dry = @pairs_for(year_type, month, age, run, :dry)
  wet = @pairs_for(year_type, month, age, run, :wet)
  dry + wet == 0 or (odds.dry == dry and odds.wet == wet)
}

proof fn weights_give_chance(
  model: Model,
  year_type: YearType,
  planted: Date,
  months: [Month],
  days: [Day],
  age: Int,
  run: Int,
) {
  require model.is_calendar(months, planted), model.are_days(days, year_type, months)
  require 0 <= age <= days.size, run >= 0, model.has_odds(year_type, planted, age, run)
  claim spell.chance(days[age..], run)
    .equals(model.defined_chance_from(year_type, planted, age, run))
  decreases days.size - age

  if model.is_safe(age, run) {
    safety_lasts(model, year_type, months, days, age, run)
  } else {
    month = month_at(planted, age)
    prove model.is_day(days[age], year_type, month, age)
    dry = model.pairs_for(year_type, month, age, run, :dry)
    wet = model.pairs_for(year_type, month, age, run, :wet)
    before: Weather? = if age == 0 { none } else if run > 0 { :dry } else { :wet }
    prove model.is_needed_from(
      Sample { year_type, month, before, pairs: dry + wet },
      planted,
      age,
      run,
    )
    goes_on = dry > 0 and not model.is_harmed(age, run + 1)
    if goes_on {
      weights_give_chance(model, year_type, planted, months, days, age + 1, run + 1)
    }

    if wet > 0 {
      weights_give_chance(model, year_type, planted, months, days, age + 1, 0)
    }

    spell.chance_by_first_day(
      days[age..],
      run,
      if goes_on {
        model.defined_chance_from(year_type, planted, age + 1, run + 1)
      } else {
        ratio.of(1, 1)
      },
      if wet > 0 {
        model.defined_chance_from(year_type, planted, age + 1, 0)
      } else {
        ratio.of(1, 1)
      },
    )
  }
}

proof fn safety_lasts(
  model: Model,
  year_type: YearType,
  months: [Month],
  days: [Day],
  age: Int,
  run: Int,
) {
  require model.are_days(days, year_type, months)
  require 0 <= age <= days.size, run >= 0, model.is_safe(age, run)
  claim spell.damaging_weight(days[age..], run, false) == 0, spell.total_weight(days[age..]) > 0
  decreases days.size - age

  if age < days.size {
    prove model.is_day(days[age], year_type, months[age], age)
    safety_lasts(model, year_type, months, days, age + 1, run + 1)
    safety_lasts(model, year_type, months, days, age + 1, 0)
  }
}

proof fn blend_gives_chance(model: Model, planted: Date, by_type: Map<YearType, Fraction>) {
  require every year_type, chance in by_type {
    chance.value().equals(model.defined_chance_from(year_type, planted, 0, 0))
  }

  claim if every year_type: YearType {
    model.outlook.weight(year_type) == 0 or by_type.has(year_type)
  } {
    model.outlook.weighted(
      outlook.chance_of(by_type, :dry),
      outlook.chance_of(by_type, :normal),
      outlook.chance_of(by_type, :wet),
    ).equals(model.defined_chance(planted))
  }

  if every year_type: YearType {
    model.outlook.weight(year_type) == 0 or by_type.has(year_type)
  } {
    given = [
      outlook.chance_of(by_type, :dry),
      outlook.chance_of(by_type, :normal),
      outlook.chance_of(by_type, :wet),
    ]
    exact = [
      model.defined_chance_from(:dry, planted, 0, 0),
      model.defined_chance_from(:normal, planted, 0, 0),
      model.defined_chance_from(:wet, planted, 0, 0),
    ]
    outlook.weighted_keeps_order(model.outlook, given, exact)
    outlook.weighted_keeps_order(model.outlook, exact, given)
  }
}

proof fn blend_is_probability(weights: Outlook, by_type: Map<YearType, Fraction>) {
  require every _, chance in by_type { is_probability(chance) }
  claim is_probability(weights.blend(by_type))

  if weights.blend(by_type) is not none {
    outlook.weighted_is_between(
      weights,
      outlook.chance_of(by_type, :dry),
      outlook.chance_of(by_type, :normal),
      outlook.chance_of(by_type, :wet),
      ratio.of(0, 1),
      ratio.of(1, 1),
    )
  }
}
