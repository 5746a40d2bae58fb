// Why carrying runs forward gives `damaging_weight`: no day changes `eventual_damage`.
part of spell

// The weight of the paths that will be damaged once these days have passed too.
spec fn eventual_damage(paths: WeatherPaths, days: [Day]) -> Int {
  damage_to_come(paths.unharmed, paths.unharmed.size, days)
    + paths.damaged.value() * total_weight(days)
}

// The part of that which comes from unharmed paths whose runs are shorter than `count`.
spec fn damage_to_come(unharmed: [Nat], count: Int, days: [Day]) -> Int {
  if count <= 0 or count > unharmed.size { return 0 }
  damage_to_come(unharmed, count - 1, days)
    + unharmed[count - 1].value() * damaging_weight(days, count - 1, false)
}

spec fn limits_within(days: [Day], longest: Int) -> Bool {
  every day in days {
    if day.damaging_run is some(limit) { limit <= longest }
  }
}

proof fn damage_lasts(days: [Day], run: Int) {
  claim damaging_weight(days, run, true) == total_weight(days)

  if days.size > 0 {
    damage_lasts(days[1..], run + 1)
    damage_lasts(days[1..], 0)
  }
}

proof fn at_most_total(days: [Day], run: Int, is_damaged: Bool) {
  claim damaging_weight(days, run, is_damaged) <= total_weight(days)

  if days.size > 0 {
    harms = days[0].damaging_run is some(limit) and run + 1 >= limit
    at_most_total(days[1..], run + 1, is_damaged or harms)
    at_most_total(days[1..], 0, is_damaged)
  }
}

proof fn long_runs_are_alike(days: [Day], longest: Int, run: Int, other: Int) {
  require limits_within(days, longest), 1 <= longest <= run, longest <= other
  claim damaging_weight(days, run, false) == damaging_weight(days, other, false)

  if days.size > 0 {
    long_runs_are_alike(days[1..], longest, run + 1, other + 1)
    damage_lasts(days[1..], run + 1)
    damage_lasts(days[1..], other + 1)
  }
}

proof fn split_on_first_day(days: [Day], run: Int, longest: Int, weight: Int) {
  require days.size > 0, limits_within(days, longest), longest >= 1
  claim weight * damaging_weight(days, run, false)
    == weight * wet_weight(days[0], run) * damaging_weight(days[1..], 0, false)
      + weight * dry_weight(days[0], run)
        * if days[0].damaging_run is some(limit) and run + 1 >= limit {
          total_weight(days[1..])
        } else {
          damaging_weight(days[1..], min(run + 1, longest), false)
        }

  damage_lasts(days[1..], run + 1)
  if run + 1 > longest { long_runs_are_alike(days[1..], longest, run + 1, longest) }
}

proof fn weight_added(before: [Nat], after: [Nat], count: Int, run: Int, added: Int, days: [Day]) {
  require before.size == after.size, 0 <= count <= before.size, 0 <= run < before.size
  require after[run].value() == before[run].value() + added
  require every at in 0..before.size { at == run or after[at].value() == before[at].value() }
  claim damage_to_come(after, count, days)
    == damage_to_come(before, count, days)
      + if run < count { added * damaging_weight(days, run, false) } else { 0 }

  if count > 0 { weight_added(before, after, count - 1, run, added, days) }
}

proof fn only_first_has_weight(unharmed: [Nat], count: Int, days: [Day]) {
  require 1 <= count <= unharmed.size, every run in 1..count { unharmed[run].value() == 0 }
  claim damage_to_come(unharmed, count, days)
    == unharmed[0].value() * damaging_weight(days, 0, false)

  if count > 1 { only_first_has_weight(unharmed, count - 1, days) }
}

proof fn no_days_left(unharmed: [Nat], count: Int, days: [Day]) {
  require days.size == 0
  claim damage_to_come(unharmed, count, days) == 0

  if count > 0 { no_days_left(unharmed, count - 1, days) }
}

pub spec fn chance(days: [Day], run: Int) -> Ratio {
  ratio.of(damaging_weight(days, run, false), total_weight(days))
}

// The chance is that of a dry first day and damage from there, plus the same for a wet one.
pub proof fn chance_by_first_day(days: [Day], run: Int, if_dry: Ratio, if_wet: Ratio) {
  require days.size > 0

  spec odds = if run > 0 { days[0].after_dry } else { days[0].after_wet }

  require if odds.dry == 0 or (days[0].damaging_run is some(limit) and run + 1 >= limit) {
    if_dry == ratio.of(1, 1)
  } else {
    chance(days[1..], run + 1).equals(if_dry)
  }

  require if odds.wet == 0 { if_wet.is_known() } else { chance(days[1..], 0).equals(if_wet) }

  claim chance(days, run).equals(
    ratio.of(odds.dry, odds.dry + odds.wet)
      .times(if_dry)
      .plus(ratio.of(odds.wet, odds.dry + odds.wet).times(if_wet))
  )

  damage_lasts(days[1..], run + 1)
  other = if run > 0 { days[0].after_wet } else { days[0].after_dry }
  harms = days[0].damaging_run is some(limit) and run + 1 >= limit
  scale = other.dry + other.wet
  prove total_weight(days[1..]) > 0
  prove dry_weight(days[0], run) == odds.dry * scale
  prove wet_weight(days[0], run) == odds.wet * scale
  one_denominator(
    odds.dry,
    odds.wet,
    scale,
    damaging_weight(days[1..], run + 1, harms),
    damaging_weight(days[1..], 0, false),
    total_weight(days[1..]),
    if_dry,
    if_wet,
  )
}

proof fn one_denominator(
  dry: Int,
  wet: Int,
  scale: Int,
  after_dry: Int,
  after_wet: Int,
  total: Int,
  if_dry: Ratio,
  if_wet: Ratio,
) {
  require dry + wet > 0, scale > 0, total > 0, if_dry.is_known(), if_wet.is_known()
  require dry == 0 or ratio.of(after_dry, total).equals(if_dry)
  require wet == 0 or ratio.of(after_wet, total).equals(if_wet)
  claim ratio.of(dry * scale * after_dry + wet * scale * after_wet, (dry + wet) * scale * total)
    .equals(ratio.of(dry, dry + wet).times(if_dry).plus(ratio.of(wet, dry + wet).times(if_wet)))
}
