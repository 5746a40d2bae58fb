// The chance of a damaging dry spell over a list of days. This module knows nothing of the
// calendar, so the end of a month can't interrupt a run.
part proofs/spell

import big { Nat }
import ./fraction { Fraction, natural }
import ./ratio { Ratio }

// How often the next day was dry, and how often it was wet.
pub data Odds { dry: Size, wet: Size } where dry + wet > 0

pub data Day {
  after_dry: Odds,
  after_wet: Odds,
  damaging_run: Size?,  // The shortest dry run that does damage today, if any does.
}

// What the chance means: follow every sequence of wet and dry days to its end, and add up the
// weights of those in which any day did damage. `run` and `is_damaged` describe the days before
// these.
pub spec fn damaging_weight(days: [Day], run: Int, is_damaged: Bool) -> Int {
  if days.size == 0 {
    return if is_damaged { 1 } else { 0 }
  }

  harms = days[0].damaging_run is some(limit) and run + 1 >= limit
  dry_weight(days[0], run) * damaging_weight(days[1..], run + 1, is_damaged or harms)
    + wet_weight(days[0], run) * damaging_weight(days[1..], 0, is_damaged)
}

pub spec fn total_weight(days: [Day]) -> Int {
  if days.size == 0 { 1 } else { day_weight(days[0]) * total_weight(days[1..]) }
}

spec fn day_weight(day: Day) -> Int {
  (day.after_dry.dry + day.after_dry.wet) * (day.after_wet.dry + day.after_wet.wet)
}

// Divided by `day_weight`, this is the chance that the day is dry.
spec fn dry_weight(day: Day, run: Int) -> Int {
  if run > 0 {
    day.after_dry.dry * (day.after_wet.dry + day.after_wet.wet)
  } else {
    day.after_wet.dry * (day.after_dry.dry + day.after_dry.wet)
  }
}

spec fn wet_weight(day: Day, run: Int) -> Int { day_weight(day) - dry_weight(day, run) }

// All the ways that the weather may go from planting up to some day, as weights out of `total`.
type WeatherPaths {
  // The weights of those with no damage yet, by the length of the dry run that they end in. The
  // last entry also has every longer run, since those all have the same future.
  unharmed: List<Nat>,
  damaged: Nat,  // Nothing leaves here, so a second spell can't be counted.
  total: Nat,
}

// The first day has no dry run behind it, so it goes by its `after_wet`.
pub fn damage_chance(days: [Day]) -> Fraction {
  claim result.numerator.value() == damaging_weight(days, 0, false)
  claim result.denominator.value() == total_weight(days)

  // However many spells fit in a season, the chance is never above 1.
  claim result.numerator.value() <= result.denominator.value()

  longest_run = longest_run_that_matters(days)
  var paths = WeatherPaths.start(longest_run)
  proof only_first_has_weight(paths.unharmed, longest_run + 1, days)
  for at, day in days {
    invariant eventual_damage(paths, days[at..]) == damaging_weight(days, 0, false)
    invariant paths.total.value() * total_weight(days[at..]) == total_weight(days)

    paths = paths.after(day, proof_only(days[at..]))
  }

  proof no_days_left(paths.unharmed, longest_run + 1, days[days.size..])
  proof at_most_total(days, 0, false)
  Fraction(paths.damaged, paths.total)
}

// It's at least 1, to tell a dry day from a wet one.
fn longest_run_that_matters(days: [Day]) -> Size {
  claim result >= 1, limits_within(days, result)

  var longest: Size = 1
  for day in days {
    if day.damaging_run is some(run) { longest = max(longest, run) }
  }

  longest
}

fn WeatherPaths.start(longest_run: Size) -> WeatherPaths {
  claim result.unharmed.size == longest_run + 1
  claim every run, weight in result.unharmed {
    weight.value() == if run == 0 { 1 } else { 0 }
  }

  claim result.damaged.value() == 0, result.total.value() == 1

  var unharmed = List.filled(longest_run + 1, natural(0))
  unharmed[0] = natural(1)
  WeatherPaths { unharmed, damaged: natural(0), total: natural(1) }
}

// `days` is this day and all that follow it.
fn WeatherPaths.after(self, day: Day, days: ProofOnly<List<Day>>) -> WeatherPaths {
  proved require days.size > 0, days[0] == day
  proved require @unharmed.size >= 2, limits_within(days, @unharmed.size - 1)
  claim result.unharmed.size == @unharmed.size
  claim eventual_damage(result, days[1..]) == eventual_damage(self, days)
  claim result.total.value() * total_weight(days[1..]) == @total.value() * total_weight(days)

  longest = @unharmed.size - 1
  scale = natural(day.after_dry.total() * day.after_wet.total())
  var unharmed = List.filled(@unharmed.size, natural(0)), damaged = @damaged.mul(scale)
  spec later = days[1..]
  proof only_first_has_weight(unharmed, unharmed.size, later)
  prove total_weight(days) == scale.value() * total_weight(later)
  for run, weight in @unharmed {
    invariant damage_to_come(unharmed, unharmed.size, later) + damaged.value() * total_weight(later)
      == damage_to_come(@unharmed, run, days) + @damaged.value() * total_weight(days)

    (dry, wet) = day.weights_after(run)
    proof split_on_first_day(days, run, longest, weight.value())
    spec before_wet = unharmed
    unharmed[0] = unharmed[0].add(weight.mul(natural(wet)))
    proof weight_added(before_wet, unharmed, unharmed.size, 0, weight.value() * wet, later)
    dried = weight.mul(natural(dry))
    if day.damaging_run is some(limit) and run + 1 >= limit {
      damaged = damaged.add(dried)
    } else {
      longer = min(run + 1, longest)
      spec before_dry = unharmed
      unharmed[longer] = unharmed[longer].add(dried)
      proof weight_added(before_dry, unharmed, unharmed.size, longer, dried.value(), later)
    }
  }

  WeatherPaths { unharmed, damaged, total: @total.mul(scale) }
}

fn Odds.total(self) -> Int { @dry + @wet }

// The weights of a dry and a wet day, over the product of the day's two totals. With one
// denominator for every run, no fractions have to be added or reduced.
fn Day.weights_after(self, run: Int) -> (Int, Int) {
  claim result.0 == dry_weight(self, run), result.1 == wet_weight(self, run)

  (odds, other) = if run > 0 { (@after_dry, @after_wet) } else { (@after_wet, @after_dry) }
  (odds.dry * other.total(), odds.wet * other.total())
}
