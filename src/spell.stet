// The chance of a damaging dry spell over a list of days. This module knows nothing of the
// calendar, so the end of a month can't interrupt a run.
import big { Nat }
import ./fraction { Fraction, natural }

// How often the next day was dry, and how often it was wet.
pub data Odds { dry: Size, wet: Size } where dry + wet > 0

pub data Day {
  after_dry: Odds,
  after_wet: Odds,
  damaging_run: Size?,  // The shortest dry run that does damage today, if any does.
}

// All the ways that the weather can have gone so far, as weights out of `total`.
type Histories {
  // The weights of those with no damage yet, by the length of the dry run that they end in. The
  // last entry also has every longer run, since those all have the same future.
  unharmed: List<Nat>,
  damaged: Nat,  // Nothing leaves here, so a second spell can't be counted.
  total: Nat,
}

// The first day has no dry run behind it, so it goes by its `after_wet`.
pub fn damage_chance(days: [Day]) -> Fraction {
  var histories = Histories.start(longest_run_that_matters(days))
  for day in days { histories = histories.after(day) }

  Fraction(histories.damaged, histories.total)
}

// It's at least 1, to tell a dry day from a wet one.
fn longest_run_that_matters(days: [Day]) -> Size {
  var longest: Size = 1
  for day in days {
    if day.damaging_run is some(run) { longest = max(longest, run) }
  }

  longest
}

fn Histories.start(longest_run: Size) -> Histories {
  var unharmed = List.filled(longest_run + 1, natural(0))
  unharmed[0] = natural(1)
  Histories { unharmed, damaged: natural(0), total: natural(1) }
}

fn Histories.after(self, day: Day) -> Histories {
  longest = @unharmed.size - 1
  scale = natural(day.after_dry.total() * day.after_wet.total())
  var unharmed = List.filled(@unharmed.size, natural(0)), damaged = @damaged.mul(scale)
  for run, weight in @unharmed {
    (dry, wet) = day.weights_after(run)
    unharmed[0] = unharmed[0].add(weight.mul(natural(wet)))
    dried = weight.mul(natural(dry))
    if day.damaging_run is some(limit) and run + 1 >= limit {
      damaged = damaged.add(dried)
    } else {
      longer = min(run + 1, longest)
      unharmed[longer] = unharmed[longer].add(dried)
    }
  }

  Histories { unharmed, damaged, total: @total.mul(scale) }
}

fn Odds.total(self) -> Int { @dry + @wet }

// The weights of a dry and a wet day, over the product of the day's two totals. With one
// denominator for every run, no fractions have to be added or reduced.
fn Day.weights_after(self, run: Int) -> (Int, Int) {
  (odds, other) = if run > 0 { (@after_dry, @after_wet) } else { (@after_wet, @after_dry) }
  (odds.dry * other.total(), odds.wet * other.total())
}
