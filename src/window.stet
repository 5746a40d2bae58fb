// Chooses the safest run of planting dates.
import ./fraction { Fraction, is_less }

// `start` is a position among the dates, and `worst` is the highest chance in the window.
pub data Window { start: Size, worst: Fraction }

pub type Recommendation = plant(Window) | too_little_data | certain_damage

// If the safest window has a date of certain damage, so does every other that has enough data.
pub fn recommend(chances: [Fraction?], length: Int) -> Recommendation {
  require length >= 1
  claim (result is :too_little_data) == (safest(chances, length) is none)
  claim if result is :plant(window) { safest(chances, length) == window }
  claim if result is :certain_damage {
    every start in 0..chances.size - length + 1 {
      not is_allowed(chances, start, length)
        or any at in start..start + length { is_certain(chances[at]) }
    }
  }

  best = safest(chances, length) else return :too_little_data
  if best.worst.is_below(Fraction.of(1, 1)) { :plant(best) } else { :certain_damage }
}

// No chance is above 1, so this means exactly 1.
pub spec fn is_certain(chance: Fraction?) -> Bool {
  chance is some(known) and known.numerator.value() >= known.denominator.value()
}

// Of the windows of `length` dates in a row, returns the one whose worst chance is lowest, and the
// earliest of those. A date that's excluded has none for its chance.
pub fn safest(chances: [Fraction?], length: Int) -> Window? {
  require length >= 1
  claim if result is some(window) { is_worst(window.worst, chances, window.start, length) }

  // If a window has no excluded date, one is chosen, and that window has a date that's no safer.
  claim every start in 0..chances.size - length + 1 { is_no_safer(chances, start, length, result) }
  claim if result is some(window) { is_earliest(window, chances, length) }

  var best: Window? = none
  for start in 0..chances.size - length + 1 {
    // `best` is the answer for the windows that start before this one.
    invariant every earlier in 0..start { is_no_safer(chances, earlier, length, best) }
    invariant if best is some(window) { is_earliest(window, chances, length) }

    worst = worst_chance(chances, start, length) else continue
    if best is some(window) and not worst.is_below(window.worst) { continue }
    prove every other: Fraction {
      if best is some(window) and is_less(other, worst) { is_less(other, window.worst) }
    }

    best = Window { start, worst }
  }

  best
}

spec fn is_allowed(chances: [Fraction?], start: Int, length: Int) -> Bool {
  0 <= start <= chances.size - length
    and every at in start..start + length { chances[at] is not none }
}

pub spec fn is_worst(worst: Fraction, chances: [Fraction?], start: Int, length: Int) -> Bool {
  is_allowed(chances, start, length)
    and (any at in start..start + length { chances[at] == worst })
    and every at in start..start + length {
      chances[at] is some(chance) and not is_less(worst, chance)
    }
}

spec fn is_no_safer(chances: [Fraction?], start: Int, length: Int, chosen: Window?) -> Bool {
  not is_allowed(chances, start, length)
    or (chosen is some(window) and any at in start..start + length {
      chances[at] is some(chance) and not is_less(chance, window.worst)
    })
}

// Each earlier window has a date that's excluded, or less safe than all of this one's.
spec fn is_earliest(window: Window, chances: [Fraction?], length: Int) -> Bool {
  every start in 0..window.start {
    not is_allowed(chances, start, length) or any at in start..start + length {
      chances[at] is some(chance) and is_less(window.worst, chance)
    }
  }
}

// It's none if any date in the window is excluded.
fn worst_chance(chances: [Fraction?], start: Size, length: Int) -> Fraction? {
  require 1 <= length <= chances.size - start
  claim (result is not none) == is_allowed(chances, start, length)
  claim if result is some(found) { is_worst(found, chances, start, length) }

  var worst = try chances[start]
  for at in start + 1..start + length {
    chance = try chances[at]
    if worst.is_below(chance) { worst = chance }
  }

  worst
}
