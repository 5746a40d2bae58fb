// Chooses the safest run of planting dates.
import ./fraction { Fraction, is_less }
import ./span { Span, is_allowed, is_certain, is_certain_damage, is_worst }

pub type Recommendation = plant(Span) | too_little_data | certain_damage

// If the safest window has a date of certain damage, so does every other that has enough data.
pub fn recommend(chances: [Fraction?], length: Int) -> Recommendation {
  require length >= 1
  claim (result is :too_little_data) == (safest(chances, length) is none)
  claim if result is :plant(window) { safest(chances, length) == window }
  claim if result is :certain_damage {
    every start in 0..chances.size - length + 1 {
      not is_allowed(chances, start, length)
        or any at in start..start + length { is_certain(chances[at]) }
    }
  }

  best = safest(chances, length) else return :too_little_data
  if is_certain_damage(best.worst) { :certain_damage } else { :plant(best) }
}

// Of the windows of `length` dates in a row, returns the one whose worst chance is lowest, and the
// earliest of those. A date that's excluded has none for its chance.
pub fn safest(chances: [Fraction?], length: Int) -> Span? {
  require length >= 1
  claim if result is some(window) { window.end == window.start + length }
  claim if result is some(window) { is_worst(window.worst, chances, window.start, length) }

  // If a window has no excluded date, one is chosen, and that window has a date that's no safer.
  claim every start in 0..chances.size - length + 1 { is_no_safer(chances, start, length, result) }
  claim if result is some(window) { is_earliest(window, chances, length) }

  var best: Span? = none
  for start in 0..chances.size - length + 1 {
    // `best` is the answer for the windows that start before this one.
    invariant every earlier in 0..start { is_no_safer(chances, earlier, length, best) }
    invariant if best is some(window) { is_earliest(window, chances, length) }

    worst = worst_chance(chances, start, length) else continue
    if best is some(window) and not worst.is_below(window.worst) { continue }
    prove every other: Fraction {
      if best is some(window) and is_less(other, worst) { is_less(other, window.worst) }
    }

    best = Span { start, end: start + length, worst }
  }

  best
}

spec fn is_no_safer(chances: [Fraction?], start: Int, length: Int, chosen: Span?) -> Bool {
  not is_allowed(chances, start, length)
    or (chosen is some(window) and any at in start..start + length {
      chances[at] is some(chance) and not is_less(chance, window.worst)
    })
}

// Each earlier window has a date that's excluded, or less safe than all of this one's.
spec fn is_earliest(window: Span, chances: [Fraction?], length: Int) -> Bool {
  every start in 0..window.start {
    not is_allowed(chances, start, length) or any at in start..start + length {
      chances[at] is some(chance) and is_less(window.worst, chance)
    }
  }
}

// It's none if any date in the window is excluded.
fn worst_chance(chances: [Fraction?], start: Size, length: Int) -> Fraction? {
  require 1 <= length <= chances.size - start
  claim (result is not none) == is_allowed(chances, start, length)
  claim if result is some(found) { is_worst(found, chances, start, length) }

  var worst = try chances[start]
  for at in start + 1..start + length {
    chance = try chances[at]
    if worst.is_below(chance) { worst = chance }
  }

  worst
}
