// Chooses the safest run of planting dates.
import ./fraction { Fraction }

// `start` is a position among the dates, and `worst` is the highest chance in the window.
pub data Window { start: Size, worst: Fraction }

// Of the windows of `length` dates in a row, returns the one whose worst chance is lowest, and the
// earliest of those. A date that's excluded has none for its chance.
pub fn safest(chances: [Fraction?], length: Int) -> Window? {
  require length >= 1

  var best: Window? = none
  for start in 0..chances.size - length + 1 {
    worst = worst_chance(chances, start, length) else continue
    if best is some(window) and not worst.is_below(window.worst) { continue }
    best = Window { start, worst }
  }

  best
}

// It's none if any date in the window is excluded.
fn worst_chance(chances: [Fraction?], start: Size, length: Int) -> Fraction? {
  require 1 <= length <= chances.size - start

  var worst = try chances[start]
  for at in start + 1..start + length {
    chance = try chances[at]
    if worst.is_below(chance) { worst = chance }
  }

  worst
}
