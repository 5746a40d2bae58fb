// Finds the runs of planting dates whose risk is acceptable.
import ./fraction { Fraction }
import ./sheet

// It's a percent.
pub type MaxChance = sheet.Number where 0 <= it <= 100

// The dates at the positions `start..end`, and the highest of their chances.
pub data Stretch { start: Size, end: Size, worst: Fraction }

pub fn as_fraction(max_chance: MaxChance) -> Fraction {
  certain: MaxChance = 100
  Fraction.of(max_chance.units, certain.units)
}

// Returns each whole run of acceptable dates, earliest first. A date that's excluded has none for
// its chance.
pub fn find_all(chances: [Fraction?], max_chance: MaxChance) -> List<Stretch> {
  var stretches = List<Stretch>()
  for at in 0..chances.size {
    chance = chances[at] else continue
    if not is_acceptable(chance, max_chance) { continue }
    if edit stretches.last() is some(last) and last.end == at {
      last.end = at + 1
      if last.worst.is_below(chance) { last.worst = chance }
    } else {
      stretches.push(Stretch { start: at, end: at + 1, worst: chance })
    }
  }

  stretches
}

// Certain damage is never recommended, even at 100%.
fn is_acceptable(chance: Fraction, max_chance: MaxChance) -> Bool {
  not as_fraction(max_chance).is_below(chance) and chance.is_below(Fraction.of(1, 1))
}
