// Finds the runs of planting dates whose risk is acceptable.
import ./fraction { Fraction }
import ./number { Number }
import ./ratio
import ./span { Span, is_certain, is_certain_damage, is_worst }

// It's a percent.
pub type MaxChance = Number where 0 <= it <= 100

pub fn as_fraction(max_chance: MaxChance) -> Fraction {
  certain: MaxChance = 100
  Fraction.of(max_chance.units, certain.units)
}

// Returns each whole run of acceptable dates, earliest first. A date that's excluded has none for
// its chance.
pub fn find_all(chances: [Fraction?], max_chance: MaxChance) -> List<Span> {
  claim every at, chance in chances { covers(result, at) == should_recommend(chance, max_chance) }
  claim every each in result {
    is_worst(each.worst, chances, each.start, each.end - each.start)
  }

  claim are_apart(result)

  var stretches = List<Span>()
  for at in 0..chances.size {
    // `stretches` is the answer for the dates before this one.
    invariant every earlier in 0..at {
      covers(stretches, earlier) == should_recommend(chances[earlier], max_chance)
    }

    invariant every each in stretches {
      each.end <= at and is_worst(each.worst, chances, each.start, each.end - each.start)
    }

    invariant are_apart(stretches)

    chance = chances[at] else continue
    if not is_acceptable(chance, max_chance) { continue }
    if edit stretches.last() is some(last) and last.end == at {
      last.end = at + 1
      if last.worst.is_below(chance) { last.worst = chance }
    } else {
      stretches.push(Span { start: at, end: at + 1, worst: chance })
    }
  }

  stretches
}

// Certain damage is never recommended, even at 100%.
fn is_acceptable(chance: Fraction, max_chance: MaxChance) -> Bool {
  claim result == should_recommend(chance, max_chance)

  not as_fraction(max_chance).is_below(chance) and not is_certain_damage(chance)
}

pub spec fn should_recommend(chance: Fraction?, max_chance: MaxChance) -> Bool {
  chance is some(known) and is_within(known, max_chance) and not is_certain(chance)
}

// A MaxChance's units are millionths of a percent.
pub spec fn is_within(chance: Fraction, max_chance: MaxChance) -> Bool {
  chance.value().is_at_most(ratio.of(max_chance.units, 100_000_000))
}

pub spec fn covers(stretches: [Span], at: Int) -> Bool {
  any each in stretches { each.start <= at < each.end }
}

// They're in order, with at least one date between any two.
pub spec fn are_apart(stretches: [Span]) -> Bool {
  every later in 0..stretches.size {
    every earlier in 0..later { stretches[earlier].end < stretches[later].start }
  }
}
