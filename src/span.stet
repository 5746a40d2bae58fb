// A run of planting dates, which is what both a window and a stretch are.
import time { Date }
import ./fraction { Fraction, is_less }

// The dates at the positions `start..end`, and the highest of their chances.
pub data Span { start: Size, end: Size, worst: Fraction }

pub fn Span.size(self) -> Int { @end - @start }

// `dates` has to be all the planting dates.
pub fn Span.among(self, dates: [Date]) -> [Date] { dates[@start..@end] }

// No window or stretch is recommended with a date that has such a chance.
pub fn is_certain_damage(chance: Fraction) -> Bool {
  claim result == is_certain(chance)

  not chance.is_below(Fraction.of(1, 1))
}

// No chance is above 1, so this means exactly 1.
pub spec fn is_certain(chance: Fraction?) -> Bool {
  chance is some(known) and known.numerator.value() >= known.denominator.value()
}

// Whether none of these dates is excluded, which would leave it no chance.
pub spec fn is_allowed(chances: [Fraction?], start: Int, length: Int) -> Bool {
  0 <= start <= chances.size - length
    and every at in start..start + length { chances[at] is not none }
}

pub spec fn is_worst(worst: Fraction, chances: [Fraction?], start: Int, length: Int) -> Bool {
  is_allowed(chances, start, length)
    and (any at in start..start + length { chances[at] == worst })
    and every at in start..start + length {
      chances[at] is some(chance) and not is_less(worst, chance)
    }
}
