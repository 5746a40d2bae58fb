// Exact fractions of any size, which are never negative.
import big { Nat }
import ./ratio { Ratio }

// A fraction isn't kept in lowest terms, since only printing needs that. So compare two of them
// with `is_below`, and not with `==`.
pub type Fraction { pub readonly numerator: Nat, pub readonly denominator: Nat }
  claim @denominator.value() > 0

pub spec fn Fraction.value(self) -> Ratio { ratio.of(@numerator.value(), @denominator.value()) }

pub fn Fraction.new(take numerator: Nat, take denominator: Nat) -> Fraction {
  require not denominator.is_zero()

  Fraction { numerator, denominator }
}

pub fn Fraction.of(numerator: Int, denominator: Int) -> Fraction {
  require numerator >= 0, denominator > 0
  claim result.numerator.value() == numerator, result.denominator.value() == denominator

  Fraction(natural(numerator), natural(denominator))
}

pub fn natural(number: Int) -> Nat {
  require number >= 0
  claim result.value() == number

  Nat.from_u64(u64(number))
}

pub fn Fraction.plus(self, other: Fraction) -> Fraction {
  claim result.value() == @value().plus(other.value())

  Fraction(
    @numerator.mul(other.denominator).add(other.numerator.mul(@denominator)),
    @denominator.mul(other.denominator),
  )
}

pub fn Fraction.times(self, other: Fraction) -> Fraction {
  claim result.value() == @value().times(other.value())

  Fraction(@numerator.mul(other.numerator), @denominator.mul(other.denominator))
}

pub spec fn is_less(a: Fraction, b: Fraction) -> Bool {
  a.numerator.value() * b.denominator.value() < b.numerator.value() * a.denominator.value()
}

pub fn Fraction.is_below(self, other: Fraction) -> Bool {
  claim result == is_less(self, other)

  @numerator.mul(other.denominator).compare(other.numerator.mul(@denominator)) < 0
}

// Writes the fraction in lowest terms, as in 3/8.
pub fn Fraction.exact_text(self) -> Text {
  common = @numerator.gcd(@denominator)
  "{quotient(@numerator, common)}/{quotient(@denominator, common)}"
}

// Writes a fraction from 0 to 1 as a percentage, rounded half up to two places. Only the impossible
// is written as 0.00%, and only the certain as 100.00%.
pub fn Fraction.percent_text(self) -> Text {
  require @numerator.compare(@denominator) <= 0

  rounded = quotient(@numerator.mul(natural(20_000)).add(@denominator), @denominator.shl(1))
  hundredths = Int(rounded.to_u64() else panic("it's at most 10,000"))
  if hundredths == 0 and not @numerator.is_zero() { return "<0.01%" }
  if hundredths == 10_000 and @numerator != @denominator { return ">99.99%" }
  "{hundredths / 100}.{(hundredths % 100).zero_pad(2)}%"
}

fn quotient(dividend: Nat, divisor: Nat) -> Nat {
  division = dividend.div_rem(divisor) else panic("a denominator is never zero")
  division.quotient
}
