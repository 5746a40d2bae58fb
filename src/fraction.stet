// Exact fractions of any size, which are never negative.
import big { Nat }
import ./ratio { Ratio }

// A fraction isn't kept in lowest terms, since only printing needs that. So compare two of them
// with `is_below`, and not with `==`.
pub type Fraction { pub readonly numerator: Nat, pub readonly denominator: Nat }
  claim @denominator.value() > 0

pub spec fn Fraction.value(self) -> Ratio { ratio.of(@numerator.value(), @denominator.value()) }

pub fn Fraction.new(take numerator: Nat, take denominator: Nat) -> Fraction {
  require not denominator.is_zero()

  Fraction { numerator, denominator }
}

pub fn Fraction.of(numerator: Int, denominator: Int) -> Fraction {
  require numerator >= 0, denominator > 0
  claim result.numerator.value() == numerator, result.denominator.value() == denominator

  Fraction(natural(numerator), natural(denominator))
}

pub fn natural(number: Int) -> Nat {
  require number >= 0
  claim result.value() == number

  Nat.from_u64(u64(number))
}

pub fn Fraction.plus(self, other: Fraction) -> Fraction {
  claim result.value() == @value().plus(other.value())

  Fraction(
    @numerator.mul(other.denominator).add(other.numerator.mul(@denominator)),
    @denominator.mul(other.denominator),
  )
}

pub fn Fraction.times(self, other: Fraction) -> Fraction {
  claim result.value() == @value().times(other.value())

  Fraction(@numerator.mul(other.numerator), @denominator.mul(other.denominator))
}

pub spec fn is_less(a: Fraction, b: Fraction) -> Bool {
  a.numerator.value() * b.denominator.value() < b.numerator.value() * a.denominator.value()
}

pub fn Fraction.is_below(self, other: Fraction) -> Bool {
  claim result == is_less(self, other)

  @numerator.mul(other.denominator).compare(other.numerator.mul(@denominator)) < 0
}

// Writes the fraction in lowest terms, as in 3/8.
pub fn Fraction.exact_text(self) -> Text {
  common = @numerator.gcd(@denominator)
  "{quotient(@numerator, common)}/{quotient(@denominator, common)}"
}

// Writes a fraction from 0 to 1 as a percentage, rounded half up to two places. Only the impossible
// is written as 0.00%, and only the certain as 100.00%.
pub fn Fraction.percent_text(self) -> Text {
  require @numerator.compare(@denominator) <= 0
  spec nearest = nearest_hundredths(@value())
  claim result.bytes
    == if nearest == 0 and @numerator.value() > 0 {
      "<0.01%".bytes
    } else if nearest == 10_000 and @numerator.value() < @denominator.value() {
      ">99.99%".bytes
    } else {
      signed_decimal(nearest / 100) + ".".bytes + zero_padded(nearest % 100, 2) + "%".bytes
    }

  rounded = quotient(@numerator.mul(natural(20_000)).add(@denominator), @denominator.shl(1))
  hundredths = Int(rounded.to_u64() else panic("it's at most 10,000"))
  proof halves_round_up(@value())
  if hundredths == 0 and not @numerator.is_zero() { return "<0.01%" }
  if hundredths == 10_000 and @numerator.compare(@denominator) < 0 { return ">99.99%" }
  "{hundredths / 100}.{(hundredths % 100).zero_pad(2)}%"
}

// A fraction in hundredths of a percent, with a half rounded up.
spec fn nearest_hundredths(value: Ratio) -> Int {
  if value.denominator <= 0 { return 0 }
  whole = value.numerator * 10_000 / value.denominator
  rest = value.numerator * 10_000 % value.denominator
  if 2 * rest >= value.denominator { whole + 1 } else { whole }
}

proof fn halves_round_up(value: Ratio) {
  require value.numerator >= 0, value.denominator > 0
  claim nearest_hundredths(value)
    == (value.numerator * 20_000 + value.denominator) / (2 * value.denominator)
}

fn quotient(dividend: Nat, divisor: Nat) -> Nat {
  division = dividend.div_rem(divisor) else panic("a denominator is never zero")
  division.quotient
}
