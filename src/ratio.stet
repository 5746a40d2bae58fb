// The arithmetic of fractions, for claims to say what a chance or a total is. None of it is built.

// One whose denominator is 0 is unknown, and so is anything that's worked out from it.
pub spec data Ratio { numerator: Int, denominator: Int }

pub spec fn of(numerator: Int, denominator: Int) -> Ratio { Ratio { numerator, denominator } }

pub spec fn Ratio.plus(self, other: Ratio) -> Ratio {
  of(
    @numerator * other.denominator + other.numerator * @denominator,
    @denominator * other.denominator,
  )
}

pub spec fn Ratio.times(self, other: Ratio) -> Ratio {
  of(@numerator * other.numerator, @denominator * other.denominator)
}

pub spec fn Ratio.is_known(self) -> Bool { @denominator > 0 }

pub spec fn Ratio.is_at_most(self, other: Ratio) -> Bool {
  @is_known()
    and other.is_known()
    and @numerator * other.denominator <= other.numerator * @denominator
}

pub spec fn Ratio.is_between(self, low: Ratio, high: Ratio) -> Bool {
  low.is_at_most(self) and @is_at_most(high)
}

pub spec fn Ratio.equals(self, other: Ratio) -> Bool { @is_between(other, other) }

pub proof fn plus_keeps_order(a: Ratio, above_a: Ratio, b: Ratio, above_b: Ratio) {
  require a.is_at_most(above_a), b.is_at_most(above_b)
  claim a.plus(b).is_at_most(above_a.plus(above_b))
}
