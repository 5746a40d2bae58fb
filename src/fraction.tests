test "sums and products are exact, and print in lowest terms" {
  expect Fraction.of(1, 6).plus(Fraction.of(1, 3)).exact_text() == "1/2"
  expect Fraction.of(2, 3).times(Fraction.of(9, 10)).exact_text() == "3/5"
  expect Fraction.of(0, 7).exact_text() == "0/1"
  expect Fraction.of(7, 7).exact_text() == "1/1"
}

test "a difference too small for a float still orders two fractions" {
  third = Fraction.of(1, 3)
  more = third.plus(Fraction(natural(1), natural(10).pow(400)))
  expect third.is_below(more)
  expect not more.is_below(third)
  expect not third.is_below(Fraction.of(2, 6))
}

test "a percentage is rounded half up" {
  expect Fraction.of(1, 3).percent_text() == "33.33%"
  expect Fraction.of(2, 3).percent_text() == "66.67%"
  expect Fraction.of(1, 32).percent_text() == "3.13%"
  expect Fraction.of(1, 20_000).percent_text() == "0.01%"
}

test "rounding never makes something look impossible or certain" {
  expect Fraction.of(0, 5).percent_text() == "0.00%"
  expect Fraction.of(1, 20_001).percent_text() == "<0.01%"
  expect Fraction.of(19_999, 20_000).percent_text() == ">99.99%"
  expect Fraction.of(5, 5).percent_text() == "100.00%"
}
