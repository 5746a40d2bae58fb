fn found(percents: [Int?], max_chance: MaxChance) -> Text {
  chances = percents.map(percent => percent.map(n => Fraction.of(n, 100)))
  stretches = find_all(chances, max_chance)
  stretches.map(each => "{each.start}..{each.end}: {each.worst.percent_text()}").join(", ")
}

test "each stretch is whole, and has the highest chance of its own dates" {
  expect found([10, 30, 20, 31, 5, 90, 90, 8, 9], 30) == "0..3: 30.00%, 4..5: 5.00%, 7..9: 9.00%"
}

test "there may be no stretch" {
  expect found([], 100) == ""
  expect found([31, none], 30) == ""
}

test "a stretch doesn't include or step over an excluded date, or one of certain damage" {
  expect found([1, none, 2, 99, 100, 3], 100) == "0..1: 1.00%, 2..4: 99.00%, 5..6: 3.00%"
}

test "a limit of 0 accepts just the dates with no risk" {
  expect found([1, 0, 0, 1], 0) == "1..3: 0.00%"
  expect find_all([Fraction.of(1, Int.max_value())], 0).is_empty()
}

test "the exact chance is compared, down to the limit's last decimal" {
  expect find_all([Fraction.of(1, 3)], 33.333333).is_empty()
  expect find_all([Fraction.of(1, 3)], 33.333334).size == 1
  expect find_all([Fraction.of(1, 256)], 0.390624).is_empty()
  expect find_all([Fraction.of(1, 256)], 0.390625).size == 1
}
