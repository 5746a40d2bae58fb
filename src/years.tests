import ./helpers { fill }

fn thirds(totals: [Int]) -> Text {
  fractions = totals.map(total => Fraction.of(total, 1))
  fractions.map(total => third_of(total, fractions).name[..1]).join("")
}

test "years are cut into thirds, in whatever order they come" {
  expect thirds([60, 10, 40, 20, 50, 30]) == "wdndwn"
  expect thirds([1, 2, 3, 4]) == "dnnw"
  expect thirds([1, 2, 3, 4, 5]) == "ddnww"
  expect thirds([7]) == "n"
}

test "years with equal rain have the same type" {
  expect thirds([5, 5, 5]) == "nnn"
  expect thirds([1, 2, 2, 3, 4, 5]) == "dnnnww"
  expect thirds([0, 0, 0, 3, 4, 5]) == "dddnww"
}

const summer = Season { first: 12, last: 1 }

// The summer of 2001 is left for each test to add.
fn two_summers() -> Readings {
  var readings = Readings()
  fill(edit readings, "2000-12-01", "2001-01-31", 10)
  fill(edit readings, "2002-12-01", "2003-01-31", 10.1)
  readings
}

test "gaps don't make the wettest year look dry" {
  var readings = two_summers()
  fill(edit readings, "2001-12-07", "2002-01-25", 10.2)
  expect classify(readings, summer, 80)
    == Map.of_pairs([(2000, YearType.dry), (2001, :wet), (2002, :normal)])
}

test "a year isn't classed if a month of its season has too few readings" {
  var readings = two_summers()
  fill(edit readings, "2001-12-01", each("2001-12-31", "2002-01-24"), 10.2)
  expect classify(readings, summer, 80).keys().sorted() == [2000, 2002]
  expect classify(readings, summer, 100).keys().sorted() == [2000, 2002]
}

test "rain outside the season doesn't change a year's type" {
  var readings = two_summers()
  fill(edit readings, "2001-02-01", "2001-02-28", 90)
  expect classify(readings, summer, 80).get(2000) == :dry
}
