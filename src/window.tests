fn chosen(percents: [Int?], length: Int) -> Text? {
  chances = percents.map(percent => percent.map(n => Fraction.of(n, 100)))
  window = try safest(chances, length)
  expect window.size() == length
  "{window.start}: {window.worst.percent_text()}"
}

test "a window is judged by its worst date, and not its best or its average" {
  expect chosen([1, 30, 20, 21, 40], 2) == "2: 21.00%"
  expect chosen([1, 30, 20, 21, 40], 1) == "0: 1.00%"
  expect chosen([40, 30, 20], 2) == "1: 30.00%"
}

test "a tie goes to the earliest window" { expect chosen([9, 5, 5, 9, 5, 5], 2) == "1: 5.00%" }

test "a window doesn't include or step over an excluded date" {
  expect chosen([1, none, 1, 60, 70], 2) == "2: 60.00%"
  expect chosen([1, none, 1], 2) is none
}

test "there's no window among too few dates" {
  expect chosen([], 1) is none
  expect chosen([1, 2], 3) is none
}
