import ./helpers { day }

test "a day is wet from the threshold, and missing in a gap or outside the record" {
  readings: Readings =
    Map.of_pairs([(day("2020-03-01"), 2), (day("2020-02-27"), 0), (day("2020-02-28"), 1.999999)])
  timeline = Timeline(readings, 2)
  days = day("2020-02-26").through(day("2020-03-02"))
  expect days.map(date => timeline.on(date.day_number())) == [none, :dry, :dry, none, :wet, none]
}

test "with no readings, every day is missing" {
  expect Timeline(Readings(), 1).on(each(-1, 0, 1)) is none
}
