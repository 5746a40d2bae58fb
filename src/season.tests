import ./helpers { day }

fn years_of_months(season: Season) -> List<Int> {
  List.filled_by(12, at => season.year_of(Date { year: 5, month: at + 1, day: 1 }))
}

test "each month goes with the nearest season" {
  expect years_of_months(Season { first: 11, last: 1 }) == [4, 4, 4, 4, 4, 4, 5, 5, 5, 5, 5, 5]
  expect years_of_months(Season { first: 2, last: 5 }) == [5, 5, 5, 5, 5, 5, 5, 5, 5, 6, 6, 6]
  expect years_of_months(Season { first: 9, last: 8 }) == [4, 4, 4, 4, 4, 4, 4, 4, 5, 5, 5, 5]
}

test "a season may run over New Year" {
  summer = Season { first: 11, last: 1 }
  expect Season.read("11-1") == summer
  expect summer.months(1999)?.map(month => "{month}") == ["1999-11", "1999-12", "2000-01"]
  expect summer.months(9999) is none
  expect summer.year_name(1999) == "1999/00"
  expect Season { first: 2, last: 5 }.year_name(1999) == "1999"
}

test "a season is two months" {
  expect Season.read(each("", "11", "0-3", "1-13", "1-2-3", "nov-jan")) is none
}

test "another year's planting is on the same month and day, in the month that belongs to it" {
  (first, last, year, date, same) = each(
    (1, 1, 2020, "2027-12-26", "2019-12-26"),
    (12, 1, 2020, "2028-01-02", "2021-01-02"),
    (6, 6, 2019, "2027-12-29", "2019-12-29"),
    (2, 3, 2020, "2027-03-01", "2020-03-01"),
    (2, 3, 2000, "2028-02-29", "2000-02-29"),
    (2, 3, 1900, "2028-02-29", "1900-02-28"),
    (11, 1, 2020, "2028-02-29", "2021-02-28"),
  )
  expect Season { first, last }.same_day_in(year, day(date)) == day(same).day_number()
}

test "the first and the last year may have a planting outside the calendar" {
  expect Season { first: 1, last: 1 }.same_day_in(0, day("2027-12-31"))
    == day("0000-01-01").day_number() - 1
  expect Season { first: 12, last: 12 }.same_day_in(9999, day("2028-01-01"))
    == day("9999-12-31").day_number() + 1
}
