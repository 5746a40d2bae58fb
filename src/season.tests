fn years_of_months(season: Season) -> List<Int> {
  List.filled_by(12, at => season.year_of(Date { year: 5, month: at + 1, day: 1 }))
}

test "each month goes with the nearest season" {
  expect years_of_months(Season { first: 11, last: 1 }) == [4, 4, 4, 4, 4, 4, 5, 5, 5, 5, 5, 5]
  expect years_of_months(Season { first: 2, last: 5 }) == [5, 5, 5, 5, 5, 5, 5, 5, 5, 6, 6, 6]
  expect years_of_months(Season { first: 9, last: 8 }) == [4, 4, 4, 4, 4, 4, 4, 4, 5, 5, 5, 5]
}

test "a season may run over New Year" {
  summer = Season { first: 11, last: 1 }
  expect Season.read("11-1") == summer
  expect summer.months(1999)?.map(month => "{month}") == ["1999-11", "1999-12", "2000-01"]
  expect summer.months(9999) is none
  expect summer.year_name(1999) == "1999/00"
  expect Season { first: 2, last: 5 }.year_name(1999) == "1999"
}

test "a season is two months" {
  expect Season.read(each("", "11", "0-3", "1-13", "1-2-3", "nov-jan")) is none
}
