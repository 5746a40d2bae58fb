fn with_rows(rows: Str) -> Crop { parse("stage,first_day,last_day,dry_days\n{rows}") }

fn complaint(rows: Str) -> Text? {
  _ = with_rows(rows) catch mistake { return mistake.message }
  none
}

test "a period includes both ends, and the stricter of two that overlap counts" {
  crop = with_rows("late,3,6,4\nearly,1,3,2\nshort,5,5,1\n")
  expect crop.last_sensitive_day() == 6
  expect List.filled_by(8, day => crop.damaging_run(day)) == [none, 2, 2, 2, 4, 1, 4, none]
}

test "a period that makes no sense is refused" {
  expect complaint("") == "there are no sensitive periods"
  expect complaint("a,-1,5,2") == "line 2: days have to be whole numbers, 0 or more"
  expect complaint("a,1,,2") == "line 2: days have to be whole numbers, 0 or more"
  expect complaint("a,0,5,2\nb,6,5,2") == "line 3: last_day is before first_day"
  expect complaint("a,0,5,0") == "line 2: dry_days has to be at least 1"
  expect complaint("a,4,5,7") == "line 2: 7 dry days don't fit between planting and day 5"
  expect complaint("a,4,5,6") is none
}
