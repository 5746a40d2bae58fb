// 2000 is a dry year, 2001 is a wet one, and no other has a type.
fn counted(rows: [Str]) -> List<Text> {
  readings = gauge.parse("date,rain_mm\n{rows.join("\n")}", [], max_mm: 700).readings
  year_types = Map.of_pairs([(2000, YearType.dry), (2001, YearType.wet)])
  counts = count(readings, Season { first: 1, last: 12 }, year_types, 1)
  counts.pairs
    .map((pair, n) => "{pair.year_type.name} {pair.month} {pair.before.name}-{pair.after.name} {n}")
    .sorted()
}

test "a day is wet from the threshold up, and rows may be out of order" {
  expect counted(["2000-05-03,0.999", "2000-05-01,0", "2000-05-04,1", "2000-05-02,0"])
    == ["dry 5 dry-dry 2", "dry 5 dry-wet 1"]
}

test "a blank or absent reading is neither dry nor bridged" {
  expect counted(["2000-05-01,0", "2000-05-02,", "2000-05-03,0"]) == []
  expect counted(["2000-05-01,0", "2000-05-03,0"]) == []
}

test "March 1 follows February 28 only if there's no leap day" {
  expect counted(["2000-02-28,0", "2000-03-01,5", "2001-02-28,5", "2001-03-01,0"])
    == ["wet 3 wet-dry 1"]
}

test "a pair belongs to the month and the year of its second day" {
  expect counted(["2000-12-31,5", "2001-01-01,5"]) == ["wet 1 wet-wet 1"]
  expect counted(["2001-12-31,5", "2002-01-01,5"]) == []
}

test "the calendar's first day follows nothing" {
  readings = gauge.parse("date,rain_mm\n0000-01-01,0", [], max_mm: 700).readings
  year_types = Map.of_pairs([(0, YearType.dry)])
  expect count(readings, Season { first: 1, last: 12 }, year_types, 1).pairs.is_empty()
}
