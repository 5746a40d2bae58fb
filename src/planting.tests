import ./helpers { day }
import ./transitions { Pair }

// `pairs` has dry-dry, dry-wet, wet-dry and wet-wet.
fn Model.set(edit self, year_type: YearType, month: Month, pairs: [Size; 4]) {
  for at, count in pairs {
    pair = Pair { year_type, month, before: Weather.all[at / 2], after: Weather.all[at % 2] }
    @counts.pairs[pair] = count
  }
}

// The crop is damaged if its first three days are all dry. Normal years have no weight and no data.
fn sample_model() -> Model {
  var model = Model {
    counts: Counts { pairs: Map() },
    crop: Crop { periods: [crop.Period { first_day: 0, last_day: 2, dry_days: 3 }] },
    outlook: Outlook { dry: 3, normal: 0, wet: 1 },
    min_pairs: 20,
  }

  model.set(:dry, 12, [30, 10, 10, 10])
  model.set(:dry, 1, [36, 4, 10, 30])
  model.set(:wet, 12, [20, 20, 20, 20])
  model.set(:wet, 1, [20, 20, 20, 20])
  model
}

test "a run carries on into a new month and year, at that month's odds" {
  assessment = sample_model().assess(day("2027-12-30"))
  expect assessment.by_type.get(:dry)?.exact_text() == "9/20"  // 40/60 * 30/40 * 36/40
  expect assessment.by_type.get(:wet)?.exact_text() == "1/8"
  expect assessment.chance?.exact_text() == "59/160"  // 3/4 * 9/20 + 1/4 * 1/8
  expect assessment.shortage is none
}

test "a date with too little data keeps its chance, and names its smallest sample" {
  var model = Model { ..sample_model(), min_pairs: each(21, 50) }
  model.crop = Crop { periods: [crop.Period { first_day: 2, last_day: 2, dry_days: 2 }] }
  assessment = model.assess(day("2027-12-30"))
  expect assessment.chance?.exact_text() == "41/80"  // 3/4 * (2/3 * 36/40) + 1/4 * 1/4
  expect assessment.shortage == Sample { year_type: :dry, month: 12, before: :wet, pairs: 20 }
}

test "a date has no chance once its last sensitive day is in a month with no data" {
  expect sample_model().assess(day("2028-01-29")).shortage is none
  assessment = sample_model().assess(day("2028-01-30"))
  expect assessment.chance is none
  expect assessment.shortage == Sample { year_type: :dry, month: 2, before: :dry, pairs: 0 }
}

test "a leap day is one of the crop's days" {
  var model = sample_model()
  model.set(:dry, 2, [20, 20, 20, 20])
  model.set(:wet, 2, [20, 20, 20, 20])
  expect model.assess(day("2028-02-27")).chance?.exact_text() == "1/8"
  expect model.assess(day("2027-02-27")).shortage?.month == 3
}

fn Model.set_both(edit self, month: Month, pairs: [Size; 4]) {
  @set(:dry, month, pairs)
  @set(:wet, month, pairs)
}

test "a date doesn't depend on what follows rain once it's too late for a new spell" {
  // If January 31 is wet, the crop is safe whatever February 1 brings.
  var model = sample_model()
  after_wet = each(0, 1)
  model.set_both(2, [20, 20, after_wet, after_wet])
  advice = model.advise([day("2028-01-29"), day("2028-01-30")], 1)
  expect advice.assessments[1].shortage is none
  expect advice.recommendation is :plant(chosen) and chosen.start == 1

  // 3/4 * (46/80 * 36/40 * 20/40) + 1/4 * 1/8
  expect advice.assessments[1].chance?.exact_text() == "721/3200"
}

test "a date doesn't depend on what follows rain in a month that never has any" {
  var model = sample_model()
  model.set_both(7, [300, 0, 0, 0])
  assessment = model.assess(day("2028-07-01"))
  expect assessment.shortage is none
  expect assessment.chance?.exact_text() == "1/1"
}

test "planting on a month's last day rests on all of that month's pairs together" {
  var model = sample_model()
  model.set_both(11, [9, 1, 1, 9])
  expect model.assess(day("2027-11-30")).shortage is none
  expect Model { ..model, min_pairs: 21 }.assess(day("2027-11-30")).shortage?.pairs == 20
  expect model.assess(day("2027-11-29")).shortage?.pairs == 10
}

// It never rains in July, so damage is certain up to the 29th. June has no data.
fn advised(from: Str, to: Str, window_days: Int) -> Recommendation {
  var model = sample_model()
  model.set_both(7, [300, 0, 0, 0])
  model.set_both(8, [20, 20, 20, 20])
  model.advise(day(from).through(day(to)), window_days).recommendation
}

test "one date of certain damage rules out its windows, and no others" {
  expect advised("2028-07-29", "2028-07-31", 3) is :certain_damage
  expect advised("2028-07-29", "2028-07-31", 2) is :plant(chosen) and chosen.start == 1
}

test "too little data is the reason only if no window has enough" {
  expect advised("2028-06-30", "2028-07-02", 3) is :too_little_data
  expect advised("2028-06-30", "2028-07-02", 2) is :certain_damage
}

test "damage that's certain in only one year type doesn't rule a date out" {
  var model = Model { ..sample_model(), outlook: Outlook { dry: 1, normal: 0, wet: 0.000001 } }
  model.set(:dry, 1, [300, 0, 0, 0])
  advice = model.advise([day("2028-01-01")], 1)
  expect advice.recommendation is :plant(chosen) and chosen.worst.percent_text() == ">99.99%"
}

type Few = Int where 0 <= it <= 5

data SmallPeriod { first_day: Few, more_days: Few, dry_days: Few }
  where 1 <= dry_days <= first_day + more_days + 1

type SmallCrop = List<SmallPeriod> where 1 <= it.size <= 3

// Weather tends to last in these months, so no two effects of a sample can cancel each other.
// `changes` counts the pairs in which it didn't, and 0 makes some weather impossible.
test "a small sample excludes a date just when its odds can change the date's chance" (
  periods: SmallCrop,
  days_early: Few,
  changes: [Few; 4],
) {
  planted = Date { year: 2027, month: 12, day: 31 - days_early }
  var model = sample_model()
  model.crop = Crop {
    periods: periods.map(period => crop.Period {
      first_day: period.first_day,
      last_day: period.first_day + period.more_days,
      dry_days: period.dry_days,
    }),
  }

  model.set_both(12, [90, changes[0], changes[1], 90])
  model.set_both(1, [90, changes[2], changes[3], 90])
  (year_type, before) = (each(YearType.all), each(Weather.all))
  var outcomes = List<Assessment>()
  for (dry, wet) in [(1, 2), (2, 1), (0, 0)] {
    model.counts.pairs[Pair { year_type, month: 1, before, after: :dry }] = dry
    model.counts.pairs[Pair { year_type, month: 1, before, after: :wet }] = wet
    outcomes.push(model.assess(planted))
  }

  chances = outcomes.map(outcome => outcome.chance?.exact_text())
  matters = chances[0] != chances[1]
  for outcome in outcomes { expect (outcome.shortage is not none) == matters }
  expect chances[0] is not none
  expect chances[2] == if matters { none } else { chances[0] }
}
