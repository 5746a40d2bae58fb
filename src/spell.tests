const even = Odds { dry: 1, wet: 1 }

fn coin_tosses(damaging_runs: [Size?]) -> Text {
  days = damaging_runs.map(run => Day { after_dry: even, after_wet: even, damaging_run: run })
  damage_chance(days).exact_text()
}

test "three dry days in a row out of ten is as likely as three heads in ten tosses" {
  expect coin_tosses([3, 3, 3, 3, 3, 3, 3, 3, 3, 3]) == "65/128"
}

test "a season with several spells counts once" {
  // Dry, wet, dry has two spells, and is one of the seven seasons that have any.
  expect coin_tosses([1, 1, 1]) == "7/8"
}

test "a run that began before a sensitive day counts, and one that ended before it doesn't" {
  expect coin_tosses([none, none, none, none, 3]) == "1/8"
}

test "a run can't be longer than the days so far" {
  expect coin_tosses([3, 3]) == "0/1"
  expect coin_tosses([]) == "0/1"
}

type Few = Int where 0 <= it <= 4
data SmallOdds { dry: Few, wet: Few } where dry + wet > 0
type SmallSeason = List<(SmallOdds, SmallOdds, Few?)> where it.size <= 7

// Lists every sequence of wet and dry days, and adds up the chances of the damaging ones.
fn chance_by_listing(days: [Day]) -> Fraction {
  var sum = Fraction.of(0, 1)
  for sequence in 0..(1 << days.size) {
    var chance = Fraction.of(1, 1), run = 0, is_damaged = false
    for at, day in days {
      is_dry = ((sequence >> at) & 1) == 1
      odds = if run > 0 { day.after_dry } else { day.after_wet }
      times = if is_dry { odds.dry } else { odds.wet }
      chance = chance.times(Fraction.of(times, odds.dry + odds.wet))
      run = if is_dry { run + 1 } else { 0 }
      if is_dry and day.damaging_run is some(limit) and run >= limit { is_damaged = true }
    }

    if is_damaged { sum = sum.plus(chance) }
  }

  sum
}

test "carrying runs forward agrees with listing every sequence" (season: SmallSeason) {
  days = season.map(((after_dry, after_wet, damaging_run)) => Day {
    after_dry: Odds { dry: after_dry.dry, wet: after_dry.wet },
    after_wet: Odds { dry: after_wet.dry, wet: after_wet.wet },
    damaging_run,
  })

  expect damage_chance(days).exact_text() == chance_by_listing(days).exact_text()
}
