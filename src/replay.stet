// Replays one planting against the record. Days go by `Date.day_number`, since a replay may reach
// outside the years that a Date can hold.
part proofs/replay

import ./crop { Crop }
import ./timeline { Timeline }

// `day` is the first on which the readings alone show damage.
pub type Verdict = damaged(day: Int) | spared | unknown

pub type Replayer {
  pub readonly timeline: Timeline,
  pub readonly crop: Crop,
  damaging_runs: List<Size?>,  // For each day from planting to the last sensitive one.
}
  claim every period in @crop.periods { period.last_day < @damaging_runs.size }
  claim every age, run in @damaging_runs { is_shortest_run(run, @crop, age) }

pub fn Replayer.new(take timeline: Timeline, take crop: Crop) -> Replayer {
  claim identical(result.timeline, timeline), result.crop == crop

  damaging_runs = List.filled_by(crop.last_sensitive_day() + 1, age => crop.damaging_run(age))
  Replayer { timeline, crop, damaging_runs }
}

// One more dry day never undoes damage, so two cases settle all the rest: that every missing day
// was wet, and that every one was dry.
pub fn Replayer.verdict(self, planted: Int) -> Verdict {
  claim (result is :damaged(_)) == @is_always_damaged(planted)
  claim (result is :spared) == @is_never_damaged(planted)
  claim if result is :damaged(day) { @shows_damage(planted, day) }
  claim every day: Int {
    if @shows_damage(planted, day) { result is :damaged(first) and first <= day }
  }

  spec all_dry = Gaps { dry: range_list(planted, planted + @damaging_runs.size) }
  prove every day in planted..planted + @damaging_runs.size { all_dry.dry.has(day) } by {
    prove all_dry.dry[day - planted] == day
  }

  var sure_run = 0, possible_run = 0, may_be_damaged = false
  for age, damaging_run in @damaging_runs {
    invariant planted + age - 1 <= Int.max_value()
    invariant @is_run(sure_run, planted, planted + age, all_wet())
    invariant @is_run(possible_run, planted, planted + age, all_dry)

    // No earlier day showed damage, so one that's found is the first.
    invariant every day in planted..planted + age { not @shows_damage(planted, day) }
    invariant may_be_damaged
      == any day in planted..planted + age { @is_harmed(planted, day, all_dry) }

    weather = @timeline.on(planted + age)
    sure_run = if weather == :dry { sure_run + 1 } else { 0 }
    possible_run = if weather == :wet { 0 } else { possible_run + 1 }
    limit = damaging_run else continue
    if sure_run >= limit {
      prove every gaps: Gaps { @is_harmed(planted, planted + age, gaps) }
      return :damaged(planted + age)
    }

    if possible_run >= limit { may_be_damaged = true }
  }

  if may_be_damaged { :unknown } else { :spared }
}

// One way that the weather could have gone on the missing days. Those that aren't listed were wet.
spec data Gaps { dry: List<Int> }

spec fn all_wet() -> Gaps { Gaps { dry: List() } }

// The crop's rule.
spec fn Replayer.is_harmed(self, planted: Int, day: Int, gaps: Gaps) -> Bool {
  any period in @crop.periods {
    period.first_day <= day - planted <= period.last_day
      and day + 1 - period.dry_days >= planted
      and every each in day + 1 - period.dry_days..day + 1 { @is_dry(each, gaps) }
  }
}

spec fn Replayer.is_dry(self, day: Int, gaps: Gaps) -> Bool {
  if @timeline.weather(day) is some(weather) { weather == :dry } else { gaps.dry.has(day) }
}

spec fn Replayer.is_damaged(self, planted: Int, gaps: Gaps) -> Bool {
  any day: Int { @is_harmed(planted, day, gaps) }
}

pub spec fn Replayer.is_always_damaged(self, planted: Int) -> Bool {
  every gaps: Gaps { @is_damaged(planted, gaps) }
}

pub spec fn Replayer.is_never_damaged(self, planted: Int) -> Bool {
  every gaps: Gaps { not @is_damaged(planted, gaps) }
}

// Whether the readings alone show damage on this day.
pub spec fn Replayer.shows_damage(self, planted: Int, day: Int) -> Bool {
  @is_harmed(planted, day, all_wet())
}
