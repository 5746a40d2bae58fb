// Replays one planting against the record. Days go by `Date.day_number`, since a replay may reach
// outside the years that a Date can hold.
import ./crop { Crop }
import ./timeline { Timeline }

// `day` is the first on which the readings alone show damage.
pub type Verdict = damaged(day: Int) | spared | unknown

pub type Replayer {
  pub readonly timeline: Timeline,
  pub readonly crop: Crop,
  damaging_runs: List<Size?>,  // For each day from planting to the last sensitive one.
}

pub fn Replayer.new(take timeline: Timeline, take crop: Crop) -> Replayer {
  damaging_runs = List.filled_by(crop.last_sensitive_day() + 1, age => crop.damaging_run(age))
  Replayer { timeline, crop, damaging_runs }
}

// One more dry day never undoes damage, so two cases settle all the rest: that every missing day
// was wet, and that every one was dry.
pub fn Replayer.verdict(self, planted: Int) -> Verdict {
  var sure_run = 0, possible_run = 0, may_be_damaged = false
  for age, damaging_run in @damaging_runs {
    weather = @timeline.on(planted + age)
    sure_run = if weather == :dry { sure_run + 1 } else { 0 }
    possible_run = if weather == :wet { 0 } else { possible_run + 1 }
    limit = damaging_run else continue
    if sure_run >= limit { return :damaged(planted + age) }
    if possible_run >= limit { may_be_damaged = true }
  }

  if may_be_damaged { :unknown } else { :spared }
}
