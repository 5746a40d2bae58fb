import time { Date }
import ./crop { Period }
import ./gauge { Readings }
import ./helpers { add_weather }

// `days` has marks for `add_weather`. The first is day 0.
fn replay_of(days: Str, periods: [Period], planted: Int = 0) -> Verdict {
  var readings = Readings()
  add_weather(edit readings, Date.from_day_number(0), days)
  Replayer(Timeline(readings, 1), Crop { periods }).verdict(planted)
}

const three_in_six = [Period { first_day: 0, last_day: 5, dry_days: 3 }]

test "a missing day makes a replay unknown only if it could change the outcome" {
  expect replay_of("wd?dww", three_in_six) == :unknown
  expect replay_of("d?w??w", three_in_six) == :spared
  expect replay_of("ddd???", three_in_six) == :damaged(2)
}

test "damage is dated by the readings alone, even if a gap could hide an earlier spell" {
  expect replay_of("dd?ddd", three_in_six) == :damaged(5)
}

test "days outside the record are missing" {
  expect replay_of("dwwwww", three_in_six, planted: -2) == :unknown
  expect replay_of("dwwwww", three_in_six, planted: -1) == :spared
  expect replay_of("wwwd", three_in_six) == :unknown
  expect replay_of("wwww", three_in_six) == :spared
}

test "a spell may begin before its period, though not before planting" {
  late = [Period { first_day: 4, last_day: 5, dry_days: 3 }]
  expect replay_of("dddddd", late) == :damaged(4)
  expect replay_of("ddddwddd", late) == :spared
  expect replay_of("dddwwww", three_in_six, planted: 1) == :spared
}

const most_days = 7

type Age = Int where 0 <= it < most_days
type Mark = d | w | missing
type SmallCrop = List<(Age, Age, Age)> where 1 <= it.size <= 3

// The first day of damage, in weather that has no gaps.
fn first_damage_in(days: Str, periods: [Period]) -> Int? {
  for age in 0..days.size {
    sensitive = periods.filter(period => period.first_day <= age <= period.last_day)
    if sensitive.any(period => days[..age + 1].ends_with("d".repeat(period.dry_days))) {
      return age
    }
  }

  none
}

fn every_filling(days: Str) -> List<Text> {
  (before, some(after)) = days.cut('?') else return [days]
  every_filling("{before}d{after}") + every_filling("{before}w{after}")
}

test "a verdict agrees with trying every weather on the missing days" (
  marks: [Mark; most_days],
  drawn: SmallCrop,
) {
  days = marks.map(mark => if mark == :missing { "?" } else { mark.name }).join("")
  periods = drawn.map(((one, other, length)) => {
    Period { first_day: min(one, other), last_day: max(one, other), dry_days: length + 1 }
  })

  outcomes = every_filling(days).map(filled => first_damage_in(filled, periods))
  match replay_of(days, periods) {
    :damaged(day) => {
      expect outcomes.all(outcome => outcome is not none)
      expect first_damage_in(days.replace("?", "w"), periods) == day
    }
    :spared => expect outcomes.all(outcome => outcome is none)
    :unknown => expect outcomes.has(none) and outcomes.any(outcome => outcome is not none)
  }
}
