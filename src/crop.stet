// A crop's sensitive periods, and the dry run that damages it on each day after planting.
import ./sheet { Mistake, mistake_on }

// Days count from planting, which is day 0, and a period includes both of its ends.
pub data Period { first_day: Size, last_day: Size, dry_days: Size }

pub data Crop { periods: List<Period> } where periods.size > 0

pub fn parse(text: Str) -> Crop {
  var periods = List<Period>()
  sheet.each_row(text, ["first_day", "last_day", "dry_days"], (line, cells) => {
    [some(first_day), some(last_day), some(dry_days)] = cells.map(cell => parse_days(cell))
      else fail mistake_on(line, "days have to be whole numbers, 0 or more")
    if last_day < first_day { fail mistake_on(line, "last_day is before first_day") }
    if dry_days == 0 { fail mistake_on(line, "dry_days has to be at least 1") }

    // Such a period would quietly make every date look safe.
    if dry_days > last_day + 1 {
      fail mistake_on(line, "{dry_days} dry days don't fit between planting and day {last_day}")
    }

    periods.push(Period { first_day, last_day, dry_days })
  })

  if periods.is_empty() { fail Mistake { message: "there are no sensitive periods" } }
  Crop { periods }
}

fn parse_days(text: Str) -> Size? { Size.of(try text.to_int()) }

pub fn Crop.last_sensitive_day(self) -> Size {
  claim every period in @periods { period.last_day <= result }
  claim any period in @periods { period.last_day == result }

  @periods.map(period => period.last_day).max() else panic("a crop has a period")
}

// Whether there would be damage if it never rained from this day on, after `run` dry days.
pub fn Crop.is_at_risk(self, day: Size, run: Size) -> Bool {
  @periods.any(period => {
    day <= period.last_day and run + period.last_day - day + 1 >= period.dry_days
  })
}

// The shortest dry run that does damage on this day. Where periods overlap, the stricter one
// counts.
pub fn Crop.damaging_run(self, day: Int) -> Size? {
  claim every period in @periods {
    if period.first_day <= day <= period.last_day { result is some(run) and run <= period.dry_days }
  }

  claim if result is some(run) {
    any period in @periods {
      period.first_day <= day <= period.last_day and period.dry_days == run
    }
  }

  @periods
    .filter(period => period.first_day <= day <= period.last_day)
    .map(period => period.dry_days)
    .min()
}
