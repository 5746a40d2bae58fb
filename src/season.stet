// The months that an outlook is about, and the year that's built around them.
import time { Date, Month, Year, YearMonth }

const days_in_400_years = 146_097

// It runs over New Year if `last` is below `first`.
pub data Season { first: Month, last: Month }

pub Season is Shown {
  fn text(self) -> Text { "{@first}-{@last}" }
}

pub Season is FromText {
  misfit = "has to be a first and a last month, such as 11-1"

  fn read(text: Str) -> Season? {
    (first, last) = text.cut('-')
    Season { first: try parse_month(first), last: try parse_month(try last) }
  }
}

fn parse_month(text: Str) -> Month? { Month.of(try text.to_int()) }

// For claims, months are numbered on from one year into the next.
pub spec fn month_number(year: Int, month: Int) -> Int { year * 12 + month - 1 }

// The first and the last month of the season that starts in this year.
pub spec fn Season.start(self, year: Int) -> Int { month_number(year, @first) }

pub spec fn Season.end(self, year: Int) -> Int {
  month_number(if @last < @first { year + 1 } else { year }, @last)
}

// How many months the date is outside that year's season.
spec fn Season.distance(self, year: Int, date: Date) -> Int {
  month = month_number(date.year, date.month)
  max(0, max(@start(year) - month, month - @end(year)))
}

pub fn Season.month_count(self) -> Int {
  claim every year: Int { result == @end(year) - @start(year) + 1 }

  (@last - @first).floor_mod(12) + 1
}

// The months of the season that starts in this year. It's none if the calendar ends first.
pub fn Season.months(self, year: Year) -> List<YearMonth>? {
  claim (result is none) == (@end(year) > month_number(9999, 12))
  claim if result is some(months) {
    months.size == @month_count()
      and every at, each in months { month_number(each.year, each.month) == @start(year) + at }
  }

  first = YearMonth { year, month: @first }
  first.through(try first.plus_months(@month_count() - 1))
}

// The calendar year in which this date's season starts. A month outside the season goes with the
// nearer one, or the earlier on a tie, so that sowing just ahead of a season belongs to it.
pub fn Season.year_of(self, date: Date) -> Int {
  claim every other: Int { @distance(result, date) <= @distance(other, date) }
  claim every earlier: Int {
    if earlier < result { @distance(result, date) < @distance(earlier, date) }
  }

  lead_months = (12 - @month_count()) / 2
  (date.year * 12 + date.month - @first + lead_months).floor_div(12)
}

// The `Date.day_number` of this date's month and day, in the month that belongs to `year`. Where
// there's no 29 February, it's the 28th.
pub fn Season.same_day_in(self, year: Int, date: Date) -> Int {
  claim every same: Date {
    if @year_of(same) == year
        and same.month == date.month
        and same.day == min(date.day, time.month_length(same.year, same.month)) {
      result == time.epoch_day(same)
    }
  }

  calendar_year = date.year + year - @year_of(date)

  // That may be -1 or 10000, which a Date can't hold. But the calendar repeats every 400 years.
  month = YearMonth { year: calendar_year.floor_mod(400), month: date.month }
  alike = month.first_day().with_day(date.day)
  alike.day_number() + calendar_year.floor_div(400) * days_in_400_years
}

pub fn Season.year_name(self, year: Int) -> Text {
  if @last < @first { "{year}/{((year + 1) % 100).zero_pad(2)}" } else { "{year}" }
}
