// The months that an outlook is about, and the year that's built around them.
import time { Date, Month }

// It runs over New Year if `last` is below `first`.
pub data Season { first: Month, last: Month }

pub Season is Shown {
  fn text(self) -> Text { "{@first}-{@last}" }
}

pub Season is FromText {
  misfit = "has to be a first and a last month, such as 11-1"

  fn read(text: Str) -> Season? {
    (first, last) = text.cut('-')
    Season { first: try parse_month(first), last: try parse_month(try last) }
  }
}

fn parse_month(text: Str) -> Month? { Month.of(try text.to_int()) }

pub fn Season.month_count(self) -> Int { (@last - @first).floor_mod(12) + 1 }

pub fn Season.has(self, month: Month) -> Bool { (month - @first).floor_mod(12) < @month_count() }

// The calendar year in which this date's season starts. A month outside the season goes with the
// nearer one, or the earlier on a tie, so that sowing just ahead of a season belongs to it.
pub fn Season.year_of(self, date: Date) -> Int {
  lead_months = (12 - @month_count()) / 2
  (date.year * 12 + date.month - @first + lead_months).floor_div(12)
}

pub fn Season.year_name(self, year: Int) -> Text {
  if @last < @first { "{year}/{((year + 1) % 100).zero_pad(2)}" } else { "{year}" }
}
