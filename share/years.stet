// An academic year runs from September to August, and goes by the year in which it begins.
import time

// How long a studentship may be.
pub const min_years = 2
pub const max_years = 8

pub fn year_name(year: Int) -> Text { "{year}–{((year.floor_mod(100) + 1) % 100).zero_pad(2)}" }

pub fn academic_year(now: Moment) -> Int {
  today = time.date(now)
  if today.month >= 9 { today.year } else { today.year - 1 }
}

expect year_name(2027) == "2027–28"
expect year_name(2099) == "2099–00"
expect year_name(Int.max_value()).ends_with("–08")
expect time.parse("2027-08-31T23:59:59Z").map(academic_year) == 2026
expect time.parse("2027-09-01T00:00:00Z").map(academic_year) == 2027
