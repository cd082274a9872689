// The Gregorian calendar, extended to years before it was adopted. Days are numbered from
// 1970-01-01, which is day 0. std's dates stop at the years 0 and 9999, so they aren't used here.

pub const seconds_per_day = 86_400

// These are wider than anything that callers can pass, to leave room for the years on either side.
// The seconds of any such year still fit in an Int.
pub type WideYear = Int where -250_000_000_000 <= it <= 250_000_000_000
pub type DayNumber = Int where -60_000_000_000_000 <= it <= 60_000_000_000_000

pub type Month = Int where 1 <= it <= 12

// Sunday is 0, as it is in a rule.
pub type Weekday = Int where 0 <= it <= 6

pub fn is_leap_year(year: Int) -> Bool {
  claim result == (year.floor_mod(4) == 0 and year.floor_mod(400) is not 100 | 200 | 300)

  year % 4 == 0 and (year % 100 != 0 or year % 400 == 0)
}

pub fn days_in_year(year: Int) -> Int {
  if is_leap_year(year) { 366 } else { 365 }
}

pub fn days_in_month(year: Int, month: Month) -> Int {
  spec february = if is_leap_year(year) { 29 } else { 28 }

  claim result == [31, february, 31, 30, 31, 30, 31, 31, 30, 31, 30, 31][month - 1]

  match month {
    2 => if is_leap_year(year) { 29 } else { 28 }
    4 | 6 | 9 | 11 => 30
    else => 31
  }
}

// Returns the number of the year's 1 January.
pub fn first_of_year(year: WideYear) -> Int {
  leap_days =
    (year - 1969).floor_div(4) - (year - 1901).floor_div(100) + (year - 1601).floor_div(400)
  365 * (year - 1970) + leap_days
}

const days_before_month: [Int; 12] = [0, 31, 59, 90, 120, 151, 181, 212, 243, 273, 304, 334]

// Returns the number of the month's first day.
pub fn first_of_month(year: WideYear, month: Month) -> Int {
  leap_day = if month > 2 and is_leap_year(year) { 1 } else { 0 }
  first_of_year(year) + days_before_month[month - 1] + leap_day
}

// Each month begins when the one before it ends, which fixes the number of every day.
pub proof fn months_follow_each_other(year: WideYear, month: Month) {
  require year < 250_000_000_000

  spec next = if month == 12 {
    first_of_month(year + 1, 1)
  } else {
    first_of_month(year, month + 1)
  }

  claim first_of_month(1970, 1) == 0
  claim next == first_of_month(year, month) + days_in_month(year, month)
}

pub proof fn years_are_in_order(a: WideYear, b: WideYear) {
  claim if a < b { first_of_year(a) + days_in_year(a) <= first_of_year(b) }
}

// Returns the number of the day in which this count of seconds from 1970 falls.
pub fn day_containing(seconds: Int) -> Int { seconds.floor_div(seconds_per_day) }

pub fn year_of(day: DayNumber) -> WideYear {
  claim first_of_year(result) <= day < first_of_year(result + 1)

  // 400 years have 146,097 days, so this is never more than a year out.
  estimate = 1970 + (day * 400).floor_div(146_097)
  if day < first_of_year(estimate) { return estimate - 1 }
  if day < first_of_year(estimate + 1) { estimate } else { estimate + 1 }
}

pub fn month_of(year: WideYear, day: Int) -> Month {
  require first_of_year(year) <= day < first_of_year(year) + days_in_year(year)

  claim 0 <= day - first_of_month(year, result) < days_in_month(year, result)

  // No month has more than 31 days, so this is the month or the one before it.
  estimate = (day - first_of_year(year)) / 31 + 1
  if estimate < 12 and day >= first_of_month(year, estimate + 1) { estimate + 1 } else { estimate }
}

pub fn weekday_of(day: Int) -> Weekday { (day.floor_mod(7) + 4) % 7 }

// Day 0 was a Thursday, and Sunday follows Saturday, which fixes the weekday of every day.
pub proof fn weekdays_follow_each_other(day: Int, next: Int) {
  require next == day + 1

  claim weekday_of(0) == 4
  claim weekday_of(next) == if weekday_of(day) == 6 { 0 } else { weekday_of(day) + 1 }
}
