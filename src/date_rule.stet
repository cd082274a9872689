// The three ways in which a line names a day of each year.

import ./calendar { Month, Weekday, WideYear }
import ./calendar { days_in_month, first_of_month, first_of_year, is_leap_year, weekday_of }

pub type Week = Int where 1 <= it <= 5
pub type JulianDay = Int where 1 <= it <= 365
pub type DayOfYear = Int where 0 <= it <= 365

pub type DateRule =
  | weekday(Month, Week, Weekday)  // M3.2.0
  | julian(JulianDay)              // J60, which never counts 29 February
  | day_of_year(DayOfYear)         // 59, which counts every day from 0

// Returns the number of the day that the rule names. In a common year, a plain 365 is the first day
// of the next year.
pub fn DateRule.day_in(self, year: WideYear) -> Int {
  claim 0 <= result - first_of_year(year) <= 365

  // Week n is the nth such weekday of the month, and week five is the last.
  claim if self is :weekday(month, week, weekday) {
    days_before = result - first_of_month(year, month)
    days_after = days_in_month(year, month) - 1 - days_before
    weekday_of(result) == weekday
      and days_before >= 0
      and days_after >= 0
      and if week == 5 { days_after < 7 } else { days_before / 7 == week - 1 }
  }

  // J1 to J59 count from 1 January, and J60 is always 1 March.
  claim if self is :julian(day) and day < 60 { result == first_of_month(year, 1) + day - 1 }
  claim if self is :julian(day) and day >= 60 { result == first_of_month(year, 3) + day - 60 }

  claim if self is :day_of_year(day) { result == first_of_month(year, 1) + day }

  match self {
    :weekday(month, week, weekday) => {
      first = first_of_month(year, month)
      days = (weekday - weekday_of(first)).floor_mod(7) + 7 * (week - 1)
      first + if days < days_in_month(year, month) { days } else { days - 7 }
    }
    :julian(day) if day >= 60 and is_leap_year(year) => first_of_year(year) + day
    :julian(day) => first_of_year(year) + day - 1
    :day_of_year(day) => first_of_year(year) + day
  }
}
