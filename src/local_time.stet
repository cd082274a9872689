// What a calendar and a clock on the wall show, and the same as a count of seconds.

import ./calendar { Month, Weekday, days_in_month, first_of_month, seconds_per_day }

// This covers every year that an instant can fall in, at any offset.
pub type Year = Int where -150_000_000_000 <= it <= 150_000_000_000

// The seconds from 1970-01-01 00:00:00 on the same clock. Any of these falls within a Year.
pub type ClockSeconds = Int where -4_700_000_000_000_000_000 <= it <= 4_700_000_000_000_000_000

pub type Day = Int where 1 <= it <= 31
pub type Hour = Int where 0 <= it <= 23
pub type MinuteOrSecond = Int where 0 <= it <= 59

// A whole day, in no particular zone.
pub data LocalDate { year: Year, month: Month, day: Day } where day <= days_in_month(year, month)

// Returns none if there's no such date.
pub fn LocalDate.of(year: Int, month: Int, day: Int) -> LocalDate? {
  claim (result is not none) == is_date((year, month, day))
  claim if result is some(date) { numbers_of(date) == (year, month, day) }

  if day > days_in_month(year, try Month.of(month)) { return none }
  LocalDate { year: try Year.of(year), month, day: try Day.of(day) }
}

// Whether a caller's year, month and day name a date. This checks `LocalDate.of`, so it spells out
// its own limits.
pub spec fn is_date(numbers: (Int, Int, Int)) -> Bool {
  (year, month, day) = numbers
  -150_000_000_000 <= year <= 150_000_000_000
    and 1 <= month <= 12
    and 1 <= day <= days_in_month(year, month)
}

// The date as a caller would give it.
pub spec fn numbers_of(date: LocalDate) -> (Int, Int, Int) { (date.year, date.month, date.day) }

LocalDate is Shown {
  fn text(self) -> Text {
    sign = if @year < 0 { "-" } else { "" }
    "{sign}{@year.abs().zero_pad(4)}-{@month.zero_pad(2)}-{@day.zero_pad(2)}"
  }
}

// Counts the days from 1970-01-01 to the date.
pub fn day_number(date: LocalDate) -> Int { first_of_month(date.year, date.month) + date.day - 1 }

// A date and a time of day, in no particular zone. The year before 1 is 0.
pub data LocalTime {
  year: Year,
  month: Month,
  day: Day,
  hour: Hour = 0,
  minute: MinuteOrSecond = 0,
  second: MinuteOrSecond = 0,
} where day <= days_in_month(year, month)

// Returns none if there's no such date or time, as with 30 February or 24:00.
pub fn LocalTime.of(
  year: Int,
  month: Int,
  day: Int,
  hour: Int = 0,
  minute: Int = 0,
  second: Int = 0,
) -> LocalTime? {
  spec is_time = 0 <= hour < 24 and 0 <= minute < 60 and 0 <= second < 60

  claim (result is not none) == (is_date((year, month, day)) and is_time)
  claim if result is some(local) {
    (local.year, local.month, local.day) == (year, month, day)
      and (local.hour, local.minute, local.second) == (hour, minute, second)
  }

  date = try LocalDate.of(year, month, day)

  LocalTime {
    year: date.year,
    month: date.month,
    day: date.day,
    hour: try Hour.of(hour),
    minute: try MinuteOrSecond.of(minute),
    second: try MinuteOrSecond.of(second),
  }
}

// Sunday is 0 and Saturday is 6, as in a line.
pub fn LocalTime.weekday(self) -> Weekday {
  // 1970 began on a Thursday, and the weekday moves on at each midnight.
  claim result == (to_seconds(self).floor_div(24 * 60 * 60) + 4).floor_mod(7)

  calendar.weekday_of(day_number(date_of(self)))
}

LocalTime is Shown {
  fn text(self) -> Text {
    "{date_of(self)} {@hour.zero_pad(2)}:{@minute.zero_pad(2)}:{@second.zero_pad(2)}"
  }
}

// As a method, this would be part of what the package's callers see.
pub fn date_of(local: LocalTime) -> LocalDate {
  LocalDate { year: local.year, month: local.month, day: local.day }
}

pub fn to_seconds(local: LocalTime) -> Int {
  day = day_number(date_of(local))
  day * seconds_per_day + local.hour * 3600 + local.minute * 60 + local.second
}

pub fn from_seconds(seconds: ClockSeconds) -> LocalTime {
  claim to_seconds(result) == seconds

  day = seconds.floor_div(seconds_per_day)
  time = seconds.floor_mod(seconds_per_day)
  year = calendar.year_of(day)
  month = calendar.month_of(year, day)

  LocalTime {
    year,
    month,
    day: day - first_of_month(year, month) + 1,
    hour: time / 3600,
    minute: time % 3600 / 60,
    second: time % 60,
  }
}

// The count is 0 as 1970 begins, and goes up by one with each tick, which fixes it for every time.
pub proof fn seconds_follow_each_other(now: LocalTime, next: LocalTime) {
  claim to_seconds(LocalTime { year: 1970, month: 1, day: 1 }) == 0
  claim if ticks_to(now, next) { to_seconds(next) == to_seconds(now) + 1 }
}

// Whether a calendar and a clock that show one time show the other a second later.
spec fn ticks_to(now: LocalTime, next: LocalTime) -> Bool {
  date = (next.year, next.month, next.day)
  time = (next.hour, next.minute, next.second)
  today = (now.year, now.month, now.day)
  if now.second < 59 {
    return date == today and time == (now.hour, now.minute, now.second + 1)
  }

  if now.minute < 59 {
    return date == today and time == (now.hour, now.minute + 1, 0)
  }

  if now.hour < 23 { return date == today and time == (now.hour + 1, 0, 0) }

  if time != (0, 0, 0) { return false }
  if now.day < days_in_month(now.year, now.month) {
    return date == (now.year, now.month, now.day + 1)
  }

  if now.month < 12 { date == (now.year, now.month + 1, 1) } else { date == (now.year + 1, 1, 1) }
}

// No two local times have the same count of seconds.
pub proof fn seconds_identify(a: LocalTime, b: LocalTime) {
  claim (to_seconds(a) == to_seconds(b)) == (a == b)

  earlier_month_comes_first(date_of(a), date_of(b))
  earlier_month_comes_first(date_of(b), date_of(a))
}

// Days are numbered in the order of their years, months and days.
pub proof fn days_are_in_order(a: LocalDate, b: LocalDate) {
  claim (numbers_of(a) <= numbers_of(b)) == (day_number(a) <= day_number(b))
  claim (numbers_of(b) <= numbers_of(a)) == (day_number(b) <= day_number(a))

  earlier_month_comes_first(a, b)
  earlier_month_comes_first(b, a)
}

proof fn earlier_month_comes_first(a: LocalDate, b: LocalDate) {
  claim if a.year < b.year or (a.year == b.year and a.month < b.month) {
    first_of_month(a.year, a.month) + a.day <= first_of_month(b.year, b.month)
  }

  calendar.years_are_in_order(a.year, b.year)
}
