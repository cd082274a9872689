// When summer time is in force. Instants are seconds since the start of 1970 in UTC.

import ./calendar { WideYear, first_of_year, seconds_per_day, year_of }
import ./date_rule { DateRule }

// A line can write up to 24:59:59 either way, and summer time may add an hour to that.
pub type OffsetSeconds = Int where -26 * 3600 < it < 26 * 3600

// Seconds from midnight, up to 167:59:59 either way.
pub type ChangeTime = Int where -168 * 3600 < it < 168 * 3600

// A year whose neighbors are WideYears too.
pub type PeriodYear = Int where -200_000_000_000 <= it <= 200_000_000_000

// An instant, or a guess at one that was made from a local time.
pub type WideInstant = Int where -5_000_000_000_000_000_000 <= it <= 5_000_000_000_000_000_000

// A yearly change of the clocks. Its time is read on the clock as it was before the change.
pub data Change { date: DateRule, time: ChangeTime, offset_before: OffsetSeconds }

pub fn Change.instant_in(self, year: WideYear) -> Int {
  @date.day_in(year) * seconds_per_day + @time - @offset_before
}

pub data Schedule { start: Change, end: Change }

// Whether the instant is in the summer that starts in this year. If the year's own end comes before
// its start, that summer lasts until the next year's end.
pub fn Schedule.summer_has(self, year: PeriodYear, instant: Int) -> Bool {
  start = @start.instant_in(year)
  end = @end.instant_in(year)
  start <= instant < if start <= end { end } else { @end.instant_in(year + 1) }
}

pub fn Schedule.is_summer(self, instant: WideInstant) -> Bool {
  claim result == any year: PeriodYear { @summer_has(year, instant) }

  // A change can fall about a week outside its own year. So the next year's summer may have begun,
  // and one that crosses the new year may still be running from two years ago.
  now = year_of(instant.floor_div(seconds_per_day))
  @summer_has(now, instant)
    or @summer_has(now - 1, instant)
    or @summer_has(now + 1, instant)
    or @summer_has(now - 2, instant)
}
