// Alarms, and the local times at which they're due.
//
// An alarm is "set for" its time of day on each of its chosen days, whether or not it's paused.
// It's "due" only at those of these times that are outside its pause.

import ./calendar { Month, days_in_month, seconds_per_day }
import ./date_rule { DateRule }
import ./local_time {
  Hour, LocalDate, LocalTime, MinuteOrSecond, Year, date_of, day_number, is_date, numbers_of,
  to_seconds,
}

// The dates that an alarm is due on. These hold any numbers, such as a user typed, and `Alarm.of`
// checks them. Weekdays are from 0 for Sunday to 6.
pub type Days =
  | weekdays(List<Int>)
  | day_of_month(Int)           // 1 to 31. A shorter month uses its last day.
  | weekday_of_month(Int, Int)  // A week from 1 to 5, where 5 is the last, and then a weekday.

// When to ring if the clocks skip the due time. `late` is when it would have rung without the jump.
pub type IfSkipped = at_jump | late | not_at_all

// When to ring if the clocks show the due time twice.
pub type IfRepeated = first | second | both

// The dates on which an alarm isn't due. It includes both of these.
pub data Pause { first: LocalDate, last: LocalDate }

// A time of day that recurs, in no particular zone.
pub type Alarm {
  pub readonly days: Days,
  pub readonly hour: Hour,
  pub readonly minute: MinuteOrSecond,
  pub readonly second: MinuteOrSecond,
  pub readonly if_skipped: IfSkipped,
  pub readonly if_repeated: IfRepeated,
  pub readonly pause: Pause? = none,
}
  claim @days.is_valid()

pub Alarm is Equal

// Returns none if there are no weekdays, or if any number is out of range.
pub fn Alarm.of(
  days: Days,
  hour: Int,
  minute: Int = 0,
  second: Int = 0,
  if_skipped: IfSkipped = :at_jump,
  if_repeated: IfRepeated = :first,
) -> Alarm? {
  spec is_time = 0 <= hour < 24 and 0 <= minute < 60 and 0 <= second < 60
  spec are_days = match days {
    :weekdays(weekdays) => weekdays.size > 0 and every weekday in weekdays { weekday is 0..=6 }
    :day_of_month(day) => day is 1..=31
    :weekday_of_month(week, weekday) => week is 1..=5 and weekday is 0..=6
  }

  claim (result is not none) == (are_days and is_time)
  claim if result is some(alarm) {
    (alarm.hour, alarm.minute, alarm.second) == (hour, minute, second)
      and (alarm.if_skipped, alarm.if_repeated) == (if_skipped, if_repeated)
      and alarm.pause is none
      and every local: LocalTime {
        is_on_chosen_day(alarm.days, local) == is_on_chosen_day(days, local)
      }
  }

  claim terminates

  if not days.is_valid() { return none }

  Alarm {
    days: days.without_repeats(),
    hour: try Hour.of(hour),
    minute: try MinuteOrSecond.of(minute),
    second: try MinuteOrSecond.of(second),
    if_skipped,
    if_repeated,
  }
}

// Returns the alarm with this pause in place of any that it had. Each date is a year, a month and a
// day. It returns none if either date doesn't exist, or if the last is before the first.
pub fn Alarm.with_pause(self, first: (Int, Int, Int), last: (Int, Int, Int)) -> Alarm? {
  claim (result is not none) == (is_date(first) and is_date(last) and first <= last)
  claim if result is some(alarm) {
    alarm.without_pause() == @without_pause()
      and alarm.pause is some(kept)
      and numbers_of(kept.first) == first
      and numbers_of(kept.last) == last
  }

  claim terminates

  if last < first { return none }

  pause = Pause {
    first: try LocalDate.of(first.0, first.1, first.2),
    last: try LocalDate.of(last.0, last.1, last.2),
  }

  Alarm { ..self, pause }
}

pub fn Alarm.without_pause(self) -> Alarm {
  claim result.pause is none and Alarm { ..result, pause: @pause } == self
  claim terminates

  Alarm { ..self, pause: none }
}

fn Days.is_valid(self) -> Bool {
  match self {
    :weekdays(weekdays) => not weekdays.is_empty() and weekdays.all(weekday => 0 <= weekday <= 6)
    :day_of_month(day) => 1 <= day <= 31
    :weekday_of_month(week, weekday) => 1 <= week <= 5 and 0 <= weekday <= 6
  }
}

// Lists each weekday once and in order, so that alarms with the same weekdays are equal.
fn Days.without_repeats(self) -> Days {
  :weekdays(weekdays) = self else return self
  :weekdays([0, 1, 2, 3, 4, 5, 6].filter(weekday => weekdays.has(weekday)))
}

// No search for a ring gets this far from day 0, so each counts down the days that are left to it.
// The first and last instants are about 53.4 trillion days away, and ClockSeconds ends at 54.4.
pub const widest_search_day = 54_000_000_000_000

// The number of a day that a search may look at.
pub type SearchDay = Int where -widest_search_day <= it <= widest_search_day

// Whether the day with this number is within the pause.
pub fn pause_has_day(pause: Pause, day: Int) -> Bool {
  day_number(pause.first) <= day <= day_number(pause.last)
}

// Returns when the alarm is due on the day with this number, or none if it's paused then or that
// isn't one of its days.
pub fn due_on(alarm: Alarm, day: SearchDay) -> LocalTime? {
  claim if result is some(due) { is_due(alarm, due) and day_number(date_of(due)) == day }
  claim every local: LocalTime {
    if is_due(alarm, local) and day_number(date_of(local)) == day { result == local }
  }

  time = alarm.hour * 3600 + alarm.minute * 60 + alarm.second
  due = local_time.from_seconds(day * seconds_per_day + time)
  prove every local: LocalTime {
    if to_seconds(local) == to_seconds(due) { local == due }
  } by {
    local_time.seconds_identify(local, due)
  }

  is_chosen = match alarm.days {
    :weekdays(weekdays) => weekdays.has(due.weekday())
    :day_of_month(chosen) => due.day == min(chosen, days_in_month(due.year, due.month))
    :weekday_of_month(week, weekday) =>
      day == DateRule.weekday(due.month, week, weekday).day_in(due.year)
  }

  if not is_chosen { return none }
  if alarm.pause is some(pause) and pause_has_day(pause, day) { none } else { due }
}

// Whether the alarm is due when a calendar and a clock show this.
pub spec fn is_due(alarm: Alarm, local: LocalTime) -> Bool {
  is_set_for(alarm, local)
    and if alarm.pause is some(pause) {
      day = day_number(date_of(local))
      day < day_number(pause.first) or day > day_number(pause.last)
    }
}

// Whether the alarm would be due then, if it had no pause.
spec fn is_set_for(alarm: Alarm, local: LocalTime) -> Bool {
  (local.hour, local.minute, local.second) == (alarm.hour, alarm.minute, alarm.second)
    and is_on_chosen_day(alarm.days, local)
}

// Whether the time's date is one of these days.
spec fn is_on_chosen_day(days: Days, local: LocalTime) -> Bool {
  days_left = days_in_month(local.year, local.month) - local.day
  match days {
    :weekdays(weekdays) => weekdays.has(local.weekday())
    :day_of_month(day) => local.day == day or (local.day < day and days_left == 0)
    :weekday_of_month(5, weekday) => local.weekday() == weekday and days_left < 7
    :weekday_of_month(week, weekday) =>
      local.weekday() == weekday and 7 * (week - 1) < local.day <= 7 * week
  }
}

// Returns a time that the alarm is set for in this month.
spec fn time_set_in_month(alarm: Alarm, year: Year, month: Month) -> LocalTime {
  claim is_set_for(alarm, result)

  first = calendar.first_of_month(year, month)
  day = match alarm.days {
    :weekdays(weekdays) => DateRule.weekday(month, 1, weekdays[0]).day_in(year) - first + 1
    :day_of_month(chosen) => min(chosen, days_in_month(year, month))
    :weekday_of_month(week, weekday) =>
      DateRule.weekday(month, week, weekday).day_in(year) - first + 1
  }

  LocalTime { year, month, day, hour: alarm.hour, minute: alarm.minute, second: alarm.second }
}

// Returns a time that the alarm is set for in the five weeks from this day.
pub spec fn time_set_soon(alarm: Alarm, day: SearchDay) -> LocalTime {
  claim is_set_for(alarm, result) and day <= day_number(date_of(result)) < day + 35

  year = calendar.year_of(day)
  month = calendar.month_of(year, day)
  this_month = time_set_in_month(alarm, year, month)
  if day_number(date_of(this_month)) >= day { return this_month }

  proof calendar.months_follow_each_other(year, month)
  if month == 12 {
    time_set_in_month(alarm, year + 1, 1)
  } else {
    time_set_in_month(alarm, year, month + 1)
  }
}
