// Alarms, and the local times at which they're due.

import ./calendar { days_in_month, seconds_per_day }
import ./date_rule { DateRule }
import ./local_time { Hour, LocalTime, MinuteOrSecond }

// The dates that an alarm is due on. These hold any numbers, such as a user typed, and `Alarm.of`
// checks them. Weekdays are from 0 for Sunday to 6.
pub type Days =
  | weekdays(List<Int>)
  | day_of_month(Int)           // 1 to 31. A shorter month uses its last day.
  | weekday_of_month(Int, Int)  // A week from 1 to 5, where 5 is the last, and then a weekday.

// When to ring if the clocks skip the due time. `late` is when it would have rung without the jump.
pub type IfSkipped = at_jump | late | not_at_all

// When to ring if the clocks show the due time twice.
pub type IfRepeated = first | second | both

// A time of day that recurs, in no particular zone.
pub type Alarm {
  pub readonly days: Days,
  pub readonly hour: Hour,
  pub readonly minute: MinuteOrSecond,
  pub readonly second: MinuteOrSecond,
  pub readonly if_skipped: IfSkipped,
  pub readonly if_repeated: IfRepeated,
} where days.is_valid()

pub Alarm is Equal

// Returns none if there are no weekdays, or if any number is out of range.
pub fn Alarm.of(
  days: Days,
  hour: Int,
  minute: Int = 0,
  second: Int = 0,
  if_skipped: IfSkipped = :at_jump,
  if_repeated: IfRepeated = :first,
) -> Alarm? {
  if not days.is_valid() { return none }

  Alarm {
    days: days.without_repeats(),
    hour: try Hour.of(hour),
    minute: try MinuteOrSecond.of(minute),
    second: try MinuteOrSecond.of(second),
    if_skipped,
    if_repeated,
  }
}

fn Days.is_valid(self) -> Bool {
  match self {
    :weekdays(weekdays) => not weekdays.is_empty() and weekdays.all(weekday => 0 <= weekday <= 6)
    :day_of_month(day) => 1 <= day <= 31
    :weekday_of_month(week, weekday) => 1 <= week <= 5 and 0 <= weekday <= 6
  }
}

// Lists each weekday once and in order, so that alarms with the same weekdays are equal.
fn Days.without_repeats(self) -> Days {
  :weekdays(weekdays) = self else return self
  :weekdays([0, 1, 2, 3, 4, 5, 6].filter(weekday => weekdays.has(weekday)))
}

// Returns when the alarm is due on the day with this number, or none if it isn't one of its days.
pub fn due_on(alarm: Alarm, day: Int) -> LocalTime? {
  time = alarm.hour * 3600 + alarm.minute * 60 + alarm.second
  due = local_time.from_seconds(day * seconds_per_day + time)
  is_chosen = match alarm.days {
    :weekdays(weekdays) => weekdays.has(due.weekday())
    :day_of_month(chosen) => due.day == min(chosen, days_in_month(due.year, due.month))
    :weekday_of_month(week, weekday) =>
      day == DateRule.weekday(due.month, week, weekday).day_in(due.year)
  }

  if is_chosen { due } else { none }
}
