test "days that don't exist are refused" {
  days = each(
    Days.weekdays([]),
    :weekdays([7]),
    :weekdays([-1]),
    :weekdays([1, 2, 7]),
    :weekdays([Int.min_value(), 1]),
    :day_of_month(0),
    :day_of_month(32),
    :weekday_of_month(0, 1),
    :weekday_of_month(6, 1),
    :weekday_of_month(1, -1),
    :weekday_of_month(1, 7),
  )
  expect Alarm.of(days, 6, 45) is none
}

test "a time that doesn't exist is refused" {
  days = Days.day_of_month(1)
  expect Alarm.of(days, 24) is none and Alarm.of(days, -1) is none
  expect Alarm.of(days, 0, 60) is none and Alarm.of(days, 0, -1) is none
  expect Alarm.of(days, 0, 0, 60) is none and Alarm.of(days, 0, 0, -1) is none
  expect Alarm.of(days, Int.max_value(), Int.max_value(), Int.max_value()) is none
}

test "the ends of each range are accepted" {
  days = each(
    Days.weekdays([0, 6]),
    :day_of_month(1),
    :day_of_month(31),
    :weekday_of_month(1, 0),
    :weekday_of_month(5, 6),
  )
  expect Alarm.of(days, 0, 0, 0)?.days == days and Alarm.of(days, 23, 59, 59)?.days == days
}

test "by default, an alarm is on the hour, and rings at the jump or the first instant" {
  days = Days.day_of_month(1)
  expect Alarm.of(days, 6)
    == Alarm { days, hour: 6, minute: 0, second: 0, if_skipped: :at_jump, if_repeated: :first }
}

test "a weekday that's given twice counts once" {
  expect Alarm.of(:weekdays([5, 1, 5, 5]), 6)?.days == Days.weekdays([1, 5])
}

// Lists when an alarm for 06:45:30 is due in January and February 2028.
fn due_dates(take days: Days) -> Text {
  alarm = Alarm.of(days, 6, 45, 30) else panic("a test's alarm is invalid")
  var dates = List<Text>()
  for day in calendar.first_of_month(2028, 1)..calendar.first_of_month(2028, 3) {
    due = due_on(alarm, day) else continue
    expect (due.hour, due.minute, due.second) == (6, 45, 30)
    dates.push("{due.month}/{due.day}")
  }

  dates.join(" ")
}

test due_dates {
  :weekdays([0])          => "1/2 1/9 1/16 1/23 1/30 2/6 2/13 2/20 2/27"
  :day_of_month(1)        => "1/1 2/1"
  :day_of_month(28)       => "1/28 2/28"
  :day_of_month(30)       => "1/30 2/29"
  :weekday_of_month(1, 6) => "1/1 2/5"
  :weekday_of_month(4, 1) => "1/24 2/28"
  :weekday_of_month(5, 1) => "1/31 2/28"
}
