test "days that don't exist are refused" {
  days = each(
    Days.weekdays([]),
    :weekdays([7]),
    :weekdays([-1]),
    :weekdays([1, 2, 7]),
    :weekdays([Int.min_value(), 1]),
    :day_of_month(0),
    :day_of_month(32),
    :weekday_of_month(0, 1),
    :weekday_of_month(6, 1),
    :weekday_of_month(1, -1),
    :weekday_of_month(1, 7),
  )
  expect Alarm.of(days, 6, 45) is none
}

test "a time that doesn't exist is refused" {
  days = Days.day_of_month(1)
  expect Alarm.of(days, 24) is none and Alarm.of(days, -1) is none
  expect Alarm.of(days, 0, 60) is none and Alarm.of(days, 0, -1) is none
  expect Alarm.of(days, 0, 0, 60) is none and Alarm.of(days, 0, 0, -1) is none
  expect Alarm.of(days, Int.max_value(), Int.max_value(), Int.max_value()) is none
}

test "the ends of each range are accepted" {
  days = each(
    Days.weekdays([0, 6]),
    :day_of_month(1),
    :day_of_month(31),
    :weekday_of_month(1, 0),
    :weekday_of_month(5, 6),
  )
  expect Alarm.of(days, 0, 0, 0)?.days == days and Alarm.of(days, 23, 59, 59)?.days == days
}

test "by default, an alarm is on the hour, and rings at the jump or the first instant" {
  days = Days.day_of_month(1)
  expect Alarm.of(days, 6)
    == Alarm { days, hour: 6, minute: 0, second: 0, if_skipped: :at_jump, if_repeated: :first }
}

test "a weekday that's given twice counts once" {
  expect Alarm.of(:weekdays([5, 1, 5, 5]), 6)?.days == Days.weekdays([1, 5])
}

fn heating() -> Alarm {
  Alarm.of(:weekdays([1, 2, 3, 4, 5]), 6, 45, 30, :late, :both)
    else panic("a test's alarm is invalid")
}

fn pause_read_back(first: (Int, Int, Int), last: (Int, Int, Int)) -> Text {
  alarm = heating().with_pause(first, last) else return "refused"
  pause = alarm.pause else return "lost"
  "{pause.first} to {pause.last}"
}

test pause_read_back {
  (2027, 12, 24), (2028, 1, 3)  => "2027-12-24 to 2028-01-03"
  (2028, 2, 29), (2028, 2, 29)  => "2028-02-29 to 2028-02-29"
  (-1, 12, 31), (0, 1, 1)       => "-0001-12-31 to 0000-01-01"
  (2027, 2, 29), (2027, 3, 5)   => "refused"
  (2027, 12, 24), (2027, 13, 1) => "refused"
  (2028, 1, 3), (2027, 12, 24)  => "refused"
  (2027, 7, 5), (2027, 7, 4)    => "refused"
}

test "a pause may have any date that a local time can, and no other" {
  widest = 150_000_000_000
  expect pause_read_back((-widest, 1, 1), (widest, 12, 31))
    == "-150000000000-01-01 to 150000000000-12-31"
  expect pause_read_back((-widest - 1, 12, 31), (2027, 1, 1)) == "refused"
  expect pause_read_back((2027, 1, 1), (widest + 1, 1, 1)) == "refused"

  huge = each(Int.min_value(), Int.max_value())
  date = each((huge, 1, 1), (2027, huge, 1), (2027, 1, huge))
  expect pause_read_back(date, (2028, 1, 1)) == "refused"
  expect pause_read_back((2026, 1, 1), date) == "refused"
}

test "a pause can be replaced or taken off, and the alarm that was given stays as it was" {
  away = heating().with_pause((2027, 12, 24), (2028, 1, 3)) else panic("a pause was refused")
  again = away.with_pause((2027, 12, 27), (2027, 12, 28)) else panic("a pause was refused")
  expect again.pause == Pause {
    first: LocalDate { year: 2027, month: 12, day: 27 },
    last: LocalDate { year: 2027, month: 12, day: 28 },
  }

  expect again.without_pause().pause is none
  expect again.without_pause() == heating() and again != heating() and again != away
  expect away.pause?.first.day == 24
}

// Lists when an alarm for 06:45:30 is due in January and February 2028.
fn due_dates(take days: Days) -> Text {
  alarm = Alarm.of(days, 6, 45, 30) else panic("a test's alarm is invalid")
  var dates = List<Text>()
  for day in calendar.first_of_month(2028, 1)..calendar.first_of_month(2028, 3) {
    due = due_on(alarm, day) else continue
    expect (due.hour, due.minute, due.second) == (6, 45, 30)
    dates.push("{due.month}/{due.day}")
  }

  dates.join(" ")
}

test due_dates {
  :weekdays([0])          => "1/2 1/9 1/16 1/23 1/30 2/6 2/13 2/20 2/27"
  :day_of_month(1)        => "1/1 2/1"
  :day_of_month(28)       => "1/28 2/28"
  :day_of_month(30)       => "1/30 2/29"
  :weekday_of_month(1, 6) => "1/1 2/5"
  :weekday_of_month(4, 1) => "1/24 2/28"
  :weekday_of_month(5, 1) => "1/31 2/28"
}
