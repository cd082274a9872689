import time
import ../tests/helpers { SecondOfDay }

fn shown(seconds: ClockSeconds) -> Text { "{from_seconds(seconds)}" }

test shown {
  0               => "1970-01-01 00:00:00"
  -1              => "1969-12-31 23:59:59"
  951_827_696     => "2000-02-29 12:34:56"
  2_147_483_648   => "2038-01-19 03:14:08"
  253_402_300_800 => "10000-01-01 00:00:00"
  -62_167_219_201 => "-0001-12-31 23:59:59"
}

test "a date or a time that doesn't exist is refused" {
  expect LocalTime.of(2027, 2, 29) is none and LocalTime.of(2100, 2, 29) is none
  expect LocalTime.of(2027, 4, 31) is none and LocalTime.of(2027, 1, 0) is none
  expect LocalTime.of(2027, 0, 1) is none and LocalTime.of(2027, 13, 1) is none
  expect LocalTime.of(2027, 1, 1, 24) is none and LocalTime.of(2027, 1, 1, -1) is none
  expect LocalTime.of(2027, 1, 1, 0, 60) is none and LocalTime.of(2027, 1, 1, 0, 0, 60) is none
  expect LocalTime.of(Int.min_value(), 2, 1) is none
}

test "any other is accepted as it's given" (local: LocalTime) {
  made = LocalTime.of(local.year, local.month, local.day, local.hour, local.minute, local.second)
  expect made == local
}

test "a date is accepted only if it exists, in a Year" {
  expect LocalDate.of(2028, 2, 29).map(date => "{date}") == "2028-02-29"
  expect LocalDate.of(2100, 2, 29) is none
  expect LocalDate.of(150_000_000_001, 1, 1) is none
}

test "a part of the time that's left out is 0" {
  expect LocalTime.of(2027, 1, 7) == LocalTime.of(2027, 1, 7, 0, 0, 0)
  expect LocalTime.of(2027, 1, 7) == LocalTime { year: 2027, month: 1, day: 7 }
}

test "a count of seconds is split as std splits it" (day: time.DayNumber, second: SecondOfDay) {
  moment = Moment.from_seconds(day * 86_400 + second)
  date = time.date(moment)
  clock = time.time_of_day(moment)
  expected = LocalTime.of(date.year, date.month, date.day, clock.hour, clock.minute, clock.second)
  expect from_seconds(moment.seconds()) == expected
}

test "a local time has its date's weekday" {
  expect LocalTime { year: 2027, month: 1, day: 7 }.weekday() == 4
  expect LocalTime { year: 0, month: 1, day: 1 }.weekday() == 6

  // The calendar repeats every 400 years, weekdays and all.
  expect LocalTime { year: each(-150_000_000_000, 150_000_000_000), month: 1, day: 1 }.weekday()
    == 6
}

test "the weekday is std's, at any time of day" (day: time.DayNumber, second: SecondOfDay) {
  moment = Moment.from_seconds(day * 86_400 + second)
  expect from_seconds(moment.seconds()).weekday() == time.date(moment).weekday() % 7
}
