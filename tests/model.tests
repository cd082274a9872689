// Writes out generated lines, and compares the package with a slow model of what they mean. The
// model uses std's calendar, and none of the package's code.

import time { Date }
import tzrule

type Month = Int where 1 <= it <= 12
type Week = Int where 1 <= it <= 5
type Weekday = Int where 0 <= it <= 6
type JulianDay = Int where 1 <= it <= 365
type DayOfYear = Int where 0 <= it <= 365
type West = Int where -25 * 3600 < it < 25 * 3600
type Time = Int where -168 * 3600 < it < 168 * 3600
type Year = Int where 4 <= it <= 9995

type Day = weekday(Month, Week, Weekday) | julian(JulianDay) | counted(DayOfYear)
data Change { day: Day, time: Time? }
data Line { standard: West, summer: West?, start: Change, end: Change }

fn write_time(seconds: Int) -> Text {
  size = seconds.abs()
  var text = "{if seconds < 0 { "-" } else { "" }}{size / 3600}"
  if size % 3600 != 0 { text.add(":{(size / 60 % 60).zero_pad(2)}") }
  if size % 60 != 0 { text.add(":{(size % 60).zero_pad(2)}") }
  text
}

fn Change.write(self) -> Text {
  day = match @day {
    :weekday(month, week, weekday) => "M{month}.{week}.{weekday}"
    :julian(number) => "J{number}"
    :counted(number) => "{number}"
  }

  if @time is some(seconds) { "{day}/{write_time(seconds)}" } else { day }
}

fn Line.write(self) -> Text {
  summer = if @summer is some(west) { write_time(west) } else { "" }
  "STD{write_time(@standard)}SUM{summer},{@start.write()},{@end.write()}"
}

fn Line.summer_west(self) -> Int { @summer else (@standard - 3600) }

fn new_year(year: Int) -> Date { Date { year, month: 1, day: 1 } }

fn day_number(day: Day, year: Int) -> Int {
  dates = new_year(year).through(Date { year, month: 12, day: 31 })
  match day {
    :weekday(month, week, weekday) => {
      found = dates.filter(date => date.month == month and date.weekday() % 7 == weekday)
      found[if week == 5 { found.size - 1 } else { week - 1 }].day_number()
    }
    :julian(number) =>
      dates.filter(date => (date.month, date.day) != (2, 29))[number - 1].day_number()
    :counted(number) => dates[0].day_number() + number
  }
}

fn Change.instant(self, year: Int, west: Int) -> Int {
  day_number(@day, year) * 86_400 + (@time else 7200) + west
}

// The summers that start within three years of this one, each as its start and its end.
fn Line.summers(self, year: Int) -> List<(Int, Int)> {
  var summers = List<(Int, Int)>()
  for each_year in year - 3..=year + 3 {
    start = @start.instant(each_year, @standard)
    var end = @end.instant(each_year, @summer_west())
    if end < start { end = @end.instant(each_year + 1, @summer_west()) }
    summers.push((start, end))
  }

  summers
}

fn is_summer(summers: [(Int, Int)], instant: Int) -> Bool {
  summers.any(((start, end)) => start <= instant < end)
}

fn check(line: Line, year: Year) {
  zone = tzrule.parse(line.write())
  utc = tzrule.parse("UTC0")
  summers = line.summers(year)
  first = new_year(year).start_of_day().seconds()
  next = new_year(year + 1).start_of_day().seconds()
  var edges = summers.flat_map(((start, end)) => [start, end]).filter(edge => first <= edge < next)
  edges.sort()
  edges.dedup()

  changes = edges.filter(edge => is_summer(summers, edge) != is_summer(summers, edge - 1))
  expect zone.transitions(year).map(transition => transition.at) == changes

  wests = [line.standard, line.summer_west()]
  for instant in (edges + [first, next]).flat_map(edge => [edge - 1, edge]) {
    in_summer = is_summer(summers, instant)
    offset = zone.offset_at(instant)
    expect offset.is_summer == in_summer and offset.seconds_east == -wests[Int(in_summer)]
    expect zone.resolve(zone.to_local(instant)).instants().has(instant)

    // Read on both clocks, these instants give the edges of each gap and each repeat.
    for west in wests {
      clock = instant - west
      var shown = wests
        .map(other => clock + other)
        .filter(other => other - wests[Int(is_summer(summers, other))] == clock)
      shown.sort()
      shown.dedup()
      expect zone.resolve(utc.to_local(clock)).instants() == shown
    }
  }
}

test "any line agrees with the model" (line: Line, year: Year) { check(line, year) }

test "the model reaches its last year" {
  start = Change { day: :counted(each(3, 365)), time: none }
  end = Change { day: each(Day.weekday(1, 1, 0), :counted(365)), time: none }
  check(Line { standard: 0, summer: none, start, end }, 9995)
}

// Generated lines seldom put both changes near the new year, where they can pass each other.
test "changes around the new year agree with the model" {
  days: [Day; 4] = [:julian(1), :counted(365), :weekday(1, 1, 0), :weekday(12, 5, 6)]
  hours = [-167, 0, 25, 167]
  start = Change { day: days[each(0..4)], time: hours[each(0..4)] * 3600 }
  end = Change { day: days[each(0..4)], time: hours[each(0..4)] * 3600 }
  check(Line { standard: each(-24, 5) * 3600, summer: none, start, end }, each(2023, 2025))
}
