// Writes out generated lines, and compares the package with a slow model of what they mean. The
// model uses std's calendar, and none of the package's code.

import time { Date }
import tzrule { LocalTime, Offset, Resolution, Transition }
import ./helpers { ModelYear }
import ./lines { Change, Day, Line, Standard, Summer }

fn summer_west(line: Line) -> Int {
  summer = line.summer else return line.standard.west
  summer.west else (line.standard.west - 3600)
}

fn offset_of(line: Line, in_summer: Bool) -> Offset {
  if in_summer and line.summer is some(summer) {
    Offset { name: summer.name.unquoted(), seconds_east: -summer_west(line), is_summer: true }
  } else {
    Offset {
      name: line.standard.name.unquoted(),
      seconds_east: -line.standard.west,
      is_summer: false,
    }
  }
}

fn new_year(year: Int) -> Date { Date { year, month: 1, day: 1 } }

fn day_number(day: Day, year: Int) -> Int {
  dates = new_year(year).through(Date { year, month: 12, day: 31 })
  match day {
    :weekday(month, week, weekday) => {
      found = dates.filter(date => date.month == month and date.weekday() % 7 == weekday)
      found[if week == 5 { found.size - 1 } else { week - 1 }].day_number()
    }
    :julian(number) =>
      dates.filter(date => (date.month, date.day) != (2, 29))[number - 1].day_number()
    :counted(number) => dates[0].day_number() + number
  }
}

fn instant_of(change: Change, year: Int, west: Int) -> Int {
  day_number(change.day, year) * 86_400 + (change.time else 7200) + west
}

// The summers that start within three years of this one, each as its start and its end.
fn summers_around(line: Line, year: Int) -> List<(Int, Int)> {
  summer = line.summer else return []
  var summers = List<(Int, Int)>()
  for each_year in year - 3..=year + 3 {
    start = instant_of(summer.start, each_year, line.standard.west)
    var end = instant_of(summer.end, each_year, summer_west(line))
    if end < start {
      end = instant_of(summer.end, each_year + 1, summer_west(line))
    }

    summers.push((start, end))
  }

  summers
}

fn is_summer(summers: [(Int, Int)], instant: Int) -> Bool {
  summers.any(((start, end)) => start <= instant < end)
}

fn check_against_model(line: Line, year: ModelYear) {
  zone = tzrule.parse(line.write())
  utc = tzrule.parse("UTC0")
  summers = summers_around(line, year)
  first = new_year(year).start_of_day().seconds()
  next = new_year(year + 1).start_of_day().seconds()
  var edges = summers.flat_map(((start, end)) => [start, end]).filter(edge => first <= edge < next)
  edges.sort()
  edges.dedup()

  changes = edges.filter(edge => is_summer(summers, edge) != is_summer(summers, edge - 1))
  expect zone.transitions(year).map(transition => transition.at) == changes

  wests = [line.standard.west, summer_west(line)]
  for instant in (edges + [first, next]).flat_map(edge => [edge - 1, edge]) {
    expect zone.offset_at(instant) == offset_of(line, is_summer(summers, instant))
    expect zone.resolve(zone.to_local(instant)).instants().has(instant)

    // Read on both clocks, these instants give the edges of each gap and each repeat.
    for west in wests {
      clock = instant - west
      var shown = wests
        .map(other => clock + other)
        .filter(other => other - wests[Int(is_summer(summers, other))] == clock)
      shown.sort()
      shown.dedup()
      expect zone.resolve(utc.to_local(clock)).instants() == shown
    }
  }
}

test "any line with summer agrees with the model" (
  standard: Standard,
  summer: Summer,
  year: ModelYear,
) {
  check_against_model(Line { standard, summer }, year)
}

test "any line without summer agrees with the model" (standard: Standard, year: ModelYear) {
  check_against_model(Line { standard, summer: none }, year)
}

test "whitespace around any line changes nothing" (line: Line) {
  zone = tzrule.parse(line.write())
  for before in ["", " ", "\n\r\t "] {
    for after in ["", "\n", " \t\r\n"] {
      expect tzrule.parse("{before}{line.write()}{after}") == zone
    }
  }
}

test "the model reaches its last year" {
  start = Change { day: :counted(each(3, 365)), time: none }
  end = Change { day: each(Day.weekday(1, 1, 0), :counted(365)), time: none }
  check_against_model(Line { standard: Standard { west: 0 }, summer: Summer { start, end } }, 9995)
}

// The model stops at the year 9995, but the calendar repeats every 400 years. This many cycles
// reaches the outermost years, whose instants can't be passed to `to_local` or `offset_at`.
test "any line repeats in the outermost years" (
  standard: Standard,
  summer: Summer,
  year: ModelYear,
) {
  zone = tzrule.parse(Line { standard, summer }.write())
  utc = tzrule.parse("UTC0")
  cycles = each(-375_000_000, 374_999_975)
  shift = cycles * 146_097 * 86_400
  changes = zone.transitions(year)
  expect zone.transitions(year + 400 * cycles)
    == changes.map(change => Transition { ..change, at: change.at + shift })

  for change in changes {
    for offset in [change.before, change.after] {
      local = utc.to_local(change.at + offset.seconds_east)
      expected: Resolution = match zone.resolve(local) {
        :unique(instant) => :unique(instant + shift)
        :repeated(earlier, later) => :repeated(earlier + shift, later + shift)
        :gap(jump) => :gap(Transition { ..jump, at: jump.at + shift })
      }

      expect zone.resolve(LocalTime { ..local, year: local.year + 400 * cycles }) == expected
    }
  }
}

// Generated lines seldom put both changes near the new year, where they can pass each other.
test "changes around the new year agree with the model" {
  days: [Day; 4] = [:julian(1), :counted(365), :weekday(1, 1, 0), :weekday(12, 5, 6)]
  hours = [-167, 0, 25, 167]
  start = Change { day: days[each(0..4)], time: hours[each(0..4)] * 3600 }
  end = Change { day: days[each(0..4)], time: hours[each(0..4)] * 3600 }
  standard = Standard { west: each(-24, 5) * 3600 }
  check_against_model(Line { standard, summer: Summer { start, end } }, each(2023, 2025))
}
