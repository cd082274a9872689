# tzrule
A small device often knows its time zone only as one line, such as `EST5EDT,M3.2.0,M11.1.0`. This Stet package reads that line, and converts between instants and local times in any year. It also finds the instants at which a recurring alarm rings, even on the nights when the clocks change. It needs no zone database, and doesn't read the clock, files or the environment.

## Getting started
Add the package to a project with `stet add DIR local/tzrule`, where DIR is this folder.

This program reads New York's line and prints the time there now. It then asks when the clocks show 01:30 on the night that they go back.

```stet
import local/tzrule { LocalTime }

fn main() {
  zone = tzrule.parse("EST5EDT,M3.2.0,M11.1.0")

  now = Clock.now().seconds()
  Console.print("It's {zone.to_local(now)} {zone.offset_at(now).name}")

  local = LocalTime.of(2027, 11, 7, 1, 30) else {
    Console.print("There's no such date or time")
    return
  }

  match zone.resolve(local) {
    :unique(instant) => Console.print("once, at {instant}")
    :repeated(earlier, later) => Console.print("twice, at {earlier} and {later}")
    :gap(jump) => Console.print("never, since the clocks jumped at {jump.at}")
  }
}
```
Its second line of output is `twice, at 1825565400 and 1825569000`. demo/main.stet is a longer example, which `stet run demo/main.stet` runs.

## The notation
A line is written as POSIX's `TZ` variable is, with RFC 8536's wider transition times:

    name offset [name [offset] ,date[/time] ,date[/time]]

| Part | Form |
|-|-|
| name | Three or more letters. In angle brackets it may have digits and signs too, as in `<+0530>`. |
| offset | `[+-]hh[:mm[:ss]]`, up to 24:59:59, counted **westward**: `EST5` is UTC-5, and `JST-9` is UTC+9. Summer's is an hour ahead of standard time unless it's given. |
| date | `Mm.w.d` is weekday d (0 is Sunday) in week w of month m, where week 5 is the last. `Jn` is day 1 to 365, never counting 29 February. A plain `n` is day 0 to 365, counting it. |
| time | As an offset is written, up to 167:59:59 either way, on the clock as it was before the change. It's 02:00 unless it's given. |

Only spaces, tabs, carriage returns and line feeds are ignored around a line. Any other whitespace there, such as a form feed, a vertical tab or a no-break space, is refused, and so is any inside it.

A number may be padded with zeros to two digits, or three for a day of the year or a time's hour. That's stricter than C libraries are: `-0530`, `/0100` and `EST005` are refused, and not read as hours.

That doesn't catch every missing colon. A time with no colon is a number of hours, and any up to 167 is allowed. So `/130` is 130 hours, which is over five days, and `/030` is 30 hours. For hours and minutes, write `/1:30` and `/0:30`.

The first date starts summer time, and the second ends it. If the end comes first in the year, summer lasts until the next year's end. Summers that meet, as in `EST5EDT,0/0,J365/25`, give summer time all year. A summer name with no dates, such as a bare `EST5EDT`, is refused.

## Zones and local times
When the clocks change, they skip some local times or show them twice, and `resolve` says which. Before you pass any of these calls a number from outside, read "Avoiding panics in your own code" below.

| Call | What it gives |
|-|-|
| `parse(line)` | A `Zone`, or it fails with a `ParseError` that has the `problem` and its byte `position`. |
| `zone.offset_at(instant)` | An `Offset`, with its `name`, `seconds_east` of UTC and `is_summer`. |
| `zone.to_local(instant)` | The `LocalTime` that the clocks show. |
| `zone.resolve(local)` | `:unique(instant)`, `:repeated(earlier, later)` or `:gap(transition)`. Its `instants()` lists them. |
| `zone.transitions(year)` | The changes in that year in UTC, earliest first. Each has `at`, `before` and `after`. |
| `LocalTime.of(year, month, day, hour, minute, second)` | A `LocalTime`, or none if there's no such date or time. |
| `local.weekday()` | Its day of the week, from 0 for Sunday to 6 for Saturday. |
| `LocalDate.of(year, month, day)` | A `LocalDate`, or none if there's no such date. |

An instant is a count of seconds since 1970 in UTC, without leap seconds. The calendar is always Gregorian, and the line's rule applies to every year, so the package knows nothing of a place's history.

The new year never moves the clocks by itself, as it can with glibc, which looks at one year in UTC at a time. So the two can differ on a line whose change falls outside its own year in UTC, or whose start and end swap places from one year to the next, as in `AAA0BBB,M3.2.0,J70/12`.

## Alarms
An alarm is a time of day that recurs on the days that you choose. In this program, a device wakes after four days, lists the rings that it missed, and finds the next.

```stet
import local/tzrule { Alarm }

fn main() {
  zone = tzrule.parse("EST5EDT,M3.2.0,M11.1.0")
  heating = Alarm.of(:weekdays([1, 2, 3, 4, 5]), 6, 45) else {
    Console.print("There's no such alarm")
    return
  }

  slept = 1_804_851_900  // Friday 2027-03-12 06:45
  woke = slept + 4 * 86_400
  for ring in zone.rings(heating, slept, woke, 10) { Console.print("Missed {ring.due}") }
  if zone.next_ring(heating, woke) is some(ring) { Console.print("Sleep until {ring.at}") }
}
```
It prints `Missed 2027-03-15 06:45:00`, `Missed 2027-03-16 06:45:00` and `Sleep until 1805280300`.

| Call | What it gives |
|-|-|
| `Alarm.of(days, hour, minute, second, if_skipped, if_repeated)` | An `Alarm`, which belongs to no zone. It's none if there are no weekdays, or any number is out of range. What follows the hour may be left out. |
| `zone.next_ring(alarm, after)` | The first `Ring` strictly after an instant. |
| `zone.last_ring(alarm, until)` | The last `Ring` at or before an instant. |
| `zone.rings(alarm, after, until, most)` | The rings after one instant, up to and including the other, earliest first, and no more than `most`. It's an iterator, so loop over it or call its `list()`. |

| Argument | Choices |
|-|-|
| `days` | `:weekdays([1, 5])`, where 0 is Sunday, and all seven make a daily alarm. `:day_of_month(31)`, where a shorter month uses its last day. `:weekday_of_month(week, weekday)`, where week 5 is the last. |
| `if_skipped` | `:at_jump`, the default, rings at the gap's transition. `:late` rings when it would have, had the clocks not jumped. `:not_at_all` doesn't ring. |
| `if_repeated` | `:first`, the default, `:second` or `:both`. |

A `Ring` has its instant `at`, the local time that it was `due`, and `is_moved`, which is true if the clocks skipped that time. The due date picks the days, even if a moved ring lands on another. Rings at the same instant are one ring, with the latest of their due times. `at` is always an `Instant`, so at the ends of that range there may be no next or last ring.

The time to find a ring doesn't depend on the span or the year. `rings` finds each as you ask for it, so any count is safe to pass, though `list()` needs the memory for all that it gives.

### Pausing an alarm
A pause silences an alarm from one date to another, such as over a holiday.

```stet
import local/tzrule { Alarm }

fn main() {
  zone = tzrule.parse("EST5EDT,M3.2.0,M11.1.0")
  heating = Alarm.of(:weekdays([1, 2, 3, 4, 5]), 6, 45) else {
    Console.print("There's no such alarm")
    return
  }

  away = heating.with_pause((2027, 12, 24), (2028, 1, 3)) else {
    Console.print("There's no such pause")
    return
  }

  if away.pause is some(pause) { Console.print("Paused from {pause.first} to {pause.last}") }

  left = 1_829_562_300  // Thursday 2027-12-23 06:45
  if zone.next_ring(away, left) is some(ring) { Console.print("Back on at {ring.due}") }
}
```
It prints `Paused from 2027-12-24 to 2028-01-03` and `Back on at 2028-01-04 06:45:00`.

| Call | What it gives |
|-|-|
| `alarm.with_pause(first, last)` | A new `Alarm`, with this pause in place of any earlier one. Each date is `(year, month, day)`, in any `Year`, and the two may be the same. It's none if either doesn't exist, or the last is before the first. |
| `alarm.pause` | Its `Pause`, or none. The `first` and `last` are each a `LocalDate`, with a `year`, `month` and `day`. |
| `alarm.without_pause()` | A new `Alarm`, with no pause. |

The alarm isn't due from the first date to the last, both included, and those rings aren't made up afterwards. `next_ring`, `last_ring` and `rings` pass over the pause at once, however long it is, and it uses up none of a count. The due date is what counts, so a moved ring from another date may land within the pause. If two dates' rings would be one and only one date is paused, the other still rings, with its own due time.

### Saving an alarm
Every part of an alarm can be read back: its `days`, `hour`, `minute`, `second`, `if_skipped`, `if_repeated` and `pause`. Weekdays come back in order, once each. The package has no saved format, so keep those as plain values of your own. To make an equal alarm, pass the first six to `Alarm.of`, and **then call `with_pause`** if it had a pause, since a new alarm has none.

```stet
import local/tzrule { Alarm, Days, IfRepeated, IfSkipped, LocalDate }

type Date = (Int, Int, Int)

data Saved {
  days: (Text, List<Int>),
  time: (Int, Int, Int),
  if_skipped: Text,
  if_repeated: Text,
  pause: (Date, Date)?,
}

fn save(alarm: Alarm) -> Saved {
  Saved {
    days: match alarm.days {
      :weekdays(weekdays) => ("weekdays", weekdays)
      :day_of_month(day) => ("day_of_month", [day])
      :weekday_of_month(week, weekday) => ("weekday_of_month", [week, weekday])
    },
    time: (alarm.hour, alarm.minute, alarm.second),
    if_skipped: alarm.if_skipped.name,
    if_repeated: alarm.if_repeated.name,
    pause: alarm.pause.map(pause => (save_date(pause.first), save_date(pause.last))),
  }
}

fn save_date(date: LocalDate) -> Date { (date.year, date.month, date.day) }

// Returns none if the values aren't those of any alarm.
fn restore(saved: Saved) -> Alarm? {
  days: Days = match saved.days {
    ("weekdays", weekdays) => :weekdays(weekdays)
    ("day_of_month", [day]) => :day_of_month(day)
    ("weekday_of_month", [week, weekday]) => :weekday_of_month(week, weekday)
    else => return none
  }

  (hour, minute, second) = saved.time
  if_skipped = try IfSkipped.from_name(saved.if_skipped)
  if_repeated = try IfRepeated.from_name(saved.if_repeated)
  alarm = try Alarm.of(days, hour, minute, second, if_skipped, if_repeated)
  if saved.pause is some((first, last)) { alarm.with_pause(first, last) } else { alarm }
}

fn main() {
  nightly = Alarm.of(:weekdays([0, 1, 2, 3, 4, 5, 6]), 2, 30, 15, :late, :both) else return
  away = nightly.with_pause((2027, 12, 24), (2028, 1, 3)) else return
  Console.print("Equal with a pause: {restore(save(away)) == away}")
  Console.print("Equal without: {restore(save(nightly)) == nightly}")
}
```
It prints `Equal with a pause: true` and `Equal without: true`.

## Avoiding panics in your own code
Nothing panics inside the package, and a program that begins with `must not panic` can make any of its calls, so long as it checks its own numbers. If you don't check them, your code can panic in two ways.

**Passing an instant or a year that's out of range panics.** To fit in 64 bits, an `Instant` is within ±2^62 (about 146 billion years), and a `Year` is within ±150 billion. Check a number from outside with `Instant.of(n)` or `Year.of(n)`. Past the year ±146 billion, check an instant from `resolve` or `transitions` too, since it may be outside that range.

**Making a date or a time that doesn't exist panics.** That happens if you build a `LocalTime { … }` for 30 February from its fields. It can also happen when you change a field, as `local.month += 1` does on 31 January. So make a new one with `LocalTime.of`, and handle the none, as this program does. The same goes for a `LocalDate`, with `LocalDate.of`.

```stet
import local/tzrule { LocalTime }

fn a_month_later(local: LocalTime) -> LocalTime? {
  (year, month) = if local.month < 12 { (local.year, local.month + 1) } else { (local.year + 1, 1) }
  LocalTime.of(year, month, local.day, local.hour, local.minute, local.second)
}

fn main() {
  for month in [1, 12] {
    local = LocalTime.of(2027, month, 31, 6, 45) else continue
    if a_month_later(local) is some(later) {
      Console.print("Put off until {later}")
    } else {
      Console.print("The next month has no day {local.day}")
    }
  }
}
```
It prints `The next month has no day 31` and `Put off until 2028-01-31 06:45:00`.

## What's proved
Stet's prover shows that these hold for every line, zone, instant, year, local time, alarm, pause and count.

Lines:
- `parse` accepts every line in the notation, as src/notation.stet specifies it, and refuses every other with its first problem and that problem's position.
- The zone has the line's names, offsets, dates and times. Offsets count westward. Summer is an hour ahead and changes at 02:00, unless the line says otherwise.
- `Mm.w.d`, `Jn` and a plain `n` each pick the day that "The notation" describes.

Zones and local times:
- It's summer time from each year's start date to its end date, and at no other time. If the end comes first in the year, summer lasts until the next year's end. A start's time is read on the standard clock, and an end's on the summer clock.
- The clocks go to summer time only at a start, and leave it only at an end. It's standard time from the end of one summer to the start of the next.
- Converting an instant to local time and back includes the original second.
- `resolve` gives every instant at which the clocks show a time, earliest first, and no other. If there's none, it gives the transition that takes the clocks past that time.
- `transitions` lists every change of offset or name in the year in UTC, once each and in order, and nothing else.
- Leap years, the lengths of the months and the weekdays are Gregorian, and local times count up a second at a time from 1970. `LocalTime.of` and `LocalDate.of` accept just the dates and times that exist, in any `Year`.

Alarms and pauses:
- `Alarm.of` refuses an alarm exactly when it has no weekdays or a number out of range. Otherwise it keeps the days, time and choices that it's given.
- An alarm's rings in a zone are one fixed series, which follows its days, time and choices as "Alarms" describes. `next_ring` and `last_ring` give the nearest ring each way, and give none only if there isn't one. A loop over `rings` gets its span's rings from the earliest on, once each and in order, and stops early only at its count.
- If a device sleeps until `next_ring`, then `last_ring` gives that same ring as it wakes. If it wakes early, both give what they did when it went to sleep.
- A ring is marked as moved exactly when the clocks skip its due time. At any other ring, they show its due time.
- `with_pause` accepts just the pauses whose dates exist and are in order, and they read back as they were given. It and `without_pause` change nothing but the pause, and a new alarm has none.
- No ring is due on a paused date, whichever way you ask. A moved ring that was due on another date can still land within the pause.
- A pause takes no ring away from any other date, and never makes an alarm ring at a new instant.
- No zone silences an alarm. It rings in any 80 days in a row, if they're all outside its pause and within the range of instants.

Crashes and hangs:
- Nothing panics inside the package, whatever the line says. `parse`, `Alarm.of`, `with_pause`, `without_pause`, a zone's calls and each step of `rings` always end.
- A ring's instant is always a valid `Instant`. So is one from `resolve` or `transitions`, up to the year ±146 billion.

The proofs assume the claims of Stet's `std` and `scan`.

## What's only tested
- Only tests show that src/notation.stet matches the table in "The notation". Generated lines, with and without summer time and in any names and spelling, are compared with a slow model. Lines with typos and with numbers out of range are compared with a separately written judge. A wrong part in a generated line has to be reported with its problem and position.
- The package is compared with other software. All 32 lines with summer time in the IANA database are compared with the C library's transitions for 2027 and 2028, and so are 8 lines with days of the year, seconds and the widest times. The calendar is compared with std's for the years 0 to 9999.
- Only tests show that the proofs describe the right series of rings. Generated alarms, with and without a pause, in generated zones are compared with a slow model, on any day, around each change of the clocks and at the ends of the range.
- A script shows that a program which says `must not panic` can be released. test/every_call.sh adds the package to a new project, and releases one that makes every call on values from outside. `stet test --scripts` runs it.
- Another script releases each example here under `must not panic`, and checks that it runs as shown. It also checks that "Saving an alarm" gives back an equal alarm, for generated alarms and pauses.
- There's no proof of how long a call takes. Tests show that `rings` answers at once on the widest span, and that the longest pause is passed over at once.
- Examples check the defaults of `Alarm.of` and `LocalTime.of`, that alarms with the same weekdays are equal in whatever order they're given, and how a `LocalTime`, a `LocalDate` and a `ParseError` print.
