# tzrule
A Stet package that reads a one-line time zone rule, such as `EST5EDT,M3.2.0,M11.1.0`, and gives its offsets and transitions for any year. It needs no zone database, and doesn't read the clock, files or the environment.

Add it to a project with `stet add DIR local/tzrule`, where DIR is this folder.

```stet
import local/tzrule { LocalTime }

fn main() {
  zone = tzrule.parse("EST5EDT,M3.2.0,M11.1.0")

  now = Clock.now().seconds()
  Console.print("It's {zone.to_local(now)} {zone.offset_at(now).name}")

  match zone.resolve(LocalTime { year: 2027, month: 11, day: 7, hour: 1, minute: 30 }) {
    :unique(instant) => Console.print("once, at {instant}")
    :repeated(earlier, later) => Console.print("twice, at {earlier} and {later}")
    :gap(jump) => Console.print("never, since the clocks jumped at {jump.at}")
  }
}
```
Its second line of output is `twice, at 1825565400 and 1825569000`. demo/main.stet is a longer example, which `stet run demo/main.stet` runs.

| Call | What it gives |
|-|-|
| `parse(line)` | A `Zone`, or it fails with a `ParseError` that has the `problem` and its byte `position`. |
| `zone.offset_at(instant)` | An `Offset`, with its `name`, `seconds_east` of UTC and `is_summer`. |
| `zone.to_local(instant)` | The `LocalTime` that the clocks show. |
| `zone.resolve(local)` | `:unique(instant)`, `:repeated(earlier, later)` or `:gap(transition)`. Its `instants()` lists them. |
| `zone.transitions(year)` | The changes in that year in UTC, earliest first. Each has `at`, `before` and `after`. |
| `LocalTime.of(year, month, day, hour, minute, second)` | A `LocalTime`, or none if there's no such date or time. |

An instant is a count of seconds since 1970 in UTC, without leap seconds. The calendar is always Gregorian, and the line's rule applies to every year, so it knows nothing of a place's history. To fit in 64 bits, an `Instant` is within ±2^62 (about 146 billion years), and a `Year` is within ±150 billion. Passing a number outside these panics in your code, so check one from outside with `Instant.of(n)`, `Year.of(n)` or `LocalTime.of`.

## The notation
It's that of POSIX's `TZ` variable, with RFC 8536's wider transition times:

    name offset [name [offset] ,date[/time] ,date[/time]]

| Part | Form |
|-|-|
| name | Three or more letters. In angle brackets it may have digits and signs too, as in `<+0530>`. |
| offset | `[+-]hh[:mm[:ss]]`, up to 24 hours, counted **westward**: `EST5` is UTC-5, and `JST-9` is UTC+9. Summer's is an hour ahead of standard time unless it's given. |
| date | `Mm.w.d` is weekday d (0 is Sunday) in week w of month m, where week 5 is the last. `Jn` is day 1 to 365, never counting 29 February. A plain `n` is day 0 to 365, counting it. |
| time | As an offset is written, up to 167 hours either way, on the clock as it was before the change. It's 02:00 unless it's given. |

The first date starts summer time, and the second ends it. If the end comes first in the year, summer lasts until the next year's end. Summers that meet, as in `EST5EDT,0/0,J365/25`, give summer time all year. A summer name with no dates, such as a bare `EST5EDT`, is refused.

## What's proved
These hold for every zone, instant, year and local time:
- Converting an instant to local time and back includes the original second.
- `resolve` gives every instant at which the clocks show a time, and no other. If there's none, it gives a real transition that takes the clocks past that time.
- `transitions` lists every change of offset in the year, once each and in order, and nothing else.
- The summer offset applies exactly when the instant is in some year's summer, however the new year falls.
- Each form of date picks the day that the table above describes, given the lengths of the months and the weekday of each date.
- No call panics, whatever the line says, and `parse` and a zone's four calls always end.

## What's only tested
- Reading the line: what's accepted and refused, the sign of an offset, and the defaults.
- Where a summer starts and ends, once its dates are known.
- The lengths of the months and the weekdays, which are compared with std's calendar for the years 0 to 9999.

The tests compare generated lines with a slow model, and all 32 lines with summer time in the IANA database with the C library's transitions for 2027 and 2028.
