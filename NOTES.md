# Notes

## Open questions
None.

## Rules that must always hold
1. A line means what the notation says: offsets count westward, `M3.2.0` is the second Sunday of
   March, and week five is the last. A line that can't be read is refused, and never guessed at. So
   is a summer name with no dates, such as a bare `EST5EDT`.
2. It's summer time exactly from each year's start to that year's end, or to the next year's end if
   its own came first. That's so in any year, whether or not the new year comes between them. A
   summer that would start after the next year's end never happens, as in `EST5EDT,J365/48,J1/0`.
3. Converting an instant to local time and back always includes the original second.
4. A local time that the clock never shows is a gap, and one that it shows twice gives both
   instants. I'm never given an instant at which the clock shows something else.
5. A year's transitions are all of its changes of offset, in order, and nothing else. A transition
   belongs to its year in UTC.
6. No line, zone, alarm, pause, count, `Instant`, `Year` or `LocalTime` makes a call crash or hang.
7. `resolve` and `transitions` answer in the years past ±146 billion too. Those answers may not be
   `Instant`s, and README.md warns of that.
8. An alarm's rings in a zone are one fixed series. Whichever way I ask, and from whatever instant,
   none is lost, added or given twice. The series is this:
   - An alarm is due at its time of day on its weekdays, on its day of each month (a shorter month's
     last), or on its weekday in week 1 to 5 of each month (5 is the last). The due date picks the
     days, even if the ring lands on another.
   - It isn't due from the first date of its pause to the last, both included, and those dates'
     rings aren't made up afterwards. The due date counts here too.
   - A skipped due time rings at the jump (the default), or when it would have without the jump, or
     not at all. Such a ring, and no other, is marked as moved.
   - A repeated one rings at the first instant (the default), the second, or both.
   - Rings at the same instant are one ring, with the latest of their due times.
   - Rings exist only within the range of instants, so a ring's can always be passed back.
9. At a ring that isn't marked as moved, the clocks show exactly its due time.
10. The time that it takes to find rings depends on how many are given, and not on the length of the
    span or of the pause, or on the year.
11. An alarm with no weekdays, or with a number out of range, is refused without a crash. A weekday
    given twice counts once.
12. An alarm never rings for a date within its pause, whichever way I ask.
13. A pause takes no ring away from any other date.
14. A pause may have any dates that a `LocalTime` can. One with a date that doesn't exist, or whose
    last date is before its first, is refused without a crash.
15. An alarm has at most one pause, so a new one replaces the old. Pausing gives a new alarm and
    changes nothing else: with the pause taken off, it equals the alarm that was never paused.
16. No call keeps a separate program that says `must not panic` from being released, so long as it
    checks its own numbers. It needn't give the package any special trust.

## Other rules
- Only spaces, tabs, carriage returns and line feeds are ignored around a line. Any other whitespace
  there is refused, and so is any inside it.
- `is_summer` means the line's second name, even if that's behind the first, as in Ireland's line.
- If both names have the same offset, each change of name is a transition, but nothing is skipped
  or repeated.
- In a common year, the plain day 365 is 1 January of the next year.
- A summer that ends at the instant it starts never happens. Summers that overlap run together.
- The new year never moves the clocks by itself, as it can with glibc, which looks at one year in UTC
  at a time. So they differ where a change falls outside its own year in UTC, and where the start and
  the end swap places from one year to the next, as in `AAA0BBB,M3.2.0,J70/12`.
- The year before 1 is 0, and the one before that prints as `-0001`. There's no second 60.
- Where the clocks change by more than a day, rings still come in the order of their instants, so
  their due times can be out of order.
- At the ends of the range of instants, a ring that falls outside is dropped. The other instant of a
  repeated time doesn't stand in for it.
- Where two dates' rings would be one, and only the later date is paused, the alarm still rings at
  that instant. The ring then has the earlier date's due time.
