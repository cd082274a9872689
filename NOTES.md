# Notes

## Open questions
None.

## Rules that must always hold
1. A line means what README.md's notation says. One that can't be read is refused, and never guessed
   at.
2. It's summer time exactly from each year's start to that year's end, or to the next year's end if
   its own came first. That's so in any year, whether or not the new year comes between them.
3. Resolving a local time gives every instant at which the clocks show it, and no other. So a time
   that they never show is a gap, one that they show twice gives both instants, and converting an
   instant to local time and back always includes the original second.
4. A year's transitions are all of its changes of offset, in order, and nothing else. A transition
   belongs to its year in UTC.
5. An alarm's rings in a zone are one fixed series, which follows its days, time and choices as
   README.md describes. Whichever way a caller asks, and from whatever instant, none is lost, added
   or given twice. Rings exist only within the range of instants, so a ring's can be passed back.
6. A ring is marked as moved exactly when the clocks skip its due time. At any other ring, they show
   exactly its due time.
7. A pause takes away the rings that are due from its first date to its last, both included, and no
   others. They aren't made up afterwards. It may have any dates that a `LocalTime` can. Pausing
   gives a new alarm, in which this pause replaces any other and nothing else has changed.
8. No line, zone, alarm, pause, count, `Instant`, `Year` or `LocalTime` makes a call crash or hang,
   even in the years past ±146 billion. An alarm with no weekdays or a number out of range is
   refused, and so is a pause whose dates don't exist or are out of order. A separate program that
   says `must not panic` and checks its own numbers is released whichever calls it makes, and needn't
   give the package any special trust.
9. The time that it takes to find rings depends on how many are given, and not on the length of the
   span or of the pause, or on the year.

## Other rules
- `is_summer` means the line's second name, even if that's behind the first, as in Ireland's line.
- If both names have the same offset, each change of name is a transition, but nothing is skipped
  or repeated.
- In a common year, the plain day 365 is 1 January of the next year.
- A summer never happens if it ends at the instant it starts, or if it would start after the next
  year's end, as in `EST5EDT,J365/48,J1/0`. Summers that overlap run together.
- The year before 1 is 0, and the one before that prints as `-0001`. There's no second 60.
- Where the clocks change by more than a day, rings still come in the order of their instants, so
  their due times can be out of order.
- At the ends of the range of instants, the other instant of a repeated time doesn't stand in for a
  ring that falls outside.
