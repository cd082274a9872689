# Notes

## Open questions
- **What should a line with a summer name and no dates mean, as in `EST5EDT`?** POSIX leaves it
  open, and C libraries fill in the dates of the United States, which would be silently wrong for
  `CET-1CEST`. It's refused, with an error of its own.
- **Which year does a transition near midnight on New Year's Eve belong to?** It's listed under
  its year in UTC, so each one is in exactly one year's list.
- **Should `resolve` and `transitions` refuse the years past ±146 billion?** A `Year` reaches further
  than an `Instant`, so that every instant has a local time. Out there they give the right number,
  but passing it to `to_local` or `offset_at` can panic in the caller. They still answer, and
  README.md says to check the number.

## Rules that must always hold
1. A line means what the notation says: offsets count westward, `M3.2.0` is the second Sunday of
   March, and week five is the last. A line that can't be read is refused, and never guessed at.
2. It's summer time exactly from each year's start to the end that follows it, in any year, whether
   or not the new year comes between them.
3. Converting an instant to local time and back always includes the original second.
4. A local time that the clock never shows is a gap, and one that it shows twice gives both
   instants. I'm never given an instant at which the clock shows something else.
5. A year's transitions are all of its changes of offset, in order, and nothing else.
6. No line, instant or year crashes or hangs my program.

## Other rules
- Whitespace around a line, such as a final newline, is ignored. Whitespace inside it is refused.
- A number may be padded with zeros to two digits, or three for a day of the year or a transition's
  hour. So `-0530` and `/0100` are refused, and not read as hours.
- `is_summer` means the line's second name, even if that's behind the first, as in Ireland's line.
- If both names have the same offset, each change of name is a transition, but nothing is skipped
  or repeated.
- In a common year, the plain day 365 is 1 January of the next year.
- A summer that ends at the instant it starts never happens. Nor does one that starts after the next
  year's end. Summers that overlap run together.
- The year before 1 is 0, and the one before that prints as `-0001`. There's no second 60.
