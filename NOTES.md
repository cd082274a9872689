# Notes

## Open questions
- **Is there a summer if a start falls after the next year's end?** `EST5EDT,J365/48,J1/0` starts on
  2 January and ends on 1 January. It's read as a summer that's over before it begins, so it's
  standard time all year, as it is in July with glibc. But `EST5EDT,J2/0,J1/0` names the same
  instants, and has summer on all but one day, which sits badly with "work like any other". The
  alternative is to run on to the following end. That would give `AAA0BBB,365/0,0/0`, which has a day
  of summer in leap years, a year of it in the others. No line in the IANA database is affected.
- **What should a line with a summer name and no dates mean, as in `EST5EDT`?** POSIX leaves it
  open, and C libraries fill in the dates of the United States, which would be silently wrong for
  `CET-1CEST`. It's refused, with an error of its own.
- **Which year does a transition near midnight on New Year's Eve belong to?** It's listed under
  its year in UTC, so each one is in exactly one year's list.
- **Should `resolve` and `transitions` refuse the years past ±146 billion?** A `Year` reaches further
  than an `Instant`, so that every instant has a local time. Out there they give the right number,
  but passing it to `to_local` or `offset_at` can panic in the caller, as printing New York's
  transitions for the year 147 billion does. They still answer, and README.md says to check the
  number. Other ranges would only move the edge, since an offset can take either kind of time past
  the other's limit. The alternative is for both calls to fail there, in every caller's signature.

## Rules that must always hold
1. A line means what the notation says: offsets count westward, `M3.2.0` is the second Sunday of
   March, and week five is the last. A line that can't be read is refused, and never guessed at.
2. It's summer time exactly from each year's start to that year's end, or to the next year's end if
   its own came first. That's so in any year, whether or not the new year comes between them.
3. Converting an instant to local time and back always includes the original second.
4. A local time that the clock never shows is a gap, and one that it shows twice gives both
   instants. I'm never given an instant at which the clock shows something else.
5. A year's transitions are all of its changes of offset, in order, and nothing else.
6. No line, `Instant`, `Year` or `LocalTime` makes a call crash or hang.

## Other rules
- Whitespace around a line, such as a final newline, is ignored. Whitespace inside it is refused.
- `is_summer` means the line's second name, even if that's behind the first, as in Ireland's line.
- If both names have the same offset, each change of name is a transition, but nothing is skipped
  or repeated.
- In a common year, the plain day 365 is 1 January of the next year.
- A summer that ends at the instant it starts never happens. Nor does one that starts after the next
  year's end. Summers that overlap run together.
- The new year never moves the clocks by itself, as it can with glibc, which looks at one year in UTC
  at a time. So they differ where a change falls outside its own year in UTC, and where the start and
  the end swap places from one year to the next, as in `AAA0BBB,M3.2.0,J70/12`.
- The year before 1 is 0, and the one before that prints as `-0001`. There's no second 60.
