# Reviews

## 2027-01-07: the whole package, at c2a439e
**No bug found.**

### What was tried
Everything was called from a separate project, which added the package as README.md says.
- README.md's three examples print what it says they do.
- 20,000 generated zones were compared with a separately written Python model, in 1.6 million calls
  for offsets, transitions, `resolve` and the three ways of asking for rings. None differed. They had
  the widest offsets and times, changes across the new year, the years 0 and 2100 and both ends of
  the range. Alarms were due at the edges of gaps and repeats, and had pauses set, replaced and taken
  off. About 2,000 rings shared an instant with another date's.
- The 32 real lines agreed with the C library at 119,000 instants, which include both sides of each
  transition from 1971 to 2400.
- Odd lines were refused with a problem and a position: an empty one, `America/New_York`, `IST-0530`,
  a million digits, and ones with a NUL, a byte order mark or a Unicode minus. A 10 MB name is read.
- Bad alarms and pauses were refused without a crash, even with the largest and smallest `Int`s. An
  importer can't build or edit an `Alarm` to get around those checks.
- A million daily rings took 0.5 s, from 1970 or from the first instant. 200,000 searches took about
  0.2 s, whether the pause was two years or 280 billion. An alarm that's paused for every year has no
  rings.

### For the owner to decide
These are named in README.md or NOTES.md, and work as described there, but could hurt a user.
1. **An alarm can go off on the first day of its pause.** In Greenland's line,
   `<-02>2<-01>,M3.5.0/-1,M10.5.0/0`, a daily 23:30 alarm that's paused from 2027-03-28 rings at
   1806195600, which is 00:00 on that date. It's the 27th's ring, moved by the jump. The ticket asks
   for this, since the due date counts.
2. **A `LocalTime { … }` with no such date, such as 30 February, panics in the caller.** README.md's
   first example builds one that way, so it may be copied for numbers that a user typed.
   `LocalTime.of` is the safe way, and README.md says so further down.
3. **A device may disagree with one that uses glibc,** on lines that the IANA database doesn't have.
   `AAA0BBB,M3.2.0,J70/12` is on summer time at 1864598400 (2029-02-01), and `EST5EDT,0/0,J365/25` is
   at 1830301200 (New Year's Eve 2027). glibc has standard time for both.
4. **A pause can seem not to work where a zone skips a whole day.** In `<-10>10<+14>-14,J364/0,J60/0`,
   a daily 06:45 alarm with `:late`, paused on 2027-12-31, still rings at 06:45 on that date
   (1830185100), for the skipped 30th. The ticket's second "must hold" calls for it.
5. **`rings(…).list()` is limited only by its span and count.** Five million rings took 306 MB, so a
   program has to limit a count that comes from outside, or loop over the rings.

The owner has already settled three other gaps, and they're as NOTES.md says. A bare `EST5EDT` is
refused, `EST5EDT,J365/48,J1/0` has no summer, and an answer from `resolve` in the year 150 billion
panics in a caller that passes it back unchecked.
