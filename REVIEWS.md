# Reviews

## 2027-01-07: the whole package, at c2a439e
**No bug found.**

### What was tried
Everything was called from a separate project, which added the package as README.md says.
- README.md's three examples print what it says they do.
- 20,000 generated zones were compared with a separately written Python model, in 1.6 million calls
  for offsets, transitions, `resolve` and the three ways of asking for rings. None differed. They had
  the widest offsets and times, changes across the new year, the years 0 and 2100 and both ends of
  the range. Alarms were due at the edges of gaps and repeats, and had pauses set, replaced and taken
  off. About 2,000 rings shared an instant with another date's.
- The 32 real lines agreed with the C library at 119,000 instants, which include both sides of each
  transition from 1971 to 2400.
- Odd lines were refused with a problem and a position: an empty one, `America/New_York`, `IST-0530`,
  a million digits, and ones with a NUL, a byte order mark or a Unicode minus. A 10 MB name is read.
- Bad alarms and pauses were refused without a crash, even with the largest and smallest `Int`s. An
  importer can't build or edit an `Alarm` to get around those checks.
- A million daily rings took 0.5 s, from 1970 or from the first instant. 200,000 searches took about
  0.2 s, whether the pause was two years or 280 billion. An alarm that's paused for every year has no
  rings.

### For the owner to decide
These are named in README.md or NOTES.md, and work as described there, but could hurt a user.
1. **An alarm can go off on the first day of its pause.** In Greenland's line,
   `<-02>2<-01>,M3.5.0/-1,M10.5.0/0`, a daily 23:30 alarm that's paused from 2027-03-28 rings at
   1806195600, which is 00:00 on that date. It's the 27th's ring, moved by the jump. The ticket asks
   for this, since the due date counts.
2. **A `LocalTime { … }` with no such date, such as 30 February, panics in the caller.** README.md's
   first example builds one that way, so it may be copied for numbers that a user typed.
   `LocalTime.of` is the safe way, and README.md says so further down.
3. **A device may disagree with one that uses glibc,** on lines that the IANA database doesn't have.
   `AAA0BBB,M3.2.0,J70/12` is on summer time at 1864598400 (2029-02-01), and `EST5EDT,0/0,J365/25` is
   at 1830301200 (New Year's Eve 2027). glibc has standard time for both.
4. **A pause can seem not to work where a zone skips a whole day.** In `<-10>10<+14>-14,J364/0,J60/0`,
   a daily 06:45 alarm with `:late`, paused on 2027-12-31, still rings at 06:45 on that date
   (1830185100), for the skipped 30th. The ticket's second "must hold" calls for it.
5. **`rings(…).list()` is limited only by its span and count.** Five million rings took 306 MB, so a
   program has to limit a count that comes from outside, or loop over the rings.

The owner has already settled three other gaps, and they're as NOTES.md says. A bare `EST5EDT` is
refused, `EST5EDT,J365/48,J1/0` has no summer, and an answer from `resolve` in the year 150 billion
panics in a caller that passes it back unchecked.

## 2027-01-07: a second look, where the first didn't, at 3ee3096
**No bug found.**

### What was tried
Everything was called from separate projects that added the package.
- All 95 lines of the IANA database, of which 63 have no summer time, agreed with Python's `zoneinfo`
  in 2096, 2100, 2400 and 9997, on names, offsets, weekdays, transitions and round trips.
- In those zones, 31,000 paused alarms gave 1.2 million rings, and all matched rings worked out from
  `zoneinfo`. They had every kind of days and every choice, and times at the edges of each change.
  Walking each year backward with `last_ring` gave the same rings.
- The plain, `--dev` and `--js` builds gave the same answers to all of that, and around ±2^31, 2^32,
  ±2^53 and both ends of the range.
- `rings` kept to its series when it was copied midway, asked again after its end, paged by 1 to 8,
  made from temporary values or used by 32 tasks. So did its `count`, `first`, `last`, `get` and `has`.
  Replacing the zone or the alarm inside a loop over it doesn't compile.
- 1.5 million lines, with every run of up to four of 22 tokens in each of six places, were accepted
  just when a regular expression written from README.md's table matched.
- Text that resembles a line was refused: `TZ=EST5`, `:EST5`, `UTC`, `IST-5.5`, weekday 7, and a line
  in quotes, with a comment or given twice.

### For the owner to decide
None of these is a wrong answer or a crash, but each could get in a user's way.
1. **A program that says `must not panic` can't be released if it calls `resolve` or asks for rings.**
   `stet release` refuses this one, saying that "`resolve` may panic" at tzrule.stet:187 and one other
   place:
   ```stet
   must not panic

   import local/tzrule { LocalTime }

   fn main() {
     zone = tzrule.parse("EST5EDT,M3.2.0,M11.1.0")
     local = LocalTime.of(2027, 11, 7, 1, 30) else return
     Console.print("{zone.resolve(local).instants()}")
   }
   ```
   It refuses `next_ring`, `last_ring` and `rings` too, but not `offset_at`, `to_local`, `transitions`
   or making and pausing an alarm. That would surprise someone who read "Nothing panics inside the
   package". I saw no panic, and the package's own release proves every guard, so it may be a limit of
   the toolchain. With `must only panic explicitly`, or with no such line, the program is released.
2. **`/130`, typed for 1:30, is silently read as 130 hours.** `GMT0BST,M3.5.0/130,M10.5.0/2` starts
   summer at 1806660000, on 2 April 2027 and not 28 March. `/030` is 30 hours. The notation allows
   both, and glibc reads `/130` the same way. But README.md's refusal of `/0100` may suggest that this
   slip is always caught.
3. **A device has to save an alarm field by field.** A caller's record can't be `Json` if it holds an
   `Alarm`, a `Pause` or a `LocalTime`, or `Bytes` if it holds an `Alarm`. Rebuilding one with
   `Alarm.of` and then `with_pause` gives an equal alarm. README.md doesn't show that, and a program
   that forgets the second call loses the pause at a restart.
4. **Editing a `LocalTime` can panic in the caller,** as `time.day += 1` or `time.month += 1` does on
   31 January. README.md warns only of building one.
5. **A form feed, a vertical tab or a no-break space around a line is refused.** NOTES.md says that
   whitespace there is ignored, which holds for spaces, tabs, CR and LF.

The owner has since decided every point in both lists. These five are dealt with: such a program is
now released, and README.md covers the other four. The rest stay as the package has them.
