// Reads a time zone from a one-line rule, such as EST5EDT,M3.2.0,M11.1.0, with no zone database.
//
// This file has `parse` and a zone's calls for offsets, local times and transitions. Its calls for
// rings are in src/rings.stet. Alarms are made in src/alarms.stet, and local times and dates in
// src/local_time.stet.

pub module

must not panic

part src/clocks, src/parser, src/rings, src/ring_series, src/ring_lemmas

import scan { Scanner }
import ./src/alarms
import ./src/calendar { day_containing }
import ./src/date_rule { DateRule }
import ./src/local_time { date_of, day_number, to_seconds }
import ./src/notation
import ./src/summer { Change, Schedule, WideInstant, offset_limit, widest_instant }

const first_instant = -(1 << 62)
const last_instant = 1 << 62

// Seconds since the start of 1970 in UTC, without leap seconds, as Moment.seconds() returns. The
// range is ±2^62, or about 146 billion years, which leaves room in an Int to add any offset.
pub type Instant = Int where first_instant <= it <= last_instant

pub type LocalTime = local_time.LocalTime
pub type LocalDate = local_time.LocalDate
pub type Year = local_time.Year
pub type Month = calendar.Month
pub type Weekday = calendar.Weekday
pub type Day = local_time.Day
pub type Hour = local_time.Hour
pub type MinuteOrSecond = local_time.MinuteOrSecond
pub type OffsetSeconds = summer.OffsetSeconds
pub type Alarm = alarms.Alarm
pub type Days = alarms.Days
pub type IfSkipped = alarms.IfSkipped
pub type IfRepeated = alarms.IfRepeated
pub type Pause = alarms.Pause

// One of a zone's two kinds of time.
pub data Offset {
  // The abbreviation, without any angle brackets, as in "EST" or "+0530".
  name: Text,
  // What to add to UTC to get local time. This has the opposite sign to the line's number.
  seconds_east: OffsetSeconds,
  // True for the line's second name, even where that sets the clocks back, as Ireland's does.
  is_summer: Bool,
}

// A change of the clocks. `at` is the first second of the new offset.
pub data Transition { at: Int, before: Offset, after: Offset }

// When a zone's clocks show some local time. A repeated one has the earlier instant first, and a
// gap has the transition at which the clocks jumped over it.
pub type Resolution = unique(Int) | repeated(Int, Int) | gap(Transition)

// Returns the instants at which the clocks show the time, earliest first. A gap has none.
pub fn Resolution.instants(self) -> List<Int> {
  // resolve's claims are stated with this list, so it has to say what a caller's `match` would see.
  claim (self is :gap(_)) == result.is_empty()
  claim if self is :unique(instant) { result == [instant] }
  claim if self is :repeated(earlier, later) { result == [earlier, later] }

  match self {
    :unique(instant) => [instant]
    :repeated(earlier, later) => [earlier, later]
    :gap(_) => []
  }
}

data Summer { offset: Offset, schedule: Schedule } where offset.is_summer

pub type Zone { standard: Offset, summer: Summer? } where not standard.is_summer
  // A summer's start is read on the standard clock, and its end on the summer clock.
  claim if @summer is some(daylight) {
    daylight.schedule.start.offset_before == @standard.seconds_east
      and daylight.schedule.end.offset_before == daylight.offset.seconds_east
  }

pub Zone is Equal

// Reads a line such as "JST-9" or "EST5EDT,M3.2.0,M11.1.0". Only spaces, tabs, carriage returns and
// line feeds are ignored around it.
pub fn parse(line: Str) -> Zone fails ParseError {
  // Every line in the notation is accepted, and means what it says.
  claim if notation.line(line) returns written { succeeds and result.means(written) }

  // Any other is refused, for its first fault.
  claim if notation.line(line) fails refusal { fails error and error.reports(refusal, line) }

  claim terminates

  var scanner = scan.new(line)
  scanner.skip_while(whitespace)
  zone = read_zone(edit scanner)
  scanner.skip_while(whitespace)
  if not scanner.is_at_end() { fail problem_here(scanner, :extra_text) }
  zone
}

// Returns the offset that the zone's clocks are on at this instant.
pub fn Zone.offset_at(self, instant: Instant) -> read Offset {
  claim result == @offset_due(instant)
  claim terminates

  @offset_in_force(instant)
}

// Returns what the zone's clocks show at this instant.
pub fn Zone.to_local(self, instant: Instant) -> LocalTime {
  claim local_time.to_seconds(result) == instant + @offset_at(instant).seconds_east
  claim terminates

  local_time.from_seconds(@clock_at(instant))
}

// Says whether a local time is unique, repeated or skipped, and when it happens.
pub fn Zone.resolve(self, local: LocalTime) -> Resolution {
  spec shown = local_time.to_seconds(local)

  // It gives every instant at which the clocks show this time, and no other.
  claim every instant: WideInstant {
    result.instants().has(instant) == (@clock_at(instant) == shown)
  }

  // That says nothing of a number outside WideInstant's range, so this rules out giving one.
  claim every instant in result.instants() { @clock_at(instant) == shown }

  // The widest offset is spelled out here as a check on `offset_limit`.
  claim every instant in result.instants() { (instant - shown).abs() < 26 * 3600 }

  claim if result is :repeated(earlier, later) { earlier < later }

  // A gap's transition is a real one, and takes the clocks past this time.
  claim if result is :gap(jump) {
    @has_transition(jump) and @clock_at(jump.at - 1) < shown < @clock_at(jump.at)
  }

  claim terminates

  // There are only two offsets, so only two instants could show this time.
  clock = local_time.to_seconds(local)
  by_standard = clock - @standard.seconds_east
  by_summer = clock - (@summer?.offset.seconds_east else @standard.seconds_east)
  earlier = min(by_standard, by_summer)
  later = max(by_standard, by_summer)

  match (@clock_at(earlier) == clock, @clock_at(later) == clock) {
    (true, true) if earlier < later => :repeated(earlier, later)
    (true, _) => :unique(earlier)
    (false, true) => :unique(later)
    (false, false) => :gap(@jump_over(clock, earlier, later))
  }
}

// Returns the changes that fall within this year in UTC, earliest first. There are usually two, and
// none if the zone has no summer time or has it all year.
pub fn Zone.transitions(self, year: Year) -> List<Transition> {
  claim every transition in result {
    summer.is_in_year(transition.at, year) and @has_transition(transition)
  }

  claim every instant: Int {
    if summer.is_in_year(instant, year)
        and @offset_in_force(instant) != @offset_in_force(instant - 1) {
      result.any(transition => transition.at == instant)
    }
  }

  claim every i in 1..result.size { result[i - 1].at < result[i].at }
  claim terminates

  daylight = @summer else return []
  daylight.schedule.switches_in(year).map(at => @transition_at(at))
}
