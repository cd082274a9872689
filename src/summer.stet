// When summer time is in force. Instants are seconds since the start of 1970 in UTC.

import ./calendar { WideYear, day_containing, first_of_year, seconds_per_day, year_of }
import ./date_rule { DateRule }
import ./local_time { LocalTime, Year, to_seconds }

// No offset is as large as this. A line can write up to 24:59:59 either way, and summer time may
// add an hour to that.
pub const offset_limit = 26 * 3600

pub type OffsetSeconds = Int where -offset_limit < it < offset_limit

// Seconds from midnight, up to 167:59:59 either way.
pub type ChangeTime = Int where -168 * 3600 < it < 168 * 3600

// A year whose neighbors are WideYears too.
pub type PeriodYear = Int where -200_000_000_000 <= it <= 200_000_000_000

pub const widest_instant = 5_000_000_000_000_000_000

// An instant, or a guess at one that was made from a local time.
pub type WideInstant = Int where -widest_instant <= it <= widest_instant

// When the clocks change, so the second before it is a WideInstant too. As a type, this removes a
// guard in `Zone.transitions` that a user's `must not panic` can't always rule out from the claims.
pub type ChangeInstant = Int where -widest_instant < it <= widest_instant

// A yearly change of the clocks. Its time is read on the clock as it was before the change.
pub data Change { date: DateRule, time: ChangeTime, offset_before: OffsetSeconds }

pub fn Change.instant_in(self, year: WideYear) -> Int {
  claim result + @offset_before == @reading_in(year)

  @date.day_in(year) * seconds_per_day + @time - @offset_before
}

// What a clock shows when the change is due, as a count of seconds.
pub spec fn Change.reading_in(self, year: WideYear) -> Int {
  @date.day_in(year) * 24 * 60 * 60 + @time
}

pub data Schedule { start: Change, end: Change }

// Whether the instant is in the summer that starts in this year. If the year's own end comes before
// its start, that summer lasts until the next year's end.
pub fn Schedule.summer_has(self, year: PeriodYear, instant: Int) -> Bool {
  spec started = @start.instant_in(year)
  spec has_ended =
    started <= @end.instant_in(year) <= instant or @end.instant_in(year + 1) <= instant

  claim result == (started <= instant and not has_ended)

  start = @start.instant_in(year)
  end = @end.instant_in(year)
  start <= instant < if start <= end { end } else { @end.instant_in(year + 1) }
}

pub fn Schedule.is_summer(self, instant: WideInstant) -> Bool {
  claim result == any year: PeriodYear { @summer_has(year, instant) }

  // A change can fall about a week outside its own year. So the next year's summer may have begun,
  // and one that crosses the new year may still be running from two years ago.
  now = year_of(day_containing(instant))
  @summer_has(now, instant)
    or @summer_has(now - 1, instant)
    or @summer_has(now + 1, instant)
    or @summer_has(now - 2, instant)
}

// Whether the instant falls in this year in UTC.
pub fn is_in_year(instant: Int, year: Year) -> Bool {
  spec first = LocalTime { year, month: 1, day: 1 }
  spec last = LocalTime { year, month: 12, day: 31, hour: 23, minute: 59, second: 59 }

  claim result == (to_seconds(first) <= instant <= to_seconds(last))

  first_of_year(year) * seconds_per_day <= instant < first_of_year(year + 1) * seconds_per_day
}

// Returns the instants of this year, in UTC, at which summer time begins or ends.
pub fn Schedule.switches_in(self, year: Year) -> List<ChangeInstant> {
  claim every instant in result { @switches_at(instant, year) }
  claim every instant: Int {
    if @switches_at(instant, year) { result.has(instant) }
  }

  claim every i in 1..result.size { result[i - 1] < result[i] }

  // A change does nothing where two summers meet or overlap, so each one is tested.
  var switches = @changes_around(year).filter(instant => @switches_at(instant, year))
  switches.sort()
  switches.dedup()
  switches
}

// A neighboring year's change may fall in this one.
fn Schedule.changes_around(self, year: Year) -> [ChangeInstant; 6] {
  claim every instant: Int {
    if @switches_at(instant, year) { result.has(instant) }
  }

  prove every instant: Int {
    if @switches_at(instant, year) { @start.is_near(instant, year) or @end.is_near(instant, year) }
  } by {
    switch_is_a_change(self, instant, year)
  }

  [
    @start.instant_in(year - 1),
    @end.instant_in(year - 1),
    @start.instant_in(year),
    @end.instant_in(year),
    @start.instant_in(year + 1),
    @end.instant_in(year + 1),
  ]
}

fn Schedule.switches_at(self, instant: Int, year: Year) -> Bool {
  is_in_year(instant, year) and @is_summer(instant) != @is_summer(instant - 1)
}

// Whether the instant is this change's, in the year or a neighboring one.
spec fn Change.is_near(self, instant: Int, year: Year) -> Bool {
  instant == @instant_in(year - 1)
    or instant == @instant_in(year)
    or instant == @instant_in(year + 1)
}

proof fn change_stays_near(change: Change, own_year: WideYear, year: Year) {
  claim if is_in_year(change.instant_in(own_year), year) { year - 1 <= own_year <= year + 1 }
}

proof fn edge_is_a_change(schedule: Schedule, instant: Int, year: Year, own_year: PeriodYear) {
  require is_in_year(instant, year)

  claim if schedule.summer_has(own_year, instant) != schedule.summer_has(own_year, instant - 1) {
    schedule.start.is_near(instant, year) or schedule.end.is_near(instant, year)
  }

  // A summer has three possible edges: its start, its own year's end and the next year's end.
  change_stays_near(schedule.start, own_year, year)
  change_stays_near(schedule.end, own_year, year)
  change_stays_near(schedule.end, own_year + 1, year)
}

proof fn switch_is_a_change(schedule: Schedule, instant: Int, year: Year) {
  require schedule.switches_at(instant, year)

  claim schedule.start.is_near(instant, year) or schedule.end.is_near(instant, year)

  prove every own_year: PeriodYear {
    if schedule.summer_has(own_year, instant) != schedule.summer_has(own_year, instant - 1) {
      schedule.start.is_near(instant, year) or schedule.end.is_near(instant, year)
    }
  } by {
    edge_is_a_change(schedule, instant, year, own_year)
  }
}

// The clocks change in the same direction only about once a year.
pub proof fn like_switches_are_far_apart(schedule: Schedule, a: WideInstant, b: WideInstant) {
  require a > -widest_instant, b > -widest_instant
  require schedule.is_summer(a - 1) != schedule.is_summer(a)
  require schedule.is_summer(b - 1) != schedule.is_summer(b)
  require schedule.is_summer(a) == schedule.is_summer(b)

  claim a == b or (a - b).abs() > 300 * seconds_per_day

  spec change = if schedule.is_summer(a) { schedule.start } else { schedule.end }
  prove any year: WideYear { change.instant_in(year) == a }
  prove any year: WideYear { change.instant_in(year) == b }
  prove every one: WideYear {
    every other: WideYear {
      if one < other {
        change.instant_in(other) - change.instant_in(one) > 300 * seconds_per_day
      }
    }
  }
}
