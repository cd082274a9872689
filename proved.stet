// Laws about several calls, and harm that must never happen. Nothing imports this file.

import ./src/calendar { WideYear }
import ./src/local_time
import ./src/summer { Change, PeriodYear, Schedule }
import ./tzrule { Alarm, Instant, LocalTime, Ring, Transition, Year, Zone }

// Converting an instant to local time and back always includes the original second.
pub proof fn round_trip_includes_the_instant(zone: Zone, instant: Instant) {
  claim zone.resolve(zone.to_local(instant)).instants().has(instant)
}

// Nobody is given an instant at which the clocks show something else, and no time that they do show
// is called a gap.
pub proof fn resolving_is_exact(zone: Zone, local: LocalTime, instant: Instant) {
  claim zone.resolve(local).instants().has(instant) == (zone.to_local(instant) == local)

  local_time.seconds_identify(zone.to_local(instant), local)
}

// A year's list agrees with what `offset_at` tells a caller, second by second.
pub proof fn transitions_are_exact(zone: Zone, year: Year, before: Instant, at: Instant) {
  require at == before + 1

  spec change = Transition { at, before: zone.offset_at(before), after: zone.offset_at(at) }

  claim zone.transitions(year).has(change)
    == (summer.is_in_year(at, year) and change.before != change.after)
}

// The year that a transition is listed under is the one that a calendar in UTC shows.
pub proof fn a_year_is_that_of_utc(instant: local_time.ClockSeconds, year: Year) {
  spec shown = local_time.from_seconds(instant).year

  claim summer.is_in_year(instant, year) == (shown == year)
}

// The clocks never go to summer time except at a start, or leave it except at an end. So the new
// year can't move them by itself.
pub proof fn clocks_change_only_when_due(schedule: Schedule, instant: Instant) {
  spec was_summer = schedule.is_summer(instant - 1)
  spec is_summer = schedule.is_summer(instant)

  claim if is_summer and not was_summer {
    any year: WideYear { schedule.start.instant_in(year) == instant }
  }

  claim if was_summer and not is_summer {
    any year: WideYear { schedule.end.instant_in(year) == instant }
  }
}

// Nobody is left on summer time between an end and the next start, in the north or in the south.
pub proof fn winter_is_on_standard_time(schedule: Schedule, year: Year, instant: Instant) {
  spec start = schedule.start.instant_in(year)
  spec end = schedule.end.instant_in(year)
  spec next_start = schedule.start.instant_in(year + 1)

  claim if start <= end <= instant < next_start or end <= instant < start {
    not schedule.is_summer(instant)
  }
}

// An instant that the package gives can be passed back to it without a panic. That isn't so in the
// outermost years, which a Year reaches and an Instant doesn't.
pub proof fn answers_can_be_passed_back(zone: Zone, local: LocalTime, year: Year) {
  claim if year.abs() <= 146_000_000_000 {
    every transition in zone.transitions(year) { Instant.of(transition.at) is not none }
  }

  claim if local.year.abs() <= 146_000_000_000 {
    every instant in zone.resolve(local).instants() { Instant.of(instant) is not none }
  }

  claim if local.year.abs() <= 146_000_000_000 and zone.resolve(local) is :gap(jump) {
    Instant.of(jump.at) is not none
  }
}

// No two of an alarm's rings are at the same instant, so an instant says which ring is meant.
pub proof fn an_instant_has_one_ring(zone: Zone, alarm: Alarm) {
  claim every a: Ring, b: Ring {
    if zone.has_ring(alarm, a) and zone.has_ring(alarm, b) and a.at == b.at { a == b }
  } by {
    local_time.seconds_identify(a.due, b.due)
  }
}

// A loop over `rings` gets the earliest rings of the span, once each and in order. It only misses
// any if it has as many as it asked for.
pub fn rings_are_exact(
  zone: Zone,
  alarm: Alarm,
  after: Instant,
  until: Instant,
  most: Int,
) -> List<Ring> {
  claim result.size <= max(most, 0)
  claim every ring in result { zone.has_ring(alarm, ring) and after < ring.at <= until }
  claim every i in 1..result.size { result[i - 1].at < result[i].at }
  claim every ring: Ring {
    if zone.has_ring(alarm, ring) and after < ring.at <= until and not result.has(ring) {
      result.size >= most and every given in result { given.at < ring.at }
    }
  }

  var rings = zone.rings(alarm, after, until, most), given = List<Ring>()
  loop {
    invariant rings.most == most - given.size and given.size <= max(most, 0)
    invariant rings.after == (given.last()?.at else after) and rings.after >= after
    invariant every ring: Ring {
      if zone.has_ring(alarm, ring) and after < ring.at <= rings.after { given.has(ring) }
    }

    next = rings.next() else return given
    proof an_instant_has_one_ring(zone, alarm)
    given.push(next)
  }
}

// A device that sleeps until the next ring finds that same ring as the last when it wakes. If it
// wakes early, it's still told of that ring, and of no new one in the meantime.
pub proof fn sleeping_loses_no_ring(zone: Zone, alarm: Alarm, slept: Instant, woke: Instant) {
  require slept <= woke

  spec next = zone.next_ring(alarm, slept)
  spec last = zone.last_ring(alarm, woke)

  claim if next?.at == woke { last == next }
  claim if next is not some(ring) or woke < ring.at {
    zone.next_ring(alarm, woke) == next and last == zone.last_ring(alarm, slept)
  }

  an_instant_has_one_ring(zone, alarm)
}

// Nobody is woken at the wrong time without being told, or told so when the time did happen.
pub proof fn only_a_moved_ring_is_off_time(zone: Zone, alarm: Alarm, ring: Ring) {
  require zone.has_ring(alarm, ring)

  claim (zone.to_local(ring.at) == ring.due) == not ring.is_moved
  claim ring.is_moved == (zone.resolve(ring.due) is :gap(_))

  local_time.seconds_identify(zone.to_local(ring.at), ring.due)
}

// No zone silences an alarm. Away from the ends of the range, there's a ring within 80 days each
// way, unless the alarm is paused on some of them.
pub proof fn an_alarm_keeps_ringing(zone: Zone, alarm: Alarm, from: Instant, to: Instant) {
  require to - from == 80 * 86_400, zone.is_clear_of_pause(alarm, from, to)

  claim zone.next_ring(alarm, from) is some(next) and next.at <= to
  claim zone.last_ring(alarm, to) is some(last) and last.at > from

  tzrule.rings_are_never_far_apart(zone, alarm, from, to)
}

// Whether the time's date is within the pause, as a user would tell from the dates that read back.
// This checks the package's numbering of days, so it mustn't use that.
spec fn is_paused(alarm: Alarm, due: LocalTime) -> Bool {
  pause = alarm.pause else return false
  date = (due.year, due.month, due.day)
  (pause.first.year, pause.first.month, pause.first.day) <= date
    and date <= (pause.last.year, pause.last.month, pause.last.day)
}

// A pause drops what its own dates call for. It drops nothing else, and makes nothing up.
pub proof fn a_pause_is_exact(zone: Zone, alarm: Alarm) {
  claim every ring: Ring {
    zone.calls_for(alarm, ring)
      == (zone.calls_for(alarm.without_pause(), ring) and not is_paused(alarm, ring.due))
  } by {
    if alarm.pause is some(pause) {
      local_time.days_are_in_order(pause.first, local_time.date_of(ring.due))
      local_time.days_are_in_order(pause.last, local_time.date_of(ring.due))
    }
  }
}

// The heating never comes on for a date when its owner is away, whichever way a program asks.
pub proof fn a_paused_date_never_rings(
  zone: Zone,
  alarm: Alarm,
  after: Instant,
  until: Instant,
  most: Int,
) {
  claim if zone.next_ring(alarm, after) is some(next) { not is_paused(alarm, next.due) }
  claim if zone.last_ring(alarm, until) is some(last) { not is_paused(alarm, last.due) }
  claim every ring in rings_are_exact(zone, alarm, after, until, most) {
    not is_paused(alarm, ring.due)
  }

  a_pause_is_exact(zone, alarm)
}

// Nobody comes home to a cold house because of a pause.
pub proof fn a_pause_takes_no_other_ring(zone: Zone, alarm: Alarm, ring: Ring) {
  require not is_paused(alarm, ring.due)

  claim if zone.has_ring(alarm.without_pause(), ring) { zone.has_ring(alarm, ring) }

  // The instant still has a ring even if, with no pause, a paused date's would have stood for this
  // one.
  claim if zone.calls_for(alarm.without_pause(), ring) {
    zone.last_ring(alarm, ring.at)?.at == ring.at
  }

  a_pause_is_exact(zone, alarm)
}
