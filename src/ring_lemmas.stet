// Lemmas about the series in ring_series.stet: only one jump skips a time, and any 80 days outside
// a pause have a ring. None of it is built.

part of tzrule

proof fn one_jump_skips_a_time(zone: Zone, a: Int, b: Int, clock: Int) {
  claim if zone.jumps_over(a, clock) and zone.jumps_over(b, clock) { a == b }

  if zone.summer is some(daylight) and zone.jumps_over(a, clock) and zone.jumps_over(b, clock) {
    summer.like_switches_are_far_apart(daylight.schedule, a, b)
  }
}

// Whether any pause ends before the date that the clocks show at `from`, or begins after that at
// `to`.
internal spec fn Zone.is_clear_of_pause(self, alarm: Alarm, from: Instant, to: Instant) -> Bool {
  pause = alarm.pause else return true
  day_number(pause.last) < day_containing(@clock_at(from))
    or day_number(pause.first) > day_containing(@clock_at(to))
}

// Any 80 days outside the pause have a ring, whatever the clocks skip, so a search never has far to
// go.
internal proof fn rings_are_never_far_apart(zone: Zone, alarm: Alarm, from: Instant, to: Instant) {
  require to - from >= 80 * 86_400, zone.is_clear_of_pause(alarm, from, to)

  claim any ring: Ring { zone.calls_for(alarm, ring) and from < ring.at <= to }

  // These are too far apart for one jump to skip both, and too close for two jumps to.
  spec one = alarms.time_set_soon(alarm, day_containing(from) + 3)
  spec other = alarms.time_set_soon(alarm, day_number(date_of(one)) + 3)
  if zone.resolve(one) is :gap(a)
      and zone.resolve(other) is :gap(b)
      and zone.summer is some(daylight) {
    summer.like_switches_are_far_apart(daylight.schedule, a.at, b.at)
  }

  a_time_that_is_shown_rings(zone, alarm, one)
  a_time_that_is_shown_rings(zone, alarm, other)
}

proof fn a_time_that_is_shown_rings(zone: Zone, alarm: Alarm, due: LocalTime) {
  require alarms.is_due(alarm, due), to_seconds(due).abs() <= last_instant - offset_limit

  claim zone.resolve(due) is :gap(_)
    or any ring: Ring { zone.calls_for(alarm, ring) and ring.due == due }

  if zone.resolve(due) is :unique(at) {
    prove zone.calls_for(alarm, Ring { at, due, is_moved: false })
  }

  if zone.resolve(due) is :repeated(earlier, later) {
    spec at = if alarm.if_repeated is :second { later } else { earlier }
    prove zone.calls_for(alarm, Ring { at, due, is_moved: false })
  }
}
