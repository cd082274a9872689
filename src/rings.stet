// Finds when an alarm rings in a zone. The claims' terms are defined in ring_series.stet.

part of tzrule

pub data Ring {
  at: Instant,
  // The clocks show this time at the ring, unless it was moved.
  due: LocalTime,
  // True if the clocks skipped the due time.
  is_moved: Bool,
}

// Returns the first ring strictly after this instant, or none if there are no more within the range
// of instants.
pub fn Zone.next_ring(self, alarm: Alarm, after: Instant) -> Ring? {
  claim if result is some(next) { @has_ring(alarm, next) and next.at > after }
  claim every ring: Ring {
    if @calls_for(alarm, ring) and ring.at > after { result is some(next) and next.at <= ring.at }
  }

  claim terminates

  // Every ring is nearer than `offset_limit` to its due time, read as UTC. The clocks can change by
  // more than a day, so a later day's ring may come sooner. The search goes on until none could. Of
  // rings at the same instant, it keeps the last that it meets.
  var found: Ring? = none
  var day = day_containing(after - offset_limit)
  while day <= day_containing((found?.at else last_instant) + offset_limit) {
    invariant if found is some(next) {
      @calls_for(alarm, next) and next.at > after and next.due_day() < day
    }

    invariant every other: Ring {
      if @calls_for(alarm, other) and other.at > after and other.due_day() < day {
        found is some(next) and (next.at < other.at or next.stands_for(other))
      }
    }

    decreases alarms.widest_search_day - day

    if @rings_due_on(alarm, day).first_where(ring => ring.at > after) is some(ring) {
      if ring.at <= (found?.at else last_instant) { found = ring }
    }

    // A pause may last for billions of years, so it's passed in one step.
    if alarm.pause is some(pause) and alarms.pause_has_day(pause, day) {
      day = day_number(pause.last)
    }

    day += 1
  }

  found
}

// Returns the last ring at or before this instant, or none if there's none within the range of
// instants.
pub fn Zone.last_ring(self, alarm: Alarm, until: Instant) -> Ring? {
  claim if result is some(last) { @has_ring(alarm, last) and last.at <= until }
  claim every ring: Ring {
    if @calls_for(alarm, ring) and ring.at <= until { result is some(last) and last.at >= ring.at }
  }

  claim terminates

  // This searches backward, so of rings at the same instant, it keeps the first that it meets.
  var found: Ring? = none
  var day = day_containing(until + offset_limit)
  while day >= day_containing((found?.at else first_instant) - offset_limit) {
    invariant if found is some(last) {
      @calls_for(alarm, last) and last.at <= until and last.due_day() > day
    }

    invariant every other: Ring {
      if @calls_for(alarm, other) and other.at <= until and other.due_day() > day {
        found is some(last) and (last.at > other.at or last.stands_for(other))
      }
    }

    decreases alarms.widest_search_day + day

    if @rings_due_on(alarm, day).last_where(ring => ring.at <= until) is some(ring) {
      if found is not some(latest) or ring.at > latest.at { found = ring }
    }

    if alarm.pause is some(pause) and alarms.pause_has_day(pause, day) {
      day = day_number(pause.first)
    }

    day -= 1
  }

  found
}

// Gives the rings after one instant, up to and including another, earliest first, and no more than
// `most` of them. Loop over the result with `for`, or call its `list()`.
pub fn Zone.rings(self, alarm: Alarm, after: Instant, until: Instant, most: Int) -> Rings {
  claim terminates

  Rings { zone: self, alarm, after, until, most }
}

// The rings that are still to be given. Each is found when it's asked for, since a span can have
// more than would fit in memory.
pub type Rings {
  internal zone: read Zone,
  internal alarm: read Alarm,
  internal after: Instant,
  internal until: Instant,
  internal most: Int,
}

pub Rings is Iterator {
  fn next(edit self) -> Ring? {
    // A user's `must not panic` needs this, to show that `count()` can't overflow.
    claim if result is not none { 0 <= @most < old @most }
    claim terminates

    if @most < 1 { return none }
    ring = try @zone.next_ring(@alarm, @after)
    if ring.at > @until { return none }

    @after = ring.at
    @most -= 1
    ring
  }
}

// Returns the rings for one day's due time, whether or not another day's fall at the same instants.
fn Zone.rings_due_on(self, alarm: Alarm, day: alarms.SearchDay) -> List<Ring> {
  claim every ring in result { @calls_for(alarm, ring) and ring.due_day() == day }
  claim every ring: Ring {
    if @calls_for(alarm, ring) and ring.due_day() == day { result.has(ring) }
  }

  claim result.size <= 2 and if result.size == 2 { result[0].at < result[1].at }

  due = alarms.due_on(alarm, day) else return []
  resolution = @resolve(due)
  prove every at: Int {
    if resolution is :gap(jump) and @jumps_over(at, to_seconds(due)) { at == jump.at }
  } by {
    if resolution is :gap(jump) { one_jump_skips_a_time(self, at, jump.at, to_seconds(due)) }
  }

  instants: List<Int> = match resolution {
    :unique(instant) => [instant]
    :repeated(earlier, later) => match alarm.if_repeated {
      :first => [earlier]
      :second => [later]
      :both => [earlier, later]
    }
    :gap(jump) => match alarm.if_skipped {
      :at_jump => [jump.at]
      :late => [to_seconds(due) - jump.before.seconds_east]
      :not_at_all => []
    }
  }

  instants.filter_map(at => Ring { at: try Instant.of(at), due, is_moved: resolution is :gap(_) })
}
