// When an alarm rings in a zone.

part of tzrule

pub data Ring {
  at: Instant,
  // The clocks show this time at the ring, unless it was moved.
  due: LocalTime,
  // True if the clocks skipped the due time.
  is_moved: Bool,
}

const first_instant = -(1 << 62)
const last_instant = 1 << 62

// No offset is as large as this, so every ring is nearer than this to its due time, read as UTC.
const offset_limit = 26 * 3600

// Returns the first ring strictly after this instant, or none if there are no more within the range
// of instants.
pub fn Zone.next_ring(self, alarm: Alarm, after: Instant) -> Ring? {
  // The clocks can change by more than a day, so a later day's ring may come sooner. The search
  // goes on until none could. Of rings at the same instant, it keeps the last that it meets.
  var found: Ring? = none
  var day = day_of(after - offset_limit)
  while day <= day_of((found?.at else last_instant) + offset_limit) {
    for ring in @rings_due_on(alarm, day) {
      if after < ring.at <= (found?.at else ring.at) { found = ring }
    }

    day += 1
  }

  found
}

// Returns the last ring at or before this instant, or none if there's none within the range of
// instants.
pub fn Zone.last_ring(self, alarm: Alarm, until: Instant) -> Ring? {
  // This searches backward, so of rings at the same instant, it keeps the first that it meets.
  var found: Ring? = none
  var day = day_of(until + offset_limit)
  while day >= day_of((found?.at else first_instant) - offset_limit) {
    for ring in @rings_due_on(alarm, day) {
      if ring.at <= until and (found is not some(latest) or latest.at < ring.at) { found = ring }
    }

    day -= 1
  }

  found
}

// Gives the rings after one instant, up to and including another, earliest first, and no more than
// `most` of them. Loop over the result with `for`, or call its `list()`.
pub fn Zone.rings(self, alarm: Alarm, after: Instant, until: Instant, most: Int) -> Rings {
  Rings { zone: self, alarm, after, until, most }
}

// The rings that are still to be given. Each is found when it's asked for, since a span can have
// more than would fit in memory.
pub type Rings { zone: read Zone, alarm: read Alarm, after: Instant, until: Instant, most: Int }

pub Rings is Iterator {
  fn next(edit self) -> Ring? {
    if @most < 1 { return none }
    ring = try @zone.next_ring(@alarm, @after)
    if ring.at > @until { return none }

    @after = ring.at
    @most -= 1
    ring
  }
}

fn day_of(seconds: Int) -> Int { seconds.floor_div(calendar.seconds_per_day) }

// Returns the rings for one day's due time, whether or not another day's fall at the same instants.
fn Zone.rings_due_on(self, alarm: Alarm, day: alarms.DueDay) -> List<Ring> {
  due = alarms.due_on(alarm, day) else return []
  resolution = @resolve(due)
  instants: List<Int> = match resolution {
    :unique(instant) => [instant]
    :repeated(earlier, later) => match alarm.if_repeated {
      :first => [earlier]
      :second => [later]
      :both => [earlier, later]
    }
    :gap(jump) => match alarm.if_skipped {
      :at_jump => [jump.at]
      :late => [local_time.to_seconds(due) - jump.before.seconds_east]
      :not_at_all => []
    }
  }

  instants.filter_map(at => Ring { at: try Instant.of(at), due, is_moved: resolution is :gap(_) })
}
