// The definition of an alarm's series of rings, which the search in rings.stet is proved against.
// None of it is built.

part of tzrule

// Whether this is one of the alarm's rings. This is the series that every way of asking agrees on.
internal spec fn Zone.has_ring(self, alarm: Alarm, ring: Ring) -> Bool {
  @calls_for(alarm, ring) and every other: Ring {
    if @calls_for(alarm, other) and other.at == ring.at { ring.stands_for(other) }
  }
}

// The number of the day on which the ring was due. A moved one may land on another.
spec fn Ring.due_day(self) -> Int { day_number(date_of(@due)) }

// Rings at the same instant are one ring, which gives the latest of their due times.
spec fn Ring.stands_for(self, other: Ring) -> Bool {
  @at == other.at and to_seconds(@due) >= to_seconds(other.due)
}

// Whether the ring's due time calls for it, as someone who watched the clocks would tell. This
// checks `rings_due_on`, so it mustn't call that or `resolve`.
internal spec fn Zone.calls_for(self, alarm: Alarm, ring: Ring) -> Bool {
  claim if result { (ring.at - to_seconds(ring.due)).abs() < offset_limit }

  if not alarms.is_due(alarm, ring.due) { return false }

  due = to_seconds(ring.due)
  if not ring.is_moved {
    return @clock_at(ring.at) == due and match alarm.if_repeated {
      :first => every instant: WideInstant {
        if @clock_at(instant) == due { ring.at <= instant }
      }
      :second => every instant: WideInstant {
        if @clock_at(instant) == due { ring.at >= instant }
      }
      :both => true
    }
  }

  is_skipped = every instant: WideInstant { @clock_at(instant) != due }
  is_skipped and match alarm.if_skipped {
    :at_jump => @jumps_over(ring.at, due)
    :late => any jump: Int {
      @jumps_over(jump, due) and ring.at + @offset_in_force(jump - 1).seconds_east == due
    }
    :not_at_all => false
  }
}

spec fn Zone.jumps_over(self, at: Int, clock: Int) -> Bool {
  -widest_instant < at <= widest_instant and @clock_at(at - 1) < clock < @clock_at(at)
}
