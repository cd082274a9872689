// What a zone's clocks show and when they jump, which its calls and their claims are built on.

part of tzrule

// Returns the local time as a count of seconds.
fn Zone.clock_at(self, instant: WideInstant) -> Int {
  claim result == instant + @offset_due(instant).seconds_east

  instant + @offset_in_force(instant).seconds_east
}

// This also takes the instants of the few years that a LocalTime can name and an Instant can't.
fn Zone.offset_in_force(self, instant: WideInstant) -> read Offset {
  // The claims of `resolve` and `transitions` rest on this one in those years.
  claim result == @offset_due(instant)

  if @summer is some(daylight) and daylight.schedule.is_summer(instant) {
    daylight.offset
  } else {
    @standard
  }
}

fn Zone.transition_at(self, at: Int) -> Transition {
  require -widest_instant < at <= widest_instant

  Transition { at, before: @offset_in_force(at - 1), after: @offset_in_force(at) }
}

// Finds the second at which the clocks pass a time that they never show, by bisection.
fn Zone.jump_over(self, clock: Int, from: WideInstant, to: WideInstant) -> Transition {
  // No two offsets are further apart than this. The guards below need it as a plain `require`, or a
  // user's `must not panic` rejects them.
  require from < to < from + 2 * offset_limit

  proved require @clock_at(from) < clock < @clock_at(to)
  proved require every instant in from..=to { @clock_at(instant) != clock }

  claim @has_transition(result) and @clock_at(result.at - 1) < clock < @clock_at(result.at)

  var before = from, after = to
  while after - before > 1 {
    invariant from <= before < after <= to and @clock_at(before) < clock < @clock_at(after)

    middle = before + (after - before) / 2
    if @clock_at(middle) < clock { before = middle } else { after = middle }
  }

  @transition_at(after)
}

// The offset that the line calls for.
spec fn Zone.offset_due(self, instant: Int) -> Offset {
  is_summer = any year: summer.PeriodYear { @is_in_summer_of(year, instant) }
  if @summer is some(daylight) and is_summer { daylight.offset } else { @standard }
}

// A year's summer, as someone with both of the zone's clocks would tell it. It lasts from when the
// standard clock shows the start until the summer clock shows the end, or the next year's end if it
// was already past this year's. This checks `summer_has` and `instant_in`, so it mustn't call them.
spec fn Zone.is_in_summer_of(self, year: summer.PeriodYear, instant: Int) -> Bool {
  daylight = @summer else return false
  standard_clock = instant + @standard.seconds_east
  summer_clock = instant + daylight.offset.seconds_east
  since_start = standard_clock - daylight.schedule.start.reading_in(year)
  end = daylight.schedule.end
  was_past_end = summer_clock - since_start > end.reading_in(year)

  since_start >= 0
    and summer_clock < if was_past_end { end.reading_in(year + 1) } else { end.reading_in(year) }
}

// Whether the offset really changes as the transition says.
spec fn Zone.has_transition(self, transition: Transition) -> Bool {
  -widest_instant < transition.at <= widest_instant
    and transition.before != transition.after
    and transition.before == @offset_in_force(transition.at - 1)
    and transition.after == @offset_in_force(transition.at)
}
