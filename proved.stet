// Laws about several calls, in terms of what callers can see. Nothing imports this file.

import ./src/calendar
import ./src/local_time
import ./src/summer
import ./tzrule { Instant, LocalTime, Year, Zone }

// Converting an instant to local time and back always includes the original second.
pub proof fn round_trip_includes_the_instant(zone: Zone, instant: Instant) {
  claim zone.resolve(zone.to_local(instant)).instants().has(instant)
}

// Nobody is given an instant at which the clocks show something else, and no time that they do show
// is called a gap.
pub proof fn resolving_is_exact(zone: Zone, local: LocalTime, instant: Instant) {
  claim zone.resolve(local).instants().has(instant) == (zone.to_local(instant) == local)

  local_time.seconds_identify(zone.to_local(instant), local)
}

// The year that a transition is listed under is the one that a calendar in UTC shows.
pub proof fn a_year_is_that_of_utc(instant: local_time.ClockSeconds, year: Year) {
  spec shown = local_time.from_seconds(instant).year

  claim summer.is_in_year(instant, year) == (shown == year)

  calendar.years_are_in_order(shown, year)
  calendar.years_are_in_order(year, shown)
}
