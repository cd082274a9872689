// Laws about several calls, in terms of what callers can see. Nothing imports this file.

import ./src/local_time
import ./tzrule { Instant, LocalTime, Zone }

// Converting an instant to local time and back always includes the original second.
pub proof fn round_trip_includes_the_instant(zone: Zone, instant: Instant) {
  claim zone.resolve(zone.to_local(instant)).instants().has(instant)
}

// Nobody is given an instant at which the clocks show something else, and no time that they do show
// is called a gap.
pub proof fn resolving_is_exact(zone: Zone, local: LocalTime, instant: Instant) {
  claim zone.resolve(local).instants().has(instant) == (zone.to_local(instant) == local)

  local_time.seconds_identify(zone.to_local(instant), local)
}
