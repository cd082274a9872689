// A program that uses the package. An alarm clock knows only its zone's line, and has to ring once
// on the nights when the clocks change.

import tzrule { Alarm, Ring, Zone }

data NoSuchAlarm {}

fn describe(zone: Zone, instant: Int) -> Text {
  "{zone.to_local(instant)} {zone.offset_at(instant).name}"
}

fn announce(zone: Zone, ring: Ring) {
  Console.print("An alarm for {ring.due} rings at {describe(zone, ring.at)}")
}

fn main() {
  zone = tzrule.parse("EST5EDT,M3.2.0,M11.1.0")
  for change in zone.transitions(2027) {
    Console.print("After {describe(zone, change.at - 1)} comes {describe(zone, change.at)}")
  }

  now = 1_799_298_000  // The start of Thursday 2027-01-07 in New York.
  heating = Alarm.of(:weekdays([1, 2, 3, 4, 5]), 6, 45) else fail NoSuchAlarm {}
  if zone.next_ring(heating, now) is some(ring) { announce(zone, ring) }

  // The device sleeps from an hour before each change until an hour after it. By default, a skipped
  // time rings as the clocks jump, and a repeated one rings the first time.
  for (change, hour) in [(1_805_007_600, 2), (1_825_567_200, 1)] {
    nightly = Alarm.of(:weekdays([0, 1, 2, 3, 4, 5, 6]), hour, 30) else fail NoSuchAlarm {}
    for ring in zone.rings(nightly, change - 3600, change + 3600, 10) { announce(zone, ring) }
  }
}
