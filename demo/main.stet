// A program that uses the package. An alarm clock knows only its zone's line, and has to ring once
// on the nights when the clocks change.

import tzrule { LocalTime, Zone }

// A skipped alarm rings as soon as the clocks jump, and a repeated one rings the first time.
fn ring_time(zone: Zone, alarm: LocalTime) -> Int {
  match zone.resolve(alarm) {
    :unique(instant) => instant
    :repeated(earlier, _) => earlier
    :gap(jump) => jump.at
  }
}

fn describe(zone: Zone, instant: Int) -> Text {
  "{zone.to_local(instant)} {zone.offset_at(instant).name}"
}

fn main() {
  zone = tzrule.parse("EST5EDT,M3.2.0,M11.1.0")
  for change in zone.transitions(2027) {
    Console.print("After {describe(zone, change.at - 1)} comes {describe(zone, change.at)}")
  }

  alarms = [
    LocalTime { year: 2027, month: 1, day: 7, hour: 6, minute: 45 },
    LocalTime { year: 2027, month: 3, day: 14, hour: 2, minute: 30 },
    LocalTime { year: 2027, month: 11, day: 7, hour: 1, minute: 30 },
  ]

  for alarm in alarms {
    Console.print("An alarm for {alarm} rings at {describe(zone, ring_time(zone, alarm))}")
  }
}
