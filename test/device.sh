#!/bin/sh
# A separate program that says `must not panic` is released, and gives the right answers.
set -eu
. test/helpers/user_project.sh

release <<'END'
must not panic

import local/tzrule { Alarm, LocalTime, Ring }

fn announce(ring: Ring) {
  Console.print("{ring.at} {if ring.is_moved { "moved from" } else { "due" }} {ring.due}")
}

fn main() {
  zone = tzrule.parse("EST5EDT,M3.2.0,M11.1.0")

  autumn = LocalTime.of(2027, 11, 7, 1, 30) else return
  spring = LocalTime.of(2027, 3, 14, 2, 30) else return
  for local in [autumn, spring] {
    match zone.resolve(local) {
      :unique(instant) => Console.print("unique at {instant}")
      :repeated(earlier, later) => Console.print("repeated at {earlier} and {later}")
      :gap(jump) => Console.print("gap at {jump.at} from {jump.before.name} to {jump.after.name}")
    }
  }

  heating = Alarm.of(:weekdays([1, 2, 3, 4, 5]), 6, 45) else return
  if zone.next_ring(heating, 1_804_851_900) is some(ring) { announce(ring) }

  away = heating.with_pause((2027, 12, 24), (2028, 1, 3)) else return
  if zone.last_ring(away, 1_830_099_600) is some(ring) { announce(ring) }

  nightly = Alarm.of(:weekdays([0, 1, 2, 3, 4, 5, 6]), 2, 30) else return
  for ring in zone.rings(nightly, 1_804_957_200, 1_805_100_000, 10) { announce(ring) }
  for ring in zone.rings(nightly, 1_804_957_200, 1_805_100_000, 10).list() { announce(ring) }
}
END

expect_output \
  "repeated at 1825565400 and 1825569000" \
  "gap at 1805007600 from EST to EDT" \
  "1805107500 due 2027-03-15 06:45:00" \
  "1829562300 due 2027-12-23 06:45:00" \
  "1805007600 moved from 2027-03-14 02:30:00" \
  "1805092200 due 2027-03-15 02:30:00" \
  "1805007600 moved from 2027-03-14 02:30:00" \
  "1805092200 due 2027-03-15 02:30:00"
