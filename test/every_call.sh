#!/bin/sh
# No call keeps a separate program that says `must not panic` from being released. The package's own
# proofs can't show that, since a user's release proves the guards again, and has less to go on.
set -eu
. test/helpers/user_project.sh

release <<'END'
must not panic

import local/tzrule {
  Alarm, Days, IfRepeated, IfSkipped, Instant, LocalDate, LocalTime, Ring, Rings, Year, Zone,
}

// Every value comes from outside, so the release has to allow for any.
fn typed(name: Literal) -> Text { copy Str(Env.get(name) else "") }
fn number(name: Literal) -> Int { typed(name).to_int() else 0 }

fn show(ring: Ring?) {
  if ring is some(found) { Console.print("{found}") }
}

fn use_zone(zone: Zone) {
  instant = Instant.of(number("INSTANT")) else return
  Console.print("{zone.to_local(instant)} {zone.offset_at(instant).name}")

  year = Year.of(number("YEAR")) else return
  for change in zone.transitions(year) { Console.print("{change.at}") }

  date = LocalDate.of(number("Y"), number("M"), number("D")) else return
  local = LocalTime.of(number("Y"), number("M"), number("D"), number("H"), number("I"), number("S"))
    else return
  Console.print("{date} {local.weekday()} {zone.resolve(local).instants()}")

  other = tzrule.parse(typed("OTHER"))
  Console.print("{zone == other} {zone.resolve(local) == other.resolve(local)}")
}

fn use_alarm(zone: Zone) {
  days: Days = match typed("KIND") {
    "weekdays" => :weekdays(typed("WEEKDAYS").split(',').filter_map(day => day.to_int()))
    "day" => :day_of_month(number("DAY"))
    else => :weekday_of_month(number("WEEK"), number("WEEKDAY"))
  }

  if_skipped = IfSkipped.from_name(typed("IF_SKIPPED")) else return
  if_repeated = IfRepeated.from_name(typed("IF_REPEATED")) else return
  plain = Alarm.of(days, number("H"), number("I"), number("S"), if_skipped, if_repeated) else return

  first = (number("Y1"), number("M1"), number("D1"))
  paused = plain.with_pause(first, (number("Y2"), number("M2"), number("D2"))) else return
  if paused.pause is some(pause) { Console.print("{pause.first} {pause.last} {paused == plain}") }

  after = Instant.of(number("AFTER")) else return
  until = Instant.of(number("UNTIL")) else return
  for alarm in [plain, paused, paused.without_pause()] {
    show(zone.next_ring(alarm, after))
    show(zone.last_ring(alarm, until))
    use_rings(zone.rings(alarm, after, until, number("MOST")))
  }
}

// A loop, and each method that an iterator has.
fn use_rings(take rings: Rings) {
  for index, ring in copy rings { Console.print("{index} {ring}") }
  Console.print("{(copy rings).list()} {(copy rings).count()}")
  Console.print("{(copy rings).any(ring => ring.is_moved)}")
  Console.print("{(copy rings).all(ring => ring.is_moved)}")
  Console.print("{(copy rings).map(ring => ring.at)}")
  Console.print("{(copy rings).filter(ring => ring.is_moved)}")
  Console.print("{(copy rings).filter_map(ring => Size.of(ring.at))}")
  show((copy rings).first())
  show((copy rings).last())
  show((copy rings).get(number("INDEX")))
  show((copy rings).first_where(ring => ring.is_moved))
  if rings.next() is some(ring) { Console.print("{(copy rings).has(ring)}") }
}

fn main() {
  zone = tzrule.parse(typed("TZ")) catch error {
    Console.print("{error}")
    return
  }

  use_zone(zone)
  use_alarm(zone)
}
END

# A call that's added to README.md's tables has to be added to that program too.
calls=$(sed -n 's/^| `\([A-Za-z_.]*(\).*/\1/p' "$package/README.md" | sed 's/^[a-z_]*\././')
[ -n "$calls" ] || fail "README.md lists no calls"
for call in $calls; do
  grep -qF "$call" src/main.stet || fail "the program doesn't call $call)"
done
