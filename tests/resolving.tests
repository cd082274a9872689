import tzrule { Instant, LocalTime }
import ./helpers { at, dublin, new_york, sydney }

// Describes a local time's resolution, with the instants in UTC.
fn resolved(line: Str, local: Str) -> Text {
  utc = tzrule.parse("UTC0")
  match tzrule.parse(line).resolve(utc.to_local(at(local))) {
    :unique(instant) => "{utc.to_local(instant)}"
    :repeated(earlier, later) => "{utc.to_local(earlier)} and {utc.to_local(later)}"
    :gap(jump) => "gap at {utc.to_local(jump.at)}, {jump.before.name} to {jump.after.name}"
  }
}

test "with no summer time, a local time is unique" {
  expect resolved("JST-9", "2027-03-14 02:30:00") == "2027-03-13 17:30:00"
}

test "the skipped hour is a gap, to the second" {
  gap = "gap at 2027-03-14 07:00:00, EST to EDT"
  expect resolved(new_york, "2027-03-14 01:59:59") == "2027-03-14 06:59:59"
  expect resolved(new_york, "2027-03-14 02:00:00") == gap
  expect resolved(new_york, "2027-03-14 02:59:59") == gap
  expect resolved(new_york, "2027-03-14 03:00:00") == "2027-03-14 07:00:00"
}

test "the repeated hour has both instants, to the second" {
  expect resolved(new_york, "2027-11-07 00:59:59") == "2027-11-07 04:59:59"
  expect resolved(new_york, "2027-11-07 01:00:00") == "2027-11-07 05:00:00 and 2027-11-07 06:00:00"
  expect resolved(new_york, "2027-11-07 01:59:59") == "2027-11-07 05:59:59 and 2027-11-07 06:59:59"
  expect resolved(new_york, "2027-11-07 02:00:00") == "2027-11-07 07:00:00"
}

test "a summer that crosses the new year works like any other" {
  expect resolved(sydney, "2026-10-04 02:30:00") == "gap at 2026-10-03 16:00:00, AEST to AEDT"
  expect resolved(sydney, "2027-01-01 00:00:00") == "2026-12-31 13:00:00"
  expect resolved(sydney, "2027-04-04 02:30:00") == "2027-04-03 15:30:00 and 2027-04-03 16:30:00"
}

test "a gap can itself cross the new year" {
  local = each("2026-12-31 23:30:00", "2027-01-01 00:29:59")
  expect resolved("AAA0BBB,J365/23:30,J100", local) == "gap at 2026-12-31 23:30:00, AAA to BBB"
}

test "if the second offset is behind the first, its start repeats and its end skips" {
  expect resolved(dublin, "2027-10-31 01:30:00") == "2027-10-31 00:30:00 and 2027-10-31 01:30:00"
  expect resolved(dublin, "2027-03-28 01:30:00") == "gap at 2027-03-28 01:00:00, GMT to IST"
}

test "a change of name alone skips and repeats nothing" {
  local = each("2027-03-14 02:30:00", "2027-11-07 01:30:00")
  expect resolved("AAA0BBB0,M3.2.0,M11.1.0", local) == local
}

test "a summer that's shorter than its shift skips only what the clocks never show" {
  // The clocks go from 02:00 to 03:00, and ten minutes later from 03:10 to 02:10.
  brief = "AAA0BBB,J1/2,J1/3:10"
  expect resolved(brief, "2027-01-01 02:05:00") == "gap at 2027-01-01 02:00:00, AAA to BBB"
  expect resolved(brief, "2027-01-01 02:30:00") == "2027-01-01 02:30:00"
  expect resolved(brief, "2027-01-01 03:05:00") == "2027-01-01 02:05:00 and 2027-01-01 03:05:00"
}

test "the first and last instants come back from their local times" {
  zone = tzrule.parse(each(new_york, "AAA24:59:59BBB-24:59:59,J1/-167,365/167"))
  instant = each(-(1 << 62), 1 << 62)
  expect zone.resolve(zone.to_local(instant)).instants().has(instant)
}

test "the first and last years can be resolved" {
  local = LocalTime { year: each(-150_000_000_000, 150_000_000_000), month: each(1, 12), day: 31 }
  expect tzrule.parse(sydney).resolve(local) is :unique(_)
}

test "the last local time resolves to a number that isn't an Instant" {
  local = LocalTime { year: 150_000_000_000, month: 12, day: 31, hour: 23, minute: 59, second: 59 }
  expect tzrule.parse(new_york).resolve(local) == :unique(4733542737864421199)
  expect Instant.of(4733542737864421199) is none
}
