import tzrule
import ./helpers { at, dublin, new_york, sydney, widest_offset }

fn clock(line: Str, utc: Str) -> Text {
  zone = tzrule.parse(line)
  "{zone.to_local(at(utc))} {zone.offset_at(at(utc)).name}"
}

test clock {
  "JST-9", "2026-12-31 15:00:00"   => "2027-01-01 00:00:00 JST"
  "NST3:30", "1970-01-01 00:00:00" => "1969-12-31 20:30:00 NST"
  new_york, "2027-03-14 06:59:59"  => "2027-03-14 01:59:59 EST"
  new_york, "2027-03-14 07:00:00"  => "2027-03-14 03:00:00 EDT"
  new_york, "2027-11-07 05:59:59"  => "2027-11-07 01:59:59 EDT"
  new_york, "2027-11-07 06:00:00"  => "2027-11-07 01:00:00 EST"
  new_york, "1900-07-01 12:00:00"  => "1900-07-01 08:00:00 EDT"
  sydney, "2026-12-31 12:59:59"    => "2026-12-31 23:59:59 AEDT"
  sydney, "2026-12-31 13:00:00"    => "2027-01-01 00:00:00 AEDT"
  sydney, "2027-07-01 00:00:00"    => "2027-07-01 10:00:00 AEST"
}

test "Ireland's second name is its winter time" {
  zone = tzrule.parse(dublin)
  expect zone.offset_at(at("2027-01-07 12:00:00"))
    == tzrule.Offset { name: "GMT", seconds_east: 0, is_summer: true }
  expect zone.offset_at(at("2027-07-07 12:00:00"))
    == tzrule.Offset { name: "IST", seconds_east: 3600, is_summer: false }
}

test "the widest offset is a second short of 26 hours" {
  zone = tzrule.parse(widest_offset)
  expect zone.offset_at(1811808000)
    == tzrule.Offset { name: "BBB", seconds_east: 93_599, is_summer: true }
  expect "{zone.to_local(1811808000)}" == "2027-06-02 01:59:59"
}

test "the first and last instants have local times" {
  zone = tzrule.parse(new_york)
  expect "{zone.to_local(1 << 62)}" == "146138514283-06-19 03:45:04"
  expect "{zone.to_local(-(1 << 62))}" == "-146138510344-07-14 12:14:56"
}

test "zones are equal if their lines spell the same rule" {
  expect tzrule.parse(new_york) == tzrule.parse("<EST>+05EDT4,M3.2.0/2,M11.1.0/02:00:00")
  expect tzrule.parse(new_york) != tzrule.parse("EST5EDT,M3.2.0,M11.1.0/3")
}
