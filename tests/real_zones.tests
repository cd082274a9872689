import tzrule

// The transitions of 2027 and 2028, as glibc 2.36's zdump reports them, for every line with summer
// time in release 2025b of the IANA database. A row has the line, the instant, and what follows it.
const real_zones: [u8] = embed "real_zones.txt"

// The same for forms that none of those lines has: days of the year on both sides of 29 February,
// seconds, and the widest times.
const other_zones: [u8] = embed "other_zones.txt"

fn check_against_zdump(reference: [u8], line_count: Int) {
  expected = reference.utf8_lossy()
  var lines = Set<Text>()
  for row in expected.lines() { lines.add(row.cut(' ').0) }
  expect lines.size == line_count

  var rows = ""
  for line in lines {
    zone = tzrule.parse(line)
    for change in zone.transitions(2027) + zone.transitions(2028) {
      rows.add("{line} {change.at} {zone.to_local(change.at)} {change.after.name} ")
      rows.add("isdst={Int(change.after.is_summer)} gmtoff={change.after.seconds_east}\n")
    }
  }

  expect rows == expected
}

test "every real line with summer time agrees with the C library" {
  check_against_zdump(real_zones, 32)
}

test "the forms that no real line has agree with the C library" {
  check_against_zdump(other_zones, 8)
}
