import tzrule

// The transitions of 2027 and 2028, as glibc 2.36's zdump reports them, for every line with summer
// time in release 2025b of the IANA database. A row has the line, the instant, and what follows it.
const reference: [u8] = embed "real_zones.txt"

test "every real line with summer time agrees with the C library" {
  expected = reference.utf8_lossy()
  var lines = Set<Text>()
  for row in expected.lines() { lines.add(row.cut(' ').0) }
  expect lines.size == 32

  var rows = ""
  for line in lines {
    zone = tzrule.parse(line)
    for change in zone.transitions(2027) + zone.transitions(2028) {
      rows.add("{line} {change.at} {zone.to_local(change.at)} {change.after.name} ")
      rows.add("isdst={Int(change.after.is_summer)} gmtoff={change.after.seconds_east}\n")
    }
  }

  expect rows == expected
}
