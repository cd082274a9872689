import ../tests/helpers { at }

fn in_utc(date: DateRule, hours: Int) -> Change {
  Change { date, time: hours * 3600, offset_before: 0 }
}

test "summer includes its first second, and not the second at which it ends" {
  new_york = Schedule {
    start: Change { date: :weekday(3, 2, 0), time: 7200, offset_before: -5 * 3600 },
    end: Change { date: :weekday(11, 1, 0), time: 7200, offset_before: -4 * 3600 },
  }

  expect not new_york.is_summer(at("2027-03-14 06:59:59"))
  expect new_york.is_summer(at("2027-03-14 07:00:00"))
  expect new_york.is_summer(at("2027-11-07 05:59:59"))
  expect not new_york.is_summer(at("2027-11-07 06:00:00"))
}

test "a summer runs on through the new year" {
  south = Schedule { start: in_utc(:weekday(10, 1, 0), 2), end: in_utc(:weekday(4, 1, 0), 2) }
  expect south.is_summer(at("2026-12-31 23:59:59")) and south.is_summer(at("2027-01-01 00:00:00"))
  expect not south.is_summer(at("2027-07-01 00:00:00"))
}

test "a summer can start before its own year" {
  early = Schedule { start: in_utc(:julian(1), -24), end: in_utc(:julian(100), 0) }
  expect not early.is_summer(at("2026-12-30 23:59:59"))
  expect early.is_summer(at("2026-12-31 00:00:00"))
}

test "a summer can end two years after its own" {
  late = Schedule { start: in_utc(:julian(365), 96), end: in_utc(:julian(365), 48) }
  expect late.is_summer(at("2027-01-01 23:59:59"))
  expect not late.is_summer(at("2027-01-02 00:00:00"))
  expect late.is_summer(at("2027-01-04 00:00:00"))
}

test "summers that meet or overlap never end" {
  always_on = Schedule { start: in_utc(:julian(1), 0), end: in_utc(:julian(365), each(24, 30)) }
  for hour in -48..48 {
    expect always_on.is_summer(at("2027-01-01 00:00:00") + hour * 3600)
  }
}

test "a summer that ends as it starts never happens" {
  empty = Schedule { start: in_utc(:julian(100), 0), end: in_utc(:julian(100), 0) }
  for day in 0..365 {
    expect not empty.is_summer(at("2027-01-01 00:00:00") + day * 86_400)
  }
}
