import tzrule { Offset, ParseError, Transition, Year }
import ./helpers { at, new_york, sydney }

// Lists each transition's time in UTC, and the name that it changes to.
fn listed(line: Str, year: Year) -> Text {
  utc = tzrule.parse("UTC0")
  transitions = tzrule.parse(line).transitions(year)
  transitions.map(change => "{utc.to_local(change.at)} {change.after.name}").join(", ")
}

test "a transition has the offsets on both sides of it" {
  est = Offset { name: "EST", seconds_east: -18_000, is_summer: false }
  edt = Offset { name: "EDT", seconds_east: -14_400, is_summer: true }
  expect tzrule.parse(new_york).transitions(2027) == [
    Transition { at: at("2027-03-14 07:00:00"), before: est, after: edt },
    Transition { at: at("2027-11-07 06:00:00"), before: edt, after: est },
  ]
}

test "in the south, summer ends before it starts" {
  expect listed(sydney, 2027) == "2027-04-03 16:00:00 AEST, 2027-10-02 16:00:00 AEDT"
}

fn start_of_summer(time: Str) -> Int {
  tzrule.parse("GMT0BST,M3.5.0/{time},M10.5.0/2").transitions(2027)[0].at
}

test "a time with no colon is a number of hours" {
  expect start_of_summer("130") == 1_806_660_000
  expect start_of_summer("030") == 1_806_300_000
  expect start_of_summer("1:30") == 1_806_197_400
  expect start_of_summer("0100") fails ParseError { problem: :bad_time, position: 15 }
}

test "a year may be far in the past or the future" {
  // These are a multiple of 400 years from 2027, so they have its calendar.
  year = each(-99_999_997_973, -1173, 10_027, 100_000_002_027)
  expect listed(new_york, year) == "{year}-03-14 07:00:00 EDT, {year}-11-07 06:00:00 EST"
}

test "the first and last years have transitions" {
  expect tzrule.parse(new_york).transitions(each(-150_000_000_000, 150_000_000_000)).size == 2
}

test "a zone whose offset never changes has none" {
  line = each(
    "JST-9",
    "EST5EDT,0/0,J365/25",
    "EST5EDT,0/0,365/25",
    "XXX3EDT4,0/0,J365/23",
    "EST5EDT,J100/2,J100/3",
    "EST5EDT,J365/48,J1/0",
  )

  expect listed(line, each(2027, 2028, 2029)) == ""
}

test "a change of name alone is a transition" {
  expect listed("AAA0BBB0,J1,J2", 2027) == "2027-01-01 02:00:00 BBB, 2027-01-02 02:00:00 AAA"
}

test "a transition is listed under its year in UTC" {
  // 2023 began on a Sunday, when it was still 2022 in UTC.
  line = "AAA-12BBB,M1.1.0,J182/13"
  expect listed(line, 2022)
    == "2022-01-01 14:00:00 BBB, 2022-07-01 00:00:00 AAA, 2022-12-31 14:00:00 BBB"
  expect listed(line, 2023) == "2023-07-01 00:00:00 AAA"
}

test "the start and the end may swap places from one year to the next" {
  // The second Sunday of March is after the 11th in 2027 and 2028, and before it in 2030.
  line = "AAA0BBB,M3.2.0,J70/12"
  expect listed(line, 2027) == "2027-03-14 02:00:00 BBB"
  expect listed(line, 2028) == "2028-03-11 11:00:00 AAA, 2028-03-12 02:00:00 BBB"
  expect listed(line, 2029) == "2029-03-11 11:00:00 AAA"
  expect listed(line, 2030) == "2030-03-10 02:00:00 BBB, 2030-03-11 11:00:00 AAA"
}
