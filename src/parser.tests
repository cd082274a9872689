import ../tests/helpers { refusal }

fn standard_of(line: Str) -> (Text, Int) {
  standard = parse(line).standard
  (standard.name, standard.seconds_east)
}

test standard_of {
  "UTC0"         => ("UTC", 0)
  "EST5"         => ("EST", -18_000)
  "EST+05"       => ("EST", -18_000)
  "JST-9"        => ("JST", 32_400)
  "ChST-10"      => ("ChST", 36_000)
  "NST3:30"      => ("NST", -12_600)
  "LMT-0:19:32"  => ("LMT", 1172)
  "<+0545>-5:45" => ("+0545", 20_700)
  "<-03>3"       => ("-03", -10_800)
  "FAR24:59:59"  => ("FAR", -89_999)
  " \tJST-9\r\n" => ("JST", 32_400)
}

test "a name may be of any length" {
  name = "Ab".repeat(each(8, 128, 100_000))
  expect standard_of("{name}5") == (name, -18_000)
  expect standard_of("<{name}>5") == (name, -18_000)
}

fn summer_of(line: Str) -> Summer { parse(line).summer else panic("the line has no summer") }

test "summer is an hour ahead and changes at 02:00, unless the line says otherwise" {
  expect summer_of("EST5EDT,M3.2.0,M11.1.0") == Summer {
    offset: Offset { name: "EDT", seconds_east: -14_400, is_summer: true },
    schedule: Schedule {
      start: Change { date: :weekday(3, 2, 0), time: 7200, offset_before: -18_000 },
      end: Change { date: :weekday(11, 1, 0), time: 7200, offset_before: -14_400 },
    },
  }
}

test "a line can give the summer offset, the times and days of the year" {
  expect summer_of("<+1030>-10:30<+11>-11,J365/-1:30,0/+167:59:59") == Summer {
    offset: Offset { name: "+11", seconds_east: 39_600, is_summer: true },
    schedule: Schedule {
      start: Change { date: :julian(365), time: -5400, offset_before: 37_800 },
      end: Change { date: :day_of_year(0), time: 604_799, offset_before: 39_600 },
    },
  }
}

test "a bad name is refused" {
  line = each("", "5", "ES5", "<ab>5", "<EST5", "<E T>5", "ÉST5", ":America/New_York")
  expect refusal(line) == (:bad_name, 0)
}

test "a bad offset is refused" {
  offset =
    each("", " 5", "+", "+-5", "25", "-25", "5:", "5:60", "5:00:", "5:00:60", "-0530", "0015")
  expect refusal("EST{offset}") == (:bad_offset, 3)
  expect refusal("EST99999999999999999999999") == (:bad_offset, 3)
}

test "a bad summer name or offset is refused" {
  expect refusal("EST5ED,M3.2.0,M11.1.0") == (:bad_name, 4)
  expect refusal("EST5EDT25,M3.2.0,M11.1.0") == (:bad_offset, 7)
}

test "summer's dates are never guessed" {
  expect refusal("EST5EDT") == (:missing_date, 7)
  expect refusal("CET-1CEST-2") == (:missing_date, 11)
  expect refusal("EST5EDT,M3.2.0") == (:missing_date, 14)
}

test "a bad date is refused" {
  date = each(
    "",
    "M0.1.0",
    "M13.1.0",
    "M3.0.0",
    "M3.6.0",
    "M3.2.7",
    "M3.2",
    "M3",
    "m3.2.0",
    "J",
    "J0",
    "J366",
    "366",
    "-1",
  )
  expect refusal("EST5EDT,{date},M11.1.0") == (:bad_date, 8)
  expect refusal("EST5EDT,M3.2.0,{date}") == (:bad_date, 15)
}

test "a bad time is refused" {
  time = each("", "168", "-168", "2:60", "2:", "2:00:60", "0100")
  expect refusal("EST5EDT,M3.2.0/{time},M11.1.0") == (:bad_time, 15)
}

test "nothing may follow the line" {
  expect refusal("EST5,M3.2.0,M11.1.0") == (:extra_text, 4)
  expect refusal("EST5EDT,M3.2.0,M11.1.0,J1") == (:extra_text, 22)
  expect refusal("EST5:00:00:00") == (:extra_text, 10)
  expect refusal("IST-5.5") == (:extra_text, 5)
  expect refusal("EST5\nCST6") == (:extra_text, 5)
}

test "only spaces, tabs, carriage returns and line feeds are ignored around a line" {
  expect parse(each("\tEST5 ", " \t\r\nEST5 \t\r\n")) == parse("EST5")

  other = each("\u{c}", "\u{b}", "\u{a0}")  // A form feed, a vertical tab and a no-break space.
  expect refusal("{other}EST5") == (:bad_name, 0)
  expect refusal("EST5{other}") == (:extra_text, 4)
}

test "an error says where and why" {
  error = ParseError { problem: :extra_text, position: 5 }
  expect "{error}" == "at byte 5: expected the end of the line"
}

fn message(line: Str) -> Text {
  _ = parse(line) catch error { return "{error}" }
  "accepted"
}

test "an error goes on to give examples or a reason" {
  expect message("America/New_York")
    == "at byte 7: expected an offset of up to 24 hours, such as 5 or -5:30"
  expect message("EST5EDT")
    == "at byte 7: expected a comma and a date, since summer time needs a start and an end"
}

// Returns the message for a bad line, up to its examples.
fn complaint(line: Str) -> Text { message(line).cut(',').0 }

test complaint {
  "E5"              => "at byte 0: expected a name of three or more characters"
  "EST25"           => "at byte 3: expected an offset of up to 24 hours"
  "EST5EDT"         => "at byte 7: expected a comma and a date"
  "EST5EDT,J0,J9"   => "at byte 8: expected a date such as M3.2.0"
  "EST5EDT,J1/x,J9" => "at byte 11: expected a time of up to 167 hours"
}
