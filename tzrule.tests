fn standard_of(line: Str) -> (Text, Int) {
  standard = parse(line).standard
  (standard.name, standard.seconds_east)
}

test standard_of {
  "UTC0"         => ("UTC", 0)
  "EST5"         => ("EST", -18_000)
  "EST+05"       => ("EST", -18_000)
  "JST-9"        => ("JST", 32_400)
  "ChST-10"      => ("ChST", 36_000)
  "NST3:30"      => ("NST", -12_600)
  "LMT-0:19:32"  => ("LMT", 1172)
  "<+0545>-5:45" => ("+0545", 20_700)
  "<-03>3"       => ("-03", -10_800)
  "FAR24:59:59"  => ("FAR", -89_999)
  " \tJST-9\r\n" => ("JST", 32_400)
}

fn refusal(line: Str) -> (Problem, Int)? {
  _ = parse(line) catch e { return (e.problem, e.position) }
  none
}

test "a bad name is refused" {
  line = each("", "5", "ES5", "<ab>5", "<EST5", "<E T>5", "ÉST5", ":America/New_York")
  expect refusal(line) == (:bad_name, 0)
}

test "a bad offset is refused" {
  offset =
    each("", " 5", "+", "+-5", "25", "-25", "5:", "5:60", "5:00:", "5:00:60", "-0530", "0015")
  expect refusal("EST{offset}") == (:bad_offset, 3)
  expect refusal("EST99999999999999999999999") == (:bad_offset, 3)
}

test "nothing may follow the line" {
  expect refusal("EST5:00:00:00") == (:extra_text, 10)
  expect refusal("IST-5.5") == (:extra_text, 5)
  expect refusal("EST5\nCST6") == (:extra_text, 5)
}

test "an error says where and why" {
  error = ParseError { problem: :extra_text, position: 5 }
  expect "{error}" == "at byte 5: expected the end of the line"
}
