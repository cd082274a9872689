// Reads the notation of POSIX's TZ variable:
//
//   name offset [name [offset] ,date[/time] ,date[/time]]

part of tzrule

pub table Problem | message: Str {
  bad_name        | "expected a name of three or more characters, such as EST or <+03>"
  bad_offset      | "expected an offset of up to 24 hours, such as 5 or -5:30"
  missing_date    | "expected a comma and a date, since summer time needs a start and an end"
  bad_date        | "expected a date such as M3.2.0, a day from J1 to J365, or a day from 0 to 365"
  bad_time        | "expected a time of up to 167 hours, such as 3 or 2:45"
  extra_text      | "expected the end of the line"
}

// The position counts bytes from 0, and is the start of the part that's wrong.
pub data ParseError { problem: Problem, position: Size }

ParseError is Shown {
  fn text(self) -> Text { "at byte {@position}: {@problem.message}" }
}

type WrittenOffset = Int where -25 * 3600 < it < 25 * 3600

const default_summer_shift = 3600
const default_change_time = 2 * 3600

const whitespace = ascii_set(" \t\r\n")
const digits = ascii_set_where(c => c is '0'..='9')
const letters = ascii_set_where(c => c is 'A'..='Z' | 'a'..='z')
const quotable = ascii_set_where(c => c is 'A'..='Z' | 'a'..='z' | '0'..='9' | '+' | '-')

fn problem_here(scanner: Scanner, problem: Problem) -> ParseError {
  ParseError { problem, position: scanner.offset() }
}

fn read_zone(edit scanner: Scanner) -> Zone {
  claim scanner.text == old scanner.text
  claim if notation.zone(old scanner.rest) returns (written, rest) {
    succeeds and result.means(written) and scanner.rest == rest
  }

  claim if notation.zone(old scanner.rest) fails refusal {
    fails error and error.reports(refusal, scanner.text)
  }

  name = read_name(edit scanner)
  standard = Offset { name, seconds_east: read_offset(edit scanner), is_summer: false }
  has_summer = scanner.peek_byte() is some(byte) and (byte == '<' or letters.has(byte))
  if not has_summer { return Zone { standard, summer: none } }
  Zone { standard, summer: read_summer(edit scanner, standard.seconds_east) }
}

fn read_summer(edit scanner: Scanner, standard_east: WrittenOffset) -> Summer {
  claim scanner.text == old scanner.text
  claim if notation.summer(old scanner.rest) returns (written, rest) {
    succeeds and result.means(written, -standard_east) and scanner.rest == rest
  }

  claim if notation.summer(old scanner.rest) fails refusal {
    fails error and error.reports(refusal, scanner.text)
  }

  name = read_name(edit scanner)
  has_offset = scanner.peek_byte() is some('+' | '-' | '0'..='9')
  seconds_east = if has_offset {
    read_offset(edit scanner)
  } else {
    standard_east + default_summer_shift
  }

  start = read_change(edit scanner, standard_east)
  end = read_change(edit scanner, seconds_east)
  Summer {
    offset: Offset { name, seconds_east, is_summer: true },
    schedule: Schedule { start, end },
  }
}

// C libraries fill in missing dates with those of the United States, which are wrong elsewhere.
fn read_change(edit scanner: Scanner, offset_before: OffsetSeconds) -> Change {
  claim scanner.text == old scanner.text
  claim if notation.change(old scanner.rest) returns (written, rest) {
    succeeds and change_means(result, written, offset_before) and scanner.rest == rest
  }

  claim if notation.change(old scanner.rest) fails refusal {
    fails error and error.reports(refusal, scanner.text)
  }

  if not scanner.eat(",") { fail problem_here(scanner, :missing_date) }
  date_error = problem_here(scanner, :bad_date)
  date = read_date(edit scanner) else fail date_error
  if not scanner.eat("/") {
    return Change { date, time: default_change_time, offset_before }
  }

  time_error = problem_here(scanner, :bad_time)
  time = read_duration(edit scanner, 167) else fail time_error
  Change { date, time, offset_before }
}

fn read_date(edit scanner: Scanner) -> DateRule? {
  claim scanner.text == old scanner.text
  claim if notation.date(old scanner.rest) is some((date, rest)) {
    result == date and scanner.rest == rest
  } else {
    result is none
  }

  if scanner.eat("J") { return :julian(try read_number(edit scanner, 1, 365)) }
  if not scanner.eat("M") { return :day_of_year(try read_number(edit scanner, 0, 365)) }

  month = try read_number(edit scanner, 1, 12)
  if not scanner.eat(".") { return none }
  week = try read_number(edit scanner, 1, 5)
  if not scanner.eat(".") { return none }
  :weekday(month, week, try read_number(edit scanner, 0, 6))
}

// A shorter name is refused because C libraries disagree about it. Some silently fall back to UTC.
fn read_name(edit scanner: Scanner) -> Text {
  claim scanner.text == old scanner.text
  claim if notation.name(old scanner.rest) returns (written, rest) {
    succeeds and result == written and scanner.rest == rest
  }

  claim if notation.name(old scanner.rest) fails refusal {
    fails error and error.reports(refusal, scanner.text)
  }

  error = problem_here(scanner, :bad_name)
  is_quoted = scanner.eat("<")
  name: Text = scanner.eat_while(if is_quoted { quotable } else { letters })
  if name.size < 3 or (is_quoted and not scanner.eat(">")) { fail error }
  name
}

// Returns seconds east of UTC, though the line counts westward.
fn read_offset(edit scanner: Scanner) -> WrittenOffset {
  claim scanner.text == old scanner.text
  claim if notation.offset(old scanner.rest) returns (west, rest) {
    succeeds and result == -west and scanner.rest == rest
  }

  claim if notation.offset(old scanner.rest) fails refusal {
    fails error and error.reports(refusal, scanner.text)
  }

  error = problem_here(scanner, :bad_offset)
  seconds_west = read_duration(edit scanner, 24) else fail error
  -seconds_west
}

// Reads [+|-]hours[:minutes[:seconds]], and returns it in seconds.
fn read_duration(edit scanner: Scanner, max_hours: u8) -> Int? {
  claim if result is some(total) { total.abs() < (max_hours + 1) * 3600 }
  claim scanner.text == old scanner.text
  claim if notation.duration(old scanner.rest, max_hours) is some((seconds, rest)) {
    result == seconds and scanner.rest == rest
  } else {
    result is none
  }

  is_negative = not scanner.eat("+") and scanner.eat("-")
  var total = 3600 * try read_number(edit scanner, 0, max_hours)
  if scanner.eat(":") {
    total += 60 * try read_number(edit scanner, 0, 59)
    if scanner.eat(":") { total += try read_number(edit scanner, 0, 59) }
  }

  if is_negative { -total } else { total }
}

// Leading zeros may pad a number to two digits, or three if it can need them. With more, "0015",
// which was surely meant as hours and minutes, would be read as 15 hours.
fn read_number(edit scanner: Scanner, low: Int, high: Int) -> Int? {
  claim if result is some(number) { low <= number <= high }
  claim scanner.text == old scanner.text
  claim if notation.number(old scanner.rest, low, high) is some((number, rest)) {
    result == number and scanner.rest == rest
  } else {
    result is none
  }

  text = scanner.eat_while(digits)
  number = try text.parse_digits(10)
  max_digits = if high < 100 { 2 } else { 3 }
  if text.size <= max_digits and low <= number <= high { number } else { none }
}

// The rest is for the claims. It says what a line from src/notation.stet means, and spells out its
// own defaults, so as to be a check on the constants above.

// Whether this is the zone that the line describes. Its offsets count westward.
spec fn Zone.means(self, line: notation.Line) -> Bool {
  @standard.name == line.name
    and @standard.seconds_east == -line.seconds_west
    and if line.summer is some(written) {
      @summer is some(daylight) and daylight.means(written, line.seconds_west)
    } else {
      @summer is none
    }
}

// Summer is an hour less far west, unless the line says otherwise. Its start is read on the
// standard clock, and its end on the summer clock.
spec fn Summer.means(self, written: notation.Summer, standard_west: Int) -> Bool {
  summer_west = written.seconds_west else (standard_west - 60 * 60)
  @offset.name == written.name
    and @offset.seconds_east == -summer_west
    and change_means(@schedule.start, written.start, -standard_west)
    and change_means(@schedule.end, written.end, -summer_west)
}

// A change is at 02:00, unless the line says otherwise.
spec fn change_means(change: Change, written: notation.Change, clock_east: Int) -> Bool {
  change.date == written.date
    and change.time == (written.time else (2 * 60 * 60))
    and change.offset_before == clock_east
}

spec fn ParseError.reports(self, refusal: notation.Refusal, line: Str) -> Bool {
  @problem == refusal.problem and @position == line.size - refusal.bytes_left
}
