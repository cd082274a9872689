// Reads the notation of POSIX's TZ variable:
//
//   name offset

part of tzrule

pub table Problem | message: Str {
  bad_name        | "expected a name of three or more letters, or one in angle brackets such as <+03>"
  bad_offset      | "expected an offset of up to 24 hours, such as 5 or -5:30"
  extra_text      | "expected the end of the line"
}

// The position counts bytes from 0, and is the start of the part that's wrong.
pub data ParseError { problem: Problem, position: Size }

ParseError is Shown {
  fn text(self) -> Text { "at byte {@position}: {@problem.message}" }
}

const whitespace = ascii_set(" \t\r\n")
const digits = ascii_set_where(c => c is '0'..='9')
const letters = ascii_set_where(c => c is 'A'..='Z' | 'a'..='z')
const quotable = ascii_set_where(c => c is 'A'..='Z' | 'a'..='z' | '0'..='9' | '+' | '-')

fn problem_here(scanner: Scanner, problem: Problem) -> ParseError {
  ParseError { problem, position: scanner.offset() }
}

fn read_zone(edit scanner: Scanner) -> Zone {
  name = read_name(edit scanner)
  standard = Offset { name, seconds_east: read_offset(edit scanner), is_summer: false }
  Zone { standard, summer: none }
}

// A shorter name is refused because C libraries disagree about it. Some silently fall back to UTC.
fn read_name(edit scanner: Scanner) -> Text {
  error = problem_here(scanner, :bad_name)
  is_quoted = scanner.eat("<")
  name: Text = scanner.eat_while(if is_quoted { quotable } else { letters })
  if name.size < 3 or (is_quoted and not scanner.eat(">")) { fail error }
  name
}

// Returns seconds east of UTC, though the line counts westward.
fn read_offset(edit scanner: Scanner) -> Int {
  claim if succeeds { -25 * 3600 < result < 25 * 3600 }

  error = problem_here(scanner, :bad_offset)
  seconds_west = read_duration(edit scanner, 24) else fail error
  -seconds_west
}

// Reads [+|-]hours[:minutes[:seconds]], and returns it in seconds.
fn read_duration(edit scanner: Scanner, max_hours: u8) -> Int? {
  claim if result is some(total) { total.abs() < (max_hours + 1) * 3600 }

  is_negative = not scanner.eat("+") and scanner.eat("-")
  var total = 3600 * try read_number(edit scanner, 0, max_hours)
  if scanner.eat(":") {
    total += 60 * try read_number(edit scanner, 0, 59)
    if scanner.eat(":") { total += try read_number(edit scanner, 0, 59) }
  }

  if is_negative { -total } else { total }
}

// A number can't have more digits than its limit does. Otherwise "0015", which was surely meant as
// hours and minutes, would be read as 15 hours.
fn read_number(edit scanner: Scanner, low: Int, high: Int) -> Int? {
  claim if result is some(number) { low <= number <= high }

  text = scanner.eat_while(digits)
  number = try text.parse_digits(10)
  max_digits = if high < 10 { 1 } else if high < 100 { 2 } else { 3 }
  if text.size <= max_digits and low <= number <= high { number } else { none }
}
