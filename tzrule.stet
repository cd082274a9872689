// Reads a time zone from a one-line rule, such as EST5EDT,M3.2.0,M11.1.0, with no zone database.

pub module

must not panic

part src/parser

import scan { Scanner }
import ./src/calendar
import ./src/date_rule { DateRule }
import ./src/local_time
import ./src/summer { Change, Schedule }

pub type LocalTime = local_time.LocalTime
pub type Year = local_time.Year
pub type Month = calendar.Month
pub type Day = local_time.Day
pub type Hour = local_time.Hour
pub type MinuteOrSecond = local_time.MinuteOrSecond
pub type OffsetSeconds = summer.OffsetSeconds

// One of a zone's two kinds of time.
pub data Offset {
  // The abbreviation, without any angle brackets, as in "EST" or "+0530".
  name: Text,
  // What to add to UTC to get local time. This has the opposite sign to the line's number.
  seconds_east: OffsetSeconds,
  // True for the line's second name, even where that sets the clocks back, as Ireland's does.
  is_summer: Bool,
}

type Summer { offset: Offset, schedule: Schedule }

pub type Zone { standard: Offset, summer: Summer? }

// Reads a line such as "JST-9" or "EST5EDT,M3.2.0,M11.1.0". Whitespace around it is ignored.
pub fn parse(line: Str) -> Zone fails ParseError {
  claim terminates

  var scanner = scan.new(line)
  scanner.skip_while(whitespace)
  zone = read_zone(edit scanner)
  scanner.skip_while(whitespace)
  if not scanner.is_at_end() { fail problem_here(scanner, :extra_text) }
  zone
}
