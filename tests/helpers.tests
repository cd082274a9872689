// What more than one file of tests needs.

import time
import tzrule { Problem }

pub const new_york = "EST5EDT,M3.2.0,M11.1.0"
pub const sydney = "AEST-10AEDT,M10.1.0,M4.1.0/3"

// Its start sets the clocks back.
pub const dublin = "IST-1GMT0,M10.5.0,M3.5.0/1"

// It skips all of 30 December, and repeats another day.
pub const date_line = "<-10>10<+14>-14,J364/0,J60/0"

// No line has a wider offset than this one's summer.
pub const widest_offset = "AAA-24:59:59BBB,J100,J200"

pub type SecondOfDay = Int where 0 <= it < 86_400

// The slow models look up to four years each way, and std's calendar has only the years 0 to 9999.
pub type ModelYear = Int where 4 <= it <= 9995

// Reads a time in UTC, such as "2027-03-14 07:00:00".
pub fn at(utc: Str) -> Int {
  moment = time.parse("{utc.replace(" ", "T")}Z") else panic("a test's time is malformed")
  moment.seconds()
}

// Returns a bad line's problem and position, or none if the line is accepted.
pub fn refusal(line: Str) -> (Problem, Int)? {
  _ = tzrule.parse(line) catch error { return (error.problem, error.position) }
  none
}
