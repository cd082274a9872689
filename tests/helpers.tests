import time

pub const new_york = "EST5EDT,M3.2.0,M11.1.0"
pub const sydney = "AEST-10AEDT,M10.1.0,M4.1.0/3"

// No line has a wider offset than this one's summer.
pub const widest_offset = "AAA-24:59:59BBB,J100,J200"

// Reads a time in UTC, such as "2027-03-14 07:00:00".
pub fn at(utc: Str) -> Int {
  moment = time.parse("{utc.replace(" ", "T")}Z") else panic("a test's time is malformed")
  moment.seconds()
}
