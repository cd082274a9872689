// Valid lines for Stet to generate, in every spelling that the notation allows.

import tzrule { Problem }

pub type Month = Int where 1 <= it <= 12
pub type Week = Int where 1 <= it <= 5
pub type Weekday = Int where 0 <= it <= 6
pub type JulianDay = Int where 1 <= it <= 365
pub type DayOfYear = Int where 0 <= it <= 365
pub type West = Int where -25 * 3600 < it < 25 * 3600
pub type Time = Int where -168 * 3600 < it < 168 * 3600

// The judge in refusals.tests would take minutes on a name of hundreds of characters.
pub type NameTail = List<u8> where it.size <= 8

// Each number picks one of the characters that the name may have.
pub data Name { first: [u8; 3], more: NameTail = [], is_quoted: Bool = false }

// Ways of writing a part that don't change what it means.
pub data Spelling {
  has_plus: Bool = false,
  pads_first: Bool = false,
  pads_rest: Bool = false,
  shows_minutes: Bool = false,
  shows_seconds: Bool = false,
}

pub type Day = weekday(Month, Week, Weekday) | julian(JulianDay) | counted(DayOfYear)
pub data Change { day: Day, time: Time?, spelling: Spelling = Spelling {} }

pub data Standard {
  name: Name = Name { first: [0, 0, 0] },
  west: West,
  spelling: Spelling = Spelling {},
}

pub data Summer {
  name: Name = Name { first: [1, 1, 1] },
  west: West? = none,
  spelling: Spelling = Spelling {},
  start: Change,
  end: Change,
}

pub data Line { standard: Standard, summer: Summer? }

const letters = "ABCDEFGHIJKLMNOPQRSTUVWXYZabcdefghijklmnopqrstuvwxyz"

pub fn Name.unquoted(self) -> Text {
  alphabet = "{if @is_quoted { "+-0123456789" } else { "" }}{letters}".char_list()
  var text = ""
  for pick in @first { text.push_char(alphabet[Int(pick) % alphabet.size]) }
  for pick in @more { text.push_char(alphabet[Int(pick) % alphabet.size]) }
  text
}

fn Name.write(self) -> Text {
  if @is_quoted { "<{@unquoted()}>" } else { @unquoted() }
}

fn Spelling.first(self, number: Int, width: Size) -> Text {
  number.zero_pad(if @pads_first { width } else { 1 })
}

fn Spelling.later(self, number: Int) -> Text {
  number.zero_pad(if @pads_rest { 2 } else { 1 })
}

fn Spelling.duration(self, seconds: Int, hour_width: Size) -> Text {
  size = seconds.abs()
  sign = if seconds < 0 { "-" } else if @has_plus { "+" } else { "" }
  has_seconds = @shows_seconds or size % 60 != 0
  var text = "{sign}{@first(size / 3600, hour_width)}"
  if has_seconds or @shows_minutes or size % 3600 != 0 { text.add(":{@later(size / 60 % 60)}") }
  if has_seconds { text.add(":{@later(size % 60)}") }
  text
}

// A piece of a line's text, and the problem that a mistake in it should be reported as.
pub data Part { text: Text, if_wrong: Problem? }

fn Change.parts(self) -> List<Part> {
  day = match @day {
    :weekday(month, week, weekday) =>
      "M{@spelling.first(month, 2)}.{@spelling.later(week)}.{@spelling.later(weekday)}"
    :julian(number) => "J{@spelling.first(number, 3)}"
    :counted(number) => @spelling.first(number, 3)
  }

  var parts = List<Part>()
  parts.push(Part { text: ",", if_wrong: :missing_date })
  parts.push(Part { text: day, if_wrong: :bad_date })
  if @time is some(seconds) {
    parts.push(Part { text: "/", if_wrong: none })
    parts.push(Part { text: @spelling.duration(seconds, 3), if_wrong: :bad_time })
  }

  parts
}

pub fn Line.parts(self) -> List<Part> {
  var parts = List<Part>()
  parts.push(Part { text: @standard.name.write(), if_wrong: :bad_name })
  parts.push(Part { text: @standard.spelling.duration(@standard.west, 2), if_wrong: :bad_offset })
  summer = @summer else return parts

  parts.push(Part { text: summer.name.write(), if_wrong: :bad_name })
  if summer.west is some(west) {
    parts.push(Part { text: summer.spelling.duration(west, 2), if_wrong: :bad_offset })
  }

  parts + summer.start.parts() + summer.end.parts()
}

pub fn joined(parts: [Part]) -> Text { parts.map(part => part.text).join("") }

pub fn Line.write(self) -> Text { joined(@parts()) }
