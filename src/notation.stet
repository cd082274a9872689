// README.md's notation, as a specification that the parser is proved against. None of it is built.
// It records a line just as it's written, with no defaults filled in and no sign reversed. To be a
// check on the parser, it mustn't share that code's functions or constants.
//
// Each function reads one part from the start of the text, and returns it with the text that's
// left.

import ../tzrule { Problem }
import ./date_rule { DateRule }

pub spec data Line { name: List<u8>, seconds_west: Int, summer: Summer? }
pub spec data Summer { name: List<u8>, seconds_west: Int?, start: Change, end: Change }
pub spec data Change { date: DateRule, time: Int? }

// `bytes_left` counts from the start of the part that's wrong to the end of the line.
pub spec data Refusal { problem: Problem, bytes_left: Int }

const blanks = ascii_set(" \t\r\n")
const digits = ascii_set("0123456789")
const letters = ascii_set_where(c => c.is_letter())
const name_starts = ascii_set_where(c => c.is_letter() or c == '<')
const offset_starts = ascii_set("+-0123456789")
const quotable = ascii_set_where(c => c.is_letter() or offset_starts.has(c))

// name offset [summer], with nothing but whitespace around it
pub spec fn line(text: [u8]) -> Line fails Refusal {
  (written, rest) = zone(text[text.skip(0, blanks)..])
  extra = rest[rest.skip(0, blanks)..]
  if extra.size > 0 { fail refusal(:extra_text, extra) }
  written
}

// name offset [summer]
pub spec fn zone(text: [u8]) -> (Line, [u8]) fails Refusal {
  (standard_name, after_name) = name(text)
  (seconds_west, after_offset) = offset(after_name)
  if not starts_in(after_offset, name_starts) {
    return (Line { name: standard_name, seconds_west, summer: none }, after_offset)
  }

  (written, rest) = summer(after_offset)
  (Line { name: standard_name, seconds_west, summer: written }, rest)
}

// name [offset] change change
pub spec fn summer(text: [u8]) -> (Summer, [u8]) fails Refusal {
  (summer_name, after_name) = name(text)
  (seconds_west, after_offset) = optional_offset(after_name)
  (start, after_start) = change(after_offset)
  (end, rest) = change(after_start)
  (Summer { name: summer_name, seconds_west, start, end }, rest)
}

// ,date[/time]
pub spec fn change(text: [u8]) -> (Change, [u8]) fails Refusal {
  if not starts(text, ',') { fail refusal(:missing_date, text) }
  (rule, after_date) = date(text[1..]) else fail refusal(:bad_date, text[1..])
  if not starts(after_date, '/') { return (Change { date: rule, time: none }, after_date) }

  (time, rest) = duration(after_date[1..], 167) else fail refusal(:bad_time, after_date[1..])
  (Change { date: rule, time }, rest)
}

// Mm.w.d, Jn or n
pub spec fn date(text: [u8]) -> (DateRule, [u8])? {
  if starts(text, 'M') {
    (month, after_month) = try number_after('M', text, 1, 12)
    (week, after_week) = try number_after('.', after_month, 1, 5)
    (weekday, rest) = try number_after('.', after_week, 0, 6)
    (:weekday(month, week, weekday), rest)
  } else if starts(text, 'J') {
    (day, rest) = try number_after('J', text, 1, 365)
    (:julian(day), rest)
  } else {
    (day, rest) = try number(text, 0, 365)
    (:day_of_year(day), rest)
  }
}

// Three or more letters, or three or more letters, digits and signs in angle brackets.
pub spec fn name(text: [u8]) -> ([u8], [u8]) fails Refusal {
  if starts(text, '<') {
    end = text.skip(1, quotable)
    if end >= 4 and starts(text[end..], '>') { return (text[1..end], text[end + 1..]) }
  } else {
    end = text.skip(0, letters)
    if end >= 3 { return (text[..end], text[end..]) }
  }

  fail refusal(:bad_name, text)
}

pub spec fn offset(text: [u8]) -> (Int, [u8]) fails Refusal {
  duration(text, 24) else fail refusal(:bad_offset, text)
}

spec fn optional_offset(text: [u8]) -> (Int?, [u8]) fails Refusal {
  if not starts_in(text, offset_starts) { return (none, text) }
  (seconds_west, rest) = offset(text)
  (seconds_west, rest)
}

// [+-]hh[:mm[:ss]], in seconds. The sign applies to all of it.
pub spec fn duration(text: [u8], max_hours: Int) -> (Int, [u8])? {
  if starts(text, '+') { return unsigned_duration(text[1..], max_hours) }
  if not starts(text, '-') { return unsigned_duration(text, max_hours) }
  (seconds, rest) = try unsigned_duration(text[1..], max_hours)
  (-seconds, rest)
}

spec fn unsigned_duration(text: [u8], max_hours: Int) -> (Int, [u8])? {
  (hours, after_hours) = try number(text, 0, max_hours)
  if not starts(after_hours, ':') { return (hours * 60 * 60, after_hours) }
  (minutes, after_minutes) = try number_after(':', after_hours, 0, 59)
  if not starts(after_minutes, ':') { return ((hours * 60 + minutes) * 60, after_minutes) }
  (seconds, rest) = try number_after(':', after_minutes, 0, 59)
  ((hours * 60 + minutes) * 60 + seconds, rest)
}

// All of the digits that come next. There may be two, or three if the largest value has three.
pub spec fn number(text: [u8], low: Int, high: Int) -> (Int, [u8])? {
  size = text.skip(0, digits)
  value = value_of_digits(text[..size], 10)
  fits = size == 1 or size == 2 or (size == 3 and high > 99)
  if fits and low <= value <= high { (value, text[size..]) } else { none }
}

spec fn number_after(mark: u8, text: [u8], low: Int, high: Int) -> (Int, [u8])? {
  if starts(text, mark) { number(text[1..], low, high) } else { none }
}

spec fn starts(text: [u8], mark: u8) -> Bool { text.size > 0 and text[0] == mark }
spec fn starts_in(text: [u8], set: AsciiSet) -> Bool { text.size > 0 and set.has(text[0]) }

spec fn refusal(problem: Problem, from: [u8]) -> Refusal {
  Refusal { problem, bytes_left: from.size }
}
