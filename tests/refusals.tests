// Spoils valid lines, and checks what's refused. The parser and src/notation.stet both read from
// left to right, so they could share a mistake. The judge here cuts a line into whole parts
// instead.

import tzrule { Problem }
import ./helpers { refusal }
import ./lines { Line, Part, Standard, Summer, joined }

fn is_number(text: [u8], low: Int, high: Int, width: Int) -> Bool {
  text.size <= width
    and text.all(c => c.is_digit())
    and text.to_int() is some(number)
    and low <= number <= high
}

fn is_duration(text: [u8], max_hours: Int, width: Int) -> Bool {
  fields = (if text.first() is some('+' | '-') { text[1..] } else { text }).split(':').list()
  fields.size <= 3
    and is_number(fields[0], 0, max_hours, width)
    and fields[1..].all(field => is_number(field, 0, 59, 2))
}

fn is_date(text: [u8]) -> Bool {
  if text.strip_prefix("J") is some(day) { return is_number(day, 1, 365, 3) }
  numbers = text.strip_prefix("M") else return is_number(text, 0, 365, 3)
  [month, week, weekday] = numbers.split('.').list() else return false
  is_number(month, 1, 12, 2) and is_number(week, 1, 5, 2) and is_number(weekday, 0, 6, 2)
}

fn is_change(text: [u8]) -> Bool {
  (date, time) = text.cut('/')
  is_date(date) and if time is some(written) { is_duration(written, 167, 3) } else { true }
}

fn is_name(text: [u8]) -> Bool {
  if text.strip_prefix("<") is some(rest) and rest.strip_suffix(">") is some(inside) {
    inside.size >= 3 and inside.all(c => c.is_letter() or c.is_digit() or c is '+' | '-')
  } else {
    text.size >= 3 and text.all(c => c.is_letter())
  }
}

// Whether the text can be cut anywhere into two parts that pass these tests.
fn is_pair(text: [u8], is_first: fn([u8]) -> Bool, is_second: fn([u8]) -> Bool) -> Bool {
  for cut in 0..=text.size {
    if is_first(text[..cut]) and is_second(text[cut..]) { return true }
  }

  false
}

fn is_name_and_offset(text: [u8]) -> Bool {
  is_pair(text, is_name, offset => is_duration(offset, 24, 2))
}

fn is_line(text: Str) -> Bool {
  match text.bytes.trim_chars(ascii_set(" \t\r\n")).split(',').list() {
    [standard] => is_name_and_offset(standard)
    [names, start, end] => is_change(start)
      and is_change(end)
      and is_pair(
        names,
        is_name_and_offset,
        summer => is_name(summer) or is_name_and_offset(summer),
      )
    else => false
  }
}

// The text is on both sides so that a failure shows it.
fn check_against_judge(text: Str) {
  expect (text, refusal(text) is none) == (text, is_line(text))
}

fn spliced(text: Str, at: Int, removed: Int, added: Str) -> Text {
  "{text[..at]}{added}{text[min(at + removed, text.size)..]}"
}

const samples: [Str; 5] = [
  "UTC0",
  " <+0545>-5:45\n",
  "EST5EDT,M3.2.0,M11.1.0",
  "Abc+24:59:59<-0z>-24:59:59,J365/-167:59:59,365/+167:59:59",
  "<a1b>0xyz0,0/0,M12.5.6/0:0",
]

test "a line that's one character away from a sample is accepted only if it's valid" {
  sample = samples[each(0..samples.size)]
  ascii = List.filled_by(128, code => "{Char(u8(code))}")
  others: List<Text> = ["", "É", "−", "٥", "\u{a0}", "\u{feff}"]
  for at in 0..=sample.size {
    for added in ascii + others {
      check_against_judge(spliced(sample, at, 0, added))
      check_against_judge(spliced(sample, at, 1, added))
    }
  }
}

test "a sample with any stretch cut out or doubled is accepted only if it's valid" {
  sample = samples[each(0..samples.size)]
  for from in 0..=sample.size {
    for to in 0..=sample.size { check_against_judge("{sample[..from]}{sample[to..]}") }
  }
}

test "each number is accepted only within its range and its width" {
  pattern = each(
    "AAA#",
    "AAA-1:#",
    "AAA1:2:#",
    "AAA0BBB-#,0,1",
    "AAA0BBB,#,1",
    "AAA0BBB,0,J#",
    "AAA0BBB,M#.1.1,1",
    "AAA0BBB,M1.#.1,1",
    "AAA0BBB,0,M1.1.#",
    "AAA0BBB,0/#,1",
    "AAA0BBB,0,1/-#",
    "AAA0BBB,0/1:#,1",
    "AAA0BBB,0,1/1:2:#",
  )

  for number in 0..=400 {
    for width in 1..=4 {
      check_against_judge(pattern.replace("#", number.zero_pad(width)))
    }
  }

  // These would be 1 if they wrapped at 32 or 64 bits.
  check_against_judge(pattern.replace("#", "4294967297"))
  check_against_judge(pattern.replace("#", "18446744073709551617"))
}

const typed = "0123456789+-:,./<>JMAz \n"

type TypedIndex = Int where 0 <= it < typed.size
data Typo { at: u16, removes: Bool, adds: TypedIndex? }

test "any line with typos is accepted only if it's valid" (line: Line, typos: [Typo; 3]) {
  var text = line.write()
  expect is_line(text)
  for typo in typos {
    added = if typo.adds is some(index) { typed[index..index + 1] } else { "" }
    for at in 0..=text.size {
      check_against_judge(spliced(text, at, Int(typo.removes), added))
    }

    // One is kept, so that the next typo is made in a line that already has it.
    text = spliced(text, Int(typo.at) % (text.size + 1), Int(typo.removes), added)
  }
}

// Returns wrong ways to write a part. Each number that's too large is `excess` past its limit.
fn wrong_forms(problem: Problem, excess: Int) -> List<Text> {
  match problem {
    :bad_name => ["A", "Ab", "<>", "<+1>", "<A b>", "<Abc_>", "<<Abc>>"]
    :bad_offset => [
      "{24 + excess}",
      "-{24 + excess}",
      "1:{59 + excess}",
      "1:2:{59 + excess}",
      "+",
      "-+1",
      "1:",
      "001",
    ]
    :bad_date => [
      "{365 + excess}",
      "J{365 + excess}",
      "M{12 + excess}.1.0",
      "M1.{5 + excess}.0",
      "M1.1.{6 + excess}",
      "",
      "J0",
      "M1.1",
    ]
    :bad_time => [
      "{167 + excess}",
      "-{167 + excess}",
      "1:{59 + excess}",
      "1:2:{59 + excess}",
      "",
      "0001",
    ]
    :missing_date => [";", " ,"]
    :extra_text => [",", ",J1", "_", "\u{0}", "é"]
  }
}

type Excess = Int where 1 <= it <= 1000

test "a wrong part of any line is reported, and where it starts" (line: Line, excess: Excess) {
  parts = line.parts() + [Part { text: "", if_wrong: :extra_text }]
  for index, part in parts {
    problem = part.if_wrong else continue
    before = joined(parts[..index])
    for wrong in wrong_forms(problem, excess) {
      text = "{before}{wrong}{joined(parts[index + 1..])}"
      expect refusal(text) == (problem, before.size)
      expect refusal(" \t{text}") == (problem, before.size + 2)
    }
  }
}

test "any line that stops before one of its dates is refused" (standard: Standard, summer: Summer) {
  text = Line { standard, summer }.write()
  for short in [text.cut(',').0, text.cut_last(',').0] {
    expect refusal(short) == (:missing_date, short.size)
  }
}
