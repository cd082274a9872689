import tzrule { Alarm, Days, IfRepeated, IfSkipped, Ring }
import ./helpers { new_york }

const lord_howe = "<+1030>-10:30<+11>-11,M10.1.0,M4.1.0"

// Skips all of 30 December.
const date_line = "<-10>10<+14>-14,J364/0,J60/0"

fn alarm_on(
  days: Days,
  hour: Int,
  minute: Int = 0,
  if_skipped: IfSkipped = :at_jump,
  if_repeated: IfRepeated = :first,
) -> Alarm {
  Alarm.of(days, hour, minute, 0, if_skipped, if_repeated) else panic("a test's alarm is invalid")
}

const daily: Days = :weekdays([0, 1, 2, 3, 4, 5, 6])

fn describe(ring: Ring?) -> Text {
  found = ring else return "none"
  "{found.at}, {if found.is_moved { "moved from" } else { "due" }} {found.due}"
}

fn next(line: Str, alarm: Alarm, after: Int) -> Text {
  describe(tzrule.parse(line).next_ring(alarm, after))
}

fn last(line: Str, alarm: Alarm, until: Int) -> Text {
  describe(tzrule.parse(line).last_ring(alarm, until))
}

test "an alarm on working days passes over the weekend on which the clocks change" {
  heating = alarm_on(:weekdays([1, 2, 3, 4, 5]), 6, 45)
  expect next(new_york, heating, 1804851900) == "1805107500, due 2027-03-15 06:45:00"
}

test "the last ring may be at the very instant" {
  heating = alarm_on(:weekdays([1, 2, 3, 4, 5]), 6, 45)
  expect last(new_york, heating, 1804851900) == "1804851900, due 2027-03-12 06:45:00"
  expect last(new_york, heating, 1804851899) == "1804765500, due 2027-03-11 06:45:00"
}

test "a skipped time rings at the jump, late or not at all" {
  noon = 1804957200
  expect next(new_york, alarm_on(daily, 2, 30), noon)
    == "1805007600, moved from 2027-03-14 02:30:00"
  expect next(new_york, alarm_on(daily, 2, 30, :late), noon)
    == "1805009400, moved from 2027-03-14 02:30:00"
  expect next(new_york, alarm_on(daily, 2, 30, :not_at_all), noon)
    == "1805092200, due 2027-03-15 02:30:00"
}

test "a late ring is still to come when the clocks are past its due time" {
  late = alarm_on(daily, 2, 30, :late)
  expect next(new_york, late, 1805008200) == "1805009400, moved from 2027-03-14 02:30:00"
}

test "a repeated time that has rung doesn't ring again" {
  expect next(new_york, alarm_on(daily, 1, 30), 1825567800) == "1825655400, due 2027-11-08 01:30:00"
}

test "week five is the last" {
  last_friday = alarm_on(:weekday_of_month(5, 5), 17)
  expect next("JST-9", last_friday, 1832943600) == "1835078400, due 2028-02-25 17:00:00"
}

test "a monthly ring is as late as the jump is long, or waits a month" {
  late = alarm_on(:weekday_of_month(1, 0), 2, 15, :late)
  dropped = alarm_on(:weekday_of_month(1, 0), 2, 15, :not_at_all)
  expect next(lord_howe, late, 1820928600) == "1822491900, moved from 2027-10-03 02:15:00"
  expect next(lord_howe, dropped, 1820928600) == "1825514100, due 2027-11-07 02:15:00"
}

test "the due date picks the days, though the ring lands on another" {
  thursday = alarm_on(:weekdays([4]), 7, 0, :late)
  expect next(date_line, thursday, 1830074400) == "1830186000, moved from 2027-12-30 07:00:00"
}

test "rings stop at the ends of the range of instants" {
  midnight = alarm_on(daily, 0)
  expect next("UTC0", midnight, 1 << 62) == "none"
  expect last("UTC0", midnight, -(1 << 62)) == "none"
  expect tzrule.parse("UTC0").last_ring(midnight, 1 << 62)?.at == 4611686018427360000
}
