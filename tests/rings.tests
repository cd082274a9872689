import tzrule { Alarm, Days, IfRepeated, IfSkipped, Ring }
import ./helpers { at, new_york }

const lord_howe = "<+1030>-10:30<+11>-11,M10.1.0,M4.1.0"

// Skips all of 30 December.
const date_line = "<-10>10<+14>-14,J364/0,J60/0"

fn alarm_on(
  days: Days,
  hour: Int,
  minute: Int = 0,
  if_skipped: IfSkipped = :at_jump,
  if_repeated: IfRepeated = :first,
) -> Alarm {
  Alarm.of(days, hour, minute, 0, if_skipped, if_repeated) else panic("a test's alarm is invalid")
}

const daily: Days = :weekdays([0, 1, 2, 3, 4, 5, 6])

fn describe(ring: Ring?) -> Text {
  found = ring else return "none"
  "{found.at}, {if found.is_moved { "moved from" } else { "due" }} {found.due}"
}

fn next(line: Str, alarm: Alarm, after: Int) -> Text {
  describe(tzrule.parse(line).next_ring(alarm, after))
}

fn last(line: Str, alarm: Alarm, until: Int) -> Text {
  describe(tzrule.parse(line).last_ring(alarm, until))
}

fn between(line: Str, alarm: Alarm, after: Int, until: Int, most: Int) -> List<Text> {
  tzrule.parse(line).rings(alarm, after, until, most).map(ring => describe(ring))
}

test "an alarm on working days passes over the weekend on which the clocks change" {
  heating = alarm_on(:weekdays([1, 2, 3, 4, 5]), 6, 45)
  expect next(new_york, heating, 1804851900) == "1805107500, due 2027-03-15 06:45:00"
}

test "the last ring may be at the very instant" {
  heating = alarm_on(:weekdays([1, 2, 3, 4, 5]), 6, 45)
  expect last(new_york, heating, 1804851900) == "1804851900, due 2027-03-12 06:45:00"
  expect last(new_york, heating, 1804851899) == "1804765500, due 2027-03-11 06:45:00"
}

test "a skipped time rings at the jump, late or not at all" {
  noon = 1804957200
  expect next(new_york, alarm_on(daily, 2, 30), noon)
    == "1805007600, moved from 2027-03-14 02:30:00"
  expect next(new_york, alarm_on(daily, 2, 30, :late), noon)
    == "1805009400, moved from 2027-03-14 02:30:00"
  expect next(new_york, alarm_on(daily, 2, 30, :not_at_all), noon)
    == "1805092200, due 2027-03-15 02:30:00"
}

test "a late ring is still to come when the clocks are past its due time" {
  late = alarm_on(daily, 2, 30, :late)
  expect next(new_york, late, 1805008200) == "1805009400, moved from 2027-03-14 02:30:00"
}

test "a repeated time rings at the first instant, the second or both" {
  first = "1825565400, due 2027-11-07 01:30:00"
  second = "1825569000, due 2027-11-07 01:30:00"
  after = 1825516800
  until = 1825606800
  expect between(new_york, alarm_on(daily, 1, 30), after, until, 10) == [first]
  expect between(new_york, alarm_on(daily, 1, 30, if_repeated: :second), after, until, 10)
    == [second]
  expect between(new_york, alarm_on(daily, 1, 30, if_repeated: :both), after, until, 10)
    == [first, second]
}

test "a repeated time that has rung doesn't ring again" {
  expect next(new_york, alarm_on(daily, 1, 30), 1825567800) == "1825655400, due 2027-11-08 01:30:00"
}

test "a shorter month uses its last day" {
  expect between("JST-9", alarm_on(:day_of_month(31), 0), 1830265200, 1861887600, 3) == [
    "1832857200, due 2028-01-31 00:00:00",
    "1835362800, due 2028-02-29 00:00:00",
    "1838041200, due 2028-03-31 00:00:00",
  ]
}

test "week five is the last" {
  last_friday = alarm_on(:weekday_of_month(5, 5), 17)
  expect next("JST-9", last_friday, 1832943600) == "1835078400, due 2028-02-25 17:00:00"
}

test "a monthly ring is as late as the jump is long, or waits a month" {
  late = alarm_on(:weekday_of_month(1, 0), 2, 15, :late)
  dropped = alarm_on(:weekday_of_month(1, 0), 2, 15, :not_at_all)
  expect next(lord_howe, late, 1820928600) == "1822491900, moved from 2027-10-03 02:15:00"
  expect next(lord_howe, dropped, 1820928600) == "1825514100, due 2027-11-07 02:15:00"
}

test "the due date picks the days, though the ring lands on another" {
  thursday = alarm_on(:weekdays([4]), 7, 0, :late)
  expect next(date_line, thursday, 1830074400) == "1830186000, moved from 2027-12-30 07:00:00"
}

test "a skipped day's ring is at the jump, or if it's late, is one with the next day's" {
  before = "1830099600, due 2027-12-29 07:00:00"
  after = "1830186000, due 2027-12-31 07:00:00"
  expect between(date_line, alarm_on(daily, 7), 1830074400, 1830247200, 10)
    == [before, "1830160800, moved from 2027-12-30 07:00:00", after]
  expect between(date_line, alarm_on(daily, 7, 0, :late), 1830074400, 1830247200, 10)
    == [before, after]
}

// The clocks go from noon on 10 April to noon on the 12th, and back from noon on 19 July to the
// 17th.
const two_days = "AAA24BBB-24,J100/12,J200/12"

test "times that one jump skips ring once, for the latest of them" {
  jump = at("2027-04-11 12:00:00")
  expect between(two_days, alarm_on(daily, 7), jump - 1, jump, 10)
    == ["{jump}, moved from 2027-04-12 07:00:00"]
}

test "rings are in the order of their instants, and not of their due times" {
  jump = at("2027-07-18 12:00:00")
  both = alarm_on(daily, 7, if_repeated: :both)
  rings = tzrule.parse(two_days).rings(both, jump - 2 * 86_400, jump + 3 * 86_400, 10)
  expect rings.map(ring => ring.due.day) == [18, 19, 18, 19, 20]
}

test "rings stop at the ends of the range of instants" {
  midnight = alarm_on(daily, 0)
  expect next("UTC0", midnight, 1 << 62) == "none"
  expect last("UTC0", midnight, -(1 << 62)) == "none"
  expect tzrule.parse("UTC0").last_ring(midnight, 1 << 62)?.at == 4611686018427360000
}

test "the widest span gives its first rings at once, whatever the count" {
  zone = tzrule.parse("UTC0")
  midnight = alarm_on(daily, 0)
  expect zone.rings(midnight, -(1 << 62), 1 << 62, 2).map(ring => ring.at)
    == [-4611686018427360000, -4611686018427273600]
  expect zone.rings(midnight, -(1 << 62), 1 << 62, Int.max_value()).get(1)?.at
    == -4611686018427273600
}

test "there are no rings for a count below one, or if the span is empty" {
  midnight = alarm_on(daily, 0)
  expect between("UTC0", midnight, -(1 << 62), 1 << 62, each(0, -1, Int.min_value())).is_empty()
  expect between("UTC0", midnight, 1 << 62, -(1 << 62), 2).is_empty()
  expect between("UTC0", midnight, 86_400, 86_400, 2).is_empty()
}
