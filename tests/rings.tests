import tzrule { Alarm, Days, IfRepeated, IfSkipped, Ring }
import ./helpers { at, date_line, new_york, widest_offset }

const lord_howe = "<+1030>-10:30<+11>-11,M10.1.0,M4.1.0"
const greenland = "<-02>2<-01>,M3.5.0/-1,M10.5.0/0"

fn alarm_on(
  days: Days,
  hour: Int,
  minute: Int = 0,
  if_skipped: IfSkipped = :at_jump,
  if_repeated: IfRepeated = :first,
) -> Alarm {
  Alarm.of(days, hour, minute, 0, if_skipped, if_repeated) else panic("a test's alarm is invalid")
}

const daily: Days = :weekdays([0, 1, 2, 3, 4, 5, 6])

fn describe(ring: Ring?) -> Text {
  found = ring else return "none"
  "{found.at}, {if found.is_moved { "moved from" } else { "due" }} {found.due}"
}

fn next(line: Str, alarm: Alarm, after: Int) -> Text {
  describe(tzrule.parse(line).next_ring(alarm, after))
}

fn last(line: Str, alarm: Alarm, until: Int) -> Text {
  describe(tzrule.parse(line).last_ring(alarm, until))
}

fn between(line: Str, alarm: Alarm, after: Int, until: Int, most: Int) -> List<Text> {
  tzrule.parse(line).rings(alarm, after, until, most).map(ring => describe(ring))
}

test "an alarm on working days passes over the weekend on which the clocks change" {
  heating = alarm_on(:weekdays([1, 2, 3, 4, 5]), 6, 45)
  expect next(new_york, heating, 1804851900) == "1805107500, due 2027-03-15 06:45:00"
}

test "the last ring may be at the very instant" {
  heating = alarm_on(:weekdays([1, 2, 3, 4, 5]), 6, 45)
  expect last(new_york, heating, 1804851900) == "1804851900, due 2027-03-12 06:45:00"
  expect last(new_york, heating, 1804851899) == "1804765500, due 2027-03-11 06:45:00"
}

test "a skipped time rings at the jump, late or not at all" {
  noon = 1804957200
  expect next(new_york, alarm_on(daily, 2, 30), noon)
    == "1805007600, moved from 2027-03-14 02:30:00"
  expect next(new_york, alarm_on(daily, 2, 30, :late), noon)
    == "1805009400, moved from 2027-03-14 02:30:00"
  expect next(new_york, alarm_on(daily, 2, 30, :not_at_all), noon)
    == "1805092200, due 2027-03-15 02:30:00"
}

test "a late ring is still to come when the clocks are past its due time" {
  late = alarm_on(daily, 2, 30, :late)
  expect next(new_york, late, 1805008200) == "1805009400, moved from 2027-03-14 02:30:00"
}

test "a repeated time rings at the first instant, the second or both" {
  first = "1825565400, due 2027-11-07 01:30:00"
  second = "1825569000, due 2027-11-07 01:30:00"
  after = 1825516800
  until = 1825606800
  expect between(new_york, alarm_on(daily, 1, 30), after, until, 10) == [first]
  expect between(new_york, alarm_on(daily, 1, 30, if_repeated: :second), after, until, 10)
    == [second]
  expect between(new_york, alarm_on(daily, 1, 30, if_repeated: :both), after, until, 10)
    == [first, second]
}

test "a repeated time that has rung doesn't ring again" {
  expect next(new_york, alarm_on(daily, 1, 30), 1825567800) == "1825655400, due 2027-11-08 01:30:00"
}

test "a shorter month uses its last day" {
  expect between("JST-9", alarm_on(:day_of_month(31), 0), 1830265200, 1861887600, 3) == [
    "1832857200, due 2028-01-31 00:00:00",
    "1835362800, due 2028-02-29 00:00:00",
    "1838041200, due 2028-03-31 00:00:00",
  ]
}

test "a century's February has a day 29 only once in 400 years" {
  monthly = alarm_on(:day_of_month(29), 12)
  expect next("JST-9", monthly, 4105123200) == "4107466800, due 2100-02-28 12:00:00"
  expect next("JST-9", monthly, 13572144000) == "13574574000, due 2400-02-29 12:00:00"
}

test "week five is the last" {
  last_friday = alarm_on(:weekday_of_month(5, 5), 17)
  expect next("JST-9", last_friday, 1832943600) == "1835078400, due 2028-02-25 17:00:00"
}

test "a monthly ring is as late as the jump is long, or waits a month" {
  late = alarm_on(:weekday_of_month(1, 0), 2, 15, :late)
  dropped = alarm_on(:weekday_of_month(1, 0), 2, 15, :not_at_all)
  expect next(lord_howe, late, 1820928600) == "1822491900, moved from 2027-10-03 02:15:00"
  expect next(lord_howe, dropped, 1820928600) == "1825514100, due 2027-11-07 02:15:00"
}

test "the due date picks the days, though the ring lands on another" {
  thursday = alarm_on(:weekdays([4]), 7, 0, :late)
  expect next(date_line, thursday, 1830074400) == "1830186000, moved from 2027-12-30 07:00:00"
}

test "a skipped day's ring is at the jump, or if it's late, is one with the next day's" {
  before = "1830099600, due 2027-12-29 07:00:00"
  after = "1830186000, due 2027-12-31 07:00:00"
  expect between(date_line, alarm_on(daily, 7), 1830074400, 1830247200, 10)
    == [before, "1830160800, moved from 2027-12-30 07:00:00", after]
  expect between(date_line, alarm_on(daily, 7, 0, :late), 1830074400, 1830247200, 10)
    == [before, after]
}

// The clocks go from noon on 10 April to noon on the 12th, and back from noon on 19 July to the
// 17th.
const two_days = "AAA24BBB-24,J100/12,J200/12"

test "times that one jump skips ring once, for the latest of them" {
  jump = at("2027-04-11 12:00:00")
  expect between(two_days, alarm_on(daily, 7), jump - 1, jump, 10)
    == ["{jump}, moved from 2027-04-12 07:00:00"]
}

test "rings are in the order of their instants, and not of their due times" {
  jump = at("2027-07-18 12:00:00")
  both = alarm_on(daily, 7, if_repeated: :both)
  rings = tzrule.parse(two_days).rings(both, jump - 2 * 86_400, jump + 3 * 86_400, 10)
  expect rings.map(ring => ring.due.day) == [18, 19, 18, 19, 20]
}

test "rings are found each way at the widest offset" {
  midnight = alarm_on(daily, 0)
  expect last(widest_offset, midnight, 1811808000) == "1811800801, due 2027-06-02 00:00:00"
  expect next(widest_offset, midnight, 1811808000) == "1811887201, due 2027-06-03 00:00:00"
}

test "rings stop at the ends of the range of instants" {
  midnight = alarm_on(daily, 0)
  expect next("UTC0", midnight, 1 << 62) == "none"
  expect last("UTC0", midnight, -(1 << 62)) == "none"
  expect tzrule.parse("UTC0").last_ring(midnight, 1 << 62)?.at == 4611686018427360000
}

test "the widest span gives its first rings at once, whatever the count" {
  zone = tzrule.parse("UTC0")
  midnight = alarm_on(daily, 0)
  expect zone.rings(midnight, -(1 << 62), 1 << 62, 2).map(ring => ring.at)
    == [-4611686018427360000, -4611686018427273600]
  expect zone.rings(midnight, -(1 << 62), 1 << 62, Int.max_value()).get(1)?.at
    == -4611686018427273600
}

test "there are no rings for a count below one, or if the span is empty" {
  midnight = alarm_on(daily, 0)
  expect between("UTC0", midnight, -(1 << 62), 1 << 62, each(0, -1, Int.min_value())).is_empty()
  expect between("UTC0", midnight, 1 << 62, -(1 << 62), 2).is_empty()
  expect between("UTC0", midnight, 86_400, 86_400, 2).is_empty()
}

fn paused(alarm: Alarm, from: (Int, Int, Int), to: (Int, Int, Int)) -> Alarm {
  alarm.with_pause(from, to) else panic("a test's pause is invalid")
}

fn paused_on(alarm: Alarm, date: (Int, Int, Int)) -> Alarm { paused(alarm, date, date) }

fn holiday_heating() -> Alarm {
  paused(alarm_on(:weekdays([1, 2, 3, 4, 5]), 6, 45), (2027, 12, 24), (2028, 1, 3))
}

test "the next and last rings are on either side of a pause" {
  heating = holiday_heating()
  expect next(new_york, heating, 1829562300) == "1830599100, due 2028-01-04 06:45:00"
  expect next(new_york, heating, 1830099600) == "1830599100, due 2028-01-04 06:45:00"
  expect last(new_york, heating, 1830099600) == "1829562300, due 2027-12-23 06:45:00"
}

test "a pause doesn't use up a span's count" {
  expect between(new_york, holiday_heating(), 1829494800, 1832950800, 3) == [
    "1829562300, due 2027-12-23 06:45:00",
    "1830599100, due 2028-01-04 06:45:00",
    "1830685500, due 2028-01-05 06:45:00",
  ]
}

test "a year's rings can be counted, and have a first and a last" {
  zone = tzrule.parse(new_york)
  (after, until) = (1798779600, 1830315600)  // The local year 2027.
  heating = alarm_on(:weekdays([1, 2, 3, 4, 5]), 6, 45)
  expect zone.rings(heating, after, until, 1000).count() == 261
  expect zone.rings(heating, after, until, 1000).first()?.at == 1798803900
  expect zone.rings(heating, after, until, 1000).last()?.at == 1830253500

  expect zone.rings(heating, after, until, 100).count() == 100
  expect describe(zone.rings(heating, after, until, 100).last())
    == "1810809900, due 2027-05-20 06:45:00"

  away = holiday_heating()
  expect zone.rings(away, after, until, 1000).count() == 255
  expect zone.rings(away, after, until, 1000).last()?.at == 1829562300
}

test "a pause may cross into the year 0" {
  nightly = Alarm.of(daily, 23, 59, 59) else panic("a test's alarm is invalid")
  away = paused(nightly, (-1, 12, 31), (0, 1, 1))
  expect next("UTC0", away, -62167219200) == "-62167046401, due 0000-01-02 23:59:59"
  expect last("UTC0", away, -62167219200) == "-62167305601, due -0001-12-30 23:59:59"
}

test "a pause goes by the local date, and not by that in UTC" {
  nightly = paused_on(alarm_on(daily, 23, 30), (2027, 7, 4))
  expect between(new_york, nightly, 1814630400, 1814889600, 10)
    == ["1814671800, due 2027-07-03 23:30:00", "1814844600, due 2027-07-05 23:30:00"]
}

test "a skipped or repeated time doesn't ring on a paused date" {
  skipped = paused_on(alarm_on(daily, 2, 30), (2027, 3, 14))
  repeated = paused_on(alarm_on(daily, 1, 30, if_repeated: :both), (2027, 11, 7))
  expect next(new_york, skipped, 1804957200) == "1805092200, due 2027-03-15 02:30:00"
  expect between(new_york, repeated, 1825516800, 1825606800, 10).is_empty()
}

test "a monthly ring that's paused isn't made up afterwards" {
  monthly = paused(alarm_on(:day_of_month(31), 0), (2028, 2, 29), (2028, 3, 30))
  expect between("JST-9", monthly, 1830265200, 1861887600, 3) == [
    "1832857200, due 2028-01-31 00:00:00",
    "1838041200, due 2028-03-31 00:00:00",
    "1840633200, due 2028-04-30 00:00:00",
  ]
}

test "dates ring again when their pause is replaced or taken off" {
  again = paused(holiday_heating(), (2027, 12, 27), (2027, 12, 28))
  expect between(new_york, again, 1829562300, 1 << 62, 2)
    == ["1829648700, due 2027-12-24 06:45:00", "1830080700, due 2027-12-29 06:45:00"]
  expect between(new_york, again.without_pause(), 1829562300, 1 << 62, 2)
    == ["1829648700, due 2027-12-24 06:45:00", "1829907900, due 2027-12-27 06:45:00"]
}

test "a pause goes by the due date, though the ring lands on another" {
  thursday = alarm_on(:weekdays([4]), 7, 0, :late)
  expect next(date_line, paused_on(thursday, (2027, 12, 31)), 1830074400)
    == "1830186000, moved from 2027-12-30 07:00:00"
  expect next(date_line, paused_on(thursday, (2027, 12, 30)), 1830074400)
    == "1830704400, due 2028-01-06 07:00:00"
}

test "a ring that's moved from the day before a pause may land within it" {
  nightly = paused(alarm_on(daily, 23, 30), (2027, 3, 28), (2027, 3, 29))
  expect between(greenland, nightly, 1806156000, 1 << 62, 2)
    == ["1806195600, moved from 2027-03-27 23:30:00", "1806453000, due 2027-03-30 23:30:00"]
}

test "a ring that two dates share is kept for the one that isn't paused" {
  (day, kept) = each(
    (30, "1830186000, due 2027-12-31 07:00:00"),
    (31, "1830186000, moved from 2027-12-30 07:00:00"),
  )
  late = paused_on(alarm_on(daily, 7, 0, :late), (2027, 12, day))
  expect next(date_line, late, 1830099600) == kept
  expect last(date_line, late, 1830247200) == kept
  expect between(date_line, late, 1830099600, 1830247200, 10) == [kept]
}

test "a ring that comes between two of a paused date's is kept" {
  jump = at("2027-07-18 12:00:00")
  (day, kept) = each((18, [19, 19, 20]), (19, [18, 18, 20]))
  both = paused_on(alarm_on(daily, 7, if_repeated: :both), (2027, 7, day))
  rings = tzrule.parse(two_days).rings(both, jump - 2 * 86_400, jump + 3 * 86_400, 10)
  expect rings.map(ring => ring.due.day) == kept
}

test "a pause of billions of years is passed over at once" {
  far = 146_000_000_000
  midnight = paused(alarm_on(daily, 0), (1970 - far, 1, 1), (1969 + far, 12, 31))

  // 400 years have 146,097 days.
  seconds = far / 400 * 146_097 * 86_400
  before = "{-seconds - 86_400}, due {1969 - far}-12-31 00:00:00"
  after = "{seconds}, due {1970 + far}-01-01 00:00:00"
  expect next("UTC0", midnight, 0) == after and last("UTC0", midnight, 0) == before
  expect between("UTC0", midnight, -seconds - 86_401, 1 << 62, 2) == [before, after]
}

test "a pause may reach past the ends of the range of instants" {
  earliest = (-150_000_000_000, 1, 1)
  latest = (150_000_000_000, 12, 31)
  midnight = alarm_on(daily, 0)
  instant = each(-(1 << 62), 0, 1 << 62)
  silent = paused(midnight, earliest, latest)
  expect next(new_york, silent, instant) == "none" and last(new_york, silent, instant) == "none"
  expect between(new_york, silent, instant, 1 << 62, Int.max_value()).is_empty()

  expect next("UTC0", paused(midnight, earliest, (1969, 12, 31)), -(1 << 62))
    == "0, due 1970-01-01 00:00:00"
  expect last("UTC0", paused(midnight, (1970, 1, 2), latest), 1 << 62)
    == "0, due 1970-01-01 00:00:00"
}
