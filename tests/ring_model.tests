// Compares an alarm's rings with a slow model, which lists all those of a few months. It uses std's
// calendar and the zone's offsets and transitions, but neither `resolve` nor the alarms' code.

import time { Date }
import tzrule { Alarm, Days, IfRepeated, IfSkipped, Instant, LocalTime, Ring, Zone }
import ./helpers { ModelYear, SecondOfDay, date_line, dublin, new_york }
import ./lines { Line, Standard, Summer, Week, Weekday }

type DayOfMonth = Int where 1 <= it <= 31
type Weekdays = List<Weekday> where 1 <= it.size <= 10
type Dates = daily | weekly(Weekdays) | monthly(DayOfMonth) | in_week(Week, Weekday)

data Setting { dates: Dates, time: SecondOfDay, if_skipped: IfSkipped, if_repeated: IfRepeated }

fn Setting.alarm(self) -> Alarm {
  days: Days = match @dates {
    :daily => :weekdays([0, 1, 2, 3, 4, 5, 6])
    :weekly(weekdays) => :weekdays(weekdays.map(weekday => Int(weekday)))
    :monthly(day) => :day_of_month(day)
    :in_week(week, weekday) => :weekday_of_month(week, weekday)
  }

  Alarm.of(days, @time / 3600, @time / 60 % 60, @time % 60, @if_skipped, @if_repeated)
    else panic("a valid alarm was refused")
}

type DaysAway = Int where -80 <= it <= 80

// A pause between two dates, in either order. They're counted from the day of the instant that's
// asked about, so that the pause is near enough to matter.
data Holiday { one_end: DaysAway, other_end: DaysAway }

fn Holiday.dates(self, instant: Int) -> List<Date> {
  first = time.date(Moment.from_seconds(instant + min(@one_end, @other_end) * 86_400))
  last = time.date(Moment.from_seconds(instant + max(@one_end, @other_end) * 86_400))
  first.through(last)
}

// Pauses the alarm on these dates, if there are any.
fn paused_over(alarm: Alarm, dates: [Date], years_later: Int = 0) -> Alarm {
  typed = dates.map(date => (date.year + years_later, Int(date.month), Int(date.day)))
  if typed.is_empty() { return alarm }
  alarm.with_pause(typed[0], typed[typed.size - 1]) else panic("a valid pause was refused")
}

fn Dates.in_month(self, year: Int, month: Int) -> List<Date> {
  last = Date { year, month, day: time.days_in_month(year, month) }
  all = Date { year, month, day: 1 }.through(last)
  match self {
    :daily => all
    :weekly(weekdays) => all.filter(date => weekdays.has(date.weekday() % 7))
    :monthly(day) => [all.get(day - 1) else last]
    :in_week(week, weekday) => {
      found = all.filter(date => date.weekday() % 7 == weekday)
      [found[if week == 5 { found.size - 1 } else { week - 1 }]]
    }
  }
}

fn Setting.rings_for(
  self,
  zone: Zone,
  date: Date,
  jumps: [tzrule.Transition],
  offsets: Set<Int>,
) -> List<Ring> {
  clock = date.day_number() * 86_400 + @time
  due = LocalTime.of(date.year, date.month, date.day, @time / 3600, @time / 60 % 60, @time % 60)
    else panic("std gave a date that doesn't exist")

  var shown = offsets.map(offset => clock - offset).sorted()
  shown.retain(at => zone.to_local(at) == due)
  if shown.size == 2 and @if_repeated is :first { shown.remove(1) }
  if shown.size == 2 and @if_repeated is :second { shown.remove(0) }
  if not shown.is_empty() { return shown.map(at => Ring { at, due, is_moved: false }) }

  [jump] = jumps.filter(
    each => each.before.seconds_east <= clock - each.at < each.after.seconds_east
  ) else panic("a skipped time should be skipped by just one jump")

  match @if_skipped {
    :at_jump => [Ring { at: jump.at, due, is_moved: true }]
    :late => [Ring { at: clock - jump.before.seconds_east, due, is_moved: true }]
    :not_at_all => []
  }
}

// Lists the rings that are due within three months of the instant's, or six if they have to reach
// past a holiday, earliest first.
fn Setting.series_around(self, zone: Zone, instant: Int, paused: [Date]) -> List<Ring> {
  today = time.date(Moment.from_seconds(instant))
  jumps = [today.year - 1, today.year, today.year + 1].flat_map(year => zone.transitions(year))
  in_use = jumps.flat_map(jump => [jump.before, jump.after]) + [copy zone.offset_at(instant)]
  offsets = Set.of(in_use.map(offset => Int(offset.seconds_east)))
  this_month = today.year * 12 + today.month - 1
  reach = if paused.is_empty() { 3 } else { 6 }

  // A later due time takes the place of an earlier one at the same instant.
  var by_instant = Map<Int, Ring>()
  for month in this_month - reach..=this_month + reach {
    for date in @dates.in_month(month / 12, month % 12 + 1) {
      if paused.has(date) { continue }
      for ring in @rings_for(zone, date, jumps, offsets) { by_instant[ring.at] = ring }
    }
  }

  by_instant.values().sorted_by(ring => ring.at)
}

// Asks from this instant, and from either side of each ring in the four days before and after it.
fn check_around(zone: Zone, setting: Setting, instant: Int, holiday: Holiday? = none) {
  paused = holiday?.dates(instant) else []
  alarm = paused_over(setting.alarm(), paused)
  series = setting.series_around(zone, instant, paused)
  near = series.filter(ring => (ring.at - instant).abs() < 4 * 86_400)
  moments = near.flat_map(ring => [ring.at - 1, ring.at]) + [instant - 1, instant]
  for moment in moments {
    expect zone.next_ring(alarm, moment) == series.first_where(ring => ring.at > moment)
    expect zone.last_ring(alarm, moment) == series.last_where(ring => ring.at <= moment)

    for (after, until) in [(moment, instant), (instant - 4 * 86_400, moment)] {
      span = series.filter(ring => after < ring.at <= until)
      expect zone.rings(alarm, after, until, Int.max_value()).list() == span
      expect zone.rings(alarm, after, until, 2).list() == span.first_items(2)
    }
  }
}

// Tries the setting around each of the year's changes, and also at the times on either side of
// where the change's gap or repeat begins and ends.
fn check_changes(zone: Zone, setting: Setting, year: ModelYear, holiday: Holiday? = none) {
  for change in zone.transitions(year) {
    edges = [change.before, change.after].map(offset => change.at + offset.seconds_east)
    for clock in edges.flat_map(edge => [edge - 1, edge]) + [setting.time] {
      check_around(zone, Setting { ..setting, time: clock.floor_mod(86_400) }, change.at, holiday)
    }
  }
}

// Each choice of an `each` gets its own full share of drawn cases, where a drawn `Holiday?` would
// split one share between paused and unpaused alarms.
test "any alarm, paused or not, agrees with the model on any day" (
  line: Line,
  setting: Setting,
  year: ModelYear,
  day: lines.DayOfYear,
  holiday: Holiday,
) {
  instant = (Date { year, month: 1, day: 1 }.day_number() + day) * 86_400
  check_around(tzrule.parse(line.write()), setting, instant, each(none, holiday))
}

// An alarm in some year of a zone that has summer time.
data SummerCase { standard: Standard, summer: Summer, setting: Setting, year: ModelYear }

fn check_summer(case: SummerCase, holiday: Holiday?) {
  line = Line { standard: case.standard, summer: case.summer }
  check_changes(tzrule.parse(line.write()), case.setting, case.year, holiday)
}

// Each of these uses up a test's budget of work, so as one test they'd draw half as many cases.
test "any alarm agrees with the model as the clocks change" (case: SummerCase) {
  check_summer(case, none)
}

test "any pause agrees with the model as the clocks change" (case: SummerCase, holiday: Holiday) {
  check_summer(case, holiday)
}

const awkward_lines: List<Text> = [
  new_york,
  dublin,
  date_line,
  "AAA24:59:59BBB-24:59:59,J1/-1,J31/12",  // The widest change, across the ends of months.
  "AAA0BBB,J1/2,J1/3:10",                  // Summer is shorter than its shift.
  "AAA20BBB-20,J100/0,J102/12",            // So is this one, by most of a day.
]

test "every choice agrees with the model in the most awkward zones" {
  line = each(awkward_lines)
  dates = each(Dates.daily, :monthly(31))
  setting = Setting {
    dates,
    time: 9000,
    if_skipped: each(IfSkipped.all),
    if_repeated: each(IfRepeated.all),
  }

  check_changes(tzrule.parse(line), setting, 2027)
}

// The calendar repeats every 400 years, so the model can say what happens at the ends of the range.
fn check_end(zone: Zone, setting: Setting, end: Int, holiday: Holiday? = none) {
  cycle = 146_097 * 86_400
  cycles = end.floor_div(cycle)
  paused = holiday?.dates(end - cycles * cycle) else []
  series = setting.series_around(zone, end - cycles * cycle, paused).filter_map(ring => Ring {
    at: try Instant.of(ring.at + cycles * cycle),
    due: LocalTime { ..ring.due, year: ring.due.year + 400 * cycles },
    is_moved: ring.is_moved,
  })

  alarm = paused_over(setting.alarm(), paused, 400 * cycles)
  inside = end - end.sign() * 4 * 86_400
  for moment in [end, end - end.sign(), inside] {
    expect zone.next_ring(alarm, moment) == series.first_where(ring => ring.at > moment)
    expect zone.last_ring(alarm, moment) == series.last_where(ring => ring.at <= moment)
  }

  (after, until) = (min(inside, end), max(inside, end))
  expect zone.rings(alarm, after, until, 99).list()
    == series.filter(ring => after < ring.at <= until)
}

test "any alarm, paused or not, agrees with the model at the ends of the range" (
  line: Line,
  setting: Setting,
  holiday: Holiday,
) {
  check_end(tzrule.parse(line.write()), setting, each(-(1 << 62), 1 << 62), each(none, holiday))
}

test "the clocks may change at the very ends of the range" {
  end = each(-(1 << 62), 1 << 62)
  now = tzrule.parse("UTC0").to_local(end)
  day = Date { year: 2000 + now.year.floor_mod(400), month: now.month, day: now.day }
  date = day.day_number() - Date { ..day, month: 1, day: 1 }.day_number()

  // At that very instant, the clocks go forward or back by an hour.
  clock = "{now.hour}:{now.minute}:{now.second}"
  zone = tzrule.parse("AAA0BBB{each(-1, 1)},{date}/{clock},J1")
  expect zone.transitions(now.year).any(change => change.at == end)

  time_of_day = (end + each(-1800, -1, 0, 1800)).floor_mod(86_400)
  setting = Setting {
    dates: :daily,
    time: time_of_day,
    if_skipped: each(IfSkipped.all),
    if_repeated: each(IfRepeated.all),
  }

  check_end(zone, setting, end)
}

test "a pause may begin or end on any date near a change in the most awkward zones" {
  (if_skipped, if_repeated) = each((IfSkipped.at_jump, IfRepeated.both), (:late, :second))
  setting = Setting { dates: :daily, time: 9000, if_skipped, if_repeated }
  first = each(-3..=2)
  holiday = Holiday { one_end: first, other_end: first + each(0, 2) }
  check_changes(tzrule.parse(each(awkward_lines)), setting, 2027, holiday)
}
