#!/bin/sh
# Each of README.md's examples runs as shown, and is safe to copy.
set -eu
. test/helpers/user_project.sh

# Each example goes to N.stet. The line below it, whose first sentence quotes what it prints, goes to
# N.says.
awk -v folder="$scratch" '
  /^```stet$/ { n += 1; inside = 1; next }
  inside && /^```$/ { inside = 0; getline; print > (folder "/" n ".says"); next }
  inside { print > (folder "/" n ".stet") }
' "$package/README.md"

# Releases the example on standard input as a program that rules out crashes, and runs it.
run_example() {
  { printf 'must not panic\n\n'; cat; } | release
  out/main > "$scratch/output"
}

for example in "$scratch"/*.stet; do
  says=${example%.stet}.says
  case $(cat "$says") in
    "It prints "*) first_line=1 ;;
    "Its second line of output is "*) first_line=2 ;;
    *) fail "README.md doesn't say what example $(basename "$example" .stet) prints" ;;
  esac

  run_example < "$example"
  sed 's/`\. .*/`/' "$says" | grep -o '`[^`]*`' | tr -d '`' > "$scratch/expected"
  tail -n "+$first_line" "$scratch/output" | diff "$scratch/expected" -
done

# Someone copies the first example, and their user types 30 February.
export DAY=30
sed -E 's/11, (day: )?7,/2, \1Env.get("DAY")?.to_int() else 7,/' "$scratch/1.stet" | run_example
[ "$(tail -n +2 "$scratch/output")" = "There's no such date or time" ] ||
  fail "the first example doesn't refuse 30 February"

if grep -E 'Local(Time|Date) \{' "$scratch"/*.stet; then
  fail "an example builds a date from its fields, without checking them"
fi

# Someone copies the example that saves an alarm, and uses it for any other. A release runs this
# test.
saving=$(grep -l '^fn restore(' "$scratch"/*.stet) || fail "no example restores an alarm"
cat > src/main.tests <<'END'
import local/tzrule { Day, Hour, MinuteOrSecond, Weekday }

type Week = Int where 1 <= it <= 5

data Choices { weekday: Weekday, more_weekdays: List<Weekday>, day: Day, week: Week }
data Time { hour: Hour, minute: MinuteOrSecond, second: MinuteOrSecond }

test "any alarm is restored" (choices: Choices, time: Time, one: LocalDate, other: LocalDate) {
  days = each(
    Days.weekdays(choices.more_weekdays.map(weekday => Int(weekday)) + [Int(choices.weekday)]),
    :day_of_month(choices.day),
    :weekday_of_month(choices.week, choices.weekday),
  )
  alarm =
    Alarm.of(days, time.hour, time.minute, time.second, each(IfSkipped.all), each(IfRepeated.all))
      else panic("a valid alarm was refused")
  expect restore(save(alarm)) == alarm

  dates = [one, other].map(date => (Int(date.year), Int(date.month), Int(date.day))).sorted()
  away = alarm.with_pause(dates[0], dates[1]) else panic("a valid pause was refused")
  expect restore(save(away)) == away
}
END
run_example < "$saving"
