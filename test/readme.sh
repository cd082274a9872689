#!/bin/sh
# Each of README.md's examples runs as shown, and is safe to copy.
set -eu
. test/helpers/user_project.sh

# Each example goes to N.stet. The line below it, whose first sentence quotes what it prints, goes to
# N.says.
awk -v folder="$scratch" '
  /^```stet$/ { n += 1; inside = 1; next }
  inside && /^```$/ { inside = 0; getline; print > (folder "/" n ".says"); next }
  inside { print > (folder "/" n ".stet") }
' "$package/README.md"

# Releases the example on standard input as a program that rules out crashes, and runs it.
run_example() {
  { printf 'must not panic\n\n'; cat; } | release
  out/main > "$scratch/output"
}

for example in "$scratch"/*.stet; do
  says=${example%.stet}.says
  case $(cat "$says") in
    "It prints "*) first_line=1 ;;
    "Its second line of output is "*) first_line=2 ;;
    *) fail "README.md doesn't say what example $(basename "$example" .stet) prints" ;;
  esac

  run_example < "$example"
  sed 's/`\. .*/`/' "$says" | grep -o '`[^`]*`' | tr -d '`' > "$scratch/expected"
  tail -n "+$first_line" "$scratch/output" | diff "$scratch/expected" -
done

# Someone copies the first example, and their user types 30 February.
export DAY=30
sed -E 's/11, (day: )?7,/2, \1Env.get("DAY")?.to_int() else 7,/' "$scratch/1.stet" | run_example
[ "$(tail -n +2 "$scratch/output")" = "There's no such date or time" ] ||
  fail "the first example doesn't refuse 30 February"

if grep -E 'Local(Time|Date) \{' "$scratch"/*.stet; then
  fail "an example builds a date from its fields, without checking them"
fi
