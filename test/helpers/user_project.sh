# Moves to a new project that has added the package as README.md says, and trusts it with nothing.
# The project is removed when the script ends.

package=$PWD
scratch=$(mktemp -d)
trap 'rm -rf "$scratch"' EXIT

fail() {
  printf '%s\n' "$@" >&2
  exit 1
}

# Runs a command, and shows what it printed only if it fails.
quietly() {
  log=$("$@" 2>&1) || fail "$log"
}

# Releases the program on standard input, as out/main.
release() {
  cat > src/main.stet
  quietly stet release -o out/main
}

# Runs the released program, which has to print just these lines.
expect_output() {
  out/main > "$scratch/output"
  printf '%s\n' "$@" | diff - "$scratch/output"
}

quietly stet new "$scratch/device" tool empty
cd "$scratch/device"
quietly stet add "$package" local/tzrule
