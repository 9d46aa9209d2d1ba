# Helpers for the scripts that run the built program, $PROGRAM, on large scenarios. In those, each
# `try_` function writes a scenario to a file, runs the program on it and checks the output. Its
# body is in parentheses, so that its variables are its own.

# Each run takes a few seconds at most, and would take minutes if a shortcut stopped working.
time_limit=20

fail() {
  echo "$*" >&2
  exit 1
}

# run ARGUMENT...: runs the program, and leaves what it prints in the file `out`.
run() {
  timeout $time_limit "$PROGRAM" "$@" > out || fail "routes $*: failed, or took over $time_limit s"
}

# expect_lines COUNT PATTERN: checks how many lines of `out` match an extended regular expression.
expect_lines() (
  found=$(grep -Ec -e "$2" out || true)
  [ "$found" = "$1" ] || fail "$found lines match '$2', and not $1"
)

# for_each FIRST LAST STATEMENTS: runs awk statements for each number i, counting up or down.
for_each() {
  awk -v first="$1" -v last="$2" "BEGIN {
    step = first <= last ? 1 : -1
    for (i = first; i != last + step; i += step) { $3 }
  }"
}

# neighbors ROLE FIRST LAST: lists these networks, each with that role toward the hub, network 1.
neighbors() {
  case $1 in
    customer) for_each "$2" "$3" 'print "network", i "\ncustomer", i, "of 1"' ;;
    peer) for_each "$2" "$3" 'print "network", i "\npeer", i, "with 1"' ;;
    provider) for_each "$2" "$3" 'print "network", i "\ncustomer 1 of", i' ;;
    *) fail "$1 isn't a role" ;;
  esac
}

# owners FIRST LAST: gives each of these networks the block.
owners() {
  for_each "$1" "$2" 'print "block 192.0.2.0/24 at", i'
}
