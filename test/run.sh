#!/bin/sh
# Tests the output and exit codes of the built program, $PROGRAM. It runs in an empty folder.
set -eu

expect_exit() {
  expected=$1
  shift
  code=0
  "$@" 2> err || code=$?
  [ "$code" = "$expected" ] || { echo "$*: exit code $code, not $expected: $(cat err)" >&2; exit 1; }
}

cat > scenario <<'END'
network 1 ash
network 2 elm
block 192.0.2.0/24 at ash
customer ash of elm
END

expect_exit 0 "$PROGRAM" show scenario > out
grep -qx 'elm  via customer  elm > ash' out

expect_exit 2 "$PROGRAM" show missing
grep -q 'no such file or folder' err

if [ -w /dev/full ]; then
  expect_exit 3 "$PROGRAM" show scenario > /dev/full
  grep -q 'output was lost' err
fi

expect_exit 0 "$PROGRAM" --help > out
grep -q usage out
