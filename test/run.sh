#!/bin/sh
# Tests the output and exit codes of the built program, $PROGRAM. It runs in an empty folder.
set -eu

# Runs a command, saves what it prints in the files out and err, and checks its exit code.
expect_exit() {
  expected_code=$1
  shift
  code=0
  "$@" > out 2> err || code=$?
  if [ "$code" != "$expected_code" ]; then
    echo "$*: expected exit code $expected_code, but got $code: $(cat err)"
    exit 1
  fi
}

expect_text() {
  grep -qF -- "$2" "$1" || { echo "expected '$2' in $1, but got: $(cat "$1")"; exit 1; }
}

cat > bracket <<'END'
team 1 Ants city Austin strength 3
team 2 Bees city Boston strength 1
round Final
END
expect_exit 0 "$PROGRAM" bracket
expect_text out 'certain  (2) Bees  at (1) Ants  in Austin'
expect_text out '75.0%  (1) Ants'

# A complaint comes after the reports of the results before it, though they arrived together.
printf 'result Ants beats Bees\nmistake\n' | "$PROGRAM" bracket --follow > both 2>&1 || true
expect_text both 'won by Ants'
tail -n 1 both > last
expect_text last 'odds: -:2: expected result or undo, not mistake'

echo 'result Ants beats Cats' >> bracket
expect_exit 1 "$PROGRAM" bracket
expect_text err "bracket:4: there's no team called Cats"

expect_exit 2 "$PROGRAM" missing
expect_text err 'no such file or folder'

expect_exit 0 "$PROGRAM" --help
expect_text out usage
expect_text out 'undo TEAM beats TEAM'

# Where there's a device that's always full, lost help is reported as a lost report is.
if [ -w /dev/full ]; then
  expect_exit 3 sh -c '"$PROGRAM" --help > /dev/full'
  expect_text err 'odds: the output is incomplete'
fi
