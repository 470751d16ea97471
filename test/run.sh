#!/bin/sh
# Tests the output and exit codes of the built program, $PROGRAM. It runs in an empty folder.
set -eu

# Runs a command, saves what it prints in the files out and err, and checks its exit code.
expect_exit() {
  expected_code=$1
  shift
  code=0
  "$@" > out 2> err || code=$?
  if [ "$code" != "$expected_code" ]; then
    echo "$*: expected exit code $expected_code, but got $code: $(cat err)"
    exit 1
  fi
}

expect_text() {
  grep -qF -- "$2" "$1" || { echo "expected '$2' in $1, but got: $(cat "$1")"; exit 1; }
}

cat > log <<END
line 1.x
release 1.9 2026-01-01
release 1.10 2026-03-01
  fix A Crash
line 2.x from 1.9
release 2.0 2026-02-01
END

expect_exit 0 "$PROGRAM" log fixes 1.10
printf '1.10 has 1 fix:\n  A  Crash\n' | diff - out

expect_exit 2 "$PROGRAM" absent fixes 1.10
expect_text err 'no such file or folder'

# An answer that was lost mustn't pass for a clean result, or for a finding.
expect_exit 1 "$PROGRAM" log missing
expect_exit 2 sh -c '"$PROGRAM" log missing > /dev/full'
expect_text err 'the disk is full'
expect_exit 1 "$PROGRAM" log check
expect_exit 2 sh -c '"$PROGRAM" log check 1.10 > /dev/full'

expect_exit 0 "$PROGRAM" --help
expect_text out usage
