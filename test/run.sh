#!/bin/sh
# Tests the output and exit codes of the built program, $PROGRAM. It runs in an empty folder.
set -eu
example=$(dirname "$0")/../examples/pump.json

# Runs a command, saves what it prints in the files out and err, and checks its exit code.
expect_exit() {
  expected_code=$1
  shift
  code=0
  "$@" > out 2> err || code=$?
  if [ "$code" != "$expected_code" ]; then
    echo "$*: expected exit code $expected_code, but got $code: $(cat err)"
    exit 1
  fi
}

expect_text() {
  grep -qF -- "$2" "$1" || { echo "expected '$2' in $1, but got: $(cat "$1")"; exit 1; }
}

expect_exit 0 "$PROGRAM" choose "$example"
expect_text out 'Choose VG 68 with a clearance of 230 um.'
expect_text out 'Acceptable clearances with that oil: 140 to 300 um.'
expect_text out 'VG 32  110 to 200      acceptable'

expect_exit 0 "$PROGRAM" solve "$example" --oil 'VG 46' --clearance 140
expect_text out 'is acceptable'

expect_exit 1 "$PROGRAM" solve "$example" --oil 'VG 68' --clearance 100
expect_text out 'In full load, the oil is too hot'

expect_exit 0 "$PROGRAM" bore "$(dirname "$example")/stainless.json"
diff - out <<'END'
Bore to between 100.200 and 100.230 mm at 20 C, and use VG 68.
That is a cold clearance of 200 to 230 um.
From new to 290 um, the film is at least 7.3 um and the oil at most 70 C.
Renew the bearing before it wears past 300 um.
Nothing looser was tried.
END

expect_exit 2 "$PROGRAM" solve missing --oil 'VG 46' --clearance 140
expect_text err 'no such file or folder'

expect_exit 0 "$PROGRAM" --help
expect_text out usage

# A report that's lost mustn't pass for an acceptable answer.
if [ -w /dev/full ]; then
  expect_exit 3 sh -c '"$0" solve "$1" --oil "VG 46" --clearance 140 > /dev/full' "$PROGRAM" "$example"
  expect_text err 'the report is incomplete'
fi
