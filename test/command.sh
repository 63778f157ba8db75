#!/bin/sh
# Every exit code, and where its text goes.
. "$(dirname "$0")/helpers.sh"

start_from pump
run 0 solve job.json --oil 'VG 46' --clearance 140
expect_line out 'is acceptable'

run 1 solve job.json --oil 'VG 68' --clearance 100
expect_line out 'In full load, the oil is too hot'

run 2 solve missing --oil 'VG 46' --clearance 140
expect_line err 'no such file or folder'

run 0 --help
expect_line out usage

# A report that's lost mustn't pass for an acceptable answer.
if [ -w /dev/full ]; then
  code=0
  "$PROGRAM" solve job.json --oil 'VG 46' --clearance 140 > /dev/full 2> err || code=$?
  [ "$code" = 3 ] || fail "expected exit code 3 for a full disk, but got $code: $(cat err)"
  expect_line err 'the report is incomplete'
fi
