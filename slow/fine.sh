#!/bin/sh
# Tries the example at every micrometer, which is 1,446 duties to solve. Noise in the solver would
# show as a verdict that flickers near a limit, and so as extra rows. $PROGRAM is the built program.
set -eu
report=$(sed 's/"step": 10/"step": 1/' "$(dirname "$0")/../examples/pump.json" | "$PROGRAM" choose -)
echo "$report"
[ "$(echo "$report" | grep -c '^VG')" = 9 ]
[ "$(echo "$report" | grep -c '^VG.*acceptable$')" = 3 ]
