#!/bin/sh
# Runs the built program, $PROGRAM, in an empty folder.
set -eu

printf 'channel Main\npoint 0 0\npoint 0 1\n' > chart
printf '2027-01-07T06:00:00Z 0 0.5\n' | "$PROGRAM" chart | cut -f 2-4 > out
printf 'ok\tMain\t55.60\n' | diff - out

"$PROGRAM" --help | grep -q usage
