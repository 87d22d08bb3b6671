#!/bin/sh
# Feeds the built program, $PROGRAM, through a pipe that stays open, as a receiver's does.
set -eu

wait_for_lines() {
  for _ in $(seq 300); do
    if [ "$(wc -l < out)" -ge "$1" ]; then return; fi
    sleep 0.1
  done
  echo "expected $1 lines, but got: $(cat out)"
  exit 1
}

cat > chart <<END
channel Main
point 0 0
point 0 1
channel Creek
flows-into Main
point 0 0.5
point 1 0.5
END

mkfifo feed
: > out
"$PROGRAM" chart < feed > out &
program=$!
exec 3> feed

# The third fix is at the fork, so it's held until the signal.
cat >&3 <<END
2027-01-07T06:00:00Z 0 0.3
2027-01-07T07:00:00Z 0 0.4
2027-01-07T08:00:00Z 0 0.5
END
wait_for_lines 2
[ "$(wc -l < out)" -eq 2 ]

kill -TERM "$program"
code=0
wait "$program" || code=$?
[ "$code" -eq 143 ]

cut -f 2-5 out > columns
printf 'ok\tMain\t33.36\t-\nok\tMain\t44.48\tupstream\nguess\tMain\t55.60\tupstream\n' | diff - columns
