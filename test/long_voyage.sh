#!/bin/sh
# Runs the built program, $PROGRAM, at the size of the whole Amazon: a chart of 3,300 km with
# 30,000 points, 600 islands and 600 landings, and a fix every second for a week.
set -eu

awk 'BEGIN {
  print "channel Main\nwidth 1000"
  for (i = 0; i <= 30000; i++) printf "point 0 %.3f\n", i / 1000
  for (i = 0; i < 600; i++) printf "landing 0.004 %.3f Town %d\n", i / 20 + 0.045, i
  for (i = 0; i < 600; i++) {
    printf "channel Arm %d\nwidth 200\nflows-into Main\nflows-from Main\n", i
    printf "point -0.004 %.3f\npoint -0.02 %.3f\n", i / 20 + 0.01, i / 20 + 0.02
    printf "point -0.004 %.3f\n", i / 20 + 0.03
  }
}' > chart

awk 'BEGIN {
  for (s = 0; s < 604800; s++) {
    printf "2027-01-%02dT%02d:%02d:%02dZ", 1 + s / 86400, s / 3600 % 24, s / 60 % 60, s % 60
    printf " %.6f %.6f\n", 0.002 * sin(s / 300), s * 0.000045
  }
}' > fixes

times > before
"$PROGRAM" chart fixes > out
times > between

cut -d ' ' -f 1 fixes > times
cut -f 1 out | cmp - times
[ "$(cut -f 3 out | sort -u)" = Main ]

printf '2027-01-07T23:59:59Z\tok\tMain\t3026.28\tupstream\tTown 544\t3.23\t2027-01-08T00:11:00Z\n' > last
tail -n 1 out | diff last -

# The same week, with calls 1,000 km apart. The boat is days late for the first one's sailing time.
cat > trip <<END
call 60 Town 179
leave 2026-12-25T00:00:00Z
call 60 Town 359
call 60 Town 539
call 0 Town 599
END
times > again
"$PROGRAM" chart fixes --trip trip > planned
times > after

cut -f 1-8 planned | cmp - out
[ "$(cut -f 9 planned | uniq | tr '\n' ,)" = 'Town 179,Town 359,Town 539,Town 599,' ]
printf 'Town 599\t309.02\t2027-01-08T17:10:00Z\n' > last
tail -n 1 planned | cut -f 12- | diff last -
awk -F '\t' '$14 != "-" && !($1 <= $11 && $11 <= $14) { exit 1 }' planned

# And with a sailing time at every town, each ten minutes after the last, which the boat can't keep to.
awk 'BEGIN {
  for (i = 0; i < 599; i++) {
    printf "call 60 Town %d\nleave 2027-01-%02dT%02d:%d0:00Z\n", i, 1 + i / 144, i / 6 % 24, i % 6
  }
  print "call 0 Town 599"
}' > timetable
times > once_more
"$PROGRAM" chart fixes --trip timetable > timed
times > at_last

tail -n 1 timed | cut -f 12- | diff last -

# Each takes at most twice as long. Processor time is compared, since the machine may be busy.
awk -F '[ms ]' 'FNR == 2 { used[FILENAME] = ($1 + $4) * 60 + $2 + $5 } END {
  plain = used["between"] - used["before"]
  planned = used["after"] - used["again"]
  timed = used["at_last"] - used["once_more"]
  printf "%.1f s without a trip, %.1f s with one, and %.1f s with a timetable\n", plain, planned, timed
  exit !(0 < planned && planned <= 2 * plain && 0 < timed && timed <= 2 * plain)
}' before between again after once_more at_last
