#!/bin/sh
# Runs the built program, $PROGRAM, on a large lab and on the longest runs that the ranges allow.
set -eu
. "$(dirname "$0")/labs.sh"

# 10,000 samples are there at once, for ten instruments that each drift and lose power.
awk -v network="$lossy_network" 'BEGIN {
  print network
  for (i = 0; i < 10; i++) {
    printf "instrument name=i%d minutes=%d\n", i, 2 + i % 3
    printf "drifts from=%d until=%d bias=5\n", 100 * i, 100 * i + 200
    printf "power_cuts from=%d until=%d\n", 1500 + 50 * i, 1510 + 50 * i
  }
  for (s = 0; s < 10000; s++) printf "sample name=s%d deadline=%d\n", s, 500 + s * 7919 % 10000
}' | lab_json > large.json
"$PROGRAM" large.json > out
grep -qx 'Released: 10000' out
grep -qx 'Collect again: 0' out
grep -q 'failed control$' out
grep -q 'restart$' out
test "$(grep -c '^s[0-9]* *1\.000 ' out)" = 10000

# This instrument fails a control every minute for a million minutes, and is never heard.
lab_json <<END | "$PROGRAM" - > out
control known=1000000 tolerance=0
instrument name=A minutes=1 ml=1000000 group_size=1000000
drifts from=0 bias=1000000
outages from=0
sample name=far ml=1000000 deadline=1000000 level=1000000
END
grep -q '^far  *999997  *1000000  *1000000  *no instrument can finish in time$' out

# This one is paused in mid-group for nearly a million minutes, and then finishes the group. The
# argument is the `max_gap`, or null.
long_pause() {
  lab_json <<END
control max_gap=$1
instrument name=A group_size=1
pauses from=5 until=999996
sample name=far ml=10 deadline=1000000
END
}

long_pause null | "$PROGRAM" - > out
grep -q '^far  *1\.000  *A  *2 and 999999  *1000000  *1000000  *0$' out
long_pause 999996 | "$PROGRAM" - > out
grep -q '^far .*(report overdue, then controls too far apart on A)$' out
