#!/bin/sh
# Runs the built program, $PROGRAM, on a large lab and on the longest run that the ranges allow.
set -eu

# Prints a scenario with this many samples, and ten instruments that each drift and lose power.
large_lab() {
  awk -v samples="$1" 'BEGIN {
    print "{\"control\": {\"known\": 10, \"tolerance\": 1},"
    print "\"network\": {\"loss_percent\": 20, \"duplicate_percent\": 10, \"max_delay\": 3},"
    print "\"instruments\": ["
    for (i = 0; i < 10; i++) {
      printf "%s{\"name\": \"i%d\", \"minutes\": %d, \"ml\": 10, \"group_size\": 10,", i ? "," : "", i, 2 + i % 3
      printf "\"drifts\": [{\"from\": %d, \"until\": %d, \"bias\": 5}],", 100 * i, 100 * i + 200
      printf "\"power_cuts\": [{\"from\": %d, \"until\": %d}]}\n", 1500 + 50 * i, 1510 + 50 * i
    }
    print "], \"samples\": ["
    for (s = 0; s < samples; s++)
      printf "%s{\"name\": \"s%d\", \"ml\": 100, \"deadline\": %d, \"level\": 1}\n", s ? "," : "", s, 500 + s * 7919 % samples
    print "]}"
  }'
}

large_lab 10000 > large.json
"$PROGRAM" large.json > out
grep -qx 'Released: 10000' out
grep -qx 'Collect again: 0' out
grep -q 'failed control$' out
grep -q 'restart$' out
test "$(grep -c '^s[0-9]* *1\.000 ' out)" = 10000

# This instrument fails a control every minute for a million minutes, and is never heard.
"$PROGRAM" - > out <<'END'
{"control": {"known": 1000000, "tolerance": 0},
 "instruments": [{"name": "A", "minutes": 1, "ml": 1000000, "group_size": 1000000,
   "drifts": [{"from": 0, "bias": 1000000}], "outages": [{"from": 0}]}],
 "samples": [{"name": "far", "ml": 1000000, "deadline": 1000000, "level": 1000000}]}
END
grep -q '^far  *999997  *1000000  *1000000  *no instrument can finish in time$' out

# This one is paused in mid-group for nearly a million minutes, and then finishes the group.
long_pause() {
  cat <<END
{"control": {"known": 10, "tolerance": 1$1},
 "instruments": [{"name": "A", "minutes": 2, "ml": 10, "group_size": 1,
   "pauses": [{"from": 5, "until": 999996}]}],
 "samples": [{"name": "far", "ml": 10, "deadline": 1000000, "level": 1}]}
END
}

long_pause '' | "$PROGRAM" - > out
grep -q '^far  *1\.000  *A  *2 and 999999  *1000000  *1000000  *0$' out
long_pause ', "max_gap": 999996' | "$PROGRAM" - > out
grep -q '^far .*(report overdue, then controls too far apart on A)$' out
