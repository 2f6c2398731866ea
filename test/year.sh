#!/bin/sh
# A year of hourly faults takes seconds. It would take minutes if each minute went through them all.
set -eu

# Ten instruments each have a short pause and a short outage every hour, with ten samples a day.
awk '
  function hourly(kind, start,  from) {
    printf ", \"%s\": [", kind
    for (from = start; from < 525600; from += 60)
      printf "%s{\"from\": %d, \"until\": %d}\n", (from > start ? "," : ""), from, from + 2
    printf "]"
  }

  BEGIN {
    print "{\"control\": {\"known\": 10, \"tolerance\": 1}, \"instruments\": ["
    for (i = 0; i < 10; i++) {
      printf "%s{\"name\": \"i%d\", \"minutes\": 3, \"ml\": 10, \"group_size\": 10", i ? "," : "", i
      hourly("pauses", 10 + i)
      hourly("outages", 30 + i)
      print "}"
    }
    print "], \"samples\": ["
    for (t = 0; t < 525600; t += 144) {
      printf "%s{\"name\": \"s%d\", \"ml\": 100, \"level\": 1, ", t ? "," : "", t
      printf "\"arrives\": %d, \"deadline\": %d}\n", t, t + 240
    }
    print "]}"
  }' > year.json
timeout 20 "$PROGRAM" year.json > out
grep -qx 'Released: 3650' out
grep -qx 'Reruns: 0' out
