#!/bin/sh
# A run that's only waiting for a far deadline mustn't take longer for each sample in the lab.
# Each run here takes a second or two, and would take minutes if it did.
set -eu

# One of ten instruments goes silent for good, with ten samples that are too small to rerun.
awk 'BEGIN {
  print "{\"control\": {\"known\": 10, \"tolerance\": 1}, \"instruments\": ["
  for (i = 0; i < 10; i++) {
    printf "%s{\"name\": \"i%d\", \"minutes\": 2, \"ml\": 10, \"group_size\": 10", i ? "," : "", i
    print i ? "}" : ", \"outages\": [{\"from\": 5}]}"
  }
  print "], \"samples\": ["
  for (s = 0; s < 20000; s++)
    printf "%s{\"name\": \"s%d\", \"ml\": 10, \"deadline\": 1000000, \"level\": 1}\n", s ? "," : "", s
  print "]}"
}' > silent.json
timeout 30 "$PROGRAM" silent.json > out
grep -qx 'Released: 19990' out
test "$(grep -c 'no result by the deadline (report overdue on i0)$' out)" = 10
