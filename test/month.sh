#!/bin/sh
# A month in which 10,000 samples arrive one by one, on ten instruments, takes seconds at most.
set -eu

# Each instrument drifts once a day. The arguments are the ml that all but the first instrument take,
# the minutes that the first takes, and how long each sample has until its deadline.
month() {
  awk -v ml="$1" -v minutes="$2" -v allowed="$3" 'BEGIN {
    print "{\"control\": {\"known\": 10, \"tolerance\": 1, \"max_gap\": 30},"
    print "\"network\": {\"loss_percent\": 20, \"duplicate_percent\": 10, \"max_delay\": 3},"
    print "\"instruments\": ["
    for (i = 0; i < 10; i++) {
      printf "%s{\"name\": \"i%d\", \"group_size\": 10, ", i ? "," : "", i
      printf "\"minutes\": %d, \"ml\": %d, \"drifts\": [", i ? 2 + i % 3 : minutes, i ? ml : 10
      for (day = 0; day < 30; day++) {
        from = 1440 * day + 100 * (i + 1)
        printf "%s{\"from\": %d, \"until\": %d, \"bias\": 5}", day ? "," : "", from, from + 90
      }
      print "]}"
    }
    print "], \"samples\": ["
    for (s = 0; s < 10000; s++) {
      arrives = int((s * 7919 % 10000) * 4.32)
      printf "%s{\"name\": \"s%d\", \"ml\": 100, \"level\": 1, ", s ? "," : "", s
      printf "\"arrives\": %d, \"deadline\": %d}\n", arrives, arrives + allowed
    }
    print "]}"
  }'
}

# The lab keeps up, which takes about a tenth of a second, and every drift is caught.
month 10 2 240 > month.json
timeout 5 "$PROGRAM" month.json --failed-controls > out
grep -qx 'Released: 10000' out
grep -qx 'Failed controls: 300' out
test "$(awk '$2 == "1.000" && $5 == "and" && $6 - $4 <= 30' out | wc -l)" -eq 10000

# Thousands wait for one slow instrument, beside nine idle ones. This takes a second or two.
month 500 6 500000 > backlog.json
timeout 60 "$PROGRAM" backlog.json > out
test "$(grep -c -e '^s[0-9]* *1\.000 ' -e 'too little left (failed control on i0)$' out)" = 10000
