#!/bin/sh
# A month in which 10,000 samples arrive one by one, on ten instruments, takes seconds at most.
set -eu
. "$(dirname "$0")/labs.sh"

# Each instrument drifts once a day. The arguments are the ml that all but the first instrument take,
# the minutes that the first takes, and how long each sample has until its deadline.
month() {
  awk -v network="$lossy_network" -v ml="$1" -v minutes="$2" -v allowed="$3" 'BEGIN {
    print "control max_gap=30"
    print network
    for (i = 0; i < 10; i++) {
      printf "instrument name=i%d minutes=%d ml=%d\n", i, i ? 2 + i % 3 : minutes, i ? ml : 10
      for (from = 100 * (i + 1); from < 30 * 1440; from += 1440)
        printf "drifts from=%d until=%d bias=5\n", from, from + 90
    }
    for (s = 0; s < 10000; s++) {
      arrives = int((s * 7919 % 10000) * 4.32)
      printf "sample name=s%d arrives=%d deadline=%d\n", s, arrives, arrives + allowed
    }
  }' | lab_json
}

# The lab keeps up, which takes about a tenth of a second, and every drift is caught.
month 10 2 240 > month.json
timeout 5 "$PROGRAM" month.json --failed-controls > out
grep -qx 'Released: 10000' out
grep -qx 'Failed controls: 300' out
test "$(awk '$2 == "1.000" && $5 == "and" && $6 - $4 <= 30' out | wc -l)" -eq 10000

# Thousands wait for one slow instrument, beside nine idle ones. This takes a second or two.
month 500 6 500000 > backlog.json
timeout 60 "$PROGRAM" backlog.json > out
test "$(grep -c -e '^s[0-9]* *1\.000 ' -e 'too little left (failed control on i0)$' out)" = 10000
