#!/bin/sh
# A run that's only waiting for a far deadline mustn't take longer for each sample in the lab.
# Each run here takes a second or two, and would take minutes if it did.
set -eu
. "$(dirname "$0")/labs.sh"

# One of ten instruments is cut off for good, with ten samples that are too small to rerun.
awk 'BEGIN {
  print "instrument name=i0"
  print "outages from=5"
  for (i = 1; i < 10; i++) printf "instrument name=i%d\n", i
  for (s = 0; s < 20000; s++) printf "sample name=s%d ml=10 deadline=1000000\n", s
}' | lab_json > cut_off.json
timeout 30 "$PROGRAM" cut_off.json > out
grep -qx 'Released: 19990' out
test "$(grep -c 'no result by the deadline (report overdue on i0)$' out)" = 10

# Every pairing of the ways in which two instruments can keep 10,000 samples waiting, on a sound
# network and on a poor one. Only the last ten samples are large enough for the `thirsty` one.
# The `deaf` one never hears its offer, and nor does the `greedy` one, which is offered them all.
instrument() {
  fields= fault=
  case $2 in
    sound) ;;
    slow) fields='minutes=40000' ;;
    thirsty) fields='ml=50' ;;
    dead) fault='power_cuts from=0' ;;
    deaf) fault='outages from=4' ;;
    greedy) fields='group_size=1000000' fault='outages from=4' ;;
    cut_off) fault='outages from=30' ;;
    drifting) fault='drifts from=10 bias=5' ;;
  esac
  echo "instrument name=$1 $fields"
  echo "$fault"
}

awk 'BEGIN {
  for (s = 0; s < 10000; s++)
    printf "sample name=s%d ml=%d deadline=%d\n", s, s < 9990 ? 10 : 100, 1000000 - s % 7
}' > samples

poor='loss_percent=50 duplicate_percent=10 max_delay=5'
for network in '' "$poor"; do
  partners=sound
  for first in slow thirsty dead deaf greedy cut_off drifting; do
    partners="$first $partners"
    for second in $partners; do
      echo "$first and $second, on the network {$network}"
      {
        echo "network $network"
        instrument A "$first"
        instrument B "$second"
        cat samples
      } | lab_json > waiting.json
      timeout 15 "$PROGRAM" waiting.json > out
      test "$(awk -F ': ' '/^(Released|Collect again):/ { n += $2 } END { print n }' out)" = 10000
    done
  done
done
