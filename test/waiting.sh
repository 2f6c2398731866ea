#!/bin/sh
# A run that's only waiting for a far deadline mustn't take longer for each sample in the lab.
# Each run here takes a second or two, and would take minutes if it did.
set -eu

# One of ten instruments goes silent for good, with ten samples that are too small to rerun.
awk 'BEGIN {
  print "{\"control\": {\"known\": 10, \"tolerance\": 1}, \"instruments\": ["
  for (i = 0; i < 10; i++) {
    printf "%s{\"name\": \"i%d\", \"minutes\": 2, \"ml\": 10, \"group_size\": 10", i ? "," : "", i
    print i ? "}" : ", \"outages\": [{\"from\": 5}]}"
  }
  print "], \"samples\": ["
  for (s = 0; s < 20000; s++)
    printf "%s{\"name\": \"s%d\", \"ml\": 10, \"deadline\": 1000000, \"level\": 1}\n", s ? "," : "", s
  print "]}"
}' > silent.json
timeout 30 "$PROGRAM" silent.json > out
grep -qx 'Released: 19990' out
test "$(grep -c 'no result by the deadline (report overdue on i0)$' out)" = 10

# Every pairing of the ways in which two instruments can keep 10,000 samples waiting, on a sound
# network and on a poor one. Only the last ten samples are large enough for the `thirsty` one.
# The `deaf` one never hears its offer, and nor does the `greedy` one, which is offered them all.
instrument() {
  minutes=2 ml=10 group_size=10 faults=
  case $2 in
    sound) ;;
    slow) minutes=40000 ;;
    thirsty) ml=50 ;;
    dead) faults=', "power_cuts": [{"from": 0}]' ;;
    deaf) faults=', "outages": [{"from": 4}]' ;;
    greedy) group_size=1000000 faults=', "outages": [{"from": 4}]' ;;
    silent) faults=', "outages": [{"from": 30}]' ;;
    drifting) faults=', "drifts": [{"from": 10, "bias": 5}]' ;;
  esac
  echo "{\"name\": \"$1\", \"minutes\": $minutes, \"ml\": $ml, \"group_size\": $group_size$faults}"
}

awk 'BEGIN {
  for (s = 0; s < 10000; s++)
    printf "%s{\"name\": \"s%d\", \"ml\": %d, \"deadline\": %d, \"level\": 1}\n", s ? "," : "", s, s < 9990 ? 10 : 100, 1000000 - s % 7
}' > samples

poor='"loss_percent": 50, "duplicate_percent": 10, "max_delay": 5'
for network in '' "$poor"; do
  partners=sound
  for first in slow thirsty dead deaf greedy silent drifting; do
    partners="$first $partners"
    for second in $partners; do
      echo "$first and $second, on the network {$network}"
      {
        echo "{\"control\": {\"known\": 10, \"tolerance\": 1}, \"network\": {$network},"
        echo "\"instruments\": [$(instrument A "$first"), $(instrument B "$second")],"
        echo "\"samples\": [$(cat samples)]}"
      } > waiting.json
      timeout 15 "$PROGRAM" waiting.json > out
      test "$(awk -F ': ' '/^(Released|Collect again):/ { n += $2 } END { print n }' out)" = 10000
    done
  done
done
