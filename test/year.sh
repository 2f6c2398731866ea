#!/bin/sh
# A year of hourly faults takes seconds. It would take minutes if each minute went through them all.
set -eu
. "$(dirname "$0")/labs.sh"

# Runs ten instruments with ten samples a day, and a fault of each of these kinds every hour. They
# last two minutes if they're `hourly`. If they're `jumbled`, the same minutes are given out of order
# and in overlapping pieces. If they're `piled`, each lasts until the year's last day, so thousands
# overlap, and one instrument is spared. The third argument is the `max_gap`, or null.
year() {
  echo "$1 $2" >&2
  awk -v shape="$1" -v kinds="$2" -v max_gap="$3" '
    function fault(from, until, bias) {
      printf "%s from=%d until=%d %s\n", kind, from, until, kind == "drifts" ? "bias=" bias : ""
    }

    function faults(start,  hour, from) {
      for (hour = 0; hour < 8760; hour++) {
        from = start + 60 * (shape == "jumbled" ? hour * 7919 % 8760 : hour)
        if (shape == "hourly") fault(from, from + 2, 5)
        if (shape == "jumbled") { fault(from + 1, from + 2, 2); fault(from, from + 2, 3); fault(from, from + 1, 2) }
        if (shape == "piled" && i > 0 && from < 524160) fault(from, 524160, 5)
      }
    }

    BEGIN {
      starts["drifts"] = 0; starts["pauses"] = 10; starts["outages"] = 30; starts["power_cuts"] = 45
      count = split(kinds, chosen)
      print "control max_gap=" max_gap
      for (i = 0; i < 10; i++) {
        printf "instrument name=i%d minutes=3\n", i
        for (k = 1; k <= count; k++) { kind = chosen[k]; faults(starts[kind] + i) }
      }
      for (t = 0; t < 525600; t += 144)
        printf "sample name=s%d arrives=%d deadline=%d\n", t, t, t + 240
    }' | lab_json > year.json
  timeout 20 "$PROGRAM" year.json --failed-controls > "$1"
  grep -qx 'Released: 3650' "$1"
}

year hourly 'pauses outages' null
grep -qx 'Reruns: 0' hourly

# A short gap keeps idle instruments measuring controls, so that faults between samples matter too.
for kinds in drifts power_cuts outages pauses; do
  for shape in hourly jumbled piled; do year "$shape" "$kinds" 12; done
  cmp hourly jumbled
done
