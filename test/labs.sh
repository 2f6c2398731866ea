# The scripts beside this one share it. `lab_json` reads a lab as plain lines, and prints it as a
# scenario. A line gives the fields that differ from the defaults below. Faults follow their
# instrument, with those of one kind together.
#
#     control max_gap=30
#     network loss_percent=20
#     instrument name=A minutes=3
#     drifts from=10 until=20 bias=5
#     sample name=tap deadline=90
lab_json() {
  awk '
    # Turns words like ml=10 into the members of a JSON object. A later word replaces an earlier.
    function members(words,  word, count, i, pair, seen, text) {
      count = split(words, word)
      for (i = count; i > 0; i--) {
        if (split(word[i], pair, "=") != 2 || seen[pair[1]]++) continue
        if (pair[1] == "name") pair[2] = "\"" pair[2] "\""
        text = "\"" pair[1] "\": " pair[2] (text == "" ? "" : ", " text)
      }
      return text
    }

    function end_faults() {
      if (kind != "") printf "]"
      kind = ""
    }

    BEGIN {
      control = "known=10 tolerance=1"
      instrument = "minutes=2 ml=10 group_size=10"
      sample = "ml=100 level=1"
    }

    $1 == "control" { control = control " " $0; next }
    $1 == "network" { network = $0; next }
    $1 == "sample" { samples[++sample_count] = members(sample " " $0); next }

    $1 == "instrument" {
      end_faults()
      printf "%s{%s", instrument_count++ ? "},\n" : "{\"instruments\": [", members(instrument " " $0)
      next
    }

    NF > 0 {
      if ($1 == kind) print ","
      else { end_faults(); kind = $1; printf ", \"%s\": [", kind }
      printf "{%s}", members($0)
    }

    END {
      end_faults()
      printf "}],\n\"control\": {%s}, \"network\": {%s},\n", members(control), members(network)
      printf "\"samples\": ["
      for (i = 1; i <= sample_count; i++) printf "%s{%s}\n", (i > 1 ? "," : ""), samples[i]
      print "]}"
    }'
}

lossy_network='network loss_percent=20 duplicate_percent=10 max_delay=3'
