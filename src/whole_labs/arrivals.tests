// Samples that come in while the lab is working.
import server/scenarios
import ./labs { Instrument, Lab, Sample, park, school, tap, well }

test "samples join the queue as they arrive, and one that's too late isn't waited for"
    with scenarios {
  lab = Lab {
    instruments: [Instrument { name: "A", minutes: 2 }],
    samples: [
      tap,
      Sample { ..park, arrives: 6 },
      well,
      Sample { ..school, arrives: 5, deadline: 30 },
      Sample { name: "vial", ml: 5, arrives: 12, level: 1 },
      Sample { name: "tower", arrives: 20, deadline: 20, level: 1 },
      Sample { name: "farm", arrives: 500, deadline: 35, level: 1 },
    ],
  }

  lab.expect_report("""
    Released: 4
    sample  result  instrument  controls at  minute  deadline  ml left
    tap     2.500   A           2 and 8      9       90        40
    park    1.000   A           14 and 20    21      90        40
    well    6.000   A           20 and 26    27      90        40
    school  3.200   A           8 and 14     15      30        40

    Reruns: 0

    Collect again: 3
    sample  minute  deadline  ml left  why
    vial    12      90        5        too little left
    tower   20      20        50       no instrument can finish in time
    farm    35      35        50       not here by the deadline
    """)
}
