// Instruments that stop for a while, and then carry on with their groups.
import server/scenarios
import ./labs { Drift, Instrument, Lab, Period, Sample, school, tap, well }

test "a pause delays the measurement that's under way, and the group is finished" with scenarios {
  lab = Lab {
    instruments: [Instrument { name: "A", group_size: 4, pauses: [Period { from: 9, until: 14 }] }],
    samples: [tap, well],
  }

  lab.expect_report("""
    Released: 2
    sample  result  instrument  controls at  minute  deadline  ml left
    tap     2.500   A           3 and 19     20      90        40
    well    6.000   A           3 and 19     20      90        40

    Reruns: 0

    Collect again: 0
    """)
}

test "a pause delays a control too, and overlapping pauses count once" with scenarios {
  // The first pause delays A's first control, and the next two overlap.
  lab = Lab {
    instruments: [
      Instrument {
        name: "A",
        pauses: [
          Period { from: 0, until: 4 },
          Period { from: 15, until: 19 },
          Period { from: 17, until: 21 },
          Period { from: 30, until: 32 },
        ],
      },
    ],
    samples: [tap, well],
  }

  lab.expect_report("""
    Released: 2
    sample  result  instrument  controls at  minute  deadline  ml left
    tap     2.500   A           7 and 21     22      90        40
    well    6.000   A           21 and 29    30      90        40

    Reruns: 0

    Collect again: 0
    """)
}

test "an offer that reaches a paused instrument is lost, and taken when it's repeated"
    with scenarios {
  // A is the faster, so it's offered tap in the minute that its pause begins.
  lab = Lab {
    instruments: [
      Instrument { name: "A", minutes: 2, group_size: 4, pauses: [Period { from: 10, until: 16 }] },
      Instrument { name: "B", minutes: 4, group_size: 4 },
    ],
    samples: [Sample { ..tap, arrives: 10 }, Sample { ..well, arrives: 12 }],
  }

  lab.expect_report("""
    Released: 2
    sample  result  instrument  controls at  minute  deadline  ml left
    tap     2.500   A           2 and 20     21      90        40
    well    6.000   B           4 and 21     22      90        40

    Reruns: 0

    Collect again: 0
    """)
}

test "a long pause makes a report overdue, and its group can still be released" with scenarios {
  // B reruns tap, but vial has too little for that, and waits for A.
  lab = Lab {
    instruments: [
      Instrument { name: "A", minutes: 2, group_size: 4, pauses: [Period { from: 7, until: 40 }] },
      Instrument { name: "B", minutes: 4, group_size: 4 },
    ],
    samples: [tap, Sample { name: "vial", ml: 10, level: 6 }],
  }

  lab.expect_report("""
    Released: 2
    sample  result  instrument  controls at  minute  deadline  ml left
    tap     2.500   B           4 and 31     32      90        30
    vial    6.000   A           2 and 43     44      90        0

    Reruns: 1
    sample  minute  deadline  from  to  why
    tap     22      90        A     B   report overdue

    Collect again: 0
    """)
}

test "a pause doesn't move a deadline, and may last for good" with scenarios {
  // A's pause makes the group too late for school, and just in time for well.
  lab = Lab {
    instruments: [
      Instrument { name: "A", group_size: 4, pauses: [Period { from: 9, until: 14 }] },
      Instrument { name: "B", group_size: 4, pauses: [Period { from: 0 }] },
    ],
    samples: [Sample { ..school, deadline: 16 }, Sample { ..well, deadline: 20 }],
  }

  lab.expect_report("""
    Released: 1
    sample  result  instrument  controls at  minute  deadline  ml left
    well    6.000   A           3 and 19     20      20        40

    Reruns: 0

    Collect again: 1
    sample  minute  deadline  ml left  why
    school  16      16        40       no result by the deadline
    """)
}

test "a power cut in a pause loses the group, and the restart waits for the pause to end"
    with scenarios {
  lab = Lab {
    instruments: [
      Instrument {
        name: "A",
        minutes: 2,
        group_size: 4,
        pauses: [Period { from: 5, until: 14 }],
        power_cuts: [Period { from: 7, until: 9 }],
      },
      Instrument { name: "B", minutes: 4, group_size: 4 },
    ],
  }

  lab.expect_report("""
    Released: 1
    sample  result  instrument  controls at  minute  deadline  ml left
    tap     2.500   B           4 and 24     25      90        30

    Reruns: 1
    sample  minute  deadline  from  to  why
    tap     15      90        A     B   restart

    Collect again: 0
    """)
}

test "a paused measurement has the drift of the minute in which it really ends" with scenarios {
  // A's closing control would end at minute 8, before the drift, but for the first pause.
  lab = Lab {
    instruments: [
      Instrument {
        name: "A",
        minutes: 2,
        group_size: 4,
        pauses: [Period { from: 7, until: 12 }, Period { from: 16, until: 19 }],
        drifts: [Drift { from: 10, until: 22, bias: 3 }],
      },
      Instrument { name: "B", minutes: 4, group_size: 4 },
    ],
  }

  lab.expect_report(
    """
      Released: 1
      sample  result  instrument  controls at  minute  deadline  ml left
      tap     2.500   B           4 and 23     24      90        30

      Reruns: 1
      sample  minute  deadline  from  to  why
      tap     14      90        A     B   failed control

      Collect again: 0

      Failed controls: 1
      instrument  last passed  failed at  result  times  passed again  pulled back
      A           2            13         13.000  3      22            1
      """,
    options: "--failed-controls",
  )
}
