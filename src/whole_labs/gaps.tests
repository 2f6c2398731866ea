// The limit of `max_gap` between two controls, and groups that a pause stretches past it.
import server/scenarios
import ./labs { Control, Drift, Instrument, Lab, Period, Sample, park, school, tap, well }

test "a group is cut to fit between its controls" with scenarios {
  // A could take all six at once, but only four fit in the gap.
  lab = Lab {
    control: Control { max_gap: 12 },
    instruments: [Instrument { name: "A", minutes: 2, group_size: 10 }],
    samples: [
      Sample { name: "tap", level: 1 },
      Sample { name: "well", level: 2 },
      Sample { name: "park", level: 3 },
      Sample { name: "school", level: 4 },
      Sample { name: "tower", level: 5 },
      Sample { name: "depot", level: 6 },
    ],
  }

  lab.expect_report("""
    Released: 6
    sample  result  instrument  controls at  minute  deadline  ml left
    tap     1.000   A           2 and 14     15      90        40
    well    2.000   A           2 and 14     15      90        40
    park    3.000   A           2 and 14     15      90        40
    school  4.000   A           2 and 14     15      90        40
    tower   5.000   A           14 and 22    23      90        40
    depot   6.000   A           14 and 22    23      90        40

    Reruns: 0

    Collect again: 0
    """)
}

test "an offer that comes late draws only what still fits" with scenarios {
  // All four fit when they're offered, but an outage holds the offer up until just one does.
  lab = Lab {
    control: Control { max_gap: 16 },
    instruments: [
      Instrument { name: "A", minutes: 2, group_size: 5, outages: [Period { from: 4, until: 12 }] },
    ],
    samples: [tap, well, park, school],
  }

  lab.expect_report("""
    Released: 4
    sample  result  instrument  controls at  minute  deadline  ml left
    tap     2.500   A           2 and 17     18      90        40
    well    6.000   A           17 and 27    28      90        40
    park    1.000   A           17 and 27    28      90        40
    school  3.200   A           17 and 27    28      90        40

    Reruns: 0

    Collect again: 0
    """)
}

test "an idle instrument keeps its control fresh" with scenarios {
  // A stands idle for longer than the gap before school arrives.
  lab = Lab {
    control: Control { max_gap: 20 },
    instruments: [Instrument { name: "A", group_size: 3 }],
    samples: [
      Sample { ..tap, arrives: 16, deadline: 200 },
      Sample { ..well, arrives: 16, deadline: 200 },
      Sample { ..park, arrives: 44, deadline: 200 },
      Sample { ..school, arrives: 120, deadline: 200 },
    ],
  }

  lab.expect_report(
    """
      Released: 4
      sample  result  instrument  controls at  minute  deadline  ml left
      tap     2.500   A           3 and 23     24      200       40
      well    6.000   A           23 and 31    32      200       40
      park    1.000   A           31 and 51    52      200       40
      school  3.200   A           123 and 131  132     200       40

      Reruns: 0

      Collect again: 0

      Failed controls: 0
      """,
    options: "--failed-controls",
  )
}

test "a fresh control that falls due in a pause starts after it, and pulls nothing back"
    with scenarios {
  // The fresh control is due at minute 10.
  lab = Lab {
    control: Control { max_gap: 12 },
    instruments: [Instrument { name: "A", pauses: [Period { from: 4, until: 20 }] }],
    samples: [Sample { ..tap, arrives: 10 }],
  }

  lab.expect_report(
    """
      Released: 1
      sample  result  instrument  controls at  minute  deadline  ml left
      tap     2.500   A           23 and 31    32      90        40

      Reruns: 0

      Collect again: 0

      Failed controls: 0
      """,
    options: "--failed-controls",
  )
}

test "a closing control at just `max_gap` releases its group, and a later one only opens the next"
    with scenarios {
  // B's pause is one minute longer than A's.
  lab = Lab {
    control: Control { max_gap: 12 },
    instruments: [
      Instrument { name: "A", pauses: [Period { from: 6, until: 10 }] },
      Instrument { name: "B", pauses: [Period { from: 6, until: 11 }] },
    ],
    samples: [tap, well, Sample { ..park, arrives: 17, deadline: 120 }],
  }

  lab.expect_report(
    """
      Released: 3
      sample  result  instrument  controls at  minute  deadline  ml left
      tap     2.500   A           3 and 15     16      90        40
      well    6.000   A           15 and 24    25      90        30
      park    1.000   B           16 and 24    25      120       40

      Reruns: 1
      sample  minute  deadline  from  to  why
      well    17      90        B     A   controls too far apart

      Collect again: 0

      Failed controls: 0
      """,
    options: "--failed-controls",
  )
}

test "a control that's both late and failed is given as a failed control" with scenarios {
  // A's pause stretches its group, and its drift covers just the closing control.
  lab = Lab {
    control: Control { max_gap: 12 },
    instruments: [
      Instrument {
        name: "A",
        pauses: [Period { from: 6, until: 11 }],
        drifts: [Drift { from: 15, until: 18, bias: 2 }],
      },
      Instrument { name: "B", minutes: 4 },
    ],
  }

  lab.expect_report(
    """
      Released: 1
      sample  result  instrument  controls at  minute  deadline  ml left
      tap     2.500   B           22 and 32    33      90        30

      Reruns: 1
      sample  minute  deadline  from  to  why
      tap     23      90        A     B   failed control

      Collect again: 0

      Failed controls: 1
      instrument  last passed  failed at  result  times  passed again  pulled back
      A           3            16         12.000  1      19            1
      """,
    options: "--failed-controls",
  )
}

test "a group that a pause stretches past `max_gap` is rerun, and no control is listed as failed"
    with scenarios {
  // Neither pause is long enough to make A's report overdue.
  lab = Lab {
    control: Control { max_gap: 20 },
    instruments: [
      Instrument {
        name: "A",
        minutes: 2,
        group_size: 4,
        pauses: [Period { from: 5, until: 12 }, Period { from: 14, until: 22 }],
      },
      Instrument { name: "B", minutes: 4, group_size: 4 },
    ],
  }

  lab.expect_report(
    """
      Released: 1
      sample  result  instrument  controls at  minute  deadline  ml left
      tap     2.500   B           21 and 33    34      90        30

      Reruns: 1
      sample  minute  deadline  from  to  why
      tap     24      90        A     B   controls too far apart

      Collect again: 0

      Failed controls: 0
      """,
    options: "--failed-controls",
  )
}

test "a group that's overdue and then closes past `max_gap` isn't released by its late report"
    with scenarios {
  lab = Lab {
    control: Control { max_gap: 20 },
    instruments: [
      Instrument { name: "A", minutes: 2, group_size: 4, pauses: [Period { from: 7, until: 40 }] },
    ],
  }

  lab.expect_report("""
    Released: 0

    Reruns: 0

    Collect again: 1
    sample  minute  deadline  ml left  why
    tap     42      90        40       no other instrument to rerun it (report overdue, then controls too far apart on A)
    """)
}

test "an overdue group that then closes too late has both reasons, with no other instrument"
    with scenarios {
  lab = Lab {
    control: Control { max_gap: 20 },
    instruments: [Instrument { name: "A", pauses: [Period { from: 9, until: 40 }] }],
  }

  lab.expect_report("""
    Released: 0

    Reruns: 0

    Collect again: 1
    sample  minute  deadline  ml left  why
    tap     43      90        40       no other instrument to rerun it (report overdue, then controls too far apart on A)
    """)
}

test "a sample that pauses stretch twice goes back to its first instrument, like any rerun"
    with scenarios {
  // Each instrument is paused in its first group, for long enough to stretch it.
  lab = Lab {
    control: Control { max_gap: 12 },
    instruments: [
      Instrument { name: "A", pauses: [Period { from: 9, until: 14 }] },
      Instrument { name: "B", pauses: [Period { from: 19, until: 24 }] },
    ],
    samples: [Sample { ..tap, deadline: 500 }],
  }

  lab.expect_report(
    """
      Released: 1
      sample  result  instrument  controls at  minute  deadline  ml left
      tap     2.500   A           26 and 37    38      500       20

      Reruns: 2
      sample  minute  deadline  from  to  why
      tap     17      500       A     B   controls too far apart
      tap     30      500       B     A   controls too far apart

      Collect again: 0

      Failed controls: 0
      """,
    options: "--failed-controls",
  )
}
