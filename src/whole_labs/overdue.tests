// When a report is overdue, and the reason that's given once the desk hears what happened.
import server/scenarios
import ./labs { Drift, Instrument, Lab, Period, Sample, park, tap, well }

test "a report at the very end of `patience` is in time, and one a minute later is overdue"
    with scenarios {
  // B's pause is one minute longer than A's. The arrival of park keeps the run going.
  lab = Lab {
    patience: 2,
    instruments: [
      Instrument { name: "A", pauses: [Period { from: 6, until: 11 }] },
      Instrument { name: "B", pauses: [Period { from: 6, until: 12 }] },
      Instrument { name: "C", minutes: 4 },
    ],
    samples: [tap, well, Sample { ..park, arrives: 40 }],
  }

  lab.expect_report("""
    Released: 3
    sample  result  instrument  controls at  minute  deadline  ml left
    tap     2.500   A           3 and 16     17      90        40
    well    6.000   B           3 and 17     18      90        30
    park    1.000   A           16 and 47    48      90        40

    Reruns: 1
    sample  minute  deadline  from  to  why
    well    14      90        B     C   report overdue

    Collect again: 0
    """)
}

test "a late failed control that gives a sample up is named" with scenarios {
  // A's closing control fails in an outage, and there's too little left for a rerun.
  lab = Lab {
    instruments: [
      Instrument {
        name: "A",
        minutes: 2,
        group_size: 3,
        drifts: [Drift { from: 7, bias: 3 }],
        outages: [Period { from: 6, until: 30 }],
      },
      Instrument { name: "B", group_size: 3 },
    ],
    samples: [Sample { ..tap, ml: 15, deadline: 60 }],
  }

  lab.expect_report("""
    Released: 0

    Reruns: 0

    Collect again: 1
    sample  minute  deadline  ml left  why
    tap     31      60        5        too little left (report overdue, then failed control on A)
    """)
}

test "a late restart or failed control is named in its rerun" with scenarios {
  // A restarts and B fails a control, each in an outage that ends after its work is overdue.
  lab = Lab {
    instruments: [
      Instrument {
        name: "A",
        minutes: 2,
        power_cuts: [Period { from: 7, until: 9 }],
        outages: [Period { from: 6, until: 25 }],
      },
      Instrument {
        name: "B",
        drifts: [Drift { from: 8, bias: -2 }],
        outages: [Period { from: 7, until: 26 }],
      },
      Instrument { name: "C", minutes: 4, group_size: 3 },
    ],
    samples: [tap, well],
  }

  lab.expect_report("""
    Released: 2
    sample  result  instrument  controls at  minute  deadline  ml left
    tap     2.500   C           4 and 29     30      90        30
    well    6.000   A           11 and 31    32      90        30

    Reruns: 2
    sample  minute  deadline  from  to  why
    tap     20      90        A     C   report overdue, then restart
    well    26      90        B     A   report overdue, then failed control

    Collect again: 0
    """)
}

test "a failed control that's read after the sample was given up is named" with scenarios {
  // A's outage outlasts the deadline of tap. The slow B keeps the run going until A is heard.
  lab = Lab {
    instruments: [
      Instrument {
        name: "A",
        minutes: 2,
        drifts: [Drift { from: 7, bias: 3 }],
        outages: [Period { from: 6, until: 30 }],
      },
      Instrument { name: "B", minutes: 20, ml: 1, group_size: 3 },
    ],
    samples: [Sample { ..tap, ml: 10, deadline: 25 }, Sample { ..well, ml: 5 }],
  }

  lab.expect_report("""
    Released: 1
    sample  result  instrument  controls at  minute  deadline  ml left
    well    6.000   B           20 and 62    63      90        4

    Reruns: 0

    Collect again: 1
    sample  minute  deadline  ml left  why
    tap     25      25        0        no result by the deadline (report overdue, then failed control on A)
    """)
}

test "a failed control that the desk never reads isn't named" with scenarios {
  // B releases the rerun, which ends the run, while A is still in its outage.
  lab = Lab {
    instruments: [
      Instrument {
        name: "A",
        minutes: 2,
        group_size: 3,
        drifts: [Drift { from: 7, bias: 3 }],
        outages: [Period { from: 6, until: 50 }],
      },
      Instrument { name: "B", group_size: 3 },
    ],
    samples: [Sample { ..tap, deadline: 60 }],
  }

  lab.expect_report("""
    Released: 1
    sample  result  instrument  controls at  minute  deadline  ml left
    tap     2.500   B           3 and 27     28      60        30

    Reruns: 1
    sample  minute  deadline  from  to  why
    tap     20      60        A     B   report overdue

    Collect again: 0
    """)
}
