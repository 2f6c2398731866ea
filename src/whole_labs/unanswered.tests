// Offers whose answers the desk hasn't read when the run ends.
import server/scenarios
import ./labs { Instrument, Lab, Period, Sample, tap, well }

test "a rerun that was never answered is marked, and what's left is a range" with scenarios {
  // B's outage begins as the rerun would reach it, and A's late report ends the run.
  lab = Lab {
    instruments: [
      Instrument { name: "A", minutes: 2, group_size: 3, outages: [Period { from: 6, until: 24 }] },
      Instrument { name: "B", group_size: 3, outages: [Period { from: 21, until: 40 }] },
    ],
    samples: [Sample { ..tap, deadline: 60 }],
  }

  lab.expect_report("""
    Released: 1
    sample  result  instrument  controls at  minute  deadline  ml left
    tap     2.500   A           2 and 8      25      60        30 to 40

    Reruns: 1
    sample  minute  deadline  from  to  why
    tap     20      60        A     B   report overdue (offer unanswered)

    Collect again: 0
    """)
}

test "a rerun that's handed back before the run ends is neither listed nor charged" with scenarios {
  // As above, but the slow C keeps the run going until B answers that it drew nothing.
  lab = Lab {
    instruments: [
      Instrument { name: "A", minutes: 2, outages: [Period { from: 6, until: 24 }] },
      Instrument { name: "B", group_size: 3, outages: [Period { from: 21, until: 40 }] },
      Instrument { name: "C", minutes: 20, ml: 1, group_size: 3 },
    ],
    samples: [Sample { ..tap, deadline: 60 }, Sample { ..well, ml: 5 }],
  }

  lab.expect_report("""
    Released: 2
    sample  result  instrument  controls at  minute  deadline  ml left
    tap     2.500   A           2 and 8      25      60        40
    well    6.000   C           20 and 62    63      90        4

    Reruns: 0

    Collect again: 0
    """)
}

test "an unanswered first attempt makes a range, and doesn't mark the rerun" with scenarios {
  // A loses power for good as its offer would reach it.
  lab = Lab {
    instruments: [
      Instrument { name: "A", minutes: 2, ml: 15, group_size: 3, power_cuts: [Period { from: 4 }] },
      Instrument { name: "B", group_size: 3 },
    ],
    samples: [Sample { ..tap, deadline: 60 }],
  }

  lab.expect_report("""
    Released: 1
    sample  result  instrument  controls at  minute  deadline  ml left
    tap     2.500   B           3 and 25     26      60        25 to 40

    Reruns: 1
    sample  minute  deadline  from  to  why
    tap     18      60        A     B   report overdue

    Collect again: 0
    """)
}

test "a range spans all the unanswered offers of a sample to collect again" with scenarios {
  // Each instrument is cut off for good as its offer would reach it.
  lab = Lab {
    instruments: [
      Instrument { name: "A", minutes: 2, ml: 15, group_size: 3, outages: [Period { from: 4 }] },
      Instrument { name: "B", group_size: 3, outages: [Period { from: 19 }] },
    ],
    samples: [Sample { ..tap, deadline: 60 }],
  }

  lab.expect_report("""
    Released: 0

    Reruns: 1
    sample  minute  deadline  from  to  why
    tap     18      60        A     B   report overdue (offer unanswered)

    Collect again: 1
    sample  minute  deadline  ml left   why
    tap     60      60        25 to 50  no result by the deadline (report overdue on B)
    """)
}
