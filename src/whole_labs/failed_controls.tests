// Which controls fail, what they pull back, and how they're listed.
import server/scenarios
import ./labs { Control, Drift, Instrument, Lab, Period, Sample, park, tap, well }

test "drifts that add up to just the tolerance pass, and one just over it fails" with scenarios {
  // The drifts are 1 on A and -1 on B, so their results are off by that much.
  lab = Lab {
    instruments: [
      Instrument {
        name: "A",
        drifts: [Drift { from: 0, bias: 0.4 }, Drift { from: 0, bias: 0.6 }],
      },
      Instrument { name: "B", drifts: [Drift { from: 0, bias: -1 }] },
      Instrument { name: "C", drifts: [Drift { from: 0, bias: 1.001 }] },
    ],
    samples: [tap, Sample { name: "well", level: 0.3 }],
  }

  lab.expect_report(
    """
      Released: 2
      sample  result  instrument  controls at  minute  deadline  ml left
      tap     3.500   A           3 and 11     12      90        40
      well    -0.700  B           3 and 11     12      90        40

      Reruns: 0

      Collect again: 0

      Failed controls: 1
      instrument  last passed  failed at  result  times  passed again  pulled back
      C           none         3          11.001  3      not yet       0
      """,
    options: "--failed-controls",
  )
}

test "an instrument that drifts while idle is caught before it uses up a sample" with scenarios {
  // A's drift begins after it has finished tap, and well has enough for only one attempt.
  lab = Lab {
    control: Control { max_gap: 20 },
    instruments: [
      Instrument {
        name: "A",
        minutes: 2,
        group_size: 3,
        drifts: [Drift { from: 15, until: 60, bias: 3 }],
      },
      Instrument { name: "B", minutes: 4, group_size: 3 },
    ],
    samples: [
      tap,
      Sample { ..well, ml: 10, arrives: 45 },
      Sample { ..park, arrives: 70, deadline: 120 },
    ],
  }

  lab.expect_report(
    """
      Released: 3
      sample  result  instrument  controls at  minute  deadline  ml left
      tap     2.500   A           2 and 8      9       90        40
      well    6.000   B           38 and 54    55      90        0
      park    1.000   A           61 and 75    76      120       40

      Reruns: 0

      Collect again: 0

      Failed controls: 1
      instrument  last passed  failed at  result  times  passed again  pulled back
      A           8            27         13.000  17     61            0
      """,
    options: "--failed-controls",
  )
}

test "a fresh control that fails hands back its offer, and is no sample's reason" with scenarios {
  // An outage keeps the offer from A until its fresh control is due, and that control fails.
  lab = Lab {
    control: Control { max_gap: 12 },
    instruments: [
      Instrument {
        name: "A",
        minutes: 2,
        group_size: 3,
        outages: [Period { from: 4, until: 14 }],
        drifts: [Drift { from: 13, until: 14, bias: -2 }],
      },
    ],
    samples: [Sample { ..tap, ml: 10 }],
  }

  lab.expect_report(
    """
      Released: 1
      sample  result  instrument  controls at  minute  deadline  ml left
      tap     2.500   A           15 and 21    22      90        0

      Reruns: 0

      Collect again: 0

      Failed controls: 1
      instrument  last passed  failed at  result  times  passed again  pulled back
      A           2            13         8.000   1      15            0
      """,
    options: "--failed-controls",
  )
}

test "a failed control after a restart pulls nothing back" with scenarios {
  // A's drift begins as its power comes back, so the restart has already ended the group.
  lab = Lab {
    instruments: [
      Instrument {
        name: "A",
        group_size: 2,
        power_cuts: [Period { from: 9, until: 12 }],
        drifts: [Drift { from: 12, until: 17, bias: -2 }],
      },
      Instrument { name: "B", minutes: 5, group_size: 2 },
    ],
    samples: [tap, Sample { name: "vial", ml: 15, level: 6 }],
  }

  lab.expect_report(
    """
      Released: 1
      sample  result  instrument  controls at  minute  deadline  ml left
      tap     2.500   B           5 and 24     25      90        30

      Reruns: 1
      sample  minute  deadline  from  to  why
      tap     13      90        A     B   restart

      Collect again: 1
      sample  minute  deadline  ml left  why
      vial    13      90        5        too little left (restart on A)

      Failed controls: 1
      instrument  last passed  failed at  result  times  passed again  pulled back
      A           3            15         8.000   1      18            0
      """,
    options: "--failed-controls",
  )
}

test "each series of failed controls is listed, without a gap too" with scenarios {
  // B fails from the start. A fails through a restart, passes, and then fails for good.
  lab = Lab {
    instruments: [
      Instrument {
        name: "A",
        minutes: 2,
        group_size: 3,
        drifts: [Drift { from: 9, until: 20, bias: 3 }, Drift { from: 30, bias: -1.5 }],
        power_cuts: [Period { from: 13, until: 15 }],
      },
      Instrument { name: "B", group_size: 3, drifts: [Drift { from: 0, until: 8, bias: 1.25 }] },
    ],
    samples: [tap, well, Sample { ..park, arrives: 28 }],
  }

  lab.expect_report(
    """
      Released: 3
      sample  result  instrument  controls at  minute  deadline  ml left
      tap     2.500   B           9 and 21     22      90        30
      well    6.000   B           9 and 21     22      90        30
      park    1.000   B           21 and 41    42      90        30

      Reruns: 3
      sample  minute  deadline  from  to  why
      tap     11      90        A     B   failed control
      well    11      90        A     B   failed control
      park    34      90        A     B   failed control

      Collect again: 0

      Failed controls: 3
      instrument  last passed  failed at  result  times  passed again  pulled back
      B           none         3          11.250  2      9             0
      A           2            10         13.000  4      21            2
      A           21           33         8.500   5      not yet       1
      """,
    options: "--failed-controls",
  )
}
