// An overdue offer or report that races with the rerun that replaced it.
import server/scenarios
import ./labs { Drift, Instrument, Lab, Network, Period, Sample, tap }

// The desk offers tap to A, which is cut off, and at minute 19 it offers the rerun to B. A's offer
// is still on its way, so both draw, and a drift then fails both closing controls.
fn draws_out_of_order(ml_on_a: Int = 10, ml_on_b: Int = 10) -> Lab {
  drift = Drift { from: 10, until: 35, bias: 5 }
  Lab {
    network: Network { max_delay: 5 },
    patience: 0,
    instruments: [
      Instrument {
        name: "A",
        ml: ml_on_a,
        drifts: [drift],
        outages: [Period { from: 6, until: 18 }],
      },
      Instrument { name: "B", ml: ml_on_b, drifts: [drift] },
    ],
    samples: [Sample { ..tap, deadline: 200 }],
  }
}

// This is one of the few seeds whose delays let the rerun overtake that offer. B draws at minute 20
// and A at 21, which the reports show as controls that fail two measurements later, at 26 and 27.
const out_of_order_seed = 33

test "a rerun goes away from the instrument that drew last, though its offer came first"
    with scenarios {
  lab = draws_out_of_order()
  lab.expect_report(
    """
      Released: 1
      sample  result  instrument  controls at  minute  deadline  ml left
      tap     2.500   B           35 and 48    52      200       20

      Reruns: 2
      sample  minute  deadline  from  to  why
      tap     19      200       A     B   report overdue, then failed control
      tap     40      200       A     B   report overdue, then failed control

      Collect again: 0

      Failed controls: 2
      instrument  last passed  failed at  result  times  passed again  pulled back
      B           3            26         15.000  3      35            1
      A           3            27         15.000  3      36            1
      """,
    options: "--seed {out_of_order_seed} --failed-controls",
  )
}

test "a sample isn't given up while the instrument that drew earlier can take it" with scenarios {
  lab = draws_out_of_order(ml_on_a: 30)
  lab.expect_report(
    """
      Released: 1
      sample  result  instrument  controls at  minute  deadline  ml left
      tap     2.500   B           35 and 48    52      200       0

      Reruns: 2
      sample  minute  deadline  from  to  why
      tap     19      200       A     B   report overdue, then failed control
      tap     40      200       A     B   report overdue, then failed control

      Collect again: 0

      Failed controls: 2
      instrument  last passed  failed at  result  times  passed again  pulled back
      B           3            26         15.000  3      35            1
      A           3            27         15.000  3      36            1
      """,
    options: "--seed {out_of_order_seed} --failed-controls",
  )
}

test "a sample to collect again names the attempt that was drawn last" with scenarios {
  lab = draws_out_of_order(ml_on_b: 30)
  lab.expect_report(
    """
      Released: 0

      Reruns: 1
      sample  minute  deadline  from  to  why
      tap     19      200       A     B   report overdue, then failed control

      Collect again: 1
      sample  minute  deadline  ml left  why
      tap     30      200       10       too little left (report overdue, then failed control on A)

      Failed controls: 2
      instrument  last passed  failed at  result  times  passed again  pulled back
      B           3            26         15.000  1      not yet       1
      A           3            27         15.000  1      not yet       1
      """,
    options: "--seed {out_of_order_seed} --failed-controls",
  )
}

test "of two results that are cleared in one minute, the first instrument's is released"
    with scenarios {
  // A's outage ends so that its late report reaches the desk with B's. A's reading has a drift.
  lab = Lab {
    instruments: [
      Instrument {
        name: "A",
        outages: [Period { from: 7, until: 29 }],
        drifts: [Drift { from: 8, until: 9, bias: 0.9 }],
      },
      Instrument { name: "B" },
    ],
    samples: [Sample { ..tap, deadline: 500 }],
  }

  lab.expect_report(
    """
      Released: 1
      sample  result  instrument  controls at  minute  deadline  ml left
      tap     3.400   A           3 and 11     30      500       30

      Reruns: 1
      sample  minute  deadline  from  to  why
      tap     22      500       A     B   report overdue

      Collect again: 0
      """,
    options: "--seed {each(1, 5)}",
  )
}

test "the first instrument's result wins that tie even if it's the rerun's, and the slower"
    with scenarios {
  // As above, but B comes first in the input, and takes a minute longer.
  lab = Lab {
    instruments: [
      Instrument { name: "B", minutes: 4 },
      Instrument {
        name: "A",
        outages: [Period { from: 7, until: 31 }],
        drifts: [Drift { from: 8, until: 9, bias: 0.9 }],
      },
    ],
    samples: [Sample { ..tap, deadline: 500 }],
  }

  lab.expect_report(
    """
      Released: 1
      sample  result  instrument  controls at  minute  deadline  ml left
      tap     2.500   B           4 and 31     32      500       30

      Reruns: 1
      sample  minute  deadline  from  to  why
      tap     22      500       A     B   report overdue

      Collect again: 0
      """,
    options: "--seed {each(1, 5)}",
  )
}
