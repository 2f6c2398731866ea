// What the real main prints for whole labs.
import server/scenarios { CommandResult, run_command }
import ./main

fn expect_report(
  instruments: [Text],
  samples: [Text],
  report: Str,
  max_gap: Int? = none,
  options: Str = "",
  settings: Str = "",  // Any other fields of the scenario, each after a comma
) {
  limit = if max_gap is some(minutes) { `, "max_gap": ` + "{minutes}" } else { "" }
  input = `{"control": {"known": 10, "tolerance": 1`
    + limit
    + `}, "instruments": [`
    + instruments.join(", ")
    + `], "samples": [`
    + samples.join(", ")
    + "]{settings}}"
  scenarios.run(main.main, autostart: false, () => {
    expect run_command("- {options}", input: input) == CommandResult { stdout: "{report}\n" }
  })
}

test "samples join the queue as they arrive, and one that's too late isn't waited for"
    with scenarios {
  expect_report(
    instruments: [`{"name": "A", "minutes": 2, "ml": 10, "group_size": 1}`],
    samples: [
      `{"name": "tap", "ml": 50, "deadline": 90, "level": 2.5}`,
      `{"name": "park", "ml": 50, "arrives": 6, "deadline": 90, "level": 1}`,
      `{"name": "well", "ml": 50, "deadline": 90, "level": 6}`,
      `{"name": "school", "ml": 50, "arrives": 5, "deadline": 30, "level": 3.2}`,
      `{"name": "vial", "ml": 5, "arrives": 12, "deadline": 90, "level": 1}`,
      `{"name": "tower", "ml": 50, "arrives": 20, "deadline": 20, "level": 1}`,
      `{"name": "farm", "ml": 50, "arrives": 500, "deadline": 35, "level": 1}`,
    ],
    """
      Released: 4
      sample  result  instrument  controls at  minute  deadline  ml left
      tap     2.500   A           2 and 8      9       90        40
      park    1.000   A           14 and 20    21      90        40
      well    6.000   A           20 and 26    27      90        40
      school  3.200   A           8 and 14     15      30        40

      Reruns: 0

      Collect again: 3
      sample  minute  deadline  ml left  why
      vial    12      90        5        too little left
      tower   20      20        50       no instrument can finish in time
      farm    35      35        50       not here by the deadline
      """,
  )
}

test "a group is cut to fit between its controls" with scenarios {
  expect_report(
    instruments: [`{"name": "A", "minutes": 2, "ml": 10, "group_size": 10}`],
    samples: [
      `{"name": "tap", "ml": 50, "deadline": 90, "level": 1}`,
      `{"name": "well", "ml": 50, "deadline": 90, "level": 2}`,
      `{"name": "park", "ml": 50, "deadline": 90, "level": 3}`,
      `{"name": "school", "ml": 50, "deadline": 90, "level": 4}`,
      `{"name": "tower", "ml": 50, "deadline": 90, "level": 5}`,
      `{"name": "depot", "ml": 50, "deadline": 90, "level": 6}`,
    ],
    """
      Released: 6
      sample  result  instrument  controls at  minute  deadline  ml left
      tap     1.000   A           2 and 14     15      90        40
      well    2.000   A           2 and 14     15      90        40
      park    3.000   A           2 and 14     15      90        40
      school  4.000   A           2 and 14     15      90        40
      tower   5.000   A           14 and 22    23      90        40
      depot   6.000   A           14 and 22    23      90        40

      Reruns: 0

      Collect again: 0
      """,
    max_gap: 12,
  )
}

test "an offer that comes late draws only what still fits" with scenarios {
  expect_report(
    instruments: [
      `{"name": "A", "minutes": 2, "ml": 10, "group_size": 5, `
        + `"outages": [{"from": 4, "until": 12}]}`,
    ],
    samples: [
      `{"name": "tap", "ml": 50, "deadline": 90, "level": 2.5}`,
      `{"name": "well", "ml": 50, "deadline": 90, "level": 6}`,
      `{"name": "park", "ml": 50, "deadline": 90, "level": 1}`,
      `{"name": "school", "ml": 50, "deadline": 90, "level": 3.2}`,
    ],
    """
      Released: 4
      sample  result  instrument  controls at  minute  deadline  ml left
      tap     2.500   A           2 and 17     18      90        40
      well    6.000   A           17 and 27    28      90        40
      park    1.000   A           17 and 27    28      90        40
      school  3.200   A           17 and 27    28      90        40

      Reruns: 0

      Collect again: 0
      """,
    max_gap: 16,
  )
}

test "an idle instrument keeps its control fresh" with scenarios {
  expect_report(
    instruments: [`{"name": "A", "minutes": 3, "ml": 10, "group_size": 3}`],
    samples: [
      `{"name": "tap", "ml": 50, "arrives": 16, "deadline": 200, "level": 2.5}`,
      `{"name": "well", "ml": 50, "arrives": 16, "deadline": 200, "level": 6}`,
      `{"name": "park", "ml": 50, "arrives": 44, "deadline": 200, "level": 1}`,
      `{"name": "school", "ml": 50, "arrives": 120, "deadline": 200, "level": 3.2}`,
    ],
    """
      Released: 4
      sample  result  instrument  controls at  minute  deadline  ml left
      tap     2.500   A           3 and 23     24      200       40
      well    6.000   A           23 and 31    32      200       40
      park    1.000   A           31 and 51    52      200       40
      school  3.200   A           123 and 131  132     200       40

      Reruns: 0

      Collect again: 0

      Failed controls: 0
      """,
    max_gap: 20,
    options: "--failed-controls",
  )
}

test "an instrument that drifts while idle is caught before it uses up a sample" with scenarios {
  expect_report(
    instruments: [
      `{"name": "A", "minutes": 2, "ml": 10, "group_size": 3, `
        + `"drifts": [{"from": 15, "until": 60, "bias": 3}]}`,
      `{"name": "B", "minutes": 4, "ml": 10, "group_size": 3}`,
    ],
    samples: [
      `{"name": "tap", "ml": 50, "deadline": 90, "level": 2.5}`,
      `{"name": "well", "ml": 10, "arrives": 45, "deadline": 90, "level": 6}`,
      `{"name": "park", "ml": 50, "arrives": 70, "deadline": 120, "level": 1}`,
    ],
    """
      Released: 3
      sample  result  instrument  controls at  minute  deadline  ml left
      tap     2.500   A           2 and 8      9       90        40
      well    6.000   B           38 and 54    55      90        0
      park    1.000   A           61 and 75    76      120       40

      Reruns: 0

      Collect again: 0

      Failed controls: 1
      instrument  last passed  failed at  result  times  passed again  pulled back
      A           8            27         13.000  17     61            0
      """,
    max_gap: 20,
    options: "--failed-controls",
  )
}

test "a fresh control that fails hands back its offer, and is no sample's reason" with scenarios {
  expect_report(
    instruments: [
      `{"name": "A", "minutes": 2, "ml": 10, "group_size": 3, `
        + `"outages": [{"from": 4, "until": 14}], `
        + `"drifts": [{"from": 13, "until": 14, "bias": -2}]}`,
    ],
    samples: [`{"name": "tap", "ml": 10, "deadline": 90, "level": 2.5}`],
    """
      Released: 1
      sample  result  instrument  controls at  minute  deadline  ml left
      tap     2.500   A           15 and 21    22      90        0

      Reruns: 0

      Collect again: 0

      Failed controls: 1
      instrument  last passed  failed at  result  times  passed again  pulled back
      A           2            13         8.000   1      15            0
      """,
    max_gap: 12,
    options: "--failed-controls",
  )
}

test "each series of failed controls is listed, without a gap too" with scenarios {
  expect_report(
    instruments: [
      `{"name": "A", "minutes": 2, "ml": 10, "group_size": 3, `
        + `"drifts": [{"from": 9, "until": 20, "bias": 3}, {"from": 30, "bias": -1.5}], `
        + `"power_cuts": [{"from": 13, "until": 15}]}`,
      `{"name": "B", "minutes": 3, "ml": 10, "group_size": 3, `
        + `"drifts": [{"from": 0, "until": 8, "bias": 1.25}]}`,
    ],
    samples: [
      `{"name": "tap", "ml": 50, "deadline": 90, "level": 2.5}`,
      `{"name": "well", "ml": 50, "deadline": 90, "level": 6}`,
      `{"name": "park", "ml": 50, "arrives": 28, "deadline": 90, "level": 1}`,
    ],
    """
      Released: 3
      sample  result  instrument  controls at  minute  deadline  ml left
      tap     2.500   B           9 and 21     22      90        30
      well    6.000   B           9 and 21     22      90        30
      park    1.000   B           21 and 41    42      90        30

      Reruns: 3
      sample  minute  deadline  from  to  why
      tap     11      90        A     B   failed control
      well    11      90        A     B   failed control
      park    34      90        A     B   failed control

      Collect again: 0

      Failed controls: 3
      instrument  last passed  failed at  result  times  passed again  pulled back
      B           none         3          11.250  2      9             0
      A           2            10         13.000  4      21            2
      A           21           33         8.500   5      not yet       1
      """,
    options: "--failed-controls",
  )
}

test "a group that a pause stretches past `max_gap` is rerun, and no control is listed as failed"
    with scenarios {
  expect_report(
    instruments: [
      `{"name": "A", "minutes": 2, "ml": 10, "group_size": 4, `
        + `"pauses": [{"from": 5, "until": 12}, {"from": 14, "until": 22}]}`,
      `{"name": "B", "minutes": 4, "ml": 10, "group_size": 4}`,
    ],
    samples: [`{"name": "tap", "ml": 50, "deadline": 90, "level": 2.5}`],
    """
      Released: 1
      sample  result  instrument  controls at  minute  deadline  ml left
      tap     2.500   B           21 and 33    34      90        30

      Reruns: 1
      sample  minute  deadline  from  to  why
      tap     24      90        A     B   controls too far apart

      Collect again: 0

      Failed controls: 0
      """,
    max_gap: 20,
    options: "--failed-controls",
  )
}

test "a group that's overdue and then closes past `max_gap` isn't released by its late report"
    with scenarios {
  expect_report(
    instruments: [
      `{"name": "A", "minutes": 2, "ml": 10, "group_size": 4, `
        + `"pauses": [{"from": 7, "until": 40}]}`,
    ],
    samples: [`{"name": "tap", "ml": 50, "deadline": 90, "level": 2.5}`],
    """
      Released: 0

      Reruns: 0

      Collect again: 1
      sample  minute  deadline  ml left  why
      tap     42      90        40       no other instrument to rerun it (report overdue, then controls too far apart on A)
      """,
    max_gap: 20,
  )
}

test "a sample that pauses stretch twice goes back to its first instrument, like any rerun"
    with scenarios {
  expect_report(
    instruments: [
      `{"name": "A", "minutes": 3, "ml": 10, "group_size": 1, `
        + `"pauses": [{"from": 9, "until": 14}]}`,
      `{"name": "B", "minutes": 3, "ml": 10, "group_size": 1, `
        + `"pauses": [{"from": 19, "until": 24}]}`,
    ],
    samples: [`{"name": "tap", "ml": 50, "deadline": 500, "level": 2.5}`],
    """
      Released: 1
      sample  result  instrument  controls at  minute  deadline  ml left
      tap     2.500   A           26 and 37    38      500       20

      Reruns: 2
      sample  minute  deadline  from  to  why
      tap     17      500       A     B   controls too far apart
      tap     30      500       B     A   controls too far apart

      Collect again: 0

      Failed controls: 0
      """,
    max_gap: 12,
    options: "--failed-controls",
  )
}
