// Runs generated labs, and audits the desk's decisions against what really happened: the scenario's
// faults and the instruments' own logs. It uses none of the nodes' rules.
import ./lab { SampleId }
import ./network { Conditions }
import ./report
import ./scenario { Drift, InstrumentSetup, Period, SampleSetup, Scenario }
import ./simulation { History }
import ./audit/labs { some_day, some_lab, some_paused_day, some_race }
import ./audit/minutes { audit_minutes }
import ./audit/printed { audit_printed, reason_words }
import ./audit/reckoning { cleared_by, draws, known_draw }
import ./audit/records { audit_records }

// Between them, its three parts check all twelve rules of NOTES.md.
fn audit(lab: Scenario, seed: Int) -> ignorable History {
  history = audit_minutes(lab, seed)  // Rules 3 to 6, 9, 10 and 12, as the desk decides
  expect history == simulation.run(lab, seed)
  audit_records(lab, history)  // Rules 1 to 5 and 9 to 11, by what the run leaves behind
  audit_printed(lab, history)  // Rules 7 and 8, and every row of the four lists
  history
}

test "any lab passes the audit" (lab_seed: Int, network_seed: Int) {
  audit(some_lab(lab_seed), network_seed)
}

test "any day passes the audit" (lab_seed: Int, network_seed: Int) {
  audit(some_day(lab_seed), network_seed)
}

test "any day with pauses passes the audit" (lab_seed: Int, network_seed: Int) {
  audit(some_paused_day(lab_seed), network_seed)
}

test "any race passes the audit" (lab_seed: Int, network_seed: Int) {
  audit(some_race(lab_seed), network_seed)
}

test "the generated races reach offers that are drawn out of order, and in the same minute" {
  var out_of_order = 0, tied = 0
  for seed in 0..1000 {
    history = audit(some_race(seed), seed)
    for sample in history.samples {
      minutes = sample.attempts.filter_map(attempt => known_draw(history, attempt))
      if not minutes.is_sorted() { out_of_order += 1 }
      if Set.of(minutes).size < minutes.size { tied += 1 }
    }
  }

  expect out_of_order >= 10 and tied >= 10
}

fn expect_no_luck(take lab: Scenario, one_seed: Int, other_seed: Int) {
  lab.network = Conditions { duplicate_percent: lab.network.duplicate_percent }
  reports = [one_seed, other_seed].map(seed => {
    history = simulation.run(lab, seed)
    report.outcomes(lab, history.samples) + report.failed_controls(lab, history)
  })

  expect reports[0] == reports[1]
}

test "with no loss and a `max_delay` of 1, the seed never changes the report" (
  lab_seed: Int,
  one_seed: Int,
  other_seed: Int,
) {
  lab = each(some_lab(lab_seed), some_paused_day(lab_seed), some_race(lab_seed))
  expect_no_luck(lab, one_seed, other_seed)
}

test "whenever a late report comes, a tie goes to the first instrument, and not by the seed" {
  var ties_if_sound = 0, ties_if_delayed = 0
  for seed in 0..30 {
    var lab = some_race(seed)
    for edit setup in lab.instruments {
      setup = InstrumentSetup { ..setup, drifts: [], outages: [], pauses: [] }
    }

    if seed % 2 == 0 { lab.instruments.reverse() }
    undisturbed = simulation.run(lab, seed)
    first = undisturbed.samples[0].attempts.first() else continue
    drawn_at = known_draw(undisturbed, first) else continue
    delay = lab.network.max_delay
    for until in drawn_at + 2..drawn_at + 20 + 4 * delay {
      lab.instruments[Int(first.instrument)].outages = [Period { from: drawn_at + 1, until }]
      history = audit(lab, seed)
      expect_no_luck(lab, seed, until)

      // A run ends with its last outcome, so a lone sample that's cleared twice had a tie.
      if lab.samples.size == 1 and cleared_by(lab, history, SampleId(0)).size > 1 {
        if delay == 1 { ties_if_sound += 1 } else { ties_if_delayed += 1 }
      }
    }
  }

  expect ties_if_sound >= 3 and ties_if_delayed >= 3
}

// The endings of a sample, and the reasons for pulling an attempt back, that any lab can reach.
const basic_kinds: List<Text> = [
  "released",
  "no_other_instrument",
  "too_little_left",
  "too_late",
  "no_result",
  "failed control",
  "restart",
  "report overdue",
  "report overdue, then failed control",
  "report overdue, then restart",
]

const arrival_kinds: List<Text> = ["not_here"]

const pause_kinds: List<Text> = [
  "controls too far apart",
  "report overdue, then controls too far apart",
]

// Audits 300 labs, and returns the reasons for a pull-back and the endings that they reach.
fn kinds_reached(generate: fn(Int) -> Scenario) -> Set<Text> {
  var seen = Set<Text>()
  for seed in 0..300 {
    for sample in audit(generate(seed), seed).samples {
      seen.add(if sample.outcome is some(:recollect(_, why)) { why.name } else { "released" })
      for attempt in sample.attempts {
        if reason_words(attempt.was_overdue, attempt.flaw) is some(reason) { seen.add(reason) }
      }
    }
  }

  seen
}

test "the generated labs reach every reason that needs no pause, and every ending of a sample that's here" {
  expect kinds_reached(some_lab) == Set.of(basic_kinds)
}

test "the generated days reach every reason that needs no pause, and every ending" {
  expect kinds_reached(some_day) == Set.of(basic_kinds + arrival_kinds)
}

test "the generated days with pauses reach every reason and every ending" {
  expect kinds_reached(some_paused_day) == Set.of(basic_kinds + arrival_kinds + pause_kinds)
}

test "with volume and time to spare, and two instruments that recover, every sample is released" (
  seed: Int,
) {
  var lab = each(some_lab(seed), some_day(seed), some_paused_day(seed))
  lab.instruments += List.filled(2, InstrumentSetup {
    name: "spare",
    minutes: 5,
    ml: 1,
    group_size: 2,
    drifts: [Drift { from: 10, until: 60, bias: 2 }],
  })

  // The spares take up to four minutes longer than the slowest of the others.
  if lab.control.max_gap is some(max_gap) { lab.control.max_gap = max_gap + 2 * 4 }
  for edit sample in lab.samples {
    sample = SampleSetup { ..sample, ml: 10_000, deadline: 10_000 }
  }

  expect audit(lab, seed).samples.all(sample => sample.outcome is some(:released(_, _)))
}

test "when nothing fails or is lost, nothing is rerun, however messages are delayed" (seed: Int) {
  var lab = if each(false, true) { some_day(seed) } else { some_lab(seed) }
  lab.network.loss_percent = 0
  for edit setup in lab.instruments {
    setup = InstrumentSetup { ..setup, drifts: [], power_cuts: [], outages: [] }
  }

  for sample in audit(lab, seed).samples {
    expect sample.attempts.size == if sample.outcome is some(:released(_, _)) { 1 } else { 0 }
  }
}

test "pauses alone are never a restart or a failed control, and without a gap spoil nothing" (
  seed: Int,
) {
  var lab = some_paused_day(seed)
  if each(false, true) { lab.control.max_gap = none }
  for edit setup in lab.instruments {
    setup = InstrumentSetup { ..setup, drifts: [], power_cuts: [], outages: [] }
  }

  history = audit(lab, seed)
  output = report.outcomes(lab, history.samples)
  expect not output.contains("restart") and not output.contains("failed control")
  expect report.failed_controls(lab, history) == "Failed controls: 0\n"
  if lab.control.max_gap is not none { return }
  for sample in history.samples {
    for log in history.logs {
      drawn = draws(lab, log, sample.id)
      expect drawn.size <= 1 and drawn.all(draw => draw.fate is :passed | :unfinished)
    }
  }
}
