// Runs generated labs, and audits the desk's decisions against what really happened: the scenario's
// faults and the instruments' own logs. It uses none of the nodes' rules.
import random
import ./entries { Entry }
import ./lab { Control, InstrumentId, Level, SampleId }
import ./network { Conditions }
import ./samples { Sample }
import ./scenario { Drift, InstrumentSetup, Period, SampleSetup, Scenario }
import ./simulation { History }

fn some_periods(edit rng: random.Rng) -> List<Period> {
  List.filled_by(rng.below(3), _ => {
    from = rng.below(80)
    Period { from, until: if rng.below(8) == 0 { none } else { from + 1 + rng.below(30) } }
  })
}

fn some_instrument(edit rng: random.Rng) -> InstrumentSetup {
  biases: [Level; 4] = [-3, 0.5, 1, 1.001]
  InstrumentSetup {
    name: "meter",
    minutes: 1 + rng.below(4),
    ml: 1 + rng.below(10),
    group_size: 1 + rng.below(5),
    drifts: some_periods(edit rng)
      .map(period => Drift { from: period.from, until: period.until, bias: biases[rng.below(4)] }),
    power_cuts: some_periods(edit rng),
    outages: some_periods(edit rng),
  }
}

fn some_lab(seed: Int) -> Scenario {
  var rng = random.new(seed)
  Scenario {
    control: Control { known: 10, tolerance: 1 },
    instruments: List.filled_by(1 + rng.below(4), _ => some_instrument(edit rng)),
    samples: List.filled_by(rng.below(25), index => SampleSetup {
      name: "tap",
      ml: rng.below(40),
      deadline: 5 * rng.below(30),
      level: Level.units(1000 * index),
    }),
    network: Conditions {
      loss_percent: 20 * rng.below(4),
      duplicate_percent: 30 * rng.below(3),
      max_delay: 1 + rng.below(5),
    },
    patience: rng.below(12),
  }
}

type Fate = passed | failed | restarted | unfinished

// One draw from a sample, with the log from the entry before it to the one that ended its group.
data Draw { fate: Fate, entries: List<Entry> }

fn is_good(entry: Entry) -> Bool { entry.event is :control(level) and 9 <= level <= 11 }
fn ends_group(entry: Entry) -> Bool { entry.event is :control(_) | :restarted }

fn draws(log: [Entry], sample: SampleId) -> List<Draw> {
  var found = List<Draw>()
  for index, entry in log {
    if not (entry.event is :drew(group) and group.has(sample)) { continue }
    first = log[..index].find_last_where(ends_group) else panic("a draw before any control")
    expect is_good(log[first])
    length = log[index..].find_where(ends_group) else {
      found.push(Draw { fate: :unfinished, entries: log[first..] })
      continue
    }

    last = log[index + length]
    fate: Fate = if is_good(last) {
      :passed
    } else if last.event is :restarted {
      :restarted
    } else {
      :failed
    }

    found.push(Draw { fate, entries: log[first..index + length + 1] })
  }

  found
}

fn audit_outcome(lab: Scenario, history: History, sample: Sample) {
  given = lab.samples[Int(sample.id)]
  match sample.outcome else panic("a sample has no outcome") {
    :recollect(at, _) => expect at <= given.deadline
    :released(at, cleared) => {
      index = Int(cleared.bracket.closing().instrument)
      setup = lab.instruments[index]
      opened = cleared.bracket.opening().at
      closed = cleared.bracket.closing().at
      expect closed < at <= given.deadline
      expect draws(history.logs[index], sample.id)
        .any(draw => draw.fate is :passed and draw.entries == cleared.bracket.entries)
      expect not setup.power_cuts.any(cut => opened <= cut.from <= closed)
      expect setup.bias(opened).abs() <= 1 and setup.bias(closed).abs() <= 1
      expect cleared.bracket.entries.any(
        entry => entry.event == :reading(sample.id, cleared.level)
          and cleared.level == given.level + setup.bias(entry.at)
      )
    }
  }
}

// The desk also holds back the volume of offers that were never answered.
fn audit_volume(lab: Scenario, history: History, sample: Sample) {
  var left: Int = lab.samples[Int(sample.id)].ml
  for index, setup in lab.instruments {
    drawn = draws(history.logs[index], sample.id).size
    attempts = sample.attempts.filter(attempt => attempt.instrument == InstrumentId(index))
    unanswered = attempts.count(attempt => attempt.stage is :offered)
    expect unanswered <= 1 and attempts.size - unanswered <= drawn <= attempts.size
    left -= attempts.size * setup.ml
  }

  expect left == sample.left_ml and left >= 0
}

fn audit_attempts(lab: Scenario, history: History, sample: Sample) {
  for index in 1..sample.attempts.size {
    before = sample.attempts[index - 1]
    expect before.doubt is not none and before.instrument != sample.attempts[index].instrument
  }

  for index, setup in lab.instruments {
    attempts = sample.attempts.filter(attempt => attempt.instrument == InstrumentId(index))
    for turn, draw in draws(history.logs[index], sample.id) {
      attempt = attempts[turn]
      if draw.fate is :passed | :failed {
        expect draw.entries[draw.entries.size - 1].at + lab.network.max_delay <= sample.deadline
      }

      match attempt.doubt {
        some(:failed_control) => expect draw.fate is :failed
        some(:restart) => expect draw.fate is :restarted
        some(:silence) =>
          expect lab.network.loss_percent > 0 or setup.outages.size + setup.power_cuts.size > 0
        none => expect draw.fate is :passed or attempt.stage is not :closed
      }
    }
  }
}

fn audit(lab: Scenario, seed: Int) -> ignorable History {
  history = simulation.run(lab, seed)
  expect history.samples.size == lab.samples.size
  for sample in history.samples {
    audit_outcome(lab, history, sample)
    audit_volume(lab, history, sample)
    audit_attempts(lab, history, sample)
  }

  history
}

test "any lab passes the audit" (lab_seed: Int, network_seed: Int) {
  audit(some_lab(lab_seed), network_seed)
}

test "the generated labs reach every kind of doubt and every ending" {
  var seen = Set<Text>()
  for seed in 0..300 {
    for sample in audit(some_lab(seed), seed).samples {
      seen.add(if sample.outcome is some(:recollect(_, why)) { why.name } else { "released" })
      for attempt in sample.attempts {
        if attempt.doubt is some(doubt) { seen.add(doubt.name) }
      }
    }
  }

  expect seen.size == 8
}

test "with volume and time to spare, and two instruments that recover, every sample is released" (
  seed: Int,
) {
  var lab = some_lab(seed)
  lab.instruments += List.filled(2, InstrumentSetup {
    name: "spare",
    minutes: 5,
    ml: 1,
    group_size: 2,
    drifts: [Drift { from: 10, until: 60, bias: 2 }],
  })

  for edit sample in lab.samples {
    sample = SampleSetup { ..sample, ml: 10_000, deadline: 10_000 }
  }

  expect audit(lab, seed).samples.all(sample => sample.outcome is some(:released(_, _)))
}

test "when nothing fails or is lost, nothing is rerun, however messages are delayed" (seed: Int) {
  var lab = some_lab(seed)
  lab.network.loss_percent = 0
  for edit setup in lab.instruments {
    setup = InstrumentSetup { ..setup, drifts: [], power_cuts: [], outages: [] }
  }

  for sample in audit(lab, seed).samples {
    expect sample.attempts.size == if sample.outcome is some(:released(_, _)) { 1 } else { 0 }
  }
}
