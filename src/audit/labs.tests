// Generates labs for the audit. Each seed gives one lab.
import random
import ../lab { Control, Level }
import ../network { Conditions }
import ../scenario { Drift, InstrumentSetup, Period, SampleSetup, Scenario }

fn some_periods(edit rng: random.Rng) -> List<Period> {
  List.filled_by(rng.below(3), _ => {
    from = rng.below(80)
    Period { from, until: if rng.below(8) == 0 { none } else { from + 1 + rng.below(30) } }
  })
}

fn some_instrument(edit rng: random.Rng, index: Int) -> InstrumentSetup {
  biases: [Level; 4] = [-3, 0.5, 1, 1.001]
  InstrumentSetup {
    name: "meter {index}",
    minutes: 1 + rng.below(4),
    ml: 1 + rng.below(10),
    group_size: 1 + rng.below(5),
    drifts: some_periods(edit rng)
      .map(period => Drift { from: period.from, until: period.until, bias: biases[rng.below(4)] }),
    power_cuts: some_periods(edit rng),
    outages: some_periods(edit rng),
  }
}

pub fn some_lab(seed: Int) -> Scenario {
  var rng = random.new(seed)
  Scenario {
    control: Control { known: 10, tolerance: 1 },
    instruments: List.filled_by(1 + rng.below(4), index => some_instrument(edit rng, index)),
    samples: List.filled_by(rng.below(25), index => SampleSetup {
      name: "tap {index}",
      ml: rng.below(40),
      deadline: 5 * rng.below(30),
      level: Level.units(1000 * index),
    }),
    network: Conditions {
      loss_percent: 20 * rng.below(4),
      duplicate_percent: 30 * rng.below(3),
      max_delay: 1 + rng.below(5),
    },
    patience: rng.below(12),
  }
}

// The same lab, with most of its samples arriving later, and some too late. Most have a limit
// between controls, which is often the least that's allowed.
pub fn some_day(seed: Int) -> Scenario {
  var lab = some_lab(seed), rng = random.stream(seed, 1)
  for edit sample in lab.samples {
    if rng.below(4) > 0 { sample.arrives = rng.below(sample.deadline + 10) }
  }

  slowest = lab.instruments.map(setup => setup.minutes).max() else panic("no instruments")
  if rng.below(4) > 0 {
    lab.control.max_gap = 2 * slowest + 2 * lab.network.max_delay + rng.below(3) * rng.below(10)
  }

  lab
}

// The same day, with long and short pauses. They may overlap each other, and any other fault.
pub fn some_paused_day(seed: Int) -> Scenario {
  var lab = some_day(seed), rng = random.stream(seed, 2)
  for edit setup in lab.instruments {
    setup.pauses = some_periods(edit rng)
    for _ in 0..rng.below(6) {
      from = rng.below(80)
      setup.pauses.push(Period { from, until: from + 1 + rng.below(4) })
    }
  }

  lab
}

// A small lab whose instruments go quiet for about as long as the desk waits, so that an overdue
// offer or report races with the rerun that replaced it.
pub fn some_race(seed: Int) -> Scenario {
  var rng = random.new(seed)
  max_delay = [1, 6, 12][rng.below(3)]
  biases: [Level; 3] = [0.5, 5, 5]
  instruments = List.filled_by(2 + rng.below(2), index => {
    // The first is the fastest, so it tends to get the first offer.
    minutes = if index == 0 { 1 } else { 2 + rng.below(2) }
    from = 3 + rng.below(3)
    until = 6 + 2 * max_delay + rng.below(8)
    quiet = Period { from, until }
    is_quiet = index == 0 or rng.below(4) == 0
    is_paused = rng.below(4) > 0
    InstrumentSetup {
      name: "meter {index}",
      minutes,
      ml: 5 + 5 * rng.below(3),
      group_size: 1 + rng.below(2),
      drifts: [Drift { from: 4, until: until + rng.below(40), bias: biases[rng.below(3)] }],
      outages: if is_quiet and not is_paused { [quiet] } else { [] },
      pauses: if is_quiet and is_paused { [quiet] } else { [] },
    }
  })

  Scenario {
    control: Control { known: 10, tolerance: 1 },
    instruments,
    samples: List.filled_by(1 + rng.below(2), index => SampleSetup {
      name: "tap {index}",
      ml: 20 + 5 * rng.below(8),
      deadline: 40 + rng.below(120),
      level: Level.units(1000 * index),
    }),
    network: Conditions { duplicate_percent: 30 * rng.below(2), max_delay },
    patience: rng.below(2),
  }
}
