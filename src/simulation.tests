import ./lab { Control, Milliliters }
import ./network { Conditions }
import ./scenario { Drift, InstrumentSetup, Period, SampleSetup }

// With no faults, the first instrument passes a control at minute 2, draws the sample at 4,
// measures it at 6 and passes a control at 8, which the desk hears at 9.
fn one_sample(ml: Milliliters = 20, deadline: Minute = 100) -> Scenario {
  Scenario {
    control: Control { known: 10, tolerance: 1 },
    instruments: List.filled(2, InstrumentSetup {
      name: "meter",
      minutes: 2,
      ml: 10,
      group_size: 3,
    }),
    samples: [SampleSetup { name: "tap", ml, deadline, level: 4 }],
  }
}

fn ending(scenario: Scenario) -> Text {
  sample = run(scenario, 1).samples[0]
  outcome = match sample.outcome else panic("every sample has an outcome") {
    :released(at, cleared) =>
      "{cleared.level} from {Int(cleared.bracket.closing().instrument)} at {at}"
    :recollect(at, obstacle) => "{obstacle.name} at {at}"
  }

  "{outcome}, {sample.left_ml} ml"
}

test "with no faults, a sample is measured once, however tight its deadline and volume" {
  expect ending(one_sample()) == "4.000 from 0 at 9, 10 ml"
  expect ending(one_sample(ml: 10, deadline: 9)) == "4.000 from 0 at 9, 0 ml"
}

test "a sample that's hopeless from the start isn't drawn" {
  expect ending(one_sample(ml: 9)) == "too_little_left at 0, 9 ml"
  expect ending(one_sample(deadline: 8)) == "too_late at 3, 20 ml"
  expect ending(one_sample(deadline: 0)) == "too_late at 0, 20 ml"
}

test "a drift fails the control, and the sample is rerun if there's volume and time" {
  var scenario = one_sample()
  scenario.instruments[0].drifts = [Drift { from: 5, bias: 2 }]
  expect ending(scenario) == "4.000 from 1 at 15, 0 ml"
  scenario.samples[0].deadline = 14
  expect ending(scenario) == "too_late at 9, 10 ml"
  scenario.samples[0].ml = 19
  expect ending(scenario) == "too_little_left at 9, 9 ml"
}

test "a restart after the reading spoils it" {
  var scenario = one_sample()
  scenario.instruments[0].power_cuts = [Period { from: 7, until: 8 }]
  expect ending(scenario) == "4.000 from 1 at 15, 0 ml"
}

test "a short outage only delays the result, and a long one sends the sample elsewhere" {
  var scenario = one_sample()
  scenario.instruments[0].outages = [Period { from: 6, until: 15 }]
  expect ending(scenario) == "4.000 from 0 at 16, 10 ml"
  scenario.instruments[0].outages = [Period { from: 6 }]
  expect ending(scenario) == "4.000 from 1 at 26, 0 ml"
  scenario.samples[0].ml = 10
  expect ending(scenario) == "no_result at 100, 0 ml"
}

test "an outage loses a message that's sent or would arrive during it" {
  var scenario = one_sample()
  scenario.instruments[0].outages = [Period { from: 4, until: 5 }]  // The offer would arrive.
  expect ending(scenario) == "4.000 from 0 at 11, 10 ml"
  scenario.instruments[0].outages = [Period { from: 8, until: 9 }]  // The closing control is sent.
  expect ending(scenario) == "4.000 from 0 at 10, 10 ml"
  scenario.instruments[0].outages = [Period { from: 9, until: 10 }]  // It would arrive.
  expect ending(scenario) == "4.000 from 0 at 11, 10 ml"
}

test "a pause loses a message that would arrive during it, and none that's sent before or to it" {
  var scenario = one_sample()
  scenario.instruments[0].pauses = [Period { from: 3, until: 4 }]  // The offer is sent.
  expect ending(scenario) == "4.000 from 0 at 9, 10 ml"
  scenario.instruments[0].pauses = [Period { from: 4, until: 5 }]  // It would arrive.
  expect ending(scenario) == "4.000 from 0 at 10, 10 ml"
  scenario.instruments[0].pauses = [Period { from: 9 }]  // The closing control is on its way.
  expect ending(scenario) == "4.000 from 0 at 9, 10 ml"
}

test "a paused instrument doesn't repeat an entry that was lost" {
  var scenario = one_sample()
  scenario.instruments[0].outages = [Period { from: 8, until: 9 }]
  scenario.instruments[0].pauses = [Period { from: 9, until: 14 }]
  expect ending(scenario) == "4.000 from 0 at 15, 10 ml"
}

test "a pause may stretch a group to `max_gap`, and no further" {
  var scenario = one_sample()
  scenario.control.max_gap = 10
  scenario.instruments[0].pauses = [Period { from: 5, until: 9 }]
  expect ending(scenario) == "4.000 from 0 at 13, 10 ml"
  scenario.instruments[0].pauses = [Period { from: 5, until: 10 }]
  expect ending(scenario) == "4.000 from 1 at 20, 0 ml"
}

test "smaller groups leave room for pauses that would drain the samples of full ones" {
  var scenario = one_sample(ml: 50, deadline: 1440)
  scenario.control.max_gap = 45
  scenario.samples = List.filled(100, scenario.samples[0])
  pauses = List.filled_by(48, index => Period { from: 20 + 30 * index, until: 22 + 30 * index })
  scenario.instruments =
    List.filled(2, InstrumentSetup { name: "meter", minutes: 3, ml: 10, group_size: 20, pauses })
  expect run(scenario, 1).samples
      .count(sample => sample.outcome is some(:recollect(_, _)) and sample.left_ml == 0)
    == 53

  for edit setup in scenario.instruments { setup.group_size = 12 }
  expect run(scenario, 1).samples
    .all(sample => sample.outcome is some(:released(_, _)) and sample.left_ml == 40)
}

test "a rerun doesn't go straight back, even if the other instrument never answers" {
  var scenario = one_sample(ml: 50)
  scenario.instruments[0].drifts = [Drift { from: 7, until: 9, bias: 5 }]
  scenario.instruments[1].outages = [Period { from: 0 }]
  expect ending(scenario) == "too_late at 95, 40 ml"
  scenario.instruments[1].outages = [Period { from: 10 }]  // It's been offered the rerun.
  expect ending(scenario) == "no_result at 100, 30 ml"
}

test "an idle instrument that's paused past `max_gap` passes a fresh control before it draws" {
  var scenario = one_sample()
  scenario.control.max_gap = 10
  scenario.instruments[0].pauses = [Period { from: 3, until: 14 }]
  scenario.instruments.truncate(1)
  expect ending(scenario) == "4.000 from 0 at 23, 10 ml"
}

test "a network that loses everything costs no volume" {
  scenario = Scenario { ..one_sample(), network: Conditions { loss_percent: 100 } }
  expect ending(scenario) == "too_late at 95, 20 ml"
}

test "a drift that ends before the closing control goes unnoticed" {
  var scenario = one_sample()
  scenario.instruments[0].drifts = [Drift { from: 5, until: 7, bias: 2 }]
  expect ending(scenario) == "6.000 from 0 at 9, 10 ml"
}
