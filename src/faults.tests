import ./scenario { Drift }

const every_kind = """
  \{"control": \{"known": 10, "tolerance": 0.5}, "samples": [],
   "instruments": [\{"name": "A", "minutes": 2, "ml": 5, "group_size": 3,
     "drifts": [\{"from": 5, "until": 8, "bias": 1.5}, \{"from": 7, "bias": -0.25}],
     "power_cuts": [\{"from": 1, "until": 2}], "outages": [\{"from": 3}],
     "pauses": [\{"from": 4, "until": 6}, \{"from": 9}]}]}
  """

fn InstrumentSetup.at(self, now: Minute) -> Faults {
  var faults = Faults.new(self)
  faults.advance(now)
  faults
}

test "a fault lasts from its first minute to the one before `until`, or for good" {
  instrument = scenario.parse(every_kind).instruments[0]
  expect [4, 5, 7, 8, 1_000_000].map(now => instrument.at(now).bias())
    == [0, 1.5, 1.25, -0.25, -0.25]
  expect [0, 1, 2].map(now => instrument.at(now).has_power()) == [true, false, true]
  expect [2, 3, 1_000_000].map(now => instrument.at(now).is_reachable()) == [true, false, false]
  expect [3, 4, 5, 6, 1_000_000].map(now => instrument.at(now).is_paused())
    == [false, true, true, false, true]
}

test "a restart is needed after a pause just if the power was cut in it or right before it" {
  var instrument = copy scenario.parse(every_kind).instruments[0]
  minutes: List<Minute> = [2, 3, 4, 5, 6]
  restarts = minutes.map(from => {
    instrument.power_cuts = [Period { from, until: from + 1 }]
    instrument.at(6).needs_restart
  })

  expect restarts == [false, true, true, true, false]
}

// The faults are short and close together, so they often touch, overlap and come out of order.
data Fault { from: Start, length: Length?, bias: i8 }
type Start = Int where 0 <= it <= 20
type Length = Int where 1 <= it <= 8

fn Fault.period(self) -> Period {
  Period { from: @from, until: if @length is some(length) { @from + length } else { none } }
}

fn during(faults: [Fault], now: Int) -> List<Fault> {
  faults.filter(fault => fault.from <= now and now - fault.from < (fault.length else 1000))
}

test "each minute has just the faults that last through it, in any order" (
  drifts: List<Fault>,
  power_cuts: List<Fault>,
  outages: List<Fault>,
  pauses: List<Fault>,
) {
  var faults = Faults.new(InstrumentSetup {
    name: "A",
    minutes: 1,
    ml: 1,
    group_size: 1,
    drifts: drifts.map(fault => Drift {
      from: fault.from,
      until: fault.period().until,
      bias: Level.units(fault.bias),
    }),
    power_cuts: power_cuts.map(fault => fault.period()),
    outages: outages.map(fault => fault.period()),
    pauses: pauses.map(fault => fault.period()),
  })

  for now in 0..30 {
    faults.advance(now)
    expect faults.bias().units == during(drifts, now).sum(fault => Int(fault.bias))
    expect faults.has_power() == during(power_cuts, now).is_empty()
    expect faults.is_reachable() == during(outages, now).is_empty()
    expect faults.is_paused() == not during(pauses, now).is_empty()
  }
}
