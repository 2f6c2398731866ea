import ./scenario { Drift }

// The faults are short and close together, so they often touch, overlap and come out of order.
data Fault { from: Start, length: Length?, bias: i8 }
type Start = Int where 0 <= it <= 20
type Length = Int where 1 <= it <= 8

fn Fault.period(self) -> Period {
  Period { from: @from, until: if @length is some(length) { @from + length } else { none } }
}

fn during(faults: [Fault], now: Int) -> List<Fault> {
  faults.filter(fault => fault.from <= now and now - fault.from < (fault.length else 1000))
}

test "each minute has just the faults that last through it, in any order" (
  drifts: List<Fault>,
  power_cuts: List<Fault>,
  outages: List<Fault>,
  pauses: List<Fault>,
) {
  var faults = Faults.new(InstrumentSetup {
    name: "A",
    minutes: 1,
    ml: 1,
    group_size: 1,
    drifts: drifts.map(fault => Drift {
      from: fault.from,
      until: fault.period().until,
      bias: Level.units(fault.bias),
    }),
    power_cuts: power_cuts.map(fault => fault.period()),
    outages: outages.map(fault => fault.period()),
    pauses: pauses.map(fault => fault.period()),
  })

  for now in 0..30 {
    faults.advance(now)
    expect faults.bias().units == during(drifts, now).sum(fault => Int(fault.bias))
    expect faults.has_power() == during(power_cuts, now).is_empty()
    expect faults.is_reachable() == during(outages, now).is_empty()
    expect faults.is_paused() == not during(pauses, now).is_empty()
  }
}
