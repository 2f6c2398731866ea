// What an instrument's faults do to it, minute by minute.
import ./lab { Level, Minute }
import ./scenario { InstrumentSetup, Period }
import ./timeline { Span, Timeline }

pub type Faults {
  pub readonly minute: Minute = 0,
  // It has been without power since the last minute in which it worked.
  pub readonly needs_restart: Bool = false,
  // The first adds up biases, and the others count faults.
  drifts: Timeline,
  power_cuts: Timeline,
  outages: Timeline,
  pauses: Timeline,
}
  claim @drifts.is_at(@minute)
    and @power_cuts.is_at(@minute)
    and @outages.is_at(@minute)
    and @pauses.is_at(@minute)

pub spec fn Faults.are_those_of(self, setup: InstrumentSetup) -> Bool {
  @needs_restart == setup.needs_restart(@minute) and every now: Minute {
    @drifts.total_at(now) == setup.bias_units(now)
      and (@power_cuts.total_at(now) == 0) == setup.has_power(now)
      and (@outages.total_at(now) == 0) == setup.is_reachable(now)
      and (@pauses.total_at(now) > 0) == setup.is_paused(now)
  }
}

pub fn Faults.new(setup: InstrumentSetup) -> Faults {
  claim result.are_those_of(setup)

  biases = setup.drifts.map(drift => Span {
    from: drift.from,
    until: drift.until,
    amount: drift.bias.units,
  })

  Faults {
    drifts: Timeline.new(biases),
    power_cuts: count_of(setup.power_cuts),
    outages: count_of(setup.outages),
    pauses: count_of(setup.pauses),
  }
}

fn count_of(periods: [Period]) -> Timeline {
  Timeline.new(periods.map(period => Span { from: period.from, until: period.until, amount: 1 }))
}

pub fn Faults.advance(edit self, now: Minute) {
  require now >= @minute
  claim @minute == now
  claim every setup: InstrumentSetup {
    if (old self).are_those_of(setup) { @are_those_of(setup) }
  }

  while @minute < now {
    @needs_restart = not @has_power() or (@is_paused() and @needs_restart)
    @minute += 1
    @drifts.advance(@minute)
    @power_cuts.advance(@minute)
    @outages.advance(@minute)
    @pauses.advance(@minute)
  }
}

pub fn Faults.has_power(self) -> Bool { @power_cuts.total == 0 }
pub fn Faults.is_paused(self) -> Bool { @pauses.total > 0 }
pub fn Faults.is_reachable(self) -> Bool { @outages.total == 0 }
pub fn Faults.bias(self) -> Level { Level.units(@drifts.total) }
