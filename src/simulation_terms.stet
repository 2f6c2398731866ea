// The words that the simulation's claims use. None of this runs.
part of simulation

spec fn offers_what_is_here(message: ToInstrument, desk: Desk) -> Bool {
  :offer(offer) = message else return true
  every ticket in offer.tickets { is_here_by(desk.samples, ticket.sample, desk.minute()) }
}

spec fn draws_what_is_here(log: [Entry], samples: [Sample]) -> Bool {
  every entry in log {
    if entry.event is :drew(ids) {
      every id in ids { is_here_by(samples, id, entry.at) }
    }
  }
}

spec fn is_covered(instrument: InstrumentId, message: ToInstrument, desk: Desk) -> Bool {
  :offer(offer) = message else return true
  every ticket in offer.tickets { desk.covers(instrument, offer.entry_number, ticket.sample) }
}

spec fn are_draws_covered(instrument: Instrument, desk: Desk) -> Bool {
  every entry in instrument.log {
    if entry.event is :drew(ids) {
      every id in ids { desk.covers(instrument.id, entry.number, id) }
    }
  }
}

spec fn is_logged(entry: Entry, instruments: [Instrument]) -> Bool {
  instruments.get(Int(entry.instrument)) is some(instrument) and entry.is_in(instrument.log)
}

// Any entry in the message is one that its instrument really logged.
spec fn quotes_own_log(message: ToDesk, instruments: [Instrument]) -> Bool {
  if message is :entry(entry) { is_logged(entry, instruments) } else { true }
}

// Each result rests on its instrument's own log, and the attempts are just what that log says, as
// far as the desk has read it.
spec fn History.agrees_with_logs(self, control: Control) -> Bool {
  (every sample in @samples {
    every entry in sample.evidence() {
      @logs.get(Int(entry.instrument)) is some(log) and entry.is_in(log)
    }
  })
    and every index, log in @logs {
      @read_counts.get(index) is some(read_count)
        and read_count <= log.size
        and every sample in @samples {
          matches_log(sample, InstrumentId(index), control, log[..read_count])
        }
    }
}

// No instrument drew from a sample without its being charged, even if the desk never heard of it.
spec fn History.charges_every_draw(self) -> Bool {
  every index, log in @logs {
    every number, entry in log {
      every sample in @samples {
        if entry.shows_draw(sample.id) { sample.is_charged(InstrumentId(index), number) }
      }
    }
  }
}

// The instrument's own log shows the draw, whether or not the desk has heard of it.
spec fn History.was_drawn(self, sample: SampleId, attempt: Attempt) -> Bool {
  @logs.get(Int(attempt.instrument)) is some(log)
    and log.get(attempt.entry_number) is some(entry)
    and entry.shows_draw(sample)
}

// When an attempt was drawn, by the instrument's own log, if the desk has read its answer.
spec fn History.known_draw(self, attempt: Attempt) -> Minute? {
  if attempt.stage is :offered { return none }
  (try (try @logs.get(Int(attempt.instrument))).get(attempt.entry_number)).at
}

// What's really left of a sample. Every draw is charged, so its attempts include them all.
spec fn History.ml_in_bottle(self, sample: Sample) -> Int {
  sample.collected_ml
    - sample.attempts.sum(attempt => if @was_drawn(sample.id, attempt) { attempt.ml } else { 0 })
}

// Rule 11. Nothing is logged in a pause. A restart follows a power cut, and a control is off by
// just the drift of its minute, so a pause can't pass for either.
spec fn faults_explain_log(log: [Entry], setup: InstrumentSetup, control: Control) -> Bool {
  every entry in log {
    not setup.is_paused(entry.at) and match entry.event {
      :restarted => setup.needs_restart(entry.at)
      :control(level) => level.units == control.known.units + setup.bias_units(entry.at)
      :drew(_) | :reading(_, _) => true
    }
  }
}

spec fn faults_explain_every_log(instruments: [Instrument], scenario: Scenario) -> Bool {
  instruments.size == scenario.instruments.size and every index, instrument in instruments {
    faults_explain_log(instrument.log, scenario.instruments[index], scenario.control)
  }
}

// The world inflicts this scenario's faults, and they explain what has been logged so far.
spec fn World.plays_out(self, scenario: Scenario) -> Bool {
  faults_explain_every_log(@instruments, scenario)
    and @faults.size == scenario.instruments.size
    and every index, faults in @faults { faults.are_those_of(scenario.instruments[index]) }
}

// These are the scenario's samples, in its order.
spec fn are_from(scenario: Scenario, samples: [Sample]) -> Bool {
  samples.size == scenario.samples.size and every index, given in scenario.samples {
    samples[index].id == SampleId(index)
      and samples[index].collected_ml == given.ml
      and samples[index].arrives == given.arrives
      and samples[index].deadline == given.deadline
  }
}

spec fn policy_of(scenario: Scenario) -> Policy {
  Policy {
    control: scenario.control,
    transit: scenario.network.max_delay,
    patience: scenario.patience,
  }
}

spec fn fleet_of(scenario: Scenario) -> [Capability] {
  scenario.instruments.map(setup => Capability {
    minutes: setup.minutes,
    ml: setup.ml,
    group_size: setup.group_size,
  })
}
