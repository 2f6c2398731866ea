// Runs the nodes a minute at a time, and plays the world around them: the water, the power and the
// network. Only this module sees the faults and the true levels.
import random
import ./desk { Desk, Policy }
import ./entries { Entry }
import ./instruments { Instrument, Specimen }
import ./lab { InstrumentId, Level, Minute }
import ./messages { Envelope, ToDesk, ToInstrument }
import ./network { Network }
import ./samples { Sample }
import ./scenario { Scenario }

// The desk's records at the end, and each instrument's own log, which the desk may not have heard.
pub data History { samples: List<Sample>, logs: List<List<Entry>> }

pub type World {
  desk: Desk,
  instruments: List<Instrument>,
  to_desk: Network<Envelope<ToDesk>>,
  to_instruments: Network<Envelope<ToInstrument>>,
}

pub fn run(scenario: Scenario, seed: Int) -> History {
  claim every sample in result.samples { sample.outcome is not none }

  var world = World.new(scenario, seed), now: Minute = 0
  loop {
    world.step(scenario, now)
    if world.desk.is_done() { break }
    now += 1
  }

  world.history()
}

pub fn World.new(scenario: Scenario, seed: Int) -> World {
  control = scenario.control
  fleet = scenario.instruments.map(setup => setup.capability())
  policy = Policy { control, transit: scenario.network.max_delay, patience: scenario.patience }
  var desk = Desk.new(policy, fleet)
  for sample in scenario.samples { desk.add_sample(sample.ml, sample.deadline) }
  World {
    desk,
    instruments: List.filled_by(
      fleet.size,
      index => Instrument.new(InstrumentId(index), fleet[index], control),
    ),
    to_desk: Network.new<Envelope<ToDesk>>(scenario.network, random.stream(seed, 0)),
    to_instruments: Network.new<Envelope<ToInstrument>>(scenario.network, random.stream(seed, 1)),
  }
}

pub fn World.history(take self) -> History {
  History { samples: @desk.samples, logs: @instruments.map(instrument => instrument.log) }
}

// Runs one minute, and returns what the desk sent in it, whether or not that will arrive.
pub fn World.step(
  edit self,
  scenario: Scenario,
  now: Minute,
) -> ignorable List<Envelope<ToInstrument>> {
  @step_instruments(scenario, now)
  @step_desk(scenario, now)
}

fn World.step_instruments(edit self, scenario: Scenario, now: Minute) {
  var inboxes = List.filled(@instruments.size, List<ToInstrument>())
  for envelope in take @to_instruments.deliver(now) {
    if is_reachable(scenario, envelope.instrument, now) {
      inboxes[Int(envelope.instrument)].push(envelope.message)
    }
  }

  for index, setup in scenario.instruments {
    if not setup.has_power(now) { continue }
    edit instrument = @instruments[index]
    if now > 0 and not setup.has_power(now - 1) { instrument.restart(now) }
    outbox = instrument.step(
      now,
      inboxes[index],
      specimen => true_level(scenario, specimen) + setup.bias(now),
    )
    if not setup.is_reachable(now) { continue }
    for message in outbox {
      @to_desk.send(now, Envelope { instrument: InstrumentId(index), message })
    }
  }
}

fn World.step_desk(edit self, scenario: Scenario, now: Minute) -> List<Envelope<ToInstrument>> {
  var inbox = @to_desk.deliver(now)
  inbox.retain(envelope => is_reachable(scenario, envelope.instrument, now))
  outbox = @desk.step(now, inbox)
  for envelope in outbox {
    if is_reachable(scenario, envelope.instrument, now) { @to_instruments.send(now, envelope) }
  }

  outbox
}

fn is_reachable(scenario: Scenario, instrument: InstrumentId, now: Minute) -> Bool {
  scenario.instruments[Int(instrument)].is_reachable(now)
}

fn true_level(scenario: Scenario, specimen: Specimen) -> Level {
  match specimen {
    :control => scenario.control.known
    :sample(id) => scenario.samples[Int(id)].level
  }
}
