// Runs the nodes a minute at a time, and plays the world around them: the water, the power and the
// network. The nodes never see the true levels, or the faults that faults.stet follows for it.
part simulation_terms

import random
import ./bookkeeping { matches_log }
import ./desk { Desk, Policy, are_as_of, keeps_policy }
import ./entries { Entry }
import ./faults { Faults }
import ./groups { Capability }
import ./instruments { Instrument, Specimen, are_groups_within_gap }
import ./lab { Control, InstrumentId, Level, Minute, SampleId }
import ./messages { Envelope, ToDesk, ToInstrument }
import ./network { Network }
import ./samples { Attempt, Sample, has_moved_on, is_here_by }
import ./scenario { InstrumentSetup, Scenario }

// The desk's records at the end, and each instrument's own log, which the desk may not have heard.
pub data History { samples: List<Sample>, logs: List<List<Entry>>, read_counts: List<Size> }

// As much of an instrument's log as the desk had read when the run ended.
pub fn History.log_read(self, index: Int) -> [Entry] { @logs[index][..@read_counts[index]] }

pub fn run(scenario: Scenario, seed: Int) -> History {
  claim are_from(scenario, result.samples) and result.logs.size == scenario.instruments.size
  claim result.agrees_with_logs(scenario.control) and result.charges_every_draw()
  claim every sample in result.samples {
    sample.outcome is some(outcome) and outcome.minute() <= sample.deadline
  }

  claim every sample in result.samples {
    keeps_policy(sample, policy_of(scenario), fleet_of(scenario))
  }

  // Rules 4 and 6, by the logs. No sample goes straight back to the instrument that drew from it
  // last, or is given up early while any other has the volume and the time.
  claim every sample in result.samples {
    every index, attempt in sample.attempts {
      attempt.drawn_at == result.known_draw(attempt)
        and has_moved_on(sample.attempts[..index], attempt.instrument)
    }
  }

  claim every sample in result.samples {
    every index, setup in scenario.instruments {
      if sample.outcome is some(:recollect(at, _))
          and at + 2 * scenario.network.max_delay + 2 * setup.minutes <= sample.deadline {
        setup.ml > sample.left_ml or not has_moved_on(sample.attempts, InstrumentId(index))
      }
    }
  }

  // Rule 8: only an unanswered offer may not have been drawn, and the range allows for that.
  claim every sample in result.samples {
    every attempt in sample.attempts {
      attempt.stage is :offered or result.was_drawn(sample.id, attempt)
    }
  }

  claim every sample in result.samples {
    sample.left_ml <= result.ml_in_bottle(sample) <= sample.most_left_ml()
  }

  // Rule 9: no result spans more than `max_gap`, and no group is drawn that wouldn't fit.
  claim every sample in result.samples {
    if sample.outcome is some(:released(_, cleared)) {
      scenario.control.allows_gap(cleared.bracket.opening().at, cleared.bracket.closing().at)
    }
  }

  claim every index, log in result.logs {
    are_groups_within_gap(log, scenario.control, scenario.instruments[index].minutes)
  }

  // Rule 10: no sample is drawn before it arrives, and one that comes too late is left whole.
  claim every log in result.logs { draws_what_is_here(log, result.samples) }
  claim every sample in result.samples {
    if sample.arrives > sample.deadline {
      sample.outcome == :recollect(sample.deadline, :not_here) and sample.attempts.is_empty()
    }
  }

  // Rule 11: a pause never passes for a restart or a failed control.
  claim every index, log in result.logs {
    faults_explain_log(log, scenario.instruments[index], scenario.control)
  }

  var world = World.new(scenario, seed), now: Minute = 0
  loop {
    invariant world.plays_out(scenario)
    invariant world.desk.minute() <= now
    invariant every sample in world.desk.samples {
      if sample.outcome is some(outcome) {
        outcome.minute() <= sample.deadline
      } else {
        now <= sample.deadline
      }
    }

    world.step(scenario, now)
    if world.desk.is_done() { break }
    now += 1
  }

  world.history()
}

pub type World {
  desk: Desk,
  instruments: List<Instrument>,
  faults: List<Faults>,
  to_desk: Network<Envelope<ToDesk>>,
  to_instruments: Network<Envelope<ToInstrument>>,
}
  claim @instruments.size == @desk.fleet.size
  claim every index, instrument in @instruments {
    instrument.id == InstrumentId(index)
      and instrument.capability == @desk.fleet[index]
      and instrument.control == @desk.policy.control
  }

  // Every entry that has reached the desk, or is on its way there, is in its instrument's own log.
  claim @to_desk.carries_only(envelope => quotes_own_log(envelope.message, @instruments))
  claim every entry: Entry {
    if @desk.knows(entry) { is_logged(entry, @instruments) }
  }

  // Every draw has been charged for, and so has every offer that could still lead to one.
  claim @to_instruments.carries_only(
    envelope => is_covered(envelope.instrument, envelope.message, @desk)
  )
  claim every instrument in @instruments { are_draws_covered(instrument, @desk) }

  // No sample is on offer, or has been drawn, before it arrived.
  claim @to_instruments.carries_only(envelope => offers_what_is_here(envelope.message, @desk))
  claim every instrument in @instruments { draws_what_is_here(instrument.log, @desk.samples) }

pub fn World.new(scenario: Scenario, seed: Int) -> World {
  claim result.desk.policy == policy_of(scenario) and result.desk.fleet == fleet_of(scenario)
  claim are_from(scenario, result.desk.samples) and result.desk.minute() == 0
  claim every sample in result.desk.samples { sample.outcome is none }
  claim result.plays_out(scenario)

  control = scenario.control
  fleet = scenario.instruments.map(setup => setup.capability())
  policy = Policy { control, transit: scenario.network.max_delay, patience: scenario.patience }
  var desk = Desk.new(policy, fleet)
  for sample in scenario.samples { desk.add_sample(sample.ml, sample.deadline, sample.arrives) }
  World {
    desk,
    instruments: List.filled_by(
      fleet.size,
      index => Instrument.new(InstrumentId(index), fleet[index], control),
    ),
    faults: scenario.instruments.map(setup => Faults.new(setup)),
    to_desk: Network.new<Envelope<ToDesk>>(scenario.network, random.stream(seed, 0)),
    to_instruments: Network.new<Envelope<ToInstrument>>(scenario.network, random.stream(seed, 1)),
  }
}

pub fn World.history(take self) -> History {
  claim result.samples == @desk.samples and result.logs.size == @instruments.size
  claim every index, log in result.logs { log == @instruments[index].log }
  claim result.agrees_with_logs(@desk.policy.control) and result.charges_every_draw()
  claim every index, log in result.logs {
    are_groups_within_gap(log, @desk.policy.control, @desk.fleet[index].minutes)
  }

  claim every log in result.logs { draws_what_is_here(log, result.samples) }

  prove every index, instrument in @instruments {
    @desk.log_read(index).is_prefix_of(instrument.log)
  }

  History {
    samples: @desk.samples,
    logs: @instruments.map(instrument => instrument.log),
    read_counts: List.filled_by(@instruments.size, index => @desk.read_count(index)),
  }
}

// Runs one minute, and returns what the desk sent in it, whether or not that will arrive.
pub fn World.step(
  edit self,
  scenario: Scenario,
  now: Minute,
) -> ignorable List<Envelope<ToInstrument>> {
  proved require now >= @desk.minute()
  claim @desk.minute() == now
  claim @desk.policy == old @desk.policy and @desk.fleet == old @desk.fleet
  claim are_as_of(now, old @desk.samples, @desk.samples)
  claim if (old self).plays_out(scenario) { @plays_out(scenario) }

  for edit faults in @faults { faults.advance(now) }
  @step_instruments(scenario, now)
  @step_desk(now)
}

fn World.step_instruments(edit self, scenario: Scenario, now: Minute) {
  proved require now >= @desk.minute() and every faults in @faults { faults.minute == now }
  claim identical(@desk, old @desk)
  claim if (old self).plays_out(scenario) { @plays_out(scenario) }

  var inboxes = List.filled(@instruments.size, List<ToInstrument>())
  for envelope in take @to_instruments.deliver(now) {
    invariant inboxes.size == @instruments.size and every at, inbox in inboxes {
      every message in inbox {
        is_covered(InstrumentId(at), message, @desk) and offers_what_is_here(message, @desk)
      }
    }

    if @faults[Int(envelope.instrument)].is_reachable() {
      inboxes[Int(envelope.instrument)].push(envelope.message)
    }
  }

  for index, faults in @faults {
    invariant every each in @instruments { are_draws_covered(each, @desk) }
    invariant every each in @instruments { draws_what_is_here(each.log, @desk.samples) }
    invariant @instruments.size == old @instruments.size and every at, each in @instruments {
      each.id == InstrumentId(at)
        and each.capability == @desk.fleet[at]
        and each.control == @desk.policy.control
        and (old @instruments)[at].log.is_prefix_of(each.log)
    }

    invariant @to_desk.carries_only(envelope => quotes_own_log(envelope.message, @instruments))
    invariant if (old self).plays_out(scenario) { faults_explain_every_log(@instruments, scenario) }

    if not faults.has_power() { continue }
    edit instrument = @instruments[index]
    if faults.is_paused() {
      instrument.pause()
      continue
    }

    if faults.needs_restart { instrument.restart(now) }
    outbox = instrument.step(
      now,
      inboxes[index],
      specimen => true_level(scenario, specimen) + faults.bias(),
    )
    if not faults.is_reachable() { continue }
    for message in outbox {
      invariant @to_desk.carries_only(envelope => quotes_own_log(envelope.message, @instruments))

      @to_desk.send(now, Envelope { instrument: InstrumentId(index), message })
    }
  }
}

fn World.step_desk(edit self, now: Minute) -> List<Envelope<ToInstrument>> {
  var inbox = @to_desk.deliver(now)
  inbox.retain(envelope => @faults[Int(envelope.instrument)].is_reachable())
  outbox = @desk.step(now, inbox)
  for envelope in outbox {
    invariant @to_instruments.carries_only(each => is_covered(each.instrument, each.message, @desk))
    invariant @to_instruments.carries_only(each => offers_what_is_here(each.message, @desk))

    if @faults[Int(envelope.instrument)].is_reachable() { @to_instruments.send(now, envelope) }
  }

  outbox
}

fn true_level(scenario: Scenario, specimen: Specimen) -> Level {
  match specimen {
    :control => scenario.control.known
    :sample(id) => scenario.samples[Int(id)].level
  }
}
