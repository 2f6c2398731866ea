// Audits a run a minute at a time, since its end doesn't show who was waiting, or what was sent.
import ../lab { Minute }
import ../messages { Offer }
import ../samples { Obstacle, Sample }
import ../scenario { Scenario }
import ../simulation { History, World }
import ./reckoning { cleared_by, draws, fits, is_pulled_back, last_holder }

// Returns the history at the end of the run.
pub fn audit_minutes(lab: Scenario, seed: Int) -> History {
  var world = World.new(lab, seed), history = world.history()
  var first_offers = Map<(Int, Size), Offer>(), acknowledged = Set<(Int, Size)>()
  var last_acknowledged = List.filled(lab.instruments.size, Size(0))
  for now in 0..=1_000_000 {
    sent = world.step(lab, now)
    before = replace(edit history, world.history())
    audit_minute(lab, now, before.samples, history)
    for envelope in sent {
      index = Int(envelope.instrument)
      match envelope.message {
        :acknowledge(next_number) => if acknowledged.add((index, next_number)) {
          audit_acknowledgment(lab, history, index, next_number)
          last_acknowledged[index] = next_number
        }
        :offer(offer) => if first_offers.get((index, offer.entry_number)) is some(first) {
          expect offer.tickets == first.tickets.filter(ticket => offer.tickets.has(ticket))
          for ticket in offer.tickets {
            expect before.samples[Int(ticket.sample)].outcome is none
            expect last_holder(history, history.samples[Int(ticket.sample)].attempts) != index
          }
        } else {
          audit_new_offer(lab, now, history, index, offer)
          first_offers[(index, offer.entry_number)] = offer
        }
      }
    }

    // The rest of the audit goes by `History.log_read`, as the report does. So check it against
    // what the desk has told the instruments that it has read.
    for index, log in history.logs {
      expect history.log_read(index) == log[..last_acknowledged[index]]
    }

    if history.samples.all(sample => sample.outcome is not none) { break }
  }

  history
}

// When the desk would hear the closing control of a group that it offered now, at the latest.
fn heard_by(lab: Scenario, now: Minute, index: Int, group_size: Int) -> Int {
  now + 2 * lab.network.max_delay + (group_size + 1) * lab.instruments[index].minutes
}

fn could_take(lab: Scenario, now: Minute, history: History, index: Int, sample: Sample) -> Bool {
  lab.samples[Int(sample.id)].arrives <= now
    and last_holder(history, sample.attempts) != index
    and lab.instruments[index].ml <= sample.left_ml
    and heard_by(lab, now, index, 1) <= lab.samples[Int(sample.id)].deadline
}

// Rules 4, 9 and 10, for an offer that's going out for the first time.
fn audit_new_offer(lab: Scenario, now: Minute, history: History, index: Int, offer: Offer) {
  samples = history.samples
  log = history.logs[index][..offer.entry_number]
  deadlines = offer.tickets.map(ticket => lab.samples[Int(ticket.sample)].deadline)
  expect 1 <= deadlines.size <= lab.instruments[index].group_size and deadlines.is_sorted()
  expect heard_by(lab, now, index, deadlines.size) <= deadlines[0]
  expect fits(lab, index, log, now + lab.network.max_delay, deadlines.size)
  for ticket in offer.tickets {
    sample = samples[Int(ticket.sample)]
    expect ticket.finish_by + lab.network.max_delay == lab.samples[Int(sample.id)].deadline
    expect lab.samples[Int(sample.id)].arrives <= now
      and last_holder(history, sample.attempts) != index
    expect sample.attempts.last() is some(last)
      and Int(last.instrument) == index
      and last.offered_at == now
  }

  // What's left waiting is later in the queue than all of these, and there was no room for it.
  last = offer.tickets[offer.tickets.size - 1].sample
  for sample in samples {
    is_waiting = sample.outcome is none and sample.attempts.all(is_pulled_back)
    if not (is_waiting and could_take(lab, now, history, index, sample)) { continue }
    expect (lab.samples[Int(last)].deadline, Int(last))
      < (lab.samples[Int(sample.id)].deadline, Int(sample.id))
    expect deadlines.size == lab.instruments[index].group_size
      or heard_by(lab, now, index, deadlines.size + 1) > deadlines[0]
      or not fits(lab, index, log, now + lab.network.max_delay, deadlines.size + 1)
  }
}

// Rule 3. Once the desk has acknowledged the entry that ended a group, it has acted on it.
fn audit_acknowledgment(lab: Scenario, history: History, index: Int, next_number: Size) {
  for sample in history.samples {
    attempts = sample.attempts.filter(attempt => Int(attempt.instrument) == index)
    for turn, draw in draws(lab, history.logs[index][..next_number], sample.id) {
      flaw = attempts[turn].flaw
      match draw.fate {
        :passed => expect sample.outcome is not none and flaw is none
        :stretched => expect flaw == :long_gap
        :failed => expect flaw == :failed_control
        :restarted => expect flaw == :restart
        :unfinished => expect flaw is none
      }
    }
  }
}

// Rules 6 and 10, and the reason that's given, in the minute in which a sample is given up.
fn audit_giving_up(lab: Scenario, now: Minute, history: History, sample: Sample, why: Obstacle) {
  given = lab.samples[Int(sample.id)]
  expect (why is :not_here) == (now < given.arrives)
  if why is :not_here {
    expect now == given.deadline and sample.left_ml == given.ml
    return
  }

  if why is :no_result {
    expect now == given.deadline
    expect sample.attempts.any(attempt => attempt.stage is not :closed)
    return
  }

  var has_other = false, has_volume = false
  expect sample.attempts.all(attempt => attempt.stage is :closed)
  for index, setup in lab.instruments {
    expect draws(lab, history.logs[index], sample.id)
      .all(draw => draw.fate is :stretched | :failed | :restarted)
    expect not could_take(lab, now, history, index, sample)
    if last_holder(history, sample.attempts) == index { continue }
    has_other = true
    if setup.ml <= sample.left_ml { has_volume = true }
  }

  expect (why is :too_late) == has_volume and (why is :no_other_instrument) == not has_other
}

// A sample without one is given up at once, so that there's as long as possible to collect another.
fn has_a_chance(lab: Scenario, now: Minute, history: History, sample: Sample) -> Bool {
  for index in 0..lab.instruments.size {
    if could_take(lab, now, history, index, sample) { return true }
  }

  sample.attempts.any(attempt => attempt.stage is not :closed)
}

// Rules 5 and 12. An outcome is dated the minute that it was reached in, and never changes.
fn audit_minute(lab: Scenario, now: Minute, before: [Sample], history: History) {
  for index, sample in history.samples {
    if before[index].outcome is not none {
      expect sample.outcome == before[index].outcome
      expect sample.attempts.size <= before[index].attempts.size
      continue
    }

    match sample.outcome {
      none => {
        expect now < lab.samples[index].deadline
        expect now < lab.samples[index].arrives or has_a_chance(lab, now, history, sample)
      }
      some(:released(at, cleared)) => {
        expect at == now
        expect cleared_by(lab, history, sample.id)[0] == Int(cleared.bracket.closing().instrument)
      }
      some(:recollect(at, why)) => {
        expect at == now
        audit_giving_up(lab, now, history, sample, why)
      }
    }
  }
}
