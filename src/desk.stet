// The rules that the desk follows. It offers samples to instruments, reads their logs, and decides
// what's released, rerun or collected again. It knows only what its messages tell it.
import ./bookkeeping { is_after_reading, is_same_sample }
import ./groups { Capability, Ticket }
import ./lab { Control, InstrumentId, Milliliters, Minute, Positive, SampleId }
import ./messages { Envelope, Offer, ToDesk, ToInstrument }
import ./samples { Sample }
import ./stations { Group, Station }

pub data Policy {
  control: Control,
  transit: Positive,  // The minutes to allow for a message
  patience: Minute,  // How overdue an instrument's next entry may be before its work is pulled back
}

pub type Desk {
  pub readonly policy: Policy,
  pub readonly fleet: List<Capability>,
  stations: List<Station>,
  pub readonly samples: List<Sample> = [],
}
  claim @stations.size == @fleet.size
  claim every index, station in @stations {
    station.journal.instrument == InstrumentId(index) and station.journal.control == @policy.control
  }

  // Rules 2 and 3: the samples' attempts are just what the logs that have been read say they are.
  claim every station in @stations { station.accounts_for(@samples) }
  claim every index, sample in @samples {
    sample.id == SampleId(index) and keeps_policy(sample, @policy, @fleet)
  }
  claim every method { @policy == old @policy and @fleet == old @fleet }

  // Rule 5: no sample is dropped or replaced, and no outcome changes.
  claim every method except [add_sample] { are_kept(old @samples, @samples) }

// Each attempt took that instrument's milliliters, and was offered in time for it to finish. A
// result is vouched for by the lab's own control, and a sample is given up only with good reason.
pub spec fn keeps_policy(sample: Sample, policy: Policy, fleet: [Capability]) -> Bool {
  (every attempt in sample.attempts {
    fleet.get(Int(attempt.instrument)) is some(capability)
      and attempt.ml == capability.ml
      and attempt.offered_at + 2 * policy.transit + 2 * capability.minutes <= sample.deadline
  })
    and match sample.outcome {
      none => true
      some(:released(_, cleared)) => cleared.bracket.control == policy.control
      some(:recollect(at, obstacle)) => sample.is_stopped_by(obstacle, at, fleet, policy.transit)
    }
}

pub spec fn are_kept(before: [Sample], after: [Sample]) -> Bool {
  after.size == before.size and every index, was in before {
    is_same_sample(was, after[index])
      and (was.outcome is none or after[index].outcome == was.outcome)
  }
}

// Every sample that's due has an outcome, and each new outcome is dated now.
pub spec fn are_as_of(now: Minute, before: [Sample], after: [Sample]) -> Bool {
  are_kept(before, after) and every index, sample in after {
    if sample.outcome is some(outcome) {
      before[index].outcome is not none or outcome.minute() == now
    } else {
      now < sample.deadline
    }
  }
}

pub spec fn Desk.has_not_begun(self) -> Bool {
  every station in @stations { station.journal.next_number == 0 and station.group is none }
}

pub fn Desk.new(policy: Policy, take fleet: List<Capability>) -> Desk {
  claim result.has_not_begun() and result.samples.is_empty()
  claim result.policy == policy and result.fleet == fleet

  stations = List.filled_by(fleet.size, index => Station.new(InstrumentId(index), policy.control))
  Desk { policy, fleet, stations }
}

pub fn Desk.add_sample(edit self, ml: Milliliters, deadline: Minute) {
  proved require @has_not_begun()
  claim @has_not_begun()
  claim @samples == old @samples + [Sample.new(SampleId(old @samples.size), ml, deadline)]

  @samples.push(Sample.new(SampleId(@samples.size), ml, deadline))
}

pub fn Desk.is_done(self) -> Bool { @samples.all(sample => sample.outcome is not none) }

// Runs one minute, and returns the messages to send.
pub fn Desk.step(
  edit self,
  now: Minute,
  inbox: [Envelope<ToDesk>],
) -> List<Envelope<ToInstrument>> {
  claim are_as_of(now, old @samples, @samples)

  var outbox = List<Envelope<ToInstrument>>()
  for instrument in @read_entries(now, inbox) {
    next_number = @stations[Int(instrument)].journal.next_number
    outbox.push(Envelope { instrument, message: :acknowledge(next_number) })
  }

  @pull_back_from_silent(now)
  for instrument in @ready_instruments(inbox) { @make_offer(now, instrument) }
  for index, station in @stations {
    instrument = InstrumentId(index)
    if station.group is some(group) and not group.is_drawn {
      outbox.push(Envelope { instrument, message: :offer(@offer_of(group, instrument)) })
    }
  }

  @review_samples(now)
  outbox
}

// Returns the instruments that sent entries.
fn Desk.read_entries(edit self, now: Minute, inbox: [Envelope<ToDesk>]) -> Set<InstrumentId> {
  claim every index, sample in @samples {
    is_after_reading((old @samples)[index], sample, @policy.control, now)
  }

  var senders = Set<InstrumentId>()
  for envelope in inbox {
    invariant every station in @stations { station.accounts_for(@samples) }
    invariant every index, station in @stations {
      station.journal.instrument == InstrumentId(index)
        and station.journal.control == @policy.control
    }

    invariant every index, sample in @samples {
      is_after_reading((old @samples)[index], sample, @policy.control, now)
    }

    :entry(arrived) = envelope.message else continue
    senders.add(arrived.instrument)
    @stations[Int(arrived.instrument)].hear(now, arrived, edit @samples)
  }

  senders
}

// The group stays at its station, so that a report that's only late can still release it.
fn Desk.pull_back_from_silent(edit self, now: Minute) {
  claim every index, sample in @samples { sample.outcome == (old @samples)[index].outcome }

  for index, station in @stations {
    group = station.group else continue
    due = group.moved_at + 2 * @policy.transit + @fleet[index].minutes
    if now > due + @policy.patience { station.pull_back(:silence, edit @samples) }
  }
}

// Those that have just said they're ready, and whose logs the desk has read to the end. The fastest
// comes first, since it will be offered the most urgent samples.
fn Desk.ready_instruments(self, inbox: [Envelope<ToDesk>]) -> List<InstrumentId> {
  var ready = Set<InstrumentId>()
  for envelope in inbox {
    station = @stations[Int(envelope.instrument)]
    if envelope.message == :ready(station.journal.next_number) and station.group is none {
      ready.add(envelope.instrument)
    }
  }

  ready.keys().sorted_by(instrument => (@fleet[Int(instrument)].minutes, Int(instrument)))
}

fn Desk.make_offer(edit self, now: Minute, instrument: InstrumentId) {
  require @stations[Int(instrument)].group is none
  claim every index, sample in @samples { sample.outcome == (old @samples)[index].outcome }

  chosen = @choose(now, instrument).map(ticket => ticket.sample)
  if chosen.is_empty() { return }
  @stations[Int(instrument)].begin_group(now, chosen, @fleet[Int(instrument)].ml, edit @samples)
}

fn Desk.choose(self, now: Minute, instrument: InstrumentId) -> List<Ticket> {
  spec minutes = @fleet[Int(instrument)].minutes
  spec ml = @fleet[Int(instrument)].ml

  // There's time for the offer, the whole group, its closing control and the report.
  claim every ticket in result {
    @samples[Int(ticket.sample)].may_go_to(instrument, ml)
      and now + 2 * @policy.transit + (result.size + 1) * minutes
        <= @samples[Int(ticket.sample)].deadline
  }

  // A sample that this instrument could finish is left out only for others at least as urgent.
  claim every index, sample in @samples {
    if sample.may_go_to(instrument, ml)
        and now + 2 * @policy.transit + 2 * minutes <= sample.deadline {
      result.any(ticket => ticket.sample == SampleId(index))
        or (result.size > 0
          and result.all(ticket => @samples[Int(ticket.sample)].deadline <= sample.deadline))
    }
  }

  capability = @fleet[Int(instrument)]
  capability.form_group(now + @policy.transit, @candidates(instrument, capability.ml))
}

fn Desk.candidates(self, instrument: InstrumentId, ml: Positive) -> List<Ticket> {
  claim every ticket in result {
    0 <= Int(ticket.sample) < @samples.size
      and @samples[Int(ticket.sample)].may_go_to(instrument, ml)
      and ticket == @ticket(ticket.sample)
  }

  claim every index, sample in @samples {
    if sample.may_go_to(instrument, ml) { result.has(@ticket(SampleId(index))) }
  }

  var tickets = List<Ticket>()
  for index, sample in @samples {
    if sample.may_go_to(instrument, ml) { tickets.push(@ticket(SampleId(index))) }
  }

  tickets
}

fn Desk.ticket(self, sample: SampleId) -> Ticket {
  Ticket { sample, finish_by: @samples[Int(sample)].deadline - @policy.transit }
}

// An offer is repeated until it's answered, less any sample that no longer needs it.
fn Desk.offer_of(self, group: Group, instrument: InstrumentId) -> Offer {
  wanted = group.samples.filter(id => @samples[Int(id)].is_entrusted_to(instrument))
  Offer { entry_number: group.entry_number, tickets: wanted.map(id => @ticket(id)) }
}

fn Desk.review_samples(edit self, now: Minute) {
  claim identical(@stations, old @stations)
  claim are_as_of(now, old @samples, @samples)
  claim every index, sample in @samples { sample.attempts == (old @samples)[index].attempts }

  for edit sample in @samples { sample.review(now, @fleet, @policy.transit) }
}
