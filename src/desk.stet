// The rules that the desk follows. It offers samples to instruments, reads their logs, and decides
// what's released, rerun or collected again. It knows only what its messages tell it.
import ./groups { Capability, Ticket }
import ./lab { Control, InstrumentId, Milliliters, Minute, Positive, SampleId }
import ./messages { Envelope, Offer, ToDesk, ToInstrument }
import ./samples { Sample }
import ./stations { Group, Station }

pub data Policy {
  control: Control,
  transit: Positive,  // The minutes to allow for a message
  patience: Minute,  // How overdue an instrument's next entry may be before its work is pulled back
}

pub type Desk {
  policy: Policy,
  fleet: List<Capability>,
  stations: List<Station>,
  pub readonly samples: List<Sample> = [],
}
  claim @stations.size == @fleet.size
  claim every index, station in @stations {
    station.journal.instrument == InstrumentId(index) and station.journal.control == @policy.control
  }

  // Rules 2 and 3: the samples' attempts are just what the logs that have been read say they are.
  claim every station in @stations { station.accounts_for(@samples) }

pub spec fn Desk.has_not_begun(self) -> Bool {
  every station in @stations { station.journal.next_number == 0 and station.group is none }
}

pub fn Desk.new(policy: Policy, take fleet: List<Capability>) -> Desk {
  claim result.has_not_begun()

  stations = List.filled_by(fleet.size, index => Station.new(InstrumentId(index), policy.control))
  Desk { policy, fleet, stations }
}

pub fn Desk.add_sample(edit self, ml: Milliliters, deadline: Minute) {
  proved require @has_not_begun()
  claim @has_not_begun()

  @samples.push(Sample.new(SampleId(@samples.size), ml, deadline))
}

pub fn Desk.is_done(self) -> Bool { @samples.all(sample => sample.outcome is not none) }

// Runs one minute, and returns the messages to send.
pub fn Desk.step(
  edit self,
  now: Minute,
  inbox: [Envelope<ToDesk>],
) -> List<Envelope<ToInstrument>> {
  claim every sample in @samples {
    if sample.deadline <= now { sample.outcome is not none }
  }

  var outbox = List<Envelope<ToInstrument>>()
  for instrument in @read_entries(now, inbox) {
    next_number = @stations[Int(instrument)].journal.next_number
    outbox.push(Envelope { instrument, message: :acknowledge(next_number) })
  }

  @pull_back_from_silent(now)
  for instrument in @ready_instruments(inbox) { @make_offer(now, instrument) }
  for index, station in @stations {
    instrument = InstrumentId(index)
    if station.group is some(group) and not group.is_drawn {
      outbox.push(Envelope { instrument, message: :offer(@offer_of(group, instrument)) })
    }
  }

  for edit sample in @samples { sample.review(now, @fleet, @policy.transit) }
  outbox
}

// Returns the instruments that sent entries.
fn Desk.read_entries(edit self, now: Minute, inbox: [Envelope<ToDesk>]) -> Set<InstrumentId> {
  var senders = Set<InstrumentId>()
  for envelope in inbox {
    invariant every station in @stations { station.accounts_for(@samples) }
    invariant every index, station in @stations {
      station.journal.instrument == InstrumentId(index)
    }

    :entry(arrived) = envelope.message else continue
    senders.add(arrived.instrument)
    @stations[Int(arrived.instrument)].hear(now, arrived, edit @samples)
  }

  senders
}

// The group stays at its station, so that a report that's only late can still release it.
fn Desk.pull_back_from_silent(edit self, now: Minute) {
  for index, station in @stations {
    group = station.group else continue
    due = group.moved_at + 2 * @policy.transit + @fleet[index].minutes
    if now > due + @policy.patience { station.pull_back(:silence, edit @samples) }
  }
}

// Those that have just said they're ready, and whose logs the desk has read to the end. The fastest
// comes first, since it will be offered the most urgent samples.
fn Desk.ready_instruments(self, inbox: [Envelope<ToDesk>]) -> List<InstrumentId> {
  var ready = Set<InstrumentId>()
  for envelope in inbox {
    station = @stations[Int(envelope.instrument)]
    if envelope.message == :ready(station.journal.next_number) and station.group is none {
      ready.add(envelope.instrument)
    }
  }

  ready.keys().sorted_by(instrument => (@fleet[Int(instrument)].minutes, Int(instrument)))
}

fn Desk.make_offer(edit self, now: Minute, instrument: InstrumentId) {
  require @stations[Int(instrument)].group is none

  chosen = @choose(now, instrument).map(ticket => ticket.sample)
  if chosen.is_empty() { return }
  @stations[Int(instrument)].begin_group(now, chosen, @fleet[Int(instrument)].ml, edit @samples)
}

fn Desk.choose(self, now: Minute, instrument: InstrumentId) -> List<Ticket> {
  spec minutes = @fleet[Int(instrument)].minutes
  spec ml = @fleet[Int(instrument)].ml

  // There's time for the offer, the whole group, its closing control and the report.
  claim every ticket in result {
    @samples[Int(ticket.sample)].may_go_to(instrument, ml)
      and now + 2 * @policy.transit + (result.size + 1) * minutes
        <= @samples[Int(ticket.sample)].deadline
  }

  // A sample that this instrument could finish is left out only for others at least as urgent.
  claim every index, sample in @samples {
    if sample.may_go_to(instrument, ml)
        and now + 2 * @policy.transit + 2 * minutes <= sample.deadline {
      result.any(ticket => ticket.sample == SampleId(index))
        or (result.size > 0
          and result.all(ticket => @samples[Int(ticket.sample)].deadline <= sample.deadline))
    }
  }

  capability = @fleet[Int(instrument)]
  capability.form_group(now + @policy.transit, @candidates(instrument, capability.ml))
}

fn Desk.candidates(self, instrument: InstrumentId, ml: Positive) -> List<Ticket> {
  claim every ticket in result {
    0 <= Int(ticket.sample) < @samples.size
      and @samples[Int(ticket.sample)].may_go_to(instrument, ml)
      and ticket == @ticket(ticket.sample)
  }

  claim every index, sample in @samples {
    if sample.may_go_to(instrument, ml) { result.has(@ticket(SampleId(index))) }
  }

  var tickets = List<Ticket>()
  for index, sample in @samples {
    if sample.may_go_to(instrument, ml) { tickets.push(@ticket(SampleId(index))) }
  }

  tickets
}

fn Desk.ticket(self, sample: SampleId) -> Ticket {
  Ticket { sample, finish_by: @samples[Int(sample)].deadline - @policy.transit }
}

// An offer is repeated until it's answered, less any sample that no longer needs it.
fn Desk.offer_of(self, group: Group, instrument: InstrumentId) -> Offer {
  wanted = group.samples.filter(id => @samples[Int(id)].is_entrusted_to(instrument))
  Offer { entry_number: group.entry_number, tickets: wanted.map(id => @ticket(id)) }
}
