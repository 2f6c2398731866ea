// The rules that the desk follows. It offers samples to instruments, reads their logs, and decides
// what's released, rerun or collected again. It knows only what its messages tell it.
import ./bookkeeping { is_after_reading, is_same_sample, matches_log }
import ./entries { Entry }
import ./groups { Capability, Ticket }
import ./lab { Control, InstrumentId, Milliliters, Minute, Positive, SampleId }
import ./messages { Envelope, Offer, ToDesk, ToInstrument }
import ./samples { Attempt, Sample }
import ./stations { Group, Station }

pub data Policy {
  control: Control,
  transit: Positive,  // The minutes to allow for a message
  patience: Minute,  // How overdue an instrument's next entry may be before its work is pulled back
}

pub type Desk {
  pub readonly policy: Policy,
  pub readonly fleet: List<Capability>,
  stations: List<Station>,
  pub readonly samples: List<Sample> = [],
}
  claim @stations.size == @fleet.size
  claim every index, station in @stations {
    station.journal.instrument == InstrumentId(index) and station.journal.control == @policy.control
  }

  // Each log has been read as far as the first entry that's missing.
  claim every station in @stations { not station.journal.has_number(station.journal.next_number) }

  // Rules 2 and 3: the samples' attempts are just what the logs that have been read say they are.
  claim every station in @stations { station.accounts_for(@samples) }
  claim every index, sample in @samples {
    sample.id == SampleId(index) and keeps_policy(sample, @policy, @fleet)
  }
  claim every station in @stations {
    if station.group is some(group) and not group.is_drawn {
      are_by_deadline(group.samples, @samples)
    }
  }
  // Rule 1: a result rests on entries that have been read.
  claim every sample in @samples {
    every entry in sample.evidence() { has_read(@stations, entry) }
  }
  claim every method except [step, read_entries, read_entry] {
    every entry: Entry {
      if @knows(entry) { (old self).knows(entry) }
    }
  }
  claim every method { @covers_all_of(old self) }
  claim every method { @policy == old @policy and @fleet == old @fleet }

  // Rule 5: no sample is dropped or replaced, and no outcome changes.
  claim every method except [add_sample] { are_kept(old @samples, @samples) }

// Each attempt took that instrument's milliliters, and was offered in time for it to finish. A
// result is vouched for by the lab's own control, and a sample is given up only with good reason.
pub spec fn keeps_policy(sample: Sample, policy: Policy, fleet: [Capability]) -> Bool {
  (every attempt in sample.attempts {
    fleet.get(Int(attempt.instrument)) is some(capability)
      and attempt.ml == capability.ml
      and attempt.offered_at + 2 * policy.transit + 2 * capability.minutes <= sample.deadline
  })
    and match sample.outcome {
      none => true
      some(:released(_, cleared)) => cleared.bracket.control == policy.control
      some(:recollect(at, obstacle)) => sample.is_stopped_by(obstacle, at, fleet, policy.transit)
    }
}

pub spec fn are_kept(before: [Sample], after: [Sample]) -> Bool {
  after.size == before.size and every index, was in before {
    is_same_sample(was, after[index])
      and (was.outcome is none or after[index].outcome == was.outcome)
  }
}

// Every sample that's due has an outcome, and each new outcome is dated now.
pub spec fn are_as_of(now: Minute, before: [Sample], after: [Sample]) -> Bool {
  are_kept(before, after) and every index, sample in after {
    if sample.outcome is some(outcome) {
      before[index].outcome is not none or outcome.minute() == now
    } else {
      now < sample.deadline
    }
  }
}

spec fn are_by_deadline(ids: [SampleId], samples: [Sample]) -> Bool {
  (every id in ids { 0 <= Int(id) < samples.size }) and every later in 0..ids.size {
    every earlier in 0..later {
      samples[Int(ids[earlier])].deadline <= samples[Int(ids[later])].deadline
    }
  }
}

// The instrument's next entry is later than the desk's patience allows.
spec fn Desk.is_overdue(self, now: Minute, index: Int) -> Bool {
  @stations.get(index) is some(station)
    and @fleet.get(index) is some(capability)
    and station.group is some(group)
    and now - group.moved_at > capability.minutes + 2 * @policy.transit + @policy.patience
}

spec fn is_after_silence(before: Sample, after: Sample, overdue: fn(Int) -> Bool) -> Bool {
  after.attempts.size == before.attempts.size and every index, was in before.attempts {
    is_doubted = was.stage is not :closed and was.doubt is none and overdue(Int(was.instrument))
    after.attempts[index] == if is_doubted { Attempt { ..was, doubt: :silence } } else { was }
  }
}

spec fn says_ready(station: Station, inbox: [Envelope<ToDesk>]) -> Bool {
  any envelope in inbox {
    envelope.instrument == station.journal.instrument
      and envelope.message == :ready(station.journal.next_number)
  }
}

// The sample is waiting, and this instrument could finish it in time.
spec fn Desk.could_offer(self, now: Minute, index: Int, sample: Sample) -> Bool {
  @fleet.get(index) is some(capability)
    and sample.may_go_to(InstrumentId(index), capability.ml)
    and now + 2 * @policy.transit + 2 * capability.minutes <= sample.deadline
}

// Rule 4. There's time for the offer, the whole group, its closing control and the report, and no
// more urgent sample that this instrument could have taken is left waiting.
spec fn Desk.is_fair(self, now: Minute, index: Int, ids: [SampleId]) -> Bool {
  every id in ids {
    @samples.get(Int(id)) is some(sample)
      and @fleet.get(index) is some(capability)
      and now + 2 * @policy.transit + (ids.size + 1) * capability.minutes <= sample.deadline
      and every other in @samples {
        if @could_offer(now, index, other) { sample.deadline <= other.deadline }
      }
  }
}

// The offer is in deadline order, and each of its samples has been charged for it.
spec fn Desk.stands_by(self, instrument: InstrumentId, offer: Offer) -> Bool {
  are_by_deadline(offer.sample_ids(), @samples) and every ticket in offer.tickets {
    @samples.get(Int(ticket.sample)) is some(sample)
      and ticket.finish_by == sample.deadline - @policy.transit
      and any attempt in sample.attempts {
        attempt.instrument == instrument
          and attempt.entry_number == offer.entry_number
          and attempt.doubt is none
      }
  }
}

// An offer goes out every minute, until it's answered or no longer needed.
spec fn Desk.are_all_offered(self, outbox: [Envelope<ToInstrument>]) -> Bool {
  every index in 0..@fleet.size {
    every sample in @samples {
      if sample.is_due_an_offer(InstrumentId(index)) {
        any envelope in outbox {
          envelope.instrument == InstrumentId(index)
            and envelope.message is :offer(offer)
            and offer.sample_ids().has(sample.id)
        }
      }
    }
  }
}

// No sample has become available to an instrument since `before`.
spec fn has_no_more_waiting(before: [Sample], after: [Sample]) -> Bool {
  are_kept(before, after)
    and every index, sample in after { not sample.is_waiting() or identical(sample, before[index]) }
}

// The logs and the groups that were out are as they were, and any new group or attempt began now.
spec fn Desk.has_only_offered(self, now: Minute, before: Desk) -> Bool {
  @stations.size == before.stations.size
    and @samples.size == before.samples.size
    and (every index, station in @stations {
      was = before.stations[index]
      identical(station.journal, was.journal)
        and (station.group == was.group
          or (was.group is none and station.group is some(group) and group.moved_at == now))
    })
    and every index, sample in @samples {
      sample.outcome == before.samples[index].outcome and every attempt in sample.attempts {
        before.samples[index].attempts.has(attempt)
          or (attempt.doubt is none
            and before.stations.get(Int(attempt.instrument)) is some(was)
            and was.group is none)
      }
    }
}

spec fn has_read(stations: [Station], entry: Entry) -> Bool {
  stations.get(Int(entry.instrument)) is some(station) and entry.is_in(station.journal.history)
}

pub spec fn Desk.knows(self, entry: Entry) -> Bool {
  @stations.get(Int(entry.instrument)) is some(station) and station.journal.knows(entry)
}

// The desk has made up no entry since `before`.
pub spec fn Desk.has_learned_only(self, before: Desk, inbox: [Envelope<ToDesk>]) -> Bool {
  every entry: Entry {
    if @knows(entry) {
      before.knows(entry) or any envelope in inbox { envelope.message == :entry(entry) }
    }
  }
}

// Every entry that had arrived by `before`, or is in the inbox, has been read or is waiting to be.
spec fn Desk.has_lost_nothing(self, before: Desk, inbox: [Envelope<ToDesk>]) -> Bool {
  @stations.size == before.stations.size and every index, station in @stations {
    (every number: Size {
      if before.stations[index].journal.has_number(number) { station.journal.has_number(number) }
    })
      and every envelope in inbox {
        if envelope.message is :entry(entry) and Int(entry.instrument) == index {
          station.journal.has_number(entry.number)
        }
      }
  }
}

// An attempt is newly doubted for silence just if it's open on an instrument that's overdue.
spec fn Desk.doubts_the_overdue(self, now: Minute, before: Sample, after: Sample) -> Bool {
  every attempt in after.attempts {
    if attempt.stage is not :closed and @is_overdue(now, Int(attempt.instrument)) {
      attempt.doubt == :silence
    } else {
      attempt.doubt != :silence or any was in before.attempts {
        was.instrument == attempt.instrument
          and was.entry_number == attempt.entry_number
          and was.doubt == :silence
      }
    }
  }
}

// An instrument may draw from this sample in this entry, since that's been charged for, unless the
// desk has already read the entry, which can't change.
pub spec fn Desk.covers(self, instrument: InstrumentId, entry_number: Size, id: SampleId) -> Bool {
  entry_number < @log_read(Int(instrument)).size
    or (@samples.get(Int(id)) is some(sample) and sample.is_charged(instrument, entry_number))
}

pub spec fn Desk.covers_all_of(self, before: Desk) -> Bool {
  every instrument: InstrumentId {
    every entry_number: Size {
      every id: SampleId {
        if before.covers(instrument, entry_number, id) { @covers(instrument, entry_number, id) }
      }
    }
  }
}

// As much of an instrument's log as the desk has read.
pub spec fn Desk.log_read(self, index: Int) -> [Entry] {
  claim every number, entry in result {
    @knows(entry) and entry.number == number and Int(entry.instrument) == index
  }

  if @stations.get(index) is some(station) { station.journal.history } else { [] }
}

pub spec fn Desk.has_not_begun(self) -> Bool {
  every station in @stations { station.journal.next_number == 0 and station.group is none }
}

pub fn Desk.new(policy: Policy, take fleet: List<Capability>) -> Desk {
  claim result.has_not_begun() and result.samples.is_empty()
  claim every entry: Entry { not result.knows(entry) }
  claim result.policy == policy and result.fleet == fleet

  stations = List.filled_by(fleet.size, index => Station.new(InstrumentId(index), policy.control))
  Desk { policy, fleet, stations }
}

pub fn Desk.add_sample(edit self, ml: Milliliters, deadline: Minute) {
  proved require @has_not_begun()
  claim @has_not_begun()
  claim @samples == old @samples + [Sample.new(SampleId(old @samples.size), ml, deadline)]

  @samples.push(Sample.new(SampleId(@samples.size), ml, deadline))
}

pub fn Desk.is_done(self) -> Bool { @samples.all(sample => sample.outcome is not none) }

// Runs one minute, and returns the messages to send.
pub fn Desk.step(
  edit self,
  now: Minute,
  inbox: [Envelope<ToDesk>],
) -> List<Envelope<ToInstrument>> {
  claim are_as_of(now, old @samples, @samples)
  claim @has_learned_only(old self, inbox) and @has_lost_nothing(old self, inbox)
  claim every index, sample in @samples { @doubts_the_overdue(now, (old @samples)[index], sample) }

  // Every offer that goes out is in order, and is fair unless it repeats one from an earlier
  // minute.
  claim every envelope in result {
    index = Int(envelope.instrument)
    if envelope.message is :offer(offer) {
      @stands_by(envelope.instrument, offer)
        and 0 <= index < @stations.size
        and ((old @stations)[index].awaits(offer.entry_number)
          or @is_fair(now, index, offer.sample_ids()))
    }
  }

  claim @are_all_offered(result)

  // An instrument that says it's ready is left idle only if no sample could go to it.
  claim every index, station in @stations {
    if says_ready(station, inbox) and station.group is none {
      not @samples.any(sample => @could_offer(now, index, sample))
    }
  }

  var outbox = List<Envelope<ToInstrument>>()
  for instrument in @read_entries(now, inbox) {
    next_number = @stations[Int(instrument)].journal.next_number
    outbox.push(Envelope { instrument, message: :acknowledge(next_number) })
  }

  @pull_back_from_silent(now)
  @make_offers(now, inbox)
  outbox.append(@open_offers())
  @review_samples(now)
  outbox
}

// Returns the instruments that sent entries.
fn Desk.read_entries(edit self, now: Minute, inbox: [Envelope<ToDesk>]) -> Set<InstrumentId> {
  claim every index, sample in @samples {
    is_after_reading((old @samples)[index], sample, @policy.control, now)
  }

  claim every index, station in @stations { station.is_later_than((old @stations)[index]) }

  claim @has_learned_only(old self, inbox) and @has_lost_nothing(old self, inbox)

  var senders = Set<InstrumentId>()
  for done, envelope in inbox {
    invariant @has_lost_nothing(old self, inbox[..done])
    invariant @policy == old @policy and @fleet == old @fleet and @samples.size == old @samples.size
    invariant every index, sample in @samples {
      is_after_reading((old @samples)[index], sample, @policy.control, now)
    }

    invariant @stations.size == old @stations.size
      and every index, station in @stations { station.is_later_than((old @stations)[index]) }

    invariant @has_learned_only(old self, inbox) and @covers_all_of(old self)

    :entry(arrived) = envelope.message else continue
    senders.add(arrived.instrument)
    @read_entry(now, arrived)
  }

  senders
}

fn Desk.read_entry(edit self, now: Minute, arrived: Entry) {
  claim every index, sample in @samples {
    is_after_reading((old @samples)[index], sample, @policy.control, now)
  }

  claim every index, station in @stations { station.is_later_than((old @stations)[index]) }
  claim every entry: Entry {
    if @knows(entry) { entry == arrived or (old self).knows(entry) }
  }

  claim @has_lost_nothing(old self, [])
    and @stations[Int(arrived.instrument)].journal.has_number(arrived.number)

  @stations[Int(arrived.instrument)].hear(now, arrived, edit @samples)
}

// The group stays at its station, so that a report that's only late can still release it.
fn Desk.pull_back_from_silent(edit self, now: Minute) {
  // It doubts the open attempts on overdue instruments, and leaves all others as they were.
  claim every index, sample in @samples {
    is_after_silence((old @samples)[index], sample, each => (old self).is_overdue(now, each))
  }

  claim identical(@stations, old @stations)
  claim every index, sample in @samples { sample.outcome == (old @samples)[index].outcome }

  for index, station in @stations {
    invariant @samples.size == old @samples.size and every at, sample in @samples {
      is_after_silence(
        (old @samples)[at],
        sample,
        each => each < index and (old self).is_overdue(now, each),
      )
    }

    group = station.group else continue
    due = group.moved_at + 2 * @policy.transit + @fleet[index].minutes
    if now > due + @policy.patience { station.pull_back(:silence, edit @samples) }
  }
}

// Those that have just said they're ready, and whose logs the desk has read to the end. The fastest
// comes first, since it will be offered the most urgent samples.
fn Desk.ready_instruments(self, inbox: [Envelope<ToDesk>]) -> List<InstrumentId> {
  claim every index, station in @stations {
    result.has(InstrumentId(index)) == (says_ready(station, inbox) and station.group is none)
  }

  var ready = Set<InstrumentId>()
  for done, envelope in inbox {
    invariant every index, station in @stations {
      ready.has(InstrumentId(index))
        == (says_ready(station, inbox[..done]) and station.group is none)
    }

    station = @stations[Int(envelope.instrument)]
    if envelope.message == :ready(station.journal.next_number) and station.group is none {
      ready.add(envelope.instrument)
    }
  }

  ready.keys().sorted_by(instrument => (@fleet[Int(instrument)].minutes, Int(instrument)))
}

fn Desk.make_offers(edit self, now: Minute, inbox: [Envelope<ToDesk>]) {
  claim @has_only_offered(now, old self)
  claim every index, station in @stations {
    identical(station, (old @stations)[index]) or @is_fair(now, index, station.held())
  }

  claim every index, station in @stations {
    if says_ready(station, inbox) and station.group is none {
      not @samples.any(sample => @could_offer(now, index, sample))
    }
  }

  ready = @ready_instruments(inbox)
  for done, instrument in ready {
    invariant @covers_all_of(old self)
    invariant @fleet == old @fleet and @policy == old @policy and are_kept(old @samples, @samples)
    invariant @has_only_offered(now, old self)
    invariant every index, station in @stations {
      identical(station, (old @stations)[index])
        or (station.group is not none and @is_fair(now, index, station.held()))
    }

    invariant every index, station in @stations {
      if ready[..done].has(InstrumentId(index)) and station.group is none {
        not @samples.any(sample => @could_offer(now, index, sample))
      }
    }

    @make_offer(now, instrument)
  }
}

fn Desk.make_offer(edit self, now: Minute, instrument: InstrumentId) {
  require @stations[Int(instrument)].group is none
  claim @has_only_offered(now, old self)
  claim has_no_more_waiting(old @samples, @samples)
  claim every index, station in @stations {
    if index == Int(instrument) and station.group is not none {
      @is_fair(now, index, station.held())
    } else {
      identical(station, (old @stations)[index])
    }
  }

  claim if @stations[Int(instrument)].group is none {
    not @samples.any(sample => @could_offer(now, Int(instrument), sample))
  }

  chosen = @choose(now, instrument).map(ticket => ticket.sample)
  if chosen.is_empty() { return }
  @stations[Int(instrument)].begin_group(now, chosen, @fleet[Int(instrument)].ml, edit @samples)
}

fn Desk.choose(self, now: Minute, instrument: InstrumentId) -> List<Ticket> {
  spec minutes = @fleet[Int(instrument)].minutes
  spec ml = @fleet[Int(instrument)].ml

  // There's time for the offer, the whole group, its closing control and the report.
  claim every ticket in result {
    @samples[Int(ticket.sample)].may_go_to(instrument, ml)
      and now + 2 * @policy.transit + (result.size + 1) * minutes
        <= @samples[Int(ticket.sample)].deadline
  }

  // A sample that this instrument could finish is left out only for others at least as urgent.
  claim every index, sample in @samples {
    if sample.may_go_to(instrument, ml)
        and now + 2 * @policy.transit + 2 * minutes <= sample.deadline {
      result.any(ticket => ticket.sample == SampleId(index))
        or (result.size > 0
          and result.all(ticket => @samples[Int(ticket.sample)].deadline <= sample.deadline))
    }
  }

  claim are_by_deadline(result.map(ticket => ticket.sample), @samples)

  capability = @fleet[Int(instrument)]
  capability.form_group(now + @policy.transit, @candidates(instrument, capability.ml))
}

fn Desk.candidates(self, instrument: InstrumentId, ml: Positive) -> List<Ticket> {
  claim every ticket in result {
    0 <= Int(ticket.sample) < @samples.size
      and @samples[Int(ticket.sample)].may_go_to(instrument, ml)
      and ticket == @ticket(ticket.sample)
  }

  claim every index, sample in @samples {
    if sample.may_go_to(instrument, ml) { result.has(@ticket(SampleId(index))) }
  }

  var tickets = List<Ticket>()
  for index, sample in @samples {
    if sample.may_go_to(instrument, ml) { tickets.push(@ticket(SampleId(index))) }
  }

  tickets
}

fn Desk.ticket(self, sample: SampleId) -> Ticket {
  Ticket { sample, finish_by: @samples[Int(sample)].deadline - @policy.transit }
}

fn Desk.open_offers(self) -> List<Envelope<ToInstrument>> {
  claim every envelope in result {
    @stations.get(Int(envelope.instrument)) is some(station)
      and station.group is some(group)
      and not group.is_drawn
      and envelope.message is :offer(offer)
      and @is_offer_of(group, envelope.instrument, offer)
  }

  claim @are_all_offered(result)

  var offers = List<Envelope<ToInstrument>>()
  for index, station in @stations {
    instrument = InstrumentId(index)
    if station.group is some(group) and not group.is_drawn {
      offers.push(Envelope { instrument, message: :offer(@offer_of(group, instrument)) })
    }
  }

  offers
}

spec fn Desk.is_offer_of(self, group: Group, instrument: InstrumentId, offer: Offer) -> Bool {
  @stands_by(instrument, offer)
    and offer.entry_number == group.entry_number
    and offer.tickets.size <= group.samples.size
    and every ticket in offer.tickets { group.samples.has(ticket.sample) }
}

// An offer is repeated until it's answered, less any sample that no longer needs it.
fn Desk.offer_of(self, group: Group, instrument: InstrumentId) -> Offer {
  proved require @stations.get(Int(instrument)) is some(station)
    and station.group == group
    and not group.is_drawn
  claim @is_offer_of(group, instrument, result)
  claim every id in group.samples {
    if @samples[Int(id)].is_due_an_offer(instrument) { result.sample_ids().has(id) }
  }

  wanted = group.samples.filter(id => @samples[Int(id)].is_entrusted_to(instrument))
  Offer { entry_number: group.entry_number, tickets: wanted.map(id => @ticket(id)) }
}

fn Desk.review_samples(edit self, now: Minute) {
  claim identical(@stations, old @stations) and has_no_more_waiting(old @samples, @samples)
  claim are_as_of(now, old @samples, @samples)
  claim every index, sample in @samples { sample.attempts == (old @samples)[index].attempts }

  for edit sample in @samples { sample.review(now, @fleet, @policy.transit) }
}
