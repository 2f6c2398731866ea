// The rules that the desk follows. It offers samples to instruments, reads their logs, and decides
// what's released, rerun or collected again. It knows only what its messages tell it.
part desk_terms

import ./bookkeeping { is_after_reading, is_same_elsewhere, is_same_sample }
import ./entries { Entry, opening_control }
import ./groups { Capability, Ticket }
import ./intake { Intake }
import ./lab { Control, InstrumentId, Milliliters, Minute, Positive, SampleId }
import ./messages { Envelope, Offer, ToDesk, ToInstrument }
import ./samples { Attempt, Sample }
import ./stations { Group, Station }

pub data Policy {
  control: Control,
  transit: Positive,  // The minutes to allow for a message
  patience: Minute,  // How overdue an instrument's next entry may be before its work is pulled back
}

// What the desk found when it last went through the current samples. That stays true until one of
// them changes or another comes due, so a minute of waiting doesn't have to go through them again.
data Lull {
  next_review: Int? = 0,  // None can be given up before this. It's none if all have outcomes.
  idle: Set<InstrumentId> = Set(),  // There was none to offer these instruments.
}

// Forgets what was found, so that the desk goes through the samples again in this minute.
fn Lull.end(edit self) { self = Lull {} }

pub type Desk {
  pub readonly policy: Policy,
  pub readonly fleet: List<Capability>,
  stations: List<Station>,
  pub readonly samples: List<Sample> = [],
  intake: Intake = Intake.new(),
  lull: Lull = Lull {},
}
  claim @stations.size == @fleet.size
  claim every index, station in @stations {
    station.journal.instrument == InstrumentId(index) and station.journal.control == @policy.control
  }

  // Each log has been read as far as the first entry that's missing.
  claim every station in @stations { not station.journal.has_number(station.journal.next_number) }

  // Rule 1: a result rests on entries that have been read, and only the inbox brings new ones.
  claim every sample in @samples {
    every entry in sample.evidence() { has_read(@stations, entry) }
  }
  claim every method except [step, read_entries, read_entry] { @has_learned_only(old self, []) }

  // Rules 2 and 3: the samples' attempts are just what the logs that have been read say they are,
  // and an offer stays charged until its answer is read.
  claim every station in @stations { station.accounts_for(@samples) }
  claim every method { @covers_all_of(old self) }

  // Rule 4: an offer is in deadline order.
  claim every station in @stations {
    if station.group is some(group) and not group.is_drawn {
      are_by_deadline(group.samples, @samples)
    }
  }

  // Rule 10: only a sample that has arrived has attempts.
  claim every sample in @samples {
    every _ in sample.attempts { sample.arrives <= @minute() }
  }

  // Rule 5: no sample is dropped or replaced, and no outcome changes.
  claim every method except [add_sample] { are_kept(old @samples, @samples) }

  // Every attempt and every outcome goes by the control and the instruments that it was made with.
  claim every method { @policy == old @policy and @fleet == old @fleet }
  claim every index, sample in @samples {
    sample.id == SampleId(index) and keeps_policy(sample, @policy, @fleet)
  }

  // Neither the intake nor a lull misses a deadline, or any work for an idle instrument.
  claim @intake.tracks(@samples)
  claim every method except [step, take_in] { @minute() == (old self).minute() }
  claim @lull.ends_in_time(@samples, @minute())
  claim every instrument in @lull.idle { @has_no_work_for(@minute(), Int(instrument)) }

pub fn Desk.new(policy: Policy, take fleet: List<Capability>) -> Desk {
  claim result.has_not_begun() and result.samples.is_empty()
  claim every entry: Entry { not result.knows(entry) }
  claim result.policy == policy and result.fleet == fleet

  stations = List.filled_by(fleet.size, index => Station.new(InstrumentId(index), policy.control))
  Desk { policy, fleet, stations }
}

pub fn Desk.add_sample(edit self, ml: Milliliters, deadline: Minute, arrives: Minute = 0) {
  proved require @has_not_begun()
  claim @has_not_begun()
  claim @samples == old @samples + [Sample.new(SampleId(old @samples.size), ml, deadline, arrives)]

  sample = Sample.new(SampleId(@samples.size), ml, deadline, arrives)
  @intake.add(sample.id, sample.due())
  @samples.push(sample)
  @lull.end()
}

pub fn Desk.is_done(self) -> Bool { @lull.next_review is none and @intake.is_complete() }

// How many entries of an instrument's log the desk has read.
pub fn Desk.read_count(self, index: Int) -> Size {
  claim result == @log_read(index).size

  @stations[index].journal.next_number
}

// Runs one minute, and returns the messages to send.
pub fn Desk.step(
  edit self,
  now: Minute,
  inbox: [Envelope<ToDesk>],
) -> List<Envelope<ToInstrument>> {
  claim @minute() == now and now >= (old self).minute()
  claim are_as_of(now, old @samples, @samples)
  claim @has_learned_only(old self, inbox) and @has_lost_nothing(old self, inbox)
  claim every index, sample in @samples { @marks_the_overdue(now, (old @samples)[index], sample) }
  claim every index, sample in @samples { takes_first_cleared((old @samples)[index], sample) }

  // Every offer that goes out is in order, and is fair unless it repeats an earlier one.
  claim every envelope in result {
    index = Int(envelope.instrument)
    if envelope.message is :offer(offer) {
      @stands_by(envelope.instrument, offer)
        and 0 <= index < @stations.size
        and ((old @stations)[index].awaits(offer.entry_number)
          or @is_fair(now, index, offer.sample_ids()))
    }
  }

  claim @are_all_offered(result)

  // An instrument that says it's ready is left idle only if no sample could go to it, or fit.
  claim every index, station in @stations {
    if says_ready(station, inbox) and station.group is none { @may_idle(now, index) }
  }

  @take_in(now)
  var outbox = List<Envelope<ToInstrument>>()
  for instrument in @read_entries(now, inbox) {
    next_number = @stations[Int(instrument)].journal.next_number
    outbox.push(Envelope { instrument, message: :acknowledge(next_number) })
  }

  // Some claims above compare the minute's start with its end, but each call below only says what
  // it changed itself. The `prove` steps carry those claims from one call to the next, which the
  // prover doesn't always manage alone. So far, reading has marked nothing as overdue.
  prove every index, sample in @samples {
    every attempt in sample.attempts { not is_newly_overdue((old @samples)[index], attempt) }
  }

  @pull_back_overdue(now)

  // So all the new marks are that call's, and it cleared no result.
  prove every index, sample in @samples { @marks_the_overdue(now, (old @samples)[index], sample) }
  prove every index, sample in @samples { takes_first_cleared((old @samples)[index], sample) }

  @make_offers(now, inbox)

  // Nor does an offer clear one.
  prove every index, sample in @samples { takes_first_cleared((old @samples)[index], sample) }

  outbox.append(@open_offers())

  // The new offers are fair now, and giving samples up only shortens the queue that they came from.
  prove every envelope in outbox {
    index = Int(envelope.instrument)
    if envelope.message is :offer(offer) {
      (old @stations)[index].awaits(offer.entry_number) or @is_fair(now, index, offer.sample_ids())
    }
  }

  @review_samples(now)
  outbox
}

fn Desk.take_in(edit self, now: Minute) {
  claim @minute() == now and now >= (old self).minute()
  claim identical(@stations, old @stations) and identical(@samples, old @samples)

  if @intake.advance(now) { @lull.end() }
}

// Returns the instruments that sent entries, in the order in which they were heard from.
fn Desk.read_entries(edit self, now: Minute, inbox: [Envelope<ToDesk>]) -> Set<InstrumentId> {
  claim every index, sample in @samples {
    is_after_reading((old @samples)[index], sample, @policy.control, now)
  }

  claim every index, station in @stations { station.is_later_than((old @stations)[index]) }

  claim @has_learned_only(old self, inbox) and @has_lost_nothing(old self, inbox)
  claim every index, sample in @samples { takes_first_cleared((old @samples)[index], sample) }

  var received =
    inbox.filter_map(envelope => if envelope.message is :entry(entry) { some(entry) } else { none })
  senders = Set.of(received.map(entry => entry.instrument))

  // The first result to be cleared stands, so the network mustn't choose whose log is read first.
  received.sort_by_int(entry => Int(entry.instrument))
  for done, next in received {
    invariant @has_lost_nothing(old self, []) and every entry in received[..done] {
      @stations.get(Int(entry.instrument)) is some(station)
        and station.journal.has_number(entry.number)
    }

    invariant every index, sample in @samples {
      is_after_reading((old @samples)[index], sample, @policy.control, now)
    }

    invariant every index, sample in @samples { takes_first_cleared((old @samples)[index], sample) }

    invariant every index, sample in @samples {
      if (old @samples)[index].outcome is none and sample.outcome is some(:released(_, cleared)) {
        done > 0 and Int(cleared.bracket.closing().instrument) <= Int(received[done - 1].instrument)
      }
    }

    @read_entry(now, next)
  }

  senders
}

fn Desk.read_entry(edit self, now: Minute, received: Entry) {
  claim every index, sample in @samples {
    is_after_reading((old @samples)[index], sample, @policy.control, now)
  }

  claim every index, station in @stations { station.is_later_than((old @stations)[index]) }
  claim every index, sample in @samples {
    is_same_elsewhere((old @samples)[index], sample, received.instrument)
      and if (old @samples)[index].outcome is none
          and sample.outcome is some(:released(_, cleared)) {
            cleared.bracket.closing().instrument == received.instrument
          }
  }

  claim every entry: Entry {
    if @knows(entry) { entry == received or (old self).knows(entry) }
  }

  claim @has_lost_nothing(old self, [])
    and @stations[Int(received.instrument)].journal.has_number(received.number)

  ends_lull = @stations[Int(received.instrument)].may_change_samples(received)
  @stations[Int(received.instrument)].hear(now, received, edit @samples)
  prove every station in @stations { station.accounts_for(@samples) }
  if ends_lull { @lull.end() }
}

fn Desk.pull_back_overdue(edit self, now: Minute) {
  // It marks the open attempts on overdue instruments, and leaves all others as they were.
  claim every index, sample in @samples {
    is_after_marking((old @samples)[index], sample, each => (old self).is_overdue(now, each))
  }

  claim every index, station in @stations {
    station.differs_only_in_overdue_mark((old @stations)[index])
  }

  claim every index, sample in @samples { sample.outcome == (old @samples)[index].outcome }

  for index in 0..@stations.size {
    invariant @stations.size == old @stations.size and every at, station in @stations {
      station.differs_only_in_overdue_mark((old @stations)[at]) and station.accounts_for(@samples)
    }

    invariant @samples.size == old @samples.size and every at, sample in @samples {
      is_after_marking(
        (old @samples)[at],
        sample,
        each => each < index and (old self).is_overdue(now, each),
      )
    }

    group = @stations[index].group else continue
    due = group.moved_at + 2 * @policy.transit + @fleet[index].minutes
    if now > due + @policy.patience and not group.was_overdue {
      @stations[index].mark_overdue(edit @samples)
      @lull.end()
    }
  }
}

// Those that have just said they're ready, and whose logs the desk has read to the end. The fastest
// comes first, since it will be offered the most urgent samples.
fn Desk.ready_instruments(self, inbox: [Envelope<ToDesk>]) -> List<InstrumentId> {
  claim every index, station in @stations {
    result.has(InstrumentId(index)) == (says_ready(station, inbox) and station.group is none)
  }

  var ready = Set<InstrumentId>()
  for done, envelope in inbox {
    invariant every index, station in @stations {
      ready.has(InstrumentId(index))
        == (says_ready(station, inbox[..done]) and station.group is none)
    }

    station = @stations[Int(envelope.instrument)]
    if envelope.message == :ready(station.journal.next_number) and station.group is none {
      ready.add(envelope.instrument)
    }
  }

  ready.keys().sorted_by(instrument => (@fleet[Int(instrument)].minutes, Int(instrument)))
}

fn Desk.make_offers(edit self, now: Minute, inbox: [Envelope<ToDesk>]) {
  proved require @minute() == now
  claim @has_only_offered(now, old self)
  claim every index, station in @stations {
    identical(station, (old @stations)[index]) or @is_fair(now, index, station.held())
  }

  claim every index, station in @stations {
    if says_ready(station, inbox) and station.group is none { @may_idle(now, index) }
  }

  ready = @ready_instruments(inbox)
  for done, instrument in ready {
    invariant @covers_all_of(old self) and @minute() == now
    invariant @fleet == old @fleet and @policy == old @policy and are_kept(old @samples, @samples)
    invariant @has_only_offered(now, old self)
    invariant every index, station in @stations {
      identical(station, (old @stations)[index])
        or (station.group is not none and @is_fair(now, index, station.held()))
    }

    invariant every index, station in @stations {
      if ready[..done].has(InstrumentId(index)) and station.group is none { @may_idle(now, index) }
    }

    @make_offer(now, instrument)
  }
}

fn Desk.make_offer(edit self, now: Minute, instrument: InstrumentId) {
  require @stations[Int(instrument)].group is none
  proved require @minute() == now
  claim @has_only_offered(now, old self)
  claim has_no_more_waiting(old @samples, @samples)
  claim every index, station in @stations {
    if index == Int(instrument) and station.group is not none {
      @is_fair(now, index, station.held())
    } else {
      identical(station, (old @stations)[index])
    }
  }

  claim if @stations[Int(instrument)].group is none { @may_idle(now, Int(instrument)) }

  if @lull.idle.has(instrument) { return }

  // Having no room isn't a lull, since a fresh control ends it without changing any sample.
  close_by = @stations[Int(instrument)].journal.close_by()
  if not @fleet[Int(instrument)].has_room(now + @policy.transit, close_by) { return }
  chosen = @choose(now, instrument).map(ticket => ticket.sample)
  if chosen.is_empty() {
    @lull.idle.add(instrument)
    return
  }

  @stations[Int(instrument)].begin_group(now, chosen, @fleet[Int(instrument)].ml, edit @samples)
}

fn Desk.choose(self, now: Minute, instrument: InstrumentId) -> List<Ticket> {
  proved require @minute() == now and @fits_gap(now, Int(instrument), 1)
  spec minutes = @fleet[Int(instrument)].minutes
  spec ml = @fleet[Int(instrument)].ml

  // There's time for the offer, the whole group, its closing control and the report.
  claim every ticket in result {
    @samples[Int(ticket.sample)].may_go_to(instrument, ml)
      and @samples[Int(ticket.sample)].arrives <= now
      and now + 2 * @policy.transit + (result.size + 1) * minutes
        <= @samples[Int(ticket.sample)].deadline
  }

  // A sample that this instrument could finish is left out only for others at least as urgent.
  claim every index, sample in @samples {
    if @could_offer(now, Int(instrument), sample) {
      result.any(ticket => ticket.sample == SampleId(index))
        or (result.size > 0
          and result.all(ticket => @samples[Int(ticket.sample)].deadline <= sample.deadline))
    }
  }

  claim are_by_deadline(result.map(ticket => ticket.sample), @samples)
  claim @fits_gap(now, Int(instrument), result.size)

  capability = @fleet[Int(instrument)]
  close_by = @stations[Int(instrument)].journal.close_by()
  capability.form_group(now + @policy.transit, @candidates(instrument, capability.ml), close_by)
}

fn Desk.candidates(self, instrument: InstrumentId, ml: Positive) -> List<Ticket> {
  claim every ticket in result {
    0 <= Int(ticket.sample) < @samples.size
      and @samples[Int(ticket.sample)].may_go_to(instrument, ml)
      and @samples[Int(ticket.sample)].due() <= @minute()
      and ticket == @ticket(ticket.sample)
  }

  claim every index, sample in @samples {
    if sample.may_go_to(instrument, ml) and sample.due() <= @minute() {
      result.has(@ticket(SampleId(index)))
    }
  }

  var tickets = List<Ticket>()
  for id in @intake.current {
    if @samples[Int(id)].may_go_to(instrument, ml) { tickets.push(@ticket(id)) }
  }

  tickets
}

fn Desk.ticket(self, sample: SampleId) -> Ticket {
  Ticket { sample, finish_by: @samples[Int(sample)].deadline - @policy.transit }
}

fn Desk.open_offers(self) -> List<Envelope<ToInstrument>> {
  claim every envelope in result {
    @stations.get(Int(envelope.instrument)) is some(station)
      and station.group is some(group)
      and not group.is_drawn
      and envelope.message is :offer(offer)
      and @is_offer_of(group, envelope.instrument, offer)
  }

  claim @are_all_offered(result)

  var offers = List<Envelope<ToInstrument>>()
  for index, station in @stations {
    invariant every done in 0..index { @is_all_offered_to(InstrumentId(done), offers) }

    instrument = InstrumentId(index)
    if station.group is some(group) and not group.is_drawn {
      offers.push(Envelope { instrument, message: :offer(@offer_of(group, instrument)) })
    }
  }

  offers
}

// An offer is repeated until it's answered, less any sample that no longer needs it.
fn Desk.offer_of(self, group: Group, instrument: InstrumentId) -> Offer {
  proved require @stations.get(Int(instrument)) is some(station)
    and station.group == group
    and not group.is_drawn
  claim @is_offer_of(group, instrument, result)
  claim every id in group.samples {
    if @samples[Int(id)].is_due_an_offer(instrument) { result.sample_ids().has(id) }
  }

  if group.was_overdue {
    return Offer { entry_number: group.entry_number, tickets: [] }
  }

  wanted = group.samples.filter(id => @samples[Int(id)].outcome is none)
  Offer { entry_number: group.entry_number, tickets: wanted.map(id => @ticket(id)) }
}

fn Desk.review_samples(edit self, now: Minute) {
  proved require @minute() == now
  claim identical(@stations, old @stations) and has_no_more_waiting(old @samples, @samples)
  claim are_as_of(now, old @samples, @samples) and releases_no_more(old @samples, @samples)
  claim every index, sample in @samples { sample.attempts == (old @samples)[index].attempts }

  if now < (@lull.next_review else return) { return }
  var earliest: Int? = none, unfinished = List<SampleId>()
  for done, id in @intake.current {
    invariant has_no_more_waiting(old @samples, @samples)
      and releases_no_more(old @samples, @samples)
    invariant every each in unfinished { @intake.current.has(each) }
    invariant every index, sample in @samples {
      if sample.outcome is some(outcome) {
        (old @samples)[index].outcome is not none or outcome.minute() == now
      } else {
        not @intake.current[..done].has(SampleId(index))
          or (earliest is some(next) and next <= sample.deadline and unfinished.has(sample.id))
      }
    }

    if @samples[Int(id)].review(now, @fleet, @policy.transit) is some(next) {
      earliest = min(next, earliest else next)
      unfinished.push(id)
    }
  }

  @intake.keep_only(unfinished)
  @lull.next_review = earliest
}
