// The words that the desk's claims use. None of this runs.
part of desk

// Each attempt took that instrument's milliliters, and was offered after the sample had arrived and
// in time to finish. A result is vouched for by the lab's own control, and a sample is given up
// only with good reason.
pub spec fn keeps_policy(sample: Sample, policy: Policy, fleet: [Capability]) -> Bool {
  (every attempt in sample.attempts {
    fleet.get(Int(attempt.instrument)) is some(capability)
      and attempt.ml == capability.ml
      and sample.arrives <= attempt.offered_at
      and attempt.offered_at + 2 * policy.transit + 2 * capability.minutes <= sample.deadline
  })
    and match sample.outcome {
      none => true
      some(:released(_, cleared)) => cleared.bracket.control == policy.control
      some(:recollect(at, obstacle)) => sample.is_stopped_by(obstacle, at, fleet, policy.transit)
    }
}

pub spec fn are_kept(before: [Sample], after: [Sample]) -> Bool {
  after.size == before.size and every index, was in before {
    is_same_sample(was, after[index])
      and (was.outcome is none or after[index].outcome == was.outcome)
  }
}

// Every sample that's due has an outcome, and each new outcome is dated now.
pub spec fn are_as_of(now: Minute, before: [Sample], after: [Sample]) -> Bool {
  are_kept(before, after) and every index, sample in after {
    if sample.outcome is some(outcome) {
      before[index].outcome is not none or outcome.minute() == now
    } else {
      now < sample.deadline
    }
  }
}

// Every result that's released was already released in `before`.
spec fn releases_no_more(before: [Sample], after: [Sample]) -> Bool {
  after.size == before.size and every index, sample in after {
    if sample.outcome is some(:released(_, _)) { identical(sample.outcome, before[index].outcome) }
  }
}

// Rule 12. Of the results that were cleared since `before`, no earlier instrument's was passed
// over.
spec fn takes_first_cleared(before: Sample, after: Sample) -> Bool {
  some(:released(_, cleared)) = after.outcome else return true
  before.outcome is not none or every attempt in after.attempts {
    if attempt.has_passed() and not before.attempts.has(attempt) {
      Int(cleared.bracket.closing().instrument) <= Int(attempt.instrument)
    }
  }
}

pub spec fn Desk.has_not_begun(self) -> Bool {
  every station in @stations { station.journal.next_number == 0 and station.group is none }
}

// The last minute that the desk has run.
pub spec fn Desk.minute(self) -> Minute { @intake.minute }

// As much of an instrument's log as the desk has read.
pub spec fn Desk.log_read(self, index: Int) -> [Entry] {
  claim every number, entry in result {
    @knows(entry) and entry.number == number and Int(entry.instrument) == index
  }

  if @stations.get(index) is some(station) { station.journal.history } else { [] }
}

spec fn has_read(stations: [Station], entry: Entry) -> Bool {
  stations.get(Int(entry.instrument)) is some(station) and entry.is_in(station.journal.history)
}

pub spec fn Desk.knows(self, entry: Entry) -> Bool {
  @stations.get(Int(entry.instrument)) is some(station) and station.journal.knows(entry)
}

// The desk has made up no entry since `before`.
pub spec fn Desk.has_learned_only(self, before: Desk, inbox: [Envelope<ToDesk>]) -> Bool {
  every entry: Entry {
    if @knows(entry) {
      before.knows(entry) or any envelope in inbox { envelope.message == :entry(entry) }
    }
  }
}

// Every entry that had arrived by `before`, or is in the inbox, has been read or is waiting to be.
spec fn Desk.has_lost_nothing(self, before: Desk, inbox: [Envelope<ToDesk>]) -> Bool {
  @stations.size == before.stations.size and every index, station in @stations {
    (every number: Size {
      if before.stations[index].journal.has_number(number) { station.journal.has_number(number) }
    })
      and every envelope in inbox {
        if envelope.message is :entry(entry) and Int(entry.instrument) == index {
          station.journal.has_number(entry.number)
        }
      }
  }
}

// An instrument may draw from this sample in this entry, since that's been charged for, unless the
// desk has already read the entry, which can't change.
pub spec fn Desk.covers(self, instrument: InstrumentId, entry_number: Size, id: SampleId) -> Bool {
  entry_number < @log_read(Int(instrument)).size
    or (@samples.get(Int(id)) is some(sample) and sample.is_charged(instrument, entry_number))
}

pub spec fn Desk.covers_all_of(self, before: Desk) -> Bool {
  every instrument: InstrumentId {
    every entry_number: Size {
      every id: SampleId {
        if before.covers(instrument, entry_number, id) { @covers(instrument, entry_number, id) }
      }
    }
  }
}

// The instrument's next entry is later than the desk's patience allows.
spec fn Desk.is_overdue(self, now: Minute, index: Int) -> Bool {
  @stations.get(index) is some(station)
    and @fleet.get(index) is some(capability)
    and station.group is some(group)
    and now - group.moved_at > capability.minutes + 2 * @policy.transit + @policy.patience
}

// An attempt is newly marked as overdue just if it's open on an instrument that's overdue.
spec fn Desk.marks_the_overdue(self, now: Minute, before: Sample, after: Sample) -> Bool {
  every attempt in after.attempts {
    if attempt.stage is not :closed and @is_overdue(now, Int(attempt.instrument)) {
      attempt.was_overdue and attempt.flaw is none
    } else {
      not is_newly_overdue(before, attempt)
    }
  }
}

spec fn is_newly_overdue(before: Sample, attempt: Attempt) -> Bool {
  attempt.was_overdue and not any was in before.attempts {
    was.instrument == attempt.instrument
      and was.entry_number == attempt.entry_number
      and was.was_overdue
  }
}

spec fn is_after_marking(before: Sample, after: Sample, overdue: fn(Int) -> Bool) -> Bool {
  after.attempts.size == before.attempts.size and every index, was in before.attempts {
    is_marked = was.stage is not :closed and was.is_trusted() and overdue(Int(was.instrument))
    after.attempts[index] == if is_marked { Attempt { ..was, was_overdue: true } } else { was }
  }
}

spec fn says_ready(station: Station, inbox: [Envelope<ToDesk>]) -> Bool {
  any envelope in inbox {
    envelope.instrument == station.journal.instrument
      and envelope.message == :ready(station.journal.next_number)
  }
}

// The sample is here and waiting, and this instrument could finish it in time.
spec fn Desk.could_offer(self, now: Minute, index: Int, sample: Sample) -> Bool {
  @fleet.get(index) is some(capability)
    and sample.may_go_to(InstrumentId(index), capability.ml)
    and sample.arrives <= now
    and now + 2 * @policy.transit + 2 * capability.minutes <= sample.deadline
}

spec fn Desk.has_no_work_for(self, now: Minute, index: Int) -> Bool {
  every sample in @samples { not @could_offer(now, index, sample) }
}

// Rule 9. A group of this size that's offered now would be closed within `max_gap`.
spec fn Desk.fits_gap(self, now: Minute, index: Int, size: Int) -> Bool {
  @stations.get(index) is some(station)
    and @fleet.get(index) is some(capability)
    and if opening_control(station.journal.history, @policy.control) is some(opening) {
      @policy.control.allows_gap(
        opening.at,
        now + @policy.transit + (size + 1) * capability.minutes,
      )
    } else {
      true
    }
}

spec fn Desk.may_idle(self, now: Minute, index: Int) -> Bool {
  @has_no_work_for(now, index) or not @fits_gap(now, index, 1)
}

spec fn Lull.ends_in_time(self, samples: [Sample], now: Minute) -> Bool {
  every sample in samples {
    if sample.outcome is none and sample.due() <= now {
      @next_review is some(next) and next <= sample.deadline
    }
  }
}

// Rules 4 and 9. There's time for the offer, the whole group, its closing control and the report,
// and no more urgent sample that this instrument could have taken is left waiting.
spec fn Desk.is_fair(self, now: Minute, index: Int, ids: [SampleId]) -> Bool {
  every id in ids {
    @samples.get(Int(id)) is some(sample)
      and @fits_gap(now, index, ids.size)
      and @fleet.get(index) is some(capability)
      and now + 2 * @policy.transit + (ids.size + 1) * capability.minutes <= sample.deadline
      and every other in @samples {
        if @could_offer(now, index, other) { sample.deadline <= other.deadline }
      }
  }
}

spec fn are_by_deadline(ids: [SampleId], samples: [Sample]) -> Bool {
  (every id in ids { 0 <= Int(id) < samples.size }) and every later in 0..ids.size {
    every earlier in 0..later {
      samples[Int(ids[earlier])].deadline <= samples[Int(ids[later])].deadline
    }
  }
}

// The offer is in deadline order, and each of its samples has arrived and been charged for it.
spec fn Desk.stands_by(self, instrument: InstrumentId, offer: Offer) -> Bool {
  are_by_deadline(offer.sample_ids(), @samples) and every ticket in offer.tickets {
    @samples.get(Int(ticket.sample)) is some(sample)
      and sample.arrives <= @minute()
      and ticket.finish_by == sample.deadline - @policy.transit
      and any attempt in sample.attempts {
        attempt.instrument == instrument
          and attempt.entry_number == offer.entry_number
          and attempt.is_trusted()
      }
  }
}

spec fn Desk.is_offer_of(self, group: Group, instrument: InstrumentId, offer: Offer) -> Bool {
  @stands_by(instrument, offer)
    and offer.entry_number == group.entry_number
    and offer.tickets.size <= group.samples.size
    and every ticket in offer.tickets { group.samples.has(ticket.sample) }
}

// An offer goes out every minute, until it's answered or no longer needed.
spec fn Desk.are_all_offered(self, outbox: [Envelope<ToInstrument>]) -> Bool {
  every index in 0..@fleet.size { @is_all_offered_to(InstrumentId(index), outbox) }
}

spec fn Desk.is_all_offered_to(
  self,
  instrument: InstrumentId,
  outbox: [Envelope<ToInstrument>],
) -> Bool {
  every sample in @samples {
    if sample.is_due_an_offer(instrument) {
      any envelope in outbox {
        envelope.instrument == instrument
          and envelope.message is :offer(offer)
          and offer.sample_ids().has(sample.id)
      }
    }
  }
}

// The logs and the groups that were out are as they were, and any new group or attempt began now.
spec fn Desk.has_only_offered(self, now: Minute, before: Desk) -> Bool {
  @stations.size == before.stations.size
    and @samples.size == before.samples.size
    and (every index, station in @stations {
      was = before.stations[index]
      identical(station.journal, was.journal)
        and (station.group == was.group
          or (was.group is none and station.group is some(group) and group.moved_at == now))
    })
    and every index, sample in @samples {
      sample.outcome == before.samples[index].outcome and every attempt in sample.attempts {
        before.samples[index].attempts.has(attempt)
          or (attempt.is_trusted()
            and attempt.stage is :offered
            and before.stations.get(Int(attempt.instrument)) is some(was)
            and was.group is none)
      }
    }
}

// No sample has become available to an instrument since `before`.
spec fn has_no_more_waiting(before: [Sample], after: [Sample]) -> Bool {
  are_kept(before, after)
    and every index, sample in after { not sample.is_waiting() or identical(sample, before[index]) }
}
