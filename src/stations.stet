// What the desk knows of one instrument: its log so far, and the samples that are out there.
// The panics here check that the instrument has kept its own rules, which the claims rely on.
import ./bookkeeping {
  changes_just, following_keeps_matching, follows, is_after_reading, is_answered, is_cleared,
  is_marked_overdue, is_offered, is_same_elsewhere, is_spoiled, matches_log,
}
import ./entries { Bracket, Entry }
import ./journal { Journal, Verdict }
import ./lab { Control, InstrumentId, Minute, Positive, SampleId }
import ./samples { Attempt, Flaw, Sample }

// The work that's out at one instrument.
pub data Group {
  entry_number: Size,
  samples: List<SampleId>,
  moved_at: Minute,  // When it was offered, or the instrument's log last advanced
  is_drawn: Bool = false,
  was_overdue: Bool = false,
}

pub type Station { pub readonly journal: Journal, pub readonly group: Group? = none }
  claim if @group is some(group) { group.samples.all_distinct(id => id) }
  claim every method {
    @journal.instrument == old @journal.instrument and @journal.control == old @journal.control
  }

pub spec fn Station.held(self) -> [SampleId] {
  if @group is some(group) { group.samples } else { [] }
}

// The offer that named this entry is still unanswered.
pub spec fn Station.awaits(self, entry_number: Size) -> Bool {
  @group is some(group) and not group.is_drawn and group.entry_number == entry_number
}

// No group has begun since `before`, and one that's still unanswered is as it was.
pub spec fn Station.is_later_than(self, before: Station) -> Bool {
  group = @group else return true
  before.group is some(was)
    and group.entry_number == was.entry_number
    and (group.is_drawn or identical(group, was))
}

pub spec fn Station.differs_only_in_overdue_mark(self, before: Station) -> Bool {
  identical(@journal, before.journal)
    and if @group is some(group) {
      before.group is some(was)
        and identical(group, Group { ..was, was_overdue: group.was_overdue })
    } else {
      before.group is none
    }
}

// Any result that's been released since `before` rests on entries that were read here.
pub spec fn Station.vouches_for_changes(self, before: [Sample], after: [Sample]) -> Bool {
  after.size == before.size and every index, sample in after {
    sample.outcome == before[index].outcome
      or every entry in sample.evidence() { entry.is_in(@journal.history) }
  }
}

// The samples' records agree with this instrument's log, and its group is their open attempts.
pub spec fn Station.accounts_for(self, samples: [Sample]) -> Bool {
  @is_in_step() and every index, sample in samples {
    sample.id == SampleId(index)
      and matches_log(sample, @journal.instrument, @journal.control, @journal.history)
      and @lists(sample)
  }
}

// An offer is answered by the very next entry.
spec fn Station.is_in_step(self) -> Bool {
  group = @group else return true
  if group.is_drawn {
    group.entry_number < @journal.next_number
  } else {
    group.entry_number == @journal.next_number
  }
}

spec fn Station.lists(self, sample: Sample) -> Bool {
  @held().has(sample.id) == sample.is_open_on(@journal.instrument)
    and every attempt in sample.attempts {
      if attempt.is_open_on(@journal.instrument) and @group is some(group) {
        attempt.entry_number == group.entry_number
          and (attempt.stage is :drawn) == group.is_drawn
          and attempt.was_overdue == group.was_overdue
          and attempt.flaw is none
      }
    }
}

pub fn Station.new(instrument: InstrumentId, control: Control) -> Station {
  Station { journal: Journal.new(instrument, control) }
}

// Offers these samples as the instrument's next group, at `ml` each.
pub fn Station.begin_group(
  edit self,
  now: Minute,
  take chosen: List<SampleId>,
  ml: Positive,
  edit samples: [Sample],
) {
  proved require @group is none and @accounts_for(samples)
  claim @accounts_for(samples) and identical(@journal, old @journal)
  claim @group == Group { entry_number: @journal.next_number, samples: chosen, moved_at: now }
  spec attempt = Attempt {
    instrument: old @journal.instrument,
    entry_number: old @journal.next_number,
    offered_at: now,
    ml,
  }

  claim changes_just(
    chosen,
    old samples,
    samples,
    (was, sample) => is_offered(was, sample, attempt),
  )

  for done, id in chosen {
    invariant chosen[..done].all_distinct(each => each)
    invariant changes_just(
      chosen[..done],
      old samples,
      samples,
      (was, sample) => is_offered(was, sample, attempt),
    )
    invariant every each in chosen[..done] { 0 <= Int(each) < samples.size }

    // allow(slow-guard): It only loops over one sample's attempts.
    samples[Int(id)].begin_attempt(now, @journal.instrument, @journal.next_number, ml)
  }

  @group = Group { entry_number: @journal.next_number, samples: chosen, moved_at: now }
}

// An entry can change samples only if it's the next one, and some are out at this instrument.
pub fn Station.may_change_samples(self, received: Entry) -> Bool {
  @group is not none and received.number == @journal.next_number
}

// Acts on the entry that was received, and on any later ones that were waiting for it.
pub fn Station.hear(edit self, now: Minute, received: Entry, edit samples: [Sample]) {
  proved require @accounts_for(samples) and not @journal.has_number(@journal.next_number)
  claim @accounts_for(samples) and @is_later_than(old self)
  claim (old self).may_change_samples(received) or identical(samples, old samples)
  claim every index, sample in samples {
    is_same_elsewhere((old samples)[index], sample, @journal.instrument)
      and is_after_reading((old samples)[index], sample, @journal.control, now)
  }

  claim every entry: Entry {
    if @journal.knows(entry) { entry == received or (old @journal).knows(entry) }
  }

  claim (old @journal.history).is_prefix_of(@journal.history)
    and @vouches_for_changes(old samples, samples)
  claim every index, sample in samples {
    every attempt in (old samples)[index].attempts {
      sample.attempts.has(attempt)
        or (attempt.instrument == @journal.instrument
          and attempt.entry_number < @journal.next_number)
    }
  }

  // It loses no entry, and reads as far as the first that's missing.
  claim every number: Size {
    if number == received.number or (old @journal).has_number(number) {
      @journal.has_number(number)
    }
  }

  claim not @journal.has_number(@journal.next_number)

  @journal.receive(received)
  while @follow_next(now, edit samples) {
    invariant @accounts_for(samples) and @is_later_than(old self)
    invariant every number: Size {
      if number == received.number or (old @journal).has_number(number) {
        @journal.has_number(number)
      }
    }

    invariant if old @group is none { identical(samples, old samples) }
    invariant if received.number != old @journal.next_number {
      @journal.next_number == old @journal.next_number
        and not @journal.has_number(@journal.next_number)
    }

    invariant if @journal.next_number == old @journal.next_number {
      identical(samples, old samples)
    }

    invariant every entry: Entry {
      if @journal.knows(entry) { entry == received or (old @journal).knows(entry) }
    }

    invariant (old @journal.history).is_prefix_of(@journal.history)
      and @vouches_for_changes(old samples, samples)
    invariant every index, sample in samples {
      is_same_elsewhere((old samples)[index], sample, @journal.instrument)
        and is_after_reading((old samples)[index], sample, @journal.control, now)
    }
  }
}

// Returns false if the next entry hasn't arrived.
fn Station.follow_next(edit self, now: Minute, edit samples: [Sample]) -> Bool {
  proved require @accounts_for(samples)
  claim @accounts_for(samples) and @is_later_than(old self)
  claim every entry: Entry {
    if @journal.knows(entry) { (old @journal).knows(entry) }
  }

  claim @vouches_for_changes(old samples, samples)
  claim result == (old @journal).has_number(old @journal.next_number)
  claim every number: Size {
    @journal.has_number(number) == (old @journal).has_number(number)
  }

  claim if old @group is none { identical(samples, old samples) }
  claim if not result {
    identical(self, old self) and identical(samples, old samples)
  }

  claim if result {
    @journal.history.last() is some(entry)
      and @journal.history == old @journal.history + [entry]
      and every index, sample in samples {
        follows((old samples)[index], sample, entry, @journal.control, now, old @journal.history)
      }
  }

  (entry, verdict) = @journal.read_next() else return false
  if edit @group is some(group) { group.moved_at = now }
  if @group is some(group) and entry.number == group.entry_number {
    @follow_offer(entry, edit samples)
  } else {
    @follow_verdict(now, entry, verdict, edit samples)
  }

  prove every index, sample in samples {
    follows((old samples)[index], sample, entry, @journal.control, now, old @journal.history)
  }

  prove every index, sample in samples {
    matches_log(sample, @journal.instrument, @journal.control, @journal.history)
  } by {
    following_keeps_matching(
      (old samples)[index],
      sample,
      entry,
      @journal.control,
      now,
      old @journal.history,
    )
  }

  true
}

// The entry that an offer named shows what was drawn. The rest is handed back.
fn Station.follow_offer(edit self, entry: Entry, edit samples: [Sample]) {
  proved require every index, sample in samples {
    if @held().has(SampleId(index)) {
      sample.id == SampleId(index) and sample.is_offered_to(entry.instrument)
    }
  }

  claim identical(@journal, old @journal)
  claim every id: SampleId { @held().has(id) == entry.shows_draw(id) }
  claim every id in @held() { (old self).held().has(id) }
  claim if @group is some(group) {
    old @group is some(was)
      and group.is_drawn
      and group.entry_number == was.entry_number
      and group.was_overdue == was.was_overdue
  }

  claim changes_just(
    (old self).held(),
    old samples,
    samples,
    (was, sample) => is_answered(was, sample, entry.instrument, entry.draw_minute(was.id)),
  )

  edit group = @group else panic("only an offer is answered")
  drawn: Set<SampleId> = if entry.event is :drew(ids) { Set.of(ids) } else { Set() }
  if not Set.of(group.samples).has_all(drawn) {
    panic("an instrument draws only what it's offered")
  }

  for done, id in group.samples {
    invariant changes_just(
      group.samples[..done],
      old samples,
      samples,
      (was, sample) => is_answered(was, sample, entry.instrument, entry.draw_minute(was.id)),
    )

    edit sample = samples[Int(id)]
    if drawn.has(id) {
      sample.confirm_draw(entry.instrument, entry.at)
    } else {
      sample.hand_back(entry.instrument)
    }
  }

  group.samples.retain(id => drawn.has(id))
  group.is_drawn = true
  if group.samples.is_empty() { @group = none }
}

// Any other entry draws nothing, and may end the group.
fn Station.follow_verdict(
  edit self,
  now: Minute,
  entry: Entry,
  take verdict: Verdict,
  edit samples: [Sample],
) {
  if entry.event is :drew(ids) and not ids.is_empty() {
    panic("an instrument draws only what it's offered")
  }

  match take verdict {
    :undecided => {
      if entry.event is :control(_) and @group is not none {
        panic("an instrument draws only after a passing control")
      }

      return
    }
    :cleared(bracket) => @release(now, bracket, edit samples)
    :failed_control => @spoil(:failed_control, edit samples)
    :restart => @spoil(:restart, edit samples)
    :long_gap => @spoil(:long_gap, edit samples)
  }

  @group = none
}

fn Station.release(self, now: Minute, take bracket: Bracket, edit samples: [Sample]) {
  spec instrument = (old bracket).closing().instrument
  spec control = (old bracket).control
  claim every index, sample in samples {
    if @held().has(SampleId(index)) or not identical(sample, (old samples)[index]) {
      is_cleared((old samples)[index], sample, instrument, control, now)
    }
  }

  spec entries = (old bracket).entries
  claim every index, sample in samples {
    sample.outcome == (old samples)[index].outcome or sample.evidence() == entries
  }

  readings = bracket.readings()
  measured = Set.of(readings.map(cleared => cleared.sample))
  if @group is some(group) and not group.samples.all(id => measured.has(id)) {
    panic("an instrument measures all that it draws")
  }

  for done, cleared in readings {
    invariant every index, sample in samples {
      if readings[..done].any(each => each.sample == SampleId(index)) {
        is_cleared((old samples)[index], sample, instrument, control, now)
      } else {
        identical(sample, (old samples)[index])
      }
    }

    samples[Int(cleared.sample)].release(now, cleared)
  }
}

// The group stays here, so that a report that's only late can still release it.
pub fn Station.mark_overdue(edit self, edit samples: [Sample]) {
  proved require @group is not none and @accounts_for(samples)
  claim @accounts_for(samples) and @differs_only_in_overdue_mark(old self)
  claim changes_just(
    @held(),
    old samples,
    samples,
    (was, sample) => is_marked_overdue(was, sample, @journal.instrument),
  )

  edit group = @group else panic("only work that's out can be overdue")
  for done, id in group.samples {
    invariant changes_just(
      group.samples[..done],
      old samples,
      samples,
      (was, sample) => is_marked_overdue(was, sample, @journal.instrument),
    )

    samples[Int(id)].mark_overdue(@journal.instrument)
  }

  group.was_overdue = true
}

fn Station.spoil(self, flaw: Flaw, edit samples: [Sample]) {
  // It spoils the open attempt of each sample in this instrument's group, and touches no other.
  claim changes_just(
    @held(),
    old samples,
    samples,
    (was, sample) => is_spoiled(was, sample, @journal.instrument, flaw),
  )

  group = @group else return
  for done, id in group.samples {
    invariant changes_just(
      group.samples[..done],
      old samples,
      samples,
      (was, sample) => is_spoiled(was, sample, @journal.instrument, flaw),
    )

    samples[Int(id)].spoil(@journal.instrument, flaw)
  }
}
