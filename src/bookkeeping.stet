// What it means for the desk's record of a sample to agree with an instrument's log. These are
// rules 2, 3 and 7 of NOTES.md, in the words that claims use. None of this runs.
import ./entries { Entry, is_passing_control, opening_control }
import ./lab { Control, InstrumentId, Minute, SampleId }
import ./samples { Attempt, Flaw, Sample }

// Every draw in the log is charged as an attempt, and the log bears out every attempt.
pub spec fn matches_log(
  sample: Sample,
  instrument: InstrumentId,
  control: Control,
  log: [Entry],
) -> Bool {
  (every number, entry in log {
    if entry.shows_draw(sample.id) { sample.is_charged(instrument, number) }
  })
    and every attempt in sample.attempts {
      if attempt.instrument == instrument { is_borne_out(attempt, sample.id, control, log) }
    }
}

// An attempt is either unanswered or drawn. A draw is closed by the first control or restart after
// it. Its flaw names that entry just if it's a failed control, a restart or a passing control
// that's too far from the one before the draw, overdue or not.
pub spec fn is_borne_out(
  attempt: Attempt,
  sample: SampleId,
  control: Control,
  log: [Entry],
) -> Bool {
  answer = attempt.entry_number
  if answer >= log.size {
    answer == log.size and attempt.stage is :offered and attempt.flaw is none
  } else if ending(log, answer) is some(end) {
    log[answer].shows_draw(sample)
      and attempt.drawn_at == log[answer].at
      and attempt.stage is :closed
      and attempt.flaw == flaw_shown_by(opening_control(log[..answer], control), end, control)
  } else {
    log[answer].shows_draw(sample)
      and attempt.drawn_at == log[answer].at
      and attempt.stage is :drawn
      and attempt.flaw is none
  }
}

// The first control or restart from this entry on.
pub spec fn ending(log: [Entry], number: Size) -> Entry? {
  if number >= log.size { return none }
  log[number..].first_where(entry => entry.ends_group())
}

pub spec fn flaw_shown_by(opening: Entry?, end: Entry, control: Control) -> Flaw? {
  if is_passing_control(end, control) {
    if opening is some(first) and not control.allows_gap(first.at, end.at) { return :long_gap }
    return none
  }

  if end.event is :restarted { :restart } else { :failed_control }
}

pub proof fn ending_after_one_more(log: [Entry], entry: Entry, number: Size) {
  about ending(log + [entry], number)

  require number <= log.size

  claim ending(log + [entry], number)
    == if ending(log, number) is some(end) {
      some(end)
    } else if entry.ends_group() {
      some(entry)
    } else {
      none
    }
}

spec fn open_index(sample: Sample, instrument: InstrumentId) -> Size? {
  sample.attempts.find_where(attempt => attempt.is_open_on(instrument))
}

pub spec fn is_same_sample(before: Sample, after: Sample) -> Bool {
  after.id == before.id
    and after.collected_ml == before.collected_ml
    and after.arrives == before.arrives
    and after.deadline == before.deadline
}

pub spec fn is_offered(before: Sample, after: Sample, attempt: Attempt) -> Bool {
  is_same_sample(before, after)
    and before.outcome is none
    and after.outcome is none
    and after.attempts == before.attempts + [attempt]
}

// The open attempt is confirmed if it was drawn, and otherwise taken off the record.
pub spec fn is_answered(
  before: Sample,
  after: Sample,
  instrument: InstrumentId,
  drawn_at: Minute?,
) -> Bool {
  open = open_index(before, instrument) else return false
  is_same_sample(before, after)
    and after.outcome == before.outcome
    and after.attempts
      == if drawn_at is not none {
        before.attempts.with_item_at(open, Attempt {
          ..before.attempts[open],
          stage: :drawn,
          drawn_at,
        })
      } else {
        before.attempts.without(open)
      }
}

// The open attempt is marked as overdue and stays open, and no other changes.
pub spec fn is_marked_overdue(before: Sample, after: Sample, instrument: InstrumentId) -> Bool {
  open = open_index(before, instrument) else return false
  is_same_sample(before, after)
    and after.outcome == before.outcome
    and after.attempts
      == before.attempts.with_item_at(open, Attempt { ..before.attempts[open], was_overdue: true })
}

// The open attempt is closed with this flaw, and no other changes.
pub spec fn is_spoiled(
  before: Sample,
  after: Sample,
  instrument: InstrumentId,
  flaw: Flaw,
) -> Bool {
  open = open_index(before, instrument) else return false
  is_same_sample(before, after)
    and after.outcome == before.outcome
    and after.attempts == before.attempts.with_item_at(open, Attempt {
      ..before.attempts[open],
      stage: :closed,
      flaw,
    })
}

// The open attempt is closed, and its result is released unless it's late or not the first.
pub spec fn is_cleared(
  before: Sample,
  after: Sample,
  instrument: InstrumentId,
  control: Control,
  now: Minute,
) -> Bool {
  open = open_index(before, instrument) else return false
  is_same_sample(before, after)
    and after.attempts
      == before.attempts.with_item_at(open, Attempt { ..before.attempts[open], stage: :closed })
    and if before.outcome is none and now <= before.deadline {
      after.outcome is some(:released(at, cleared))
        and at == now
        and cleared.bracket.control == control
    } else {
      after.outcome == before.outcome
    }
}

// All that reading the entry that comes after `log` does to a sample's record.
pub spec fn follows(
  before: Sample,
  after: Sample,
  entry: Entry,
  control: Control,
  now: Minute,
  log: [Entry],
) -> Bool {
  instrument = entry.instrument
  if before.is_offered_to(instrument) {
    is_answered(before, after, instrument, entry.draw_minute(before.id))
  } else if not (before.is_open_on(instrument) and entry.ends_group()) {
    identical(after, before) and not entry.shows_draw(before.id)
  } else if flaw_shown_by(opening_control(log, control), entry, control) is some(flaw) {
    is_spoiled(before, after, instrument, flaw)
  } else {
    is_cleared(before, after, instrument, control, now)
  }
}

pub proof fn following_keeps_matching(
  before: Sample,
  after: Sample,
  entry: Entry,
  control: Control,
  now: Minute,
  log: [Entry],
) {
  require matches_log(before, entry.instrument, control, log)
  require follows(before, after, entry, control, now, log)
  claim matches_log(after, entry.instrument, control, log + [entry])
}

// Whatever one instrument did, the attempts on the others are as they were.
pub spec fn is_same_elsewhere(before: Sample, after: Sample, instrument: InstrumentId) -> Bool {
  is_same_sample(before, after)
    and (every attempt in before.attempts {
      attempt.instrument == instrument or after.attempts.has(attempt)
    })
    and (every attempt in after.attempts {
      attempt.instrument == instrument or before.attempts.has(attempt)
    })
}

// Reading a log begins no attempt, calls none overdue, and reaches no outcome but a release. A
// result that it clears in time leaves the sample with an outcome.
pub spec fn is_after_reading(before: Sample, after: Sample, control: Control, now: Minute) -> Bool {
  if before.attempts.all(attempt => attempt.stage is :closed) { return identical(after, before) }
  is_same_sample(before, after)
    and (after.outcome == before.outcome
      or (before.outcome is none
        and after.outcome is some(:released(at, cleared))
        and at == now
        and cleared.bracket.control == control))
    and (after.outcome is not none or now > before.deadline or every attempt in after.attempts {
      if attempt.has_passed() { before.attempts.has(attempt) }
    })
    and every attempt in after.attempts {
      any was in before.attempts {
        attempt
          == Attempt { ..was, stage: attempt.stage, drawn_at: attempt.drawn_at, flaw: attempt.flaw }
      }
    }
}

// Each of these samples has changed in this way, and no other has changed at all.
pub spec fn changes_just(
  ids: [SampleId],
  before: [Sample],
  after: [Sample],
  change: fn(Sample, Sample) -> Bool,
) -> Bool {
  after.size == before.size and every index, sample in after {
    if ids.has(SampleId(index)) {
      change(before[index], sample)
    } else {
      identical(sample, before[index])
    }
  }
}
