// Audits what a run leaves behind: the desk's record of each sample, and each instrument's log.
import ../entries { Entry }
import ../lab { InstrumentId, SampleId }
import ../samples { Sample }
import ../scenario { InstrumentSetup, Scenario }
import ../simulation { History }
import ./reckoning {
  attempt_to_name, bias, draws, fits, is_good, is_pulled_back, last_holder, working_minutes,
}

pub fn audit_records(lab: Scenario, history: History) {
  expect history.samples.size == lab.samples.size
  for sample in history.samples {
    audit_outcome(lab, history, sample)
    audit_volume(lab, history, sample)
    audit_attempts(lab, history, sample)
  }

  for index, log in history.logs {
    audit_gaps(lab, index, log)
    audit_work(lab, lab.instruments[index], log)
  }
}

// Rules 1, 5 and 9. The outcome came by the deadline, and a result is one that was really measured
// between two passing controls.
fn audit_outcome(lab: Scenario, history: History, sample: Sample) {
  given = lab.samples[Int(sample.id)]
  match sample.outcome else panic("a sample has no outcome") {
    :recollect(at, _) => expect at <= given.deadline
    :released(at, cleared) => {
      index = Int(cleared.bracket.closing().instrument)
      setup = lab.instruments[index]
      opened = cleared.bracket.opening().at
      closed = cleared.bracket.closing().at
      expect closed < at <= given.deadline
      if lab.control.max_gap is some(max_gap) { expect closed - opened <= max_gap }
      expect draws(lab, history.logs[index], sample.id)
        .any(draw => draw.fate is :passed and draw.entries == cleared.bracket.entries)
      expect not setup.power_cuts.any(cut => opened <= cut.from <= closed)
      expect bias(setup, opened).abs() <= 1 and bias(setup, closed).abs() <= 1
      expect cleared.bracket.entries.any(
        entry => entry.event == :reading(sample.id, cleared.level)
          and cleared.level == given.level + bias(setup, entry.at)
      )
    }
  }
}

// Rule 2. The desk also holds back the volume of offers that were never answered.
fn audit_volume(lab: Scenario, history: History, sample: Sample) {
  var left: Int = lab.samples[Int(sample.id)].ml
  for index, setup in lab.instruments {
    drawn = draws(lab, history.logs[index], sample.id).size
    attempts = sample.attempts.filter(attempt => attempt.instrument == InstrumentId(index))
    unanswered = attempts.count(attempt => attempt.stage is :offered)
    expect unanswered <= 1 and attempts.size - unanswered <= drawn <= attempts.size
    left -= attempts.size * setup.ml
  }

  expect left == sample.left_ml and left >= 0
}

// Rules 3, 4 and 10. Each draw was offered in time and to the right instrument, and was pulled back
// only for what really happened.
fn audit_attempts(lab: Scenario, history: History, sample: Sample) {
  for index in 1..sample.attempts.size {
    before = sample.attempts[..index]
    instrument = sample.attempts[index].instrument
    expect is_pulled_back(before[index - 1]) and last_holder(history, before) != Int(instrument)
    expect attempt_to_name(history, before)?.instrument != instrument
  }

  for index, setup in lab.instruments {
    attempts = sample.attempts.filter(attempt => attempt.instrument == InstrumentId(index))
    for turn, draw in draws(lab, history.logs[index], sample.id) {
      attempt = attempts[turn]
      expect history.logs[index][attempt.entry_number].event is :drew(ids) and ids.has(sample.id)
      drawn_at = history.logs[index][attempt.entry_number].at
      expect lab.samples[Int(sample.id)].arrives <= attempt.offered_at < drawn_at

      // But for its paused minutes, the group closes in time.
      if draw.fate is :passed | :stretched | :failed {
        worked = working_minutes(setup, drawn_at + 1, draw.entries[draw.entries.size - 1].at).size
        expect drawn_at + worked + lab.network.max_delay <= sample.deadline
        if draw.fate is :stretched {
          expect drawn_at + worked < draw.entries[draw.entries.size - 1].at
        }
      }

      match attempt.flaw {
        some(:failed_control) => expect draw.fate is :failed
        some(:restart) => expect draw.fate is :restarted
        some(:long_gap) => expect draw.fate is :stretched
        none => expect draw.fate is :passed or attempt.stage is not :closed
      }

      if attempt.was_overdue {
        expect lab.network.loss_percent > 0
          or setup.outages.size + setup.power_cuts.size + setup.pauses.size > 0
      }
    }
  }
}

// Rule 9. Every group fits, and an idle instrument starts a control just when none would.
fn audit_gaps(lab: Scenario, index: Int, log: [Entry]) {
  var is_idle = false
  for number, entry in log {
    before = log[..number]
    if entry.event is :drew(group) {
      expect fits(lab, index, before, entry.at, max(group.size, 1))
      is_idle = group.is_empty()
      continue
    }

    if is_idle and entry.event is :control(_) {
      setup = lab.instruments[index]
      worked = working_minutes(setup, log[number - 1].at, entry.at)
      start = worked.size - 1 - setup.minutes
      expect fits(lab, index, before, worked[start - 1], 1)
        and not fits(lab, index, before, worked[start], 1)
    }

    is_idle = is_good(entry)
  }
}

// Rule 11. An instrument writes only in its working minutes, and restarts in the first of them
// after a power cut. Otherwise it measures all that it drew, in turn, and only those minutes count.
fn audit_work(lab: Scenario, setup: InstrumentSetup, log: [Entry]) {
  var rack = List<SampleId>(), is_idle = false
  for number, entry in log {
    since = if number == 0 { 0 } else { log[number - 1].at }
    worked = working_minutes(setup, since, entry.at)
    expect worked.last() == entry.at
    cut = setup.power_cuts.map(each => each.from).filter(from => since <= from <= entry.at).min()
    expect (entry.event is :restarted) == (cut is not none)
    if cut is some(from) { expect working_minutes(setup, from, entry.at).size == 1 }
    if entry.event is :reading(_, _) | :control(_) and not is_idle {
      expect worked.size - 1 == setup.minutes
    }

    match entry.event {
      :restarted => rack.clear()
      :drew(group) => {
        expect is_idle
        rack = group
      }
      :reading(id, level) => {
        expect rack.remove(0) == id and level == lab.samples[Int(id)].level + bias(setup, entry.at)
      }
      :control(level) => expect rack.is_empty() and level == 10 + bias(setup, entry.at)
    }

    is_idle = is_good(entry) or entry.event == :drew([])
  }
}
