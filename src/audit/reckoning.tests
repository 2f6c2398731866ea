// The audit's own account of what happened, from the scenario and the instruments' own logs. It
// calls none of the nodes' rules or the claims' words, so that one slip can't change both.
import ../entries { Entry }
import ../lab { Level, SampleId }
import ../samples { Attempt }
import ../scenario { InstrumentSetup, Period, Scenario }
import ../simulation { History }

fn is_in(periods: [Period], minute: Int) -> Bool {
  periods.any(period => period.from <= minute < (period.until else (minute + 1)))
}

pub fn bias(setup: InstrumentSetup, minute: Int) -> Level {
  setup.drifts
    .filter(drift => is_in([Period { from: drift.from, until: drift.until }], minute))
    .sum(drift => drift.bias)
}

// The minutes from `first` to `last` in which the instrument has power and isn't paused.
pub fn working_minutes(setup: InstrumentSetup, first: Int, last: Int) -> List<Int> {
  List
    .filled_by(last + 1 - first, offset => first + offset)
    .filter(minute => not is_in(setup.power_cuts, minute) and not is_in(setup.pauses, minute))
}

// A group is stretched if its closing control passed, but later than `max_gap` allows.
pub type Fate = passed | stretched | failed | restarted | unfinished

// One draw from a sample, with the log from the entry before it to the one that ended its group.
pub data Draw { fate: Fate, entries: List<Entry> }

pub fn is_good(entry: Entry) -> Bool { entry.event is :control(level) and 9 <= level <= 11 }
pub fn ends_group(entry: Entry) -> Bool { entry.event is :control(_) | :restarted }

pub fn draws(lab: Scenario, log: [Entry], sample: SampleId) -> List<Draw> {
  var found = List<Draw>()
  for index, entry in log {
    if not (entry.event is :drew(group) and group.has(sample)) { continue }
    first = log[..index].find_last_where(ends_group) else panic("a draw before any control")
    expect is_good(log[first])
    length = log[index..].find_where(ends_group) else {
      found.push(Draw { fate: :unfinished, entries: log[first..] })
      continue
    }

    last = log[index + length]
    fate: Fate = if is_good(last) {
      if lab.control.max_gap is some(max_gap) and last.at - log[first].at > max_gap {
        :stretched
      } else {
        :passed
      }
    } else if last.event is :restarted {
      :restarted
    } else {
      :failed
    }

    found.push(Draw { fate, entries: log[first..index + length + 1] })
  }

  found
}

// A group that's drawn in this minute, after this much of the log, would close within any limit.
pub fn fits(lab: Scenario, index: Int, log: [Entry], drawn_at: Int, group_size: Int) -> Bool {
  opening = log.last_where(ends_group) else panic("a group before any control")
  expect is_good(opening)
  max_gap = lab.control.max_gap else return true
  drawn_at + (group_size + 1) * lab.instruments[index].minutes - opening.at <= max_gap
}

// The minute of an attempt's draw, by the instrument's own log, if the desk has read that far.
pub fn known_draw(history: History, attempt: Attempt) -> Int? {
  (try history.log_read(Int(attempt.instrument)).get(attempt.entry_number)).at
}

// Of two draws in one minute, the later offer's counts.
fn latest_draw(history: History, attempts: [Attempt]) -> Attempt? {
  minute = try attempts.filter_map(attempt => known_draw(history, attempt)).max()
  attempts.filter(attempt => known_draw(history, attempt) == minute).last()
}

// The instrument that drew from the sample last, by the logs that the desk has read.
pub fn last_holder(history: History, attempts: [Attempt]) -> Int? {
  latest_draw(history, attempts).map(attempt => Int(attempt.instrument))
}

// Which of these attempts the report has to name.
pub fn attempt_to_name(history: History, attempts: [Attempt]) -> Attempt? {
  last = try attempts.last()
  if known_draw(history, last) is none { last } else { latest_draw(history, attempts) }
}

// The instruments whose logs clear the sample, as far as the desk has read them, in input order.
pub fn cleared_by(lab: Scenario, history: History, sample: SampleId) -> List<Int> {
  List
    .filled_by(lab.instruments.size, index => index)
    .filter(index => draws(lab, history.log_read(index), sample).any(draw => draw.fate is :passed))
}

pub fn is_pulled_back(attempt: Attempt) -> Bool { attempt.was_overdue or attempt.flaw is not none }
