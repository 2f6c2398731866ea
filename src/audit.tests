// Runs generated labs, and audits the desk's decisions against what really happened: the scenario's
// faults and the instruments' own logs. It uses none of the nodes' rules.
import random
import ./entries { Entry }
import ./lab { Control, InstrumentId, Level, Minute, SampleId }
import ./messages { Offer }
import ./network { Conditions }
import ./report
import ./samples { Attempt, Flaw, Obstacle, Sample }
import ./scenario { Drift, InstrumentSetup, Period, SampleSetup, Scenario }
import ./simulation { History, World }

fn some_periods(edit rng: random.Rng) -> List<Period> {
  List.filled_by(rng.below(3), _ => {
    from = rng.below(80)
    Period { from, until: if rng.below(8) == 0 { none } else { from + 1 + rng.below(30) } }
  })
}

fn some_instrument(edit rng: random.Rng, index: Int) -> InstrumentSetup {
  biases: [Level; 4] = [-3, 0.5, 1, 1.001]
  InstrumentSetup {
    name: "meter {index}",
    minutes: 1 + rng.below(4),
    ml: 1 + rng.below(10),
    group_size: 1 + rng.below(5),
    drifts: some_periods(edit rng)
      .map(period => Drift { from: period.from, until: period.until, bias: biases[rng.below(4)] }),
    power_cuts: some_periods(edit rng),
    outages: some_periods(edit rng),
  }
}

fn some_lab(seed: Int) -> Scenario {
  var rng = random.new(seed)
  Scenario {
    control: Control { known: 10, tolerance: 1 },
    instruments: List.filled_by(1 + rng.below(4), index => some_instrument(edit rng, index)),
    samples: List.filled_by(rng.below(25), index => SampleSetup {
      name: "tap {index}",
      ml: rng.below(40),
      deadline: 5 * rng.below(30),
      level: Level.units(1000 * index),
    }),
    network: Conditions {
      loss_percent: 20 * rng.below(4),
      duplicate_percent: 30 * rng.below(3),
      max_delay: 1 + rng.below(5),
    },
    patience: rng.below(12),
  }
}

// The same lab, with most of its samples arriving later, and some too late. Most have a limit
// between controls, which is often the least that's allowed.
fn some_day(seed: Int) -> Scenario {
  var lab = some_lab(seed), rng = random.stream(seed, 1)
  for edit sample in lab.samples {
    if rng.below(4) > 0 { sample.arrives = rng.below(sample.deadline + 10) }
  }

  slowest = lab.instruments.map(setup => setup.minutes).max() else panic("no instruments")
  if rng.below(4) > 0 {
    lab.control.max_gap = 2 * slowest + 2 * lab.network.max_delay + rng.below(3) * rng.below(10)
  }

  lab
}

// The same day, with long and short pauses. They may overlap each other, and any other fault.
fn some_paused_day(seed: Int) -> Scenario {
  var lab = some_day(seed), rng = random.stream(seed, 2)
  for edit setup in lab.instruments {
    setup.pauses = some_periods(edit rng)
    for _ in 0..rng.below(6) {
      from = rng.below(80)
      setup.pauses.push(Period { from, until: from + 1 + rng.below(4) })
    }
  }

  lab
}

// A small lab whose instruments go quiet for about as long as the desk waits, so that an overdue
// offer or report races with the rerun that replaced it.
fn some_race(seed: Int) -> Scenario {
  var rng = random.new(seed)
  max_delay = [1, 6, 12][rng.below(3)]
  biases: [Level; 3] = [0.5, 5, 5]
  instruments = List.filled_by(2 + rng.below(2), index => {
    // The first is the fastest, so it tends to get the first offer.
    minutes = if index == 0 { 1 } else { 2 + rng.below(2) }
    from = 3 + rng.below(3)
    until = 6 + 2 * max_delay + rng.below(8)
    quiet = Period { from, until }
    is_quiet = index == 0 or rng.below(4) == 0
    is_paused = rng.below(4) > 0
    InstrumentSetup {
      name: "meter {index}",
      minutes,
      ml: 5 + 5 * rng.below(3),
      group_size: 1 + rng.below(2),
      drifts: [Drift { from: 4, until: until + rng.below(40), bias: biases[rng.below(3)] }],
      outages: if is_quiet and not is_paused { [quiet] } else { [] },
      pauses: if is_quiet and is_paused { [quiet] } else { [] },
    }
  })

  Scenario {
    control: Control { known: 10, tolerance: 1 },
    instruments,
    samples: List.filled_by(1 + rng.below(2), index => SampleSetup {
      name: "tap {index}",
      ml: 20 + 5 * rng.below(8),
      deadline: 40 + rng.below(120),
      level: Level.units(1000 * index),
    }),
    network: Conditions { duplicate_percent: 30 * rng.below(2), max_delay },
    patience: rng.below(2),
  }
}

fn is_in(periods: [Period], minute: Int) -> Bool {
  periods.any(period => period.from <= minute < (period.until else (minute + 1)))
}

fn bias(setup: InstrumentSetup, minute: Int) -> Level {
  setup.drifts
    .filter(drift => is_in([Period { from: drift.from, until: drift.until }], minute))
    .sum(drift => drift.bias)
}

// The minutes from `first` to `last` in which the instrument has power and isn't paused.
fn working_minutes(setup: InstrumentSetup, first: Int, last: Int) -> List<Int> {
  List
    .filled_by(last + 1 - first, offset => first + offset)
    .filter(minute => not is_in(setup.power_cuts, minute) and not is_in(setup.pauses, minute))
}

// A group is stretched if its closing control passed, but later than `max_gap` allows.
type Fate = passed | stretched | failed | restarted | unfinished

// One draw from a sample, with the log from the entry before it to the one that ended its group.
data Draw { fate: Fate, entries: List<Entry> }

fn is_good(entry: Entry) -> Bool { entry.event is :control(level) and 9 <= level <= 11 }
fn ends_group(entry: Entry) -> Bool { entry.event is :control(_) | :restarted }

fn draws(lab: Scenario, log: [Entry], sample: SampleId) -> List<Draw> {
  var found = List<Draw>()
  for index, entry in log {
    if not (entry.event is :drew(group) and group.has(sample)) { continue }
    first = log[..index].find_last_where(ends_group) else panic("a draw before any control")
    expect is_good(log[first])
    length = log[index..].find_where(ends_group) else {
      found.push(Draw { fate: :unfinished, entries: log[first..] })
      continue
    }

    last = log[index + length]
    fate: Fate = if is_good(last) {
      if lab.control.max_gap is some(max_gap) and last.at - log[first].at > max_gap {
        :stretched
      } else {
        :passed
      }
    } else if last.event is :restarted {
      :restarted
    } else {
      :failed
    }

    found.push(Draw { fate, entries: log[first..index + length + 1] })
  }

  found
}

// The minute of an attempt's draw, by the instrument's own log, if the desk has read that far.
fn known_draw(history: History, attempt: Attempt) -> Int? {
  (try history.log_read(Int(attempt.instrument)).get(attempt.entry_number)).at
}

// Of two draws in one minute, the later offer's counts.
fn latest_draw(history: History, attempts: [Attempt]) -> Attempt? {
  minute = try attempts.filter_map(attempt => known_draw(history, attempt)).max()
  attempts.filter(attempt => known_draw(history, attempt) == minute).last()
}

// The instrument that drew from the sample last, by the logs that the desk has read.
fn last_holder(history: History, attempts: [Attempt]) -> Int? {
  latest_draw(history, attempts).map(attempt => Int(attempt.instrument))
}

// Which of these attempts the report has to name.
fn attempt_to_name(history: History, attempts: [Attempt]) -> Attempt? {
  last = try attempts.last()
  if known_draw(history, last) is none { last } else { latest_draw(history, attempts) }
}

fn is_pulled_back(attempt: Attempt) -> Bool { attempt.was_overdue or attempt.flaw is not none }

fn audit_outcome(lab: Scenario, history: History, sample: Sample) {
  given = lab.samples[Int(sample.id)]
  match sample.outcome else panic("a sample has no outcome") {
    :recollect(at, _) => expect at <= given.deadline
    :released(at, cleared) => {
      index = Int(cleared.bracket.closing().instrument)
      setup = lab.instruments[index]
      opened = cleared.bracket.opening().at
      closed = cleared.bracket.closing().at
      expect closed < at <= given.deadline
      if lab.control.max_gap is some(max_gap) { expect closed - opened <= max_gap }
      expect draws(lab, history.logs[index], sample.id)
        .any(draw => draw.fate is :passed and draw.entries == cleared.bracket.entries)
      expect not setup.power_cuts.any(cut => opened <= cut.from <= closed)
      expect bias(setup, opened).abs() <= 1 and bias(setup, closed).abs() <= 1
      expect cleared.bracket.entries.any(
        entry => entry.event == :reading(sample.id, cleared.level)
          and cleared.level == given.level + bias(setup, entry.at)
      )
    }
  }
}

// The desk also holds back the volume of offers that were never answered.
fn audit_volume(lab: Scenario, history: History, sample: Sample) {
  var left: Int = lab.samples[Int(sample.id)].ml
  for index, setup in lab.instruments {
    drawn = draws(lab, history.logs[index], sample.id).size
    attempts = sample.attempts.filter(attempt => attempt.instrument == InstrumentId(index))
    unanswered = attempts.count(attempt => attempt.stage is :offered)
    expect unanswered <= 1 and attempts.size - unanswered <= drawn <= attempts.size
    left -= attempts.size * setup.ml
  }

  expect left == sample.left_ml and left >= 0
}

fn audit_attempts(lab: Scenario, history: History, sample: Sample) {
  for index in 1..sample.attempts.size {
    before = sample.attempts[..index]
    instrument = sample.attempts[index].instrument
    expect is_pulled_back(before[index - 1]) and last_holder(history, before) != Int(instrument)
    expect attempt_to_name(history, before)?.instrument != instrument
  }

  for index, setup in lab.instruments {
    attempts = sample.attempts.filter(attempt => attempt.instrument == InstrumentId(index))
    for turn, draw in draws(lab, history.logs[index], sample.id) {
      attempt = attempts[turn]
      expect history.logs[index][attempt.entry_number].event is :drew(ids) and ids.has(sample.id)
      drawn_at = history.logs[index][attempt.entry_number].at
      expect lab.samples[Int(sample.id)].arrives <= attempt.offered_at < drawn_at

      // But for its paused minutes, the group closes in time.
      if draw.fate is :passed | :stretched | :failed {
        worked = working_minutes(setup, drawn_at + 1, draw.entries[draw.entries.size - 1].at).size
        expect drawn_at + worked + lab.network.max_delay <= sample.deadline
        if draw.fate is :stretched {
          expect drawn_at + worked < draw.entries[draw.entries.size - 1].at
        }
      }

      match attempt.flaw {
        some(:failed_control) => expect draw.fate is :failed
        some(:restart) => expect draw.fate is :restarted
        some(:long_gap) => expect draw.fate is :stretched
        none => expect draw.fate is :passed or attempt.stage is not :closed
      }

      if attempt.was_overdue {
        expect lab.network.loss_percent > 0
          or setup.outages.size + setup.power_cuts.size + setup.pauses.size > 0
      }
    }
  }
}

// A group that's drawn in this minute, after this much of the log, would close within any limit.
fn fits(lab: Scenario, index: Int, log: [Entry], drawn_at: Int, group_size: Int) -> Bool {
  opening = log.last_where(ends_group) else panic("a group before any control")
  expect is_good(opening)
  max_gap = lab.control.max_gap else return true
  drawn_at + (group_size + 1) * lab.instruments[index].minutes - opening.at <= max_gap
}

// Rule 9. Every group fits, and an idle instrument starts a control just when none would.
fn audit_gaps(lab: Scenario, index: Int, log: [Entry]) {
  var is_idle = false
  for number, entry in log {
    before = log[..number]
    if entry.event is :drew(group) {
      expect fits(lab, index, before, entry.at, max(group.size, 1))
      is_idle = group.is_empty()
      continue
    }

    if is_idle and entry.event is :control(_) {
      setup = lab.instruments[index]
      worked = working_minutes(setup, log[number - 1].at, entry.at)
      start = worked.size - 1 - setup.minutes
      expect fits(lab, index, before, worked[start - 1], 1)
        and not fits(lab, index, before, worked[start], 1)
    }

    is_idle = is_good(entry)
  }
}

// Rule 11. An instrument writes only in its working minutes, and restarts in the first of them
// after a power cut. Otherwise it measures all that it drew, in turn, and only those minutes count.
fn audit_work(lab: Scenario, setup: InstrumentSetup, log: [Entry]) {
  var rack = List<SampleId>(), is_idle = false
  for number, entry in log {
    since = if number == 0 { 0 } else { log[number - 1].at }
    worked = working_minutes(setup, since, entry.at)
    expect worked.last() == entry.at
    cut = setup.power_cuts.map(each => each.from).filter(from => since <= from <= entry.at).min()
    expect (entry.event is :restarted) == (cut is not none)
    if cut is some(from) { expect working_minutes(setup, from, entry.at).size == 1 }
    if entry.event is :reading(_, _) | :control(_) and not is_idle {
      expect worked.size - 1 == setup.minutes
    }

    match entry.event {
      :restarted => rack.clear()
      :drew(group) => {
        expect is_idle
        rack = group
      }
      :reading(id, level) => {
        expect rack.remove(0) == id and level == lab.samples[Int(id)].level + bias(setup, entry.at)
      }
      :control(level) => expect rack.is_empty() and level == 10 + bias(setup, entry.at)
    }

    is_idle = is_good(entry) or entry.event == :drew([])
  }
}

table reason_words(was_overdue: Bool, flaw: Flaw?) -> Str? {
  false | none                  => none
  false | some(:failed_control) => "failed control"
  false | some(:restart)        => "restart"
  false | some(:long_gap)       => "controls too far apart"
  true  | none                  => "report overdue"
  true  | some(:failed_control) => "report overdue, then failed control"
  true  | some(:restart)        => "report overdue, then restart"
  true  | some(:long_gap)       => "report overdue, then controls too far apart"
}

const unanswered_mark = " (offer unanswered)"

const obstacle_words = [
  "no other instrument to rerun it",
  "too little left",
  "no instrument can finish in time",
  "no result by the deadline",
  "not here by the deadline",
]

// The rows of a printed list, each with its cells joined by bars.
fn printed_rows(section: Str, title: Str) -> List<Text> {
  lines = section.lines()
  rows = lines[min(2, lines.size)..].map(
    line => line.split_text("  ")
      .filter(cell => not cell.is_blank())
      .map(cell => cell.trim())
      .join("|")
  )
  expect lines[0] == "{title}: {rows.size}"
  rows
}

fn expected_reruns(lab: Scenario, history: History) -> List<Text> {
  var rows = List<(Int, Int, Int, Text)>()
  for index, given in lab.samples {
    attempts = history.samples[index].attempts
    for turn in 1..attempts.size {
      at = attempts[turn].offered_at
      before = attempt_to_name(history, attempts[..turn]) else panic("a rerun of nothing")
      from = lab.instruments[Int(before.instrument)].name
      to = lab.instruments[Int(attempts[turn].instrument)].name
      reason =
        reason_words(before.was_overdue, before.flaw) else panic("a trusted attempt was rerun")
      mark = if attempts[turn].stage is :offered { unanswered_mark } else { "" }
      why = reason + mark
      rows.push((at, given.deadline, index, "{given.name}|{at}|{given.deadline}|{from}|{to}|{why}"))
    }
  }

  rows.sorted().map(row => row.3)
}

// Each sample is printed once, as released or to be collected again, and so is each of its reruns.
fn audit_report(lab: Scenario, history: History) {
  var released = List<Text>(), recollect = List<Text>()
  for index, given in lab.samples {
    sample = history.samples[index]
    var ending = "{given.deadline}|{sample.left_ml}"
    if sample.attempts.any(attempt => attempt.stage is :offered) {
      answered = sample.attempts.filter(attempt => attempt.stage is not :offered)
      ending += " to {given.ml - answered.sum(attempt => attempt.ml)}"
    }

    match sample.outcome else panic("a sample has no outcome") {
      :released(at, cleared) => {
        entries = cleared.bracket.entries
        meter = lab.instruments[Int(entries[0].instrument)].name
        controls = "{entries[0].at} and {entries[entries.size - 1].at}"
        released.push("{given.name}|{cleared.level}|{meter}|{controls}|{at}|{ending}")
      }
      :recollect(at, obstacle) => {
        var row = "{given.name}|{at}|{ending}|{obstacle_words[Int(obstacle)]}"
        if attempt_to_name(history, sample.attempts) is some(last)
            and reason_words(last.was_overdue, last.flaw) is some(reason) {
          row += " ({reason} on {lab.instruments[Int(last.instrument)].name})"
        }

        recollect.push(row)
      }
    }
  }

  output = report.outcomes(lab, history.samples)
  sections = output.split_text("\n\n").list()
  expect sections.size == 3
  expect printed_rows(sections[0], "Released") == released
  expect printed_rows(sections[1], "Reruns") == expected_reruns(lab, history)
  expect printed_rows(sections[2], "Collect again") == recollect
}

fn audit(lab: Scenario, seed: Int) -> ignorable History {
  history = simulation.run(lab, seed)
  expect history.samples.size == lab.samples.size
  for sample in history.samples {
    audit_outcome(lab, history, sample)
    audit_volume(lab, history, sample)
    audit_attempts(lab, history, sample)
  }

  for index, log in history.logs {
    audit_gaps(lab, index, log)
    audit_work(lab, lab.instruments[index], log)
  }

  audit_report(lab, history)

  history
}

// When the desk would hear the closing control of a group that it offered now, at the latest.
fn heard_by(lab: Scenario, now: Minute, index: Int, group_size: Int) -> Int {
  now + 2 * lab.network.max_delay + (group_size + 1) * lab.instruments[index].minutes
}

fn could_take(lab: Scenario, now: Minute, history: History, index: Int, sample: Sample) -> Bool {
  lab.samples[Int(sample.id)].arrives <= now
    and last_holder(history, sample.attempts) != index
    and lab.instruments[index].ml <= sample.left_ml
    and heard_by(lab, now, index, 1) <= lab.samples[Int(sample.id)].deadline
}

// Rules 4, 9 and 10, for an offer that's going out for the first time.
fn audit_new_offer(lab: Scenario, now: Minute, history: History, index: Int, offer: Offer) {
  samples = history.samples
  log = history.logs[index][..offer.entry_number]
  deadlines = offer.tickets.map(ticket => lab.samples[Int(ticket.sample)].deadline)
  expect 1 <= deadlines.size <= lab.instruments[index].group_size and deadlines.is_sorted()
  expect heard_by(lab, now, index, deadlines.size) <= deadlines[0]
  expect fits(lab, index, log, now + lab.network.max_delay, deadlines.size)
  for ticket in offer.tickets {
    sample = samples[Int(ticket.sample)]
    expect ticket.finish_by + lab.network.max_delay == lab.samples[Int(sample.id)].deadline
    expect lab.samples[Int(sample.id)].arrives <= now
      and last_holder(history, sample.attempts) != index
    expect sample.attempts.last() is some(last)
      and Int(last.instrument) == index
      and last.offered_at == now
  }

  // What's left waiting is later in the queue than all of these, and there was no room for it.
  last = offer.tickets[offer.tickets.size - 1].sample
  for sample in samples {
    is_waiting = sample.outcome is none and sample.attempts.all(is_pulled_back)
    if not (is_waiting and could_take(lab, now, history, index, sample)) { continue }
    expect (lab.samples[Int(last)].deadline, Int(last))
      < (lab.samples[Int(sample.id)].deadline, Int(sample.id))
    expect deadlines.size == lab.instruments[index].group_size
      or heard_by(lab, now, index, deadlines.size + 1) > deadlines[0]
      or not fits(lab, index, log, now + lab.network.max_delay, deadlines.size + 1)
  }
}

// Rule 3. Once the desk has acknowledged the entry that ended a group, it has acted on it.
fn audit_acknowledgment(lab: Scenario, history: History, index: Int, next_number: Size) {
  for sample in history.samples {
    attempts = sample.attempts.filter(attempt => Int(attempt.instrument) == index)
    for turn, draw in draws(lab, history.logs[index][..next_number], sample.id) {
      flaw = attempts[turn].flaw
      match draw.fate {
        :passed => expect sample.outcome is not none and flaw is none
        :stretched => expect flaw == :long_gap
        :failed => expect flaw == :failed_control
        :restarted => expect flaw == :restart
        :unfinished => expect flaw is none
      }
    }
  }
}

// Rules 6 and 10, and the reason that's given, in the minute in which a sample is given up.
fn audit_giving_up(lab: Scenario, now: Minute, history: History, sample: Sample, why: Obstacle) {
  given = lab.samples[Int(sample.id)]
  expect (why is :not_here) == (now < given.arrives)
  if why is :not_here {
    expect now == given.deadline and sample.left_ml == given.ml
    return
  }

  if why is :no_result {
    expect now == given.deadline
    expect sample.attempts.any(attempt => attempt.stage is not :closed)
    return
  }

  var has_other = false, has_volume = false
  expect sample.attempts.all(attempt => attempt.stage is :closed)
  for index, setup in lab.instruments {
    expect draws(lab, history.logs[index], sample.id)
      .all(draw => draw.fate is :stretched | :failed | :restarted)
    expect not could_take(lab, now, history, index, sample)
    if last_holder(history, sample.attempts) == index { continue }
    has_other = true
    if setup.ml <= sample.left_ml { has_volume = true }
  }

  expect (why is :too_late) == has_volume and (why is :no_other_instrument) == not has_other
}

// A sample without one is given up at once, so that there's as long as possible to collect another.
fn has_a_chance(lab: Scenario, now: Minute, history: History, sample: Sample) -> Bool {
  for index in 0..lab.instruments.size {
    if could_take(lab, now, history, index, sample) { return true }
  }

  sample.attempts.any(attempt => attempt.stage is not :closed)
}

// The instruments whose logs clear the sample, as far as the desk has read them, in input order.
fn cleared_by(lab: Scenario, history: History, sample: SampleId) -> List<Int> {
  List
    .filled_by(lab.instruments.size, index => index)
    .filter(index => draws(lab, history.log_read(index), sample).any(draw => draw.fate is :passed))
}

// Rules 5 and 12. An outcome is dated the minute that it was reached in, and never changes.
fn audit_minute(lab: Scenario, now: Minute, before: [Sample], history: History) {
  for index, sample in history.samples {
    if before[index].outcome is not none {
      expect sample.outcome == before[index].outcome
      expect sample.attempts.size <= before[index].attempts.size
      continue
    }

    match sample.outcome {
      none => {
        expect now < lab.samples[index].deadline
        expect now < lab.samples[index].arrives or has_a_chance(lab, now, history, sample)
      }
      some(:released(at, cleared)) => {
        expect at == now
        expect cleared_by(lab, history, sample.id)[0] == Int(cleared.bracket.closing().instrument)
      }
      some(:recollect(at, why)) => {
        expect at == now
        audit_giving_up(lab, now, history, sample, why)
      }
    }
  }
}

// The cells of the rows that one of the three printed lists has for a sample.
fn rows_for(output: Str, title: Str, name: Str) -> List<List<Text>> {
  section = output.split_text("\n\n").first_where(each => each.starts_with(title))
    else panic("a list is missing")
  printed_rows(section, title)
    .map(row => row.split('|').map(cell => "{cell}"))
    .filter(cells => cells[0] == name)
}

// Any reason that's true of an attempt, going by as much of each log as the desk has read.
fn true_reasons(
  lab: Scenario,
  read_logs: [List<Entry>],
  sample: SampleId,
  attempt: Attempt,
) -> List<Text> {
  draw = draws(lab, read_logs[Int(attempt.instrument)], sample)
      .first_where(each => each.entries.any(entry => entry.number == attempt.entry_number))
    else return ["report overdue"]
  match draw.fate {
    :stretched => ["controls too far apart", "report overdue, then controls too far apart"]
    :failed => ["failed control", "report overdue, then failed control"]
    :restarted => ["restart", "report overdue, then restart"]
    :passed | :unfinished => ["report overdue"]
  }
}

// Rule 7. A printed reason names the failed control or restart that ended its attempt, if the desk
// has read it, and no other.
fn audit_reasons(lab: Scenario, history: History, read_logs: [List<Entry>]) {
  output = report.outcomes(lab, history.samples)
  for sample in history.samples {
    name = lab.samples[Int(sample.id)].name
    for turn, row in rows_for(output, "Reruns", name) {
      reason = row[5].trim_suffix(unanswered_mark)
      before = attempt_to_name(history, sample.attempts[..=turn]) else panic("a rerun of nothing")
      expect true_reasons(lab, read_logs, sample.id, before).has(reason)
    }

    [row] = rows_for(output, "Collect again", name) else continue
    last = attempt_to_name(history, sample.attempts) else continue
    meter = lab.instruments[Int(last.instrument)].name
    reasons = true_reasons(lab, read_logs, sample.id, last)
    if row[4].contains("(") {
      expect reasons.any(reason => row[4].ends_with(" ({reason} on {meter})"))
    } else {
      expect reasons == ["report overdue"]
    }
  }
}

// Rule 8. What's printed as left is what's in the bottle, but for the offers whose answers the desk
// hasn't read. Just those reruns are marked, and the others were really drawn.
fn audit_bottles(lab: Scenario, history: History, read_logs: [List<Entry>]) {
  output = report.outcomes(lab, history.samples)
  for sample in history.samples {
    given = lab.samples[Int(sample.id)]
    var in_bottle: Int = given.ml
    for index, setup in lab.instruments {
      in_bottle -= setup.ml * draws(lab, history.logs[index], sample.id).size
    }

    var least = in_bottle, most = in_bottle
    reruns = rows_for(output, "Reruns", given.name)
    for turn, attempt in sample.attempts {
      index = Int(attempt.instrument)
      is_unanswered = attempt.entry_number >= read_logs[index].size
      was_drawn = history.logs[index].get(attempt.entry_number) is some(entry)
        and entry.event is :drew(ids)
        and ids.has(sample.id)
      expect was_drawn or is_unanswered
      if turn > 0 {
        expect reruns[turn - 1][5].ends_with(unanswered_mark) == is_unanswered
      }

      if not is_unanswered { continue }
      ml = lab.instruments[index].ml
      if was_drawn { most += ml } else { least -= ml }
    }

    printed = rows_for(output, "Released", given.name).map(row => row[6])
      + rows_for(output, "Collect again", given.name).map(row => row[3])
    expect printed == [if least == most { "{in_bottle}" } else { "{least} to {most}" }]
  }
}

// How many attempts the desk pulled back for this entry, by its records of the samples.
fn pulled_back_by(history: History, log: [Entry], ending: Entry) -> Int {
  history.samples.count(
    sample => sample.attempts.any(
      attempt => attempt.instrument == ending.instrument
        and attempt.flaw == :failed_control
        and log[attempt.entry_number..].first_where(ends_group) == ending
    )
  )
}

// There's a row for each failed control that the desk has read, unless the one before it failed
// too.
fn audit_failed_controls(lab: Scenario, history: History, read_logs: [List<Entry>]) {
  var rows = List<(Int, Int, Text)>()
  for index, log in read_logs {
    controls = log.filter(entry => entry.event is :control(_))
    for turn, first in controls {
      if is_good(first) or (turn > 0 and not is_good(controls[turn - 1])) { continue }
      :control(level) = first.event else panic("not a control")
      times = controls[turn..].find_where(is_good) else (controls.size - turn)
      before = if turn > 0 { "{controls[turn - 1].at}" } else { "none" }
      after = if controls.get(turn + times) is some(next) { "{next.at}" } else { "not yet" }
      name = lab.instruments[index].name
      count = pulled_back_by(history, log, first)
      rows.push((first.at, index, "{name}|{before}|{first.at}|{level}|{times}|{after}|{count}"))
    }
  }

  expect printed_rows(report.failed_controls(lab, history), "Failed controls")
    == rows.sorted().map(row => row.2)
}

// Watches a run a minute at a time, since its end doesn't show who was waiting, or what was sent.
fn audit_as_it_runs(lab: Scenario, seed: Int) {
  var world = World.new(lab, seed), history = world.history()
  var first_offers = Map<(Int, Size), Offer>(), acknowledged = Set<(Int, Size)>()
  var read_logs = List.filled(lab.instruments.size, List<Entry>())
  for now in 0..=1_000_000 {
    sent = world.step(lab, now)
    before = replace(edit history, world.history())
    audit_minute(lab, now, before.samples, history)
    for envelope in sent {
      index = Int(envelope.instrument)
      match envelope.message {
        :acknowledge(next_number) => if acknowledged.add((index, next_number)) {
          audit_acknowledgment(lab, history, index, next_number)
          read_logs[index] = history.logs[index][..next_number]
        }
        :offer(offer) => if first_offers.get((index, offer.entry_number)) is some(first) {
          expect offer.tickets == first.tickets.filter(ticket => offer.tickets.has(ticket))
          for ticket in offer.tickets {
            expect before.samples[Int(ticket.sample)].outcome is none
            expect last_holder(history, history.samples[Int(ticket.sample)].attempts) != index
          }
        } else {
          audit_new_offer(lab, now, history, index, offer)
          first_offers[(index, offer.entry_number)] = offer
        }
      }
    }

    if history.samples.all(sample => sample.outcome is not none) { break }
  }

  expect history == simulation.run(lab, seed)
  audit_reasons(lab, history, read_logs)
  audit_bottles(lab, history, read_logs)
  audit_failed_controls(lab, history, read_logs)
}

test "any lab passes the audit in every minute" (lab_seed: Int, network_seed: Int) {
  audit_as_it_runs(some_lab(lab_seed), network_seed)
}

test "any lab passes the audit" (lab_seed: Int, network_seed: Int) {
  audit(some_lab(lab_seed), network_seed)
}

test "any day passes both audits" (lab_seed: Int, network_seed: Int) {
  audit_as_it_runs(some_day(lab_seed), network_seed)
  audit(some_day(lab_seed), network_seed)
}

test "any day with pauses passes both audits" (lab_seed: Int, network_seed: Int) {
  audit_as_it_runs(some_paused_day(lab_seed), network_seed)
  audit(some_paused_day(lab_seed), network_seed)
}

test "any race passes both audits" (lab_seed: Int, network_seed: Int) {
  audit_as_it_runs(some_race(lab_seed), network_seed)
  audit(some_race(lab_seed), network_seed)
}

test "the generated races reach offers that are drawn out of order, and in the same minute" {
  var out_of_order = 0, tied = 0
  for seed in 0..1000 {
    audit_as_it_runs(some_race(seed), seed)
    history = audit(some_race(seed), seed)
    for sample in history.samples {
      minutes = sample.attempts.filter_map(attempt => known_draw(history, attempt))
      if not minutes.is_sorted() { out_of_order += 1 }
      if Set.of(minutes).size < minutes.size { tied += 1 }
    }
  }

  expect out_of_order >= 10 and tied >= 10
}

fn expect_no_luck(take lab: Scenario, one_seed: Int, other_seed: Int) {
  lab.network = Conditions { duplicate_percent: lab.network.duplicate_percent }
  reports = [one_seed, other_seed].map(seed => {
    history = simulation.run(lab, seed)
    report.outcomes(lab, history.samples) + report.failed_controls(lab, history)
  })

  expect reports[0] == reports[1]
}

test "with no loss and a `max_delay` of 1, the seed never changes the report" (
  lab_seed: Int,
  one_seed: Int,
  other_seed: Int,
) {
  lab = each(some_lab(lab_seed), some_paused_day(lab_seed), some_race(lab_seed))
  expect_no_luck(lab, one_seed, other_seed)
}

test "whenever a late report comes, a tie goes to the first instrument, and not by the seed" {
  var ties_if_sound = 0, ties_if_delayed = 0
  for seed in 0..30 {
    var lab = some_race(seed)
    for edit setup in lab.instruments {
      setup = InstrumentSetup { ..setup, drifts: [], outages: [], pauses: [] }
    }

    if seed % 2 == 0 { lab.instruments.reverse() }
    undisturbed = simulation.run(lab, seed)
    first = undisturbed.samples[0].attempts.first() else continue
    drawn_at = known_draw(undisturbed, first) else continue
    delay = lab.network.max_delay
    for until in drawn_at + 2..drawn_at + 20 + 4 * delay {
      lab.instruments[Int(first.instrument)].outages = [Period { from: drawn_at + 1, until }]
      audit_as_it_runs(lab, seed)
      expect_no_luck(lab, seed, until)

      // A run ends with its last outcome, so a lone sample that's cleared twice had a tie.
      history = simulation.run(lab, seed)
      if lab.samples.size == 1 and cleared_by(lab, history, SampleId(0)).size > 1 {
        if delay == 1 { ties_if_sound += 1 } else { ties_if_delayed += 1 }
      }
    }
  }

  expect ties_if_sound >= 3 and ties_if_delayed >= 3
}

// Audits 300 labs, and returns the reasons for a pull-back and the endings that they reach.
fn kinds_reached(generate: fn(Int) -> Scenario) -> Set<Text> {
  var seen = Set<Text>()
  for seed in 0..300 {
    audit_as_it_runs(generate(seed), seed)
    for sample in audit(generate(seed), seed).samples {
      seen.add(if sample.outcome is some(:recollect(_, why)) { why.name } else { "released" })
      for attempt in sample.attempts {
        if reason_words(attempt.was_overdue, attempt.flaw) is some(reason) { seen.add(reason) }
      }
    }
  }

  seen
}

test "the generated labs reach every reason that needs no pause, and every ending of a sample that's here" {
  expect kinds_reached(some_lab).size == 10
}

test "the generated days reach every reason that needs no pause, and every ending" {
  expect kinds_reached(some_day).size == 11
}

test "the generated days with pauses reach every reason and every ending" {
  expect kinds_reached(some_paused_day).size == 13
}

test "with volume and time to spare, and two instruments that recover, every sample is released" (
  seed: Int,
) {
  var lab = each(some_lab(seed), some_day(seed), some_paused_day(seed))
  lab.instruments += List.filled(2, InstrumentSetup {
    name: "spare",
    minutes: 5,
    ml: 1,
    group_size: 2,
    drifts: [Drift { from: 10, until: 60, bias: 2 }],
  })

  // The spares take up to four minutes longer than the slowest of the others.
  if lab.control.max_gap is some(max_gap) { lab.control.max_gap = max_gap + 2 * 4 }
  for edit sample in lab.samples {
    sample = SampleSetup { ..sample, ml: 10_000, deadline: 10_000 }
  }

  expect audit(lab, seed).samples.all(sample => sample.outcome is some(:released(_, _)))
}

test "when nothing fails or is lost, nothing is rerun, however messages are delayed" (seed: Int) {
  var lab = if each(false, true) { some_day(seed) } else { some_lab(seed) }
  lab.network.loss_percent = 0
  for edit setup in lab.instruments {
    setup = InstrumentSetup { ..setup, drifts: [], power_cuts: [], outages: [] }
  }

  for sample in audit(lab, seed).samples {
    expect sample.attempts.size == if sample.outcome is some(:released(_, _)) { 1 } else { 0 }
  }
}

test "pauses alone are never a restart or a failed control, and without a gap spoil nothing" (
  seed: Int,
) {
  var lab = some_paused_day(seed)
  if each(false, true) { lab.control.max_gap = none }
  for edit setup in lab.instruments {
    setup = InstrumentSetup { ..setup, drifts: [], power_cuts: [], outages: [] }
  }

  history = audit(lab, seed)
  output = report.outcomes(lab, history.samples)
  expect not output.contains("restart") and not output.contains("failed control")
  expect report.failed_controls(lab, history) == "Failed controls: 0\n"
  if lab.control.max_gap is not none { return }
  for sample in history.samples {
    for log in history.logs {
      drawn = draws(lab, log, sample.id)
      expect drawn.size <= 1 and drawn.all(draw => draw.fate is :passed | :unfinished)
    }
  }
}
