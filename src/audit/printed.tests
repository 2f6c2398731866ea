// Audits every row that's printed.
import ../entries { Entry }
import ../lab { SampleId }
import ../report
import ../samples { Attempt, Flaw, Obstacle }
import ../scenario { Scenario }
import ../simulation { History }
import ./reckoning { attempt_to_name, draws, ends_group, is_good }
import ./report_reader { printed_rows, rows_for }

pub fn audit_printed(lab: Scenario, history: History) {
  output = report.outcomes(lab, history.samples)
  audit_rows(lab, history, output)
  audit_reasons(lab, history, output)
  audit_bottles(lab, history, output)
  audit_failed_controls(lab, history)
}

// These two tables spell out the report's words again, so that a slip in its own is caught.
pub table reason_words(was_overdue: Bool, flaw: Flaw?) -> Str? {
  false | none                  => none
  false | some(:failed_control) => "failed control"
  false | some(:restart)        => "restart"
  false | some(:long_gap)       => "controls too far apart"
  true  | none                  => "report overdue"
  true  | some(:failed_control) => "report overdue, then failed control"
  true  | some(:restart)        => "report overdue, then restart"
  true  | some(:long_gap)       => "report overdue, then controls too far apart"
}

const unanswered_mark = " (offer unanswered)"

table obstacle_words(obstacle: Obstacle) -> Str {
  :no_other_instrument => "no other instrument to rerun it"
  :too_little_left     => "too little left"
  :too_late            => "no instrument can finish in time"
  :no_result           => "no result by the deadline"
  :not_here            => "not here by the deadline"
}

fn expected_reruns(lab: Scenario, history: History) -> List<Text> {
  var rows = List<(Int, Int, Int, Text)>()
  for index, given in lab.samples {
    attempts = history.samples[index].attempts
    for turn in 1..attempts.size {
      at = attempts[turn].offered_at
      before = attempt_to_name(history, attempts[..turn]) else panic("a rerun of nothing")
      from = lab.instruments[Int(before.instrument)].name
      to = lab.instruments[Int(attempts[turn].instrument)].name
      reason =
        reason_words(before.was_overdue, before.flaw) else panic("a trusted attempt was rerun")
      mark = if attempts[turn].stage is :offered { unanswered_mark } else { "" }
      why = reason + mark
      rows.push((at, given.deadline, index, "{given.name}|{at}|{given.deadline}|{from}|{to}|{why}"))
    }
  }

  rows.sorted().map(row => row.3)
}

// Each sample is printed once, as released or to be collected again, and so is each of its reruns.
fn audit_rows(lab: Scenario, history: History, output: Str) {
  var released = List<Text>(), recollect = List<Text>()
  for index, given in lab.samples {
    sample = history.samples[index]
    var ending = "{given.deadline}|{sample.left_ml}"
    if sample.attempts.any(attempt => attempt.stage is :offered) {
      answered = sample.attempts.filter(attempt => attempt.stage is not :offered)
      ending += " to {given.ml - answered.sum(attempt => attempt.ml)}"
    }

    match sample.outcome else panic("a sample has no outcome") {
      :released(at, cleared) => {
        entries = cleared.bracket.entries
        meter = lab.instruments[Int(entries[0].instrument)].name
        controls = "{entries[0].at} and {entries[entries.size - 1].at}"
        released.push("{given.name}|{cleared.level}|{meter}|{controls}|{at}|{ending}")
      }
      :recollect(at, obstacle) => {
        var row = "{given.name}|{at}|{ending}|{obstacle_words(obstacle)}"
        if attempt_to_name(history, sample.attempts) is some(last)
            and reason_words(last.was_overdue, last.flaw) is some(reason) {
          row += " ({reason} on {lab.instruments[Int(last.instrument)].name})"
        }

        recollect.push(row)
      }
    }
  }

  sections = output.split_text("\n\n").list()
  expect sections.size == 3
  expect printed_rows(sections[0], "Released") == released
  expect printed_rows(sections[1], "Reruns") == expected_reruns(lab, history)
  expect printed_rows(sections[2], "Collect again") == recollect
}

// Any reason that's true of an attempt, going by as much of each log as the desk has read.
fn true_reasons(lab: Scenario, history: History, sample: SampleId, attempt: Attempt) -> List<Text> {
  draw = draws(lab, history.log_read(Int(attempt.instrument)), sample)
      .first_where(each => each.entries.any(entry => entry.number == attempt.entry_number))
    else return ["report overdue"]
  match draw.fate {
    :stretched => ["controls too far apart", "report overdue, then controls too far apart"]
    :failed => ["failed control", "report overdue, then failed control"]
    :restarted => ["restart", "report overdue, then restart"]
    :passed | :unfinished => ["report overdue"]
  }
}

// Rule 7. A printed reason names the failed control or restart that ended its attempt, if the desk
// has read it, and no other.
fn audit_reasons(lab: Scenario, history: History, output: Str) {
  for sample in history.samples {
    name = lab.samples[Int(sample.id)].name
    for turn, row in rows_for(output, "Reruns", name) {
      reason = row[5].trim_suffix(unanswered_mark)
      before = attempt_to_name(history, sample.attempts[..=turn]) else panic("a rerun of nothing")
      expect true_reasons(lab, history, sample.id, before).has(reason)
    }

    [row] = rows_for(output, "Collect again", name) else continue
    last = attempt_to_name(history, sample.attempts) else continue
    meter = lab.instruments[Int(last.instrument)].name
    reasons = true_reasons(lab, history, sample.id, last)
    if row[4].contains("(") {
      expect reasons.any(reason => row[4].ends_with(" ({reason} on {meter})"))
    } else {
      expect reasons == ["report overdue"]
    }
  }
}

// Rule 8. What's printed as left is what's in the bottle, but for the offers whose answers the desk
// hasn't read. Just those reruns are marked, and the others were really drawn.
fn audit_bottles(lab: Scenario, history: History, output: Str) {
  for sample in history.samples {
    given = lab.samples[Int(sample.id)]
    var in_bottle: Int = given.ml
    for index, setup in lab.instruments {
      in_bottle -= setup.ml * draws(lab, history.logs[index], sample.id).size
    }

    var least = in_bottle, most = in_bottle
    reruns = rows_for(output, "Reruns", given.name)
    for turn, attempt in sample.attempts {
      index = Int(attempt.instrument)
      is_unanswered = attempt.entry_number >= history.log_read(index).size
      was_drawn = history.logs[index].get(attempt.entry_number) is some(entry)
        and entry.event is :drew(ids)
        and ids.has(sample.id)
      expect was_drawn or is_unanswered
      if turn > 0 {
        expect reruns[turn - 1][5].ends_with(unanswered_mark) == is_unanswered
      }

      if not is_unanswered { continue }
      ml = lab.instruments[index].ml
      if was_drawn { most += ml } else { least -= ml }
    }

    printed = rows_for(output, "Released", given.name).map(row => row[6])
      + rows_for(output, "Collect again", given.name).map(row => row[3])
    expect printed == [if least == most { "{in_bottle}" } else { "{least} to {most}" }]
  }
}

// How many attempts the desk pulled back for this entry, by its records of the samples.
fn pulled_back_by(history: History, log: [Entry], ending: Entry) -> Int {
  history.samples.count(
    sample => sample.attempts.any(
      attempt => attempt.instrument == ending.instrument
        and attempt.flaw == :failed_control
        and log[attempt.entry_number..].first_where(ends_group) == ending
    )
  )
}

// There's a row for each failed control that the desk has read, unless the one before it failed
// too.
fn audit_failed_controls(lab: Scenario, history: History) {
  var rows = List<(Int, Int, Text)>()
  for index in 0..lab.instruments.size {
    log = history.log_read(index)
    controls = log.filter(entry => entry.event is :control(_))
    for turn, first in controls {
      if is_good(first) or (turn > 0 and not is_good(controls[turn - 1])) { continue }
      :control(level) = first.event else panic("not a control")
      times = controls[turn..].find_where(is_good) else (controls.size - turn)
      before = if turn > 0 { "{controls[turn - 1].at}" } else { "none" }
      after = if controls.get(turn + times) is some(next) { "{next.at}" } else { "not yet" }
      name = lab.instruments[index].name
      count = pulled_back_by(history, log, first)
      rows.push((first.at, index, "{name}|{before}|{first.at}|{level}|{times}|{after}|{count}"))
    }
  }

  expect printed_rows(report.failed_controls(lab, history), "Failed controls")
    == rows.sorted().map(row => row.2)
}
