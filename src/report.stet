// Turns the end of a run into the text that the command prints.
import unicode
import ./failures { Series, series_in }
import ./lab { InstrumentId, Minute }
import ./samples { Attempt, Flaw, Obstacle, Sample, last_drawn }
import ./scenario { Scenario }
import ./simulation { History }

table describe_flaw(flaw: Flaw) -> Str {
  :failed_control => "failed control"
  :restart        => "restart"
  :long_gap       => "controls too far apart"
}

// Why the attempt was pulled back, if it was.
fn describe_pull_back(attempt: Attempt) -> Text? {
  match (attempt.was_overdue, attempt.flaw) {
    (false, none) => none
    (false, some(flaw)) => describe_flaw(flaw)
    (true, none) => "report overdue"
    (true, some(flaw)) => "report overdue, then {describe_flaw(flaw)}"
  }
}

table describe_obstacle(obstacle: Obstacle) -> Str {
  :no_other_instrument => "no other instrument to rerun it"
  :too_little_left     => "too little left"
  :too_late            => "no instrument can finish in time"
  :no_result           => "no result by the deadline"
  :not_here            => "not here by the deadline"
}

fn describe_left(sample: Sample) -> Text {
  most = sample.most_left_ml()
  if most == sample.left_ml { "{most}" } else { "{sample.left_ml} to {most}" }
}

pub fn outcomes(scenario: Scenario, samples: [Sample]) -> Text {
  var released = List<List<Text>>(), recollect = List<List<Text>>()
  for sample in samples {
    name = scenario.samples[Int(sample.id)].name
    match sample.outcome else panic("a run ends only when every sample has an outcome") {
      :released(at, cleared) => released.push([
        name,
        cleared.level.text(),
        instrument_name(scenario, cleared.bracket.closing().instrument),
        "{cleared.bracket.opening().at} and {cleared.bracket.closing().at}",
        "{at}",
        "{sample.deadline}",
        describe_left(sample),
      ])
      :recollect(at, obstacle) => recollect.push([
        name,
        "{at}",
        "{sample.deadline}",
        describe_left(sample),
        explain(scenario, sample, obstacle),
      ])
    }
  }

  sections: List<Text> = [
    section(
      "Released",
      ["sample", "result", "instrument", "controls at", "minute", "deadline", "ml left"],
      released,
    ),
    section(
      "Reruns",
      ["sample", "minute", "deadline", "from", "to", "why"],
      reruns(scenario, samples),
    ),
    section("Collect again", ["sample", "minute", "deadline", "ml left", "why"], recollect),
  ]

  sections.join("\n")
}

// Which of these attempts is given as a reason. An unanswered offer may have been drawn last.
fn named_attempt(attempts: [Attempt]) -> Attempt? {
  latest_offer = try attempts.last()
  if latest_offer.stage is :offered { latest_offer } else { last_drawn(attempts) }
}

data Rerun { sample: read Sample, before: Attempt, attempt: Attempt }

fn reruns(scenario: Scenario, samples: [Sample]) -> List<List<Text>> {
  var found = List<Rerun>()
  for sample in samples {
    for index in 1..sample.attempts.size {
      found.push(Rerun {
        sample,
        before: named_attempt(sample.attempts[..index]) else panic("an answered offer was drawn"),
        attempt: sample.attempts[index],
      })
    }
  }

  found.sort_by(rerun => (rerun.attempt.offered_at, rerun.sample.deadline))
  found.map(rerun => rerun.row(scenario))
}

fn Rerun.row(self, scenario: Scenario) -> List<Text> {
  why = describe_pull_back(@before) else panic("only an attempt that was pulled back is rerun")
  [
    scenario.samples[Int(@sample.id)].name,
    "{@attempt.offered_at}",
    "{@sample.deadline}",
    instrument_name(scenario, @before.instrument),
    instrument_name(scenario, @attempt.instrument),
    if @attempt.stage is :offered { "{why} (offer unanswered)" } else { why },
  ]
}

fn explain(scenario: Scenario, sample: Sample, obstacle: Obstacle) -> Text {
  reason = describe_obstacle(obstacle)
  last = named_attempt(sample.attempts) else return reason
  why = describe_pull_back(last) else return reason
  "{reason} ({why} on {instrument_name(scenario, last.instrument)})"
}

pub fn failed_controls(scenario: Scenario, history: History) -> Text {
  var found = List<Series>()
  for index in 0..scenario.instruments.size {
    found.append(series_in(history.log_read(index), scenario.control))
  }

  found.sort_by(series => series.failed_at)
  section(
    "Failed controls",
    ["instrument", "last passed", "failed at", "result", "times", "passed again", "pulled back"],
    found.map(series => series_row(scenario, series)),
  )
}

fn series_row(scenario: Scenario, series: Series) -> List<Text> {
  [
    instrument_name(scenario, series.instrument),
    describe_minute(series.last_passed, "none"),
    "{series.failed_at}",
    series.level.text(),
    "{series.times}",
    describe_minute(series.passed_again, "not yet"),
    "{series.pulled_back}",
  ]
}

fn describe_minute(minute: Minute?, if_none: Str) -> Text {
  if minute is some(at) { "{at}" } else { if_none }
}

fn instrument_name(scenario: Scenario, instrument: InstrumentId) -> Text {
  scenario.instruments[Int(instrument)].name
}

fn section(title: Str, take headings: List<Text>, take rows: List<List<Text>>) -> Text {
  if rows.is_empty() { return "{title}: 0\n" }
  heading = "{title}: {rows.size}\n"
  rows.insert(0, headings)
  heading + unicode.format_table(rows, [])
}
