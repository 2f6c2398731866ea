import ./entries { Bracket, Entry, Event }
import ./lab { Control }

const first = InstrumentId(0)
const second = InstrumentId(1)

// Each needs 12 minutes from an offer to its report, and 10 ml.
const fleet = [Capability { minutes: 5, ml: 10, group_size: 1 }; 2]

fn tried_once(ml: Milliliters) -> Sample {
  var sample = Sample.new(SampleId(0), ml, deadline: 60)
  sample.begin_attempt(0, first, 1, 10)
  sample.confirm_draw(first, 1)
  sample
}

fn cleared_on(instrument: InstrumentId) -> Cleared {
  events: List<Event> = [:control(10), :reading(SampleId(0), 3), :control(10)]
  entries = List.filled_by(3, number => Entry { instrument, number, at: 0, event: events[number] })
  Bracket.new(Control { known: 10, tolerance: 1 }, entries).readings()[0]
}

fn Sample.outcome_at(take self, now: Minute) -> Outcome? {
  @review(now, fleet, 1)
  @outcome
}

test "an attempt costs its volume even if it's pulled back, and an offer that's handed back doesn't" {
  var sample = tried_once(25)
  sample.spoil(first, :failed_control)
  sample.begin_attempt(20, second, 1, 10)
  expect sample.left_ml == 5
  sample.hand_back(second)
  expect sample.left_ml == 15 and sample.attempts.size == 1
}

test "a doubtful sample goes elsewhere, if there's enough of it" {
  var sample = tried_once(20)
  expect not sample.may_go_to(second, 10)
  sample.spoil(first, :restart)
  expect sample.may_go_to(second, 10)
  expect not sample.may_go_to(second, 11) and not sample.may_go_to(first, 10)
}

test "it may go back to an instrument only once another is known to have had it" {
  var sample = tried_once(30)
  sample.spoil(first, :failed_control)
  sample.begin_attempt(20, second, 1, 10)
  sample.mark_overdue(second)
  expect not sample.may_go_to(first, 10)
  sample.confirm_draw(second, 21)
  expect sample.may_go_to(first, 10)
}

test "the later draw counts as the last, and of two in one minute, the later offer's" {
  var sample = Sample.new(SampleId(0), 30, deadline: 60)
  sample.begin_attempt(0, first, 1, 10)
  sample.mark_overdue(first)
  sample.begin_attempt(20, second, 1, 10)
  sample.confirm_draw(second, 22)
  sample.spoil(second, :failed_control)
  drawn_at: Minute = each(21, 22, 23)
  sample.confirm_draw(first, drawn_at)
  sample.spoil(first, :failed_control)
  expect sample.may_go_to(first, 10) == (drawn_at < 23)
  expect sample.may_go_to(second, 10) == (drawn_at == 23)
}

test "a sample is given up as soon as no rerun is possible, with the reason" {
  var small = tried_once(19), large = tried_once(20)
  small.spoil(first, :failed_control)
  large.spoil(first, :failed_control)
  expect small.outcome_at(20) is some(:recollect(20, :too_little_left))
  expect large.outcome_at(48) is none
  expect large.outcome_at(49) is some(:recollect(49, :too_late))
  large.review(20, fleet[..1], 1)
  expect large.outcome is some(:recollect(20, :no_other_instrument))
}

test "a sample isn't given up before it arrives, unless its deadline comes first" {
  small = Sample.new(SampleId(0), 9, deadline: 60, arrives: 30)
  expect small.outcome_at(29) is none
  expect small.outcome_at(30) is some(:recollect(30, :too_little_left))
  last_minute = Sample.new(SampleId(0), 10, deadline: 60, arrives: 60)
  expect last_minute.outcome_at(60) is some(:recollect(60, :too_late))
  late = Sample.new(SampleId(0), 9, deadline: 60, arrives: 61)
  expect late.outcome_at(59) is none
  expect late.outcome_at(60) is some(:recollect(60, :not_here))
}

test "an overdue instrument has until the deadline to report" {
  var sample = tried_once(10)
  sample.mark_overdue(first)
  expect sample.outcome_at(59) is none
  expect sample.outcome_at(60) is some(:recollect(60, :no_result))
  sample.release(60, cleared_on(first))
  expect sample.outcome is some(:released(60, _))
}

test "a result after the deadline isn't released" {
  var sample = tried_once(10)
  sample.release(61, cleared_on(first))
  expect sample.outcome is none
}

test "the first result to be cleared stands" {
  var sample = tried_once(20)
  sample.mark_overdue(first)
  sample.begin_attempt(20, second, 1, 10)
  sample.release(30, cleared_on(second))
  sample.release(31, cleared_on(first))
  expect sample.outcome is some(:released(30, cleared))
    and cleared.bracket.closing().instrument == second
}
