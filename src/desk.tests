import sim
import tasks
import ./entries { Entry, Event }

const good = Event.control(10)
const bad = Event.control(12)

// Two instruments that take 2 minutes and 10 ml, in groups of two. Each has passed a control.
fn desk_with(deadlines: [Minute], max_gap: Minute? = none) -> Desk {
  policy = Policy {
    control: Control { known: 10, tolerance: 1, max_gap },
    transit: 1,
    patience: 10,
  }

  var desk = Desk.new(policy, List.filled(2, Capability { minutes: 2, ml: 10, group_size: 2 }))
  for deadline in deadlines { desk.add_sample(30, deadline) }
  for instrument in 0..2 { desk.hear(0, instrument, [good]) }
  desk
}

// Delivers the next entries of an instrument's log.
fn Desk.hear(edit self, now: Minute, index: Int, events: [Event]) {
  instrument = InstrumentId(index)
  first = @stations[index].journal.next_number
  _ = @step(now, List.filled_by(events.size, offset => Envelope<ToDesk> {
    instrument,
    message: :entry(Entry { instrument, number: first + offset, at: now, event: events[offset] }),
  }))
}

// The instrument says that it's ready. Returns the samples that it's offered.
fn Desk.ask(edit self, now: Minute, index: Int, unheard_entries: Size = 0) -> ignorable List<Int> {
  instrument = InstrumentId(index)
  ready = ToDesk.ready(@stations[index].journal.next_number + unheard_entries)
  for envelope in @step(now, [Envelope { instrument, message: ready }]) {
    if envelope.instrument == instrument and envelope.message is :offer(offer) {
      return offer.tickets.map(ticket => Int(ticket.sample))
    }
  }

  []
}

fn measured(samples: [Int], closing: Event) -> List<Event> {
  var events: List<Event> = [:drew(samples.map(index => SampleId(index)))]
  for index in samples { events.push(:reading(SampleId(index), 1)) }
  events + [closing]
}

// A letter for each sample: Released, Collect again, Waiting, or Out at an instrument.
fn Desk.states(self) -> Text {
  @samples
    .map(sample => match sample.outcome {
      some(:released(_, _)) => "R"
      some(:recollect(_, _)) => "C"
      none => if sample.is_waiting() { "W" } else { "O" }
    })
    .join("")
}

test "a failed control pulls back its own group, and not the one before or another instrument's" {
  var desk = desk_with([99; 6])
  expect desk.ask(1, 0) == [0, 1]
  desk.hear(10, 0, measured([0, 1], good))
  expect desk.ask(11, 0) == [2, 3] and desk.ask(11, 1) == [4, 5]
  desk.hear(20, 0, measured([2, 3], bad))
  expect desk.states() == "RRWWOO"
}

test "reruns go elsewhere, in deadline order with the other samples" {
  var desk = desk_with([70, 50, 60, 99])
  expect desk.ask(1, 0) == [1, 2]
  desk.hear(10, 0, measured([1, 2], bad) + [good])
  expect desk.ask(11, 0) == [0, 3]
  expect desk.ask(11, 1) == [1, 2]
  desk.hear(20, 1, measured([1, 2], good))
  expect desk.states() == "ORRO"
  expect desk.samples.map(sample => sample.left_ml) == [20, 10, 10, 20]
}

test "an idle instrument is offered a sample in the minute it arrives, with ties in input order" {
  var desk = desk_with([])
  desk.add_sample(30, 99, arrives: 7)
  desk.add_sample(30, 99, arrives: 6)
  desk.add_sample(30, 50, arrives: 8)
  expect desk.ask(5, 0) == [] and desk.ask(5, 1) == []
  expect desk.ask(7, 0) == [0, 1] and desk.ask(7, 1) == []
  expect desk.ask(8, 1) == [2]
}

test "an offer is cut to what fits in the gap, and waits for a fresh control if nothing does" {
  var desk = desk_with([99, 50, 70, 99], max_gap: 12)
  expect desk.ask(7, 0) == [1]
  expect desk.ask(8, 1) == []
  desk.hear(11, 1, [good])
  expect desk.ask(12, 1) == [2, 0]
}

test "a fresh control hands an offer back at no cost, even if it fails" {
  var desk = desk_with([99], max_gap: 12)
  expect desk.ask(7, 0) == [0]
  desk.hear(11, 0, [each(good, bad)])
  expect desk.states() == "W"
  expect desk.samples[0].left_ml == 30 and desk.samples[0].attempts == []
}

test "a group that closes after `max_gap` is pulled back, and its control opens the next" {
  var in_time = desk_with([99; 4], max_gap: 10)
  expect in_time.ask(1, 0) == [0, 1]
  var too_late = copy in_time
  in_time.hear(10, 0, measured([0, 1], good))
  expect in_time.states() == "RRWW"

  too_late.hear(11, 0, measured([0, 1], good))
  expect too_late.states() == "WWWW"
  expect too_late.samples[0].attempts[0]
    is Attempt { was_overdue: false, flaw: some(:long_gap), .. }
  expect too_late.ask(12, 0) == [2, 3]
  too_late.hear(19, 0, measured([2, 3], good))
  expect too_late.states() == "WWRR"
}

test "a group that closes after `max_gap` was overdue first, or has a failed control named" {
  var overdue = desk_with([99], max_gap: 10)
  overdue.ask(1, 0)
  var failed = copy overdue
  overdue.hear(16, 0, [])
  overdue.hear(17, 0, measured([0], good))
  expect overdue.states() == "W"
  expect overdue.samples[0].attempts[0] is Attempt { was_overdue: true, flaw: some(:long_gap), .. }

  failed.hear(11, 0, measured([0], bad))
  expect failed.samples[0].attempts[0]
    is Attempt { was_overdue: false, flaw: some(:failed_control), .. }
}

test "a fresh control after `max_gap` pulls nothing back, and hands an offer back at no cost" {
  var desk = desk_with([99], max_gap: 12)
  expect desk.ask(7, 0) == [0]
  for instrument in 0..2 { desk.hear(13, instrument, [good]) }
  expect desk.samples[0].left_ml == 30 and desk.samples[0].attempts == []
  expect desk.ask(14, each(0, 1)) == [0]
}

test "a repeated offer is charged once, and what isn't drawn is handed back" {
  var desk = desk_with([99, 99])
  expect desk.ask(1, 0) == [0, 1] and desk.ask(2, 0) == [0, 1]
  desk.hear(3, 0, [:drew([SampleId(1)])])
  expect desk.states() == "WO"
  expect desk.samples.map(sample => sample.left_ml) == [30, 20]
}

test "a restart costs the samples' volume only if they had been drawn" {
  var desk = desk_with([99; 4])
  desk.ask(1, 0)
  desk.ask(1, 1)
  desk.hear(5, 0, [:restarted])
  desk.hear(5, 1, [:drew([SampleId(2), SampleId(3)]), :restarted])
  expect desk.states() == "WWWW"
  expect desk.samples.map(sample => sample.left_ml) == [30, 30, 20, 20]
}

test "an instrument gets no work while some of its log is missing" {
  var desk = desk_with([99])
  expect desk.ask(1, 0, unheard_entries: 1) == []
}

test "the faster of two ready instruments gets the more urgent samples" {
  var desk = desk_with([90, 50, 60])
  desk.fleet[1].minutes = 1
  _ = desk.step(1, List.filled_by(2, index => Envelope<ToDesk> {
    instrument: InstrumentId(index),
    message: :ready(1),
  }))

  expect desk.samples.map(sample => Int(sample.attempts[0].instrument)) == [0, 1, 1]
}

test "an overdue instrument's work goes elsewhere, and its offer is withdrawn" {
  var desk = desk_with([99])
  desk.ask(1, 0)
  expect desk.ask(15, 1) == []
  expect desk.ask(16, 1) == [0]
  expect desk.ask(17, 0) == []
  desk.hear(18, 0, [:drew([])])
  expect desk.samples[0].left_ml == 20
}

test "each new entry renews the desk's patience" {
  var desk = desk_with([99])
  desk.ask(1, 0)
  desk.hear(10, 0, [:drew([SampleId(0)])])
  expect desk.ask(24, 1) == []
  expect desk.ask(25, 1) == [0]
}

test "a late report releases a sample that's being rerun, and the rerun can't undo that" {
  var desk = desk_with([99])
  desk.ask(1, 0)
  desk.ask(16, 1)
  desk.hear(17, 0, measured([0], good))
  expect desk.states() == "R"
  desk.hear(22, 1, measured([0], bad))
  expect desk.states() == "R" and desk.samples[0].left_ml == 10
}

test "a late failed control doesn't pull back the rerun" {
  var desk = desk_with([99])
  desk.ask(1, 0)
  desk.ask(16, 1)
  desk.hear(17, 0, measured([0], bad))
  expect desk.states() == "O"
}

// Whether the desk stops the program at these entries, which follow an offer of sample 0.
fn is_stopped_by(events: [Event], before_offer: [Event] = []) -> Bool {
  sim.allow_panics(4)
  tasks.isolated(() => {
    var desk = desk_with([99, 0])
    desk.hear(0, 0, before_offer)
    desk.ask(1, 0)
    desk.hear(10, 0, events)
    false
  }) catch _ {
    true
  }
}

test "a log that breaks the instrument's own rules stops the desk" {
  expect not is_stopped_by(measured([0], good))
  expect is_stopped_by([:drew([SampleId(0), SampleId(1)])])
  expect is_stopped_by(measured([0], good) + [:drew([SampleId(0)])])
  expect is_stopped_by([:drew([SampleId(0)]), good])
  expect is_stopped_by(measured([0], good), before_offer: [bad])
}
