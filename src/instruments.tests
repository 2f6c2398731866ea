import ./groups { Ticket }

const a = SampleId(0)
const b = SampleId(1)

// Each measurement takes two minutes, so this one's opening control passed at minute 2.
fn ready_instrument(max_gap: Minute? = none) -> Instrument {
  capability = Capability { minutes: 2, ml: 5, group_size: 4 }
  control = Control { known: 10, tolerance: 1, max_gap }
  var instrument = Instrument.new(InstrumentId(0), capability, control)
  instrument.run(0, 2)
  instrument
}

// Every measurement in these minutes gives `level`.
fn Instrument.run(edit self, first: Minute, last: Minute, level: Level = 10) {
  for now in first..=last { _ = @step(now, [], _ => level) }
}

fn Instrument.hear(edit self, now: Minute, inbox: [ToInstrument]) -> ignorable List<ToDesk> {
  @step(now, inbox, _ => 10)
}

fn Instrument.events_from(self, number: Size) -> List<(Minute, Event)> {
  @log[number..].map(entry => (entry.at, entry.event))
}

fn offer(entry_number: Size, a_by: Int = 99, b_by: Int = 99) -> ToInstrument {
  tickets: List<Ticket> = [
    Ticket { sample: a, finish_by: a_by },
    Ticket { sample: b, finish_by: b_by },
  ]
  :offer(Offer { entry_number, tickets })
}

test "a group is measured by deadline, and closed with a control" {
  var instrument = ready_instrument()
  instrument.hear(3, [offer(1, b_by: 50)])
  instrument.run(4, 20)
  expect instrument.events_from(0) == [
    (2, :control(10)),
    (3, :drew([b, a])),
    (5, :reading(b, 10)),
    (7, :reading(a, 10)),
    (9, :control(10)),
  ]
}

test "a repeated offer draws once, even after the group is done" {
  var instrument = ready_instrument()
  instrument.hear(3, [offer(1), offer(1)])
  instrument.run(4, 20)
  instrument.hear(21, [offer(1)])
  expect instrument.log.count(entry => entry.event is :drew(_)) == 1
}

test "an offer that comes late draws only what can still be finished" {
  var instrument = ready_instrument()
  instrument.hear(30, [offer(1, a_by: 33, b_by: 33)])
  instrument.hear(31, [offer(2, a_by: 34, b_by: 35)])
  expect instrument.events_from(1) == [(30, :drew([])), (31, :drew([b]))]
}

test "after a failed control, it takes no work until one passes" {
  var instrument = ready_instrument()
  instrument.hear(3, [offer(1)])
  instrument.run(4, 11, level: 12)
  expect not instrument.hear(12, [offer(6)]).any(message => message is :ready(_))
  expect instrument.hear(13, []).has(:ready(7))
  expect instrument.events_from(4) == [(9, :control(12)), (11, :control(12)), (13, :control(10))]
}

test "a restart is logged, empties the rack and voids earlier offers" {
  var instrument = ready_instrument()
  instrument.hear(3, [offer(1)])
  instrument.restart(4)
  instrument.run(4, 20)
  instrument.hear(21, [offer(2)])
  expect instrument.events_from(2) == [(4, :restarted), (6, :control(10))]
}

test "each paused minute delays the measurement that's under way, even one that's due in it" {
  var instrument = ready_instrument()
  instrument.pause()  // It's idle in minute 3, so nothing is delayed.
  instrument.hear(4, [offer(1)])
  instrument.run(5, 5)
  for _ in 6..9 { instrument.pause() }
  instrument.run(9, 20)
  expect instrument.events_from(1)
    == [(4, :drew([a, b])), (9, :reading(a, 10)), (11, :reading(b, 10)), (13, :control(10))]
}

test "an entry is repeated until it's acknowledged" {
  var instrument = ready_instrument()
  opening = instrument.log[0]
  expect instrument.hear(3, []) == [:entry(opening), :ready(1)]
  expect instrument.hear(4, [:acknowledge(1), :acknowledge(0)]) == [:ready(1)]
}

test "an idle instrument takes an offer until one sample no longer fits, and then is busy" {
  var in_time = ready_instrument(max_gap: 12)
  in_time.run(3, 9)
  var too_late = copy in_time
  in_time.hear(10, [offer(1)])
  in_time.run(11, 14)
  expect in_time.events_from(1) == [(10, :drew([a])), (12, :reading(a, 10)), (14, :control(10))]

  expect too_late.hear(10, []).has(:ready(1))
  expect not too_late.hear(11, [offer(1)]).any(message => message is :ready(_))
  too_late.run(12, 13)
  too_late.hear(14, [offer(1)])
  expect too_late.events_from(1) == [(13, :control(10))]
}

test "a fresh control that fails is repeated, and the gap counts from the one that passes" {
  var instrument = ready_instrument(max_gap: 12)
  instrument.run(3, 15, level: 12)
  instrument.run(16, 28)
  expect instrument.events_from(1)
    == [(13, :control(12)), (15, :control(12)), (17, :control(10)), (28, :control(10))]
}
