import ./entries { Event }
import ./lab { SampleId }

const good = Event.control(10)
const bad = Event.control(12)

fn reading(sample: Size) -> Event { :reading(SampleId(sample), 1) }

// Delivers a log's entries in the given order, and returns the samples that are cleared.
fn cleared(log: [Event], order: [Size]) -> List<Int> {
  instrument = InstrumentId(0)
  var journal = Journal.new(instrument, Control { known: 10, tolerance: 1 })
  var samples = List<Int>()
  for number in order {
    journal.receive(Entry { instrument, number, at: 0, event: log[number] })
    while journal.read_next() is some((_, verdict)) {
      if verdict is :cleared(bracket) {
        samples.append(bracket.readings().map(found => Int(found.sample)))
      }
    }
  }

  samples
}

fn cleared_in_order(log: [Event]) -> List<Int> {
  cleared(log, List.filled_by(log.size, number => Size(number)))
}

test "readings are cleared between two passing controls" {
  expect cleared_in_order([good, reading(1), reading(2), good, reading(3), good]) == [1, 2, 3]
  expect cleared_in_order([good, reading(1)]) == []
  expect cleared_in_order([reading(1), good]) == []
}

test "a failed control spoils the readings on both sides of it, and no others" {
  log = [good, reading(1), good, reading(2), bad, reading(3), good, reading(4), good]
  expect cleared_in_order(log) == [1, 4]
}

test "a restart between two passing controls spoils all that's between them" {
  expect cleared_in_order([good, reading(1), :restarted, reading(2), good, reading(3), good]) == [3]
}

test "a missing entry holds back the bracket until it arrives" {
  log = [good, reading(1), reading(2), good]
  expect cleared(log, [0, 1, 3]) == []
  expect cleared(log, [0, 1, 3, 2]) == [1, 2]
}

test "a lost failed control doesn't let its neighbors join up" {
  expect cleared([good, reading(1), bad, good], [0, 1, 3]) == []
}

test "duplicates and disorder clear each reading once" {
  expect cleared([good, reading(1), good], [2, 2, 1, 0, 1, 2, 0]) == [1]
}
