// Which samples the desk has to look at. Most of a month's samples are finished or still to come,
// so it doesn't go through them all whenever something happens.
import ./lab { Minute, SampleId }
import ./samples { Sample }

data Expected { due: Minute, sample: SampleId }

fn is_sooner(one: Expected, other: Expected) -> Bool { one.due < other.due }

pub type Intake {
  pub readonly minute: Minute = 0,
  // The samples that have come due and have yet to be dropped, in the order of the input.
  pub readonly current: List<SampleId> = [],
  upcoming: Heap<Expected> = Heap(),
}
  claim is_heap(@upcoming.items(), is_sooner)
  claim every expected in @upcoming.items() { expected.due > @minute }

// The sample is still to come, and will be current from this minute on.
pub spec fn Intake.expects(self, sample: SampleId, due: Int) -> Bool {
  claim if result { due > @minute and not @is_complete() }

  any expected in @upcoming.items() { expected.sample == sample and expected.due == due }
}

// No sample without an outcome is overlooked, and none is current too soon.
pub spec fn Intake.tracks(self, samples: [Sample]) -> Bool {
  (every id in @current {
    samples.get(Int(id)) is some(sample) and sample.due() <= @minute
  })
    and (every expected in @upcoming.items() {
      samples.get(Int(expected.sample)) is some(sample) and sample.due() == expected.due
    })
    and every index, sample in samples {
      sample.outcome is not none
        or @current.has(SampleId(index))
        or @expects(SampleId(index), sample.due())
    }
}

pub fn Intake.new() -> Intake { Intake {} }

pub fn Intake.is_complete(self) -> Bool { @upcoming.is_empty() }

// Samples have to be added in the order of the input.
pub fn Intake.add(edit self, sample: SampleId, due: Minute) {
  if due <= @minute {
    @current.push(sample)
  } else {
    @upcoming.push(Expected { due, sample }, is_sooner)
  }
}

// Moves on to this minute. Returns true if any sample has come due.
pub fn Intake.advance(edit self, now: Minute) -> Bool {
  require now >= @minute
  claim @minute == now
  claim result or identical(self, Intake { ..old self, minute: now })

  count = @current.size
  while @upcoming.peek() is some(next) and next.due <= now {
    @current.push(next.sample)
    @upcoming.pop(is_sooner)
  }

  @minute = now
  if @current.size == count { return false }
  @current.sort_by(id => Int(id))
  true
}

// Drops the current samples that aren't among these, which have to be in the same order.
pub fn Intake.keep_only(edit self, take unfinished: List<SampleId>) { @current = unfinished }

test "samples come due by the minute, and then stand in the order of the input" {
  var intake = Intake.new()
  dues: List<Minute> = [9, 5, 0, 5, 20]
  for index, due in dues { intake.add(SampleId(index), due) }
  expect not intake.advance(4) and intake.current.map(id => Int(id)) == [2]
  expect intake.advance(5) and intake.current.map(id => Int(id)) == [1, 2, 3]
  expect intake.advance(19) and intake.current.map(id => Int(id)) == [0, 1, 2, 3]
  expect not intake.is_complete()
  expect intake.advance(20) and intake.is_complete()
}
