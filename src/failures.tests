import ./entries { Event }
import ./lab { SampleId }

const good = Event.control(10)
const bad = Event.control(12)
const two_drawn = Event.drew([SampleId(0), SampleId(1)])

// Each entry is made in the minute of its number.
fn series_of(events: [Event]) -> List<Series> {
  log = List.filled_by(events.size, number => Entry {
    instrument: InstrumentId(0),
    number,
    at: number,
    event: events[number],
  })

  series_in(log, Control { known: 10, tolerance: 1 })
}

test "only a passing control ends a series" {
  expect series_of([]) == [] and series_of([good, :restarted, good]) == []
  expect series_of([bad, :restarted, bad, good, good, :restarted, bad])
      .map(series => (series.last_passed, series.failed_at, series.times, series.passed_again))
    == [(none, 0, 2, 3), (4, 6, 1, none)]
}

test "a series has the reading of its first control" {
  expect series_of([:control(-0.5), bad])[0].level == -0.5
}

test "a series pulls back just the group that its first control ends" {
  expect series_of([good, :drew([]), two_drawn, bad, bad])[0].pulled_back == 2
  expect series_of([good, two_drawn, good, bad])[0].pulled_back == 0
  expect series_of([good, two_drawn, :restarted, bad])[0].pulled_back == 0
  expect series_of([good, two_drawn, bad, good, bad])[1].pulled_back == 0
}
