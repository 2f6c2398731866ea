// The failed controls in an instrument's log, including those that pulled nothing back.
import ./entries { Entry, is_passing_control }
import ./lab { Control, InstrumentId, Level, Minute }

// Failed controls with no passing one between them. A restart doesn't end a series.
pub data Series {
  instrument: InstrumentId,
  last_passed: Minute?,
  failed_at: Minute,
  level: Level,
  pulled_back: Int,  // How many samples were drawn in the group that its first control ended
  times: Int = 1,
  passed_again: Minute? = none,
}

spec fn is_failed_control(entry: Entry, control: Control) -> Bool {
  entry.event is :control(_) and not is_passing_control(entry, control)
}

pub fn series_in(log: [Entry], control: Control) -> List<Series> {
  // Every failed control is counted once, and a series begins with one that really failed.
  claim result.sum(series => series.times) == log.count(entry => is_failed_control(entry, control))
  claim every series in result {
    not control.passes(series.level) and any entry in log {
      entry.instrument == series.instrument
        and entry.at == series.failed_at
        and entry.event == :control(series.level)
    }
  }

  var found = List<Series>(), last_passed: Minute? = none, drawn = 0
  for entry in log {
    if entry.event is :control(level) {
      passes = control.passes(level)
      if edit found.last() is some(open) and open.passed_again is none {
        if passes { open.passed_again = entry.at } else { open.times += 1 }
      } else if not passes {
        found.push(Series {
          instrument: entry.instrument,
          last_passed,
          failed_at: entry.at,
          level,
          pulled_back: drawn,
        })
      }

      if passes { last_passed = entry.at }
    }

    match entry.event {
      :drew(group) => drawn += group.size
      :reading(_, _) => {}
      :control(_) | :restarted => drawn = 0
    }
  }

  found
}
