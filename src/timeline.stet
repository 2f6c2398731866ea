// Amounts that each last for a span of minutes, and add up where they overlap. Moving on in time
// touches only the spans that begin or end on the way, however many there are in all.
import ./lab { Minute }

// It lasts from the minute `from` to the one before `until`, or else for good.
pub data Span { from: Minute, until: Minute?, amount: Int }

pub spec fn Span.amount_at(self, now: Int) -> Int {
  (if @from <= now { @amount } else { 0 })
    - (if @until is some(end) and end <= now { @amount } else { 0 })
}

data Change { at: Minute, by: Int }

pub type Timeline {
  changes: List<Change>,
  passed: Size = 0,
  pub readonly total: Int = 0,  // Of the spans that last through the minute that it has reached
}
  claim @changes.sorted((one, other) => one.at < other.at)
  claim @passed <= @changes.size and @total == @changes[..@passed].sum(change => change.by)

spec fn total_by(changes: [Change], now: Int) -> Int {
  changes.sum(change => if change.at <= now { change.by } else { 0 })
}

pub spec fn Timeline.total_at(self, now: Int) -> Int { total_by(@changes, now) }

pub spec fn Timeline.is_not_past(self, now: Int) -> Bool {
  every change in @changes[..@passed] { change.at <= now }
}

pub spec fn Timeline.is_at(self, now: Int) -> Bool {
  @is_not_past(now) and @total == @total_at(now)
}

// It begins at minute 0.
pub fn Timeline.new(spans: [Span]) -> Timeline {
  claim every now: Int {
    result.total_at(now) == spans.sum(span => span.amount_at(now))
  }

  claim result.is_at(0)

  var changes = List<Change>()
  for span in spans {
    changes.push(Change { at: span.from, by: span.amount })
    if span.until is some(end) { changes.push(Change { at: end, by: -span.amount }) }
  }

  changes.sort_by_int(change => change.at)
  var timeline = Timeline { changes }
  timeline.advance(0)
  timeline
}

pub fn Timeline.advance(edit self, now: Minute) {
  proved require @is_not_past(now)
  claim @is_at(now)
  claim every minute: Int { @total_at(minute) == (old self).total_at(minute) }

  while @changes.get(@passed) is some(next) and next.at <= now {
    @total += next.by
    @passed += 1
  }
}
