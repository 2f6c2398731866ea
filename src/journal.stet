// The desk's view of one instrument's log. Entries arrive late, twice or out of order, and are read
// strictly in order, so nothing after a missing entry counts until that entry has come.
import ./entries { Bracket, Entry, is_passing_control, opening_control, opens_well }
import ./lab { Control, InstrumentId }

// What an entry means for the work since the last passing control.
pub type Verdict = undecided | cleared(Bracket) | failed_control | restart | long_gap

pub type Journal {
  pub readonly instrument: InstrumentId,
  pub readonly control: Control,
  pub readonly next_number: Size = 0,
  // The entries that have been read so far.
  pub readonly history: ProofOnly<List<Entry>> = proof_only([]),
  unread: Map<Size, Entry> = Map(),
  // The last control and the entries after it. It's empty if that failed, or a restart followed.
  open_run: List<Entry> = [],
}
  claim every number, entry in @unread {
    entry.number == number and entry.instrument == @instrument
  }
  claim @history.size == @next_number
  claim every number, entry in @history {
    entry.number == number and entry.instrument == @instrument
  }
  claim every entry in @open_run { entry.is_in(@history) }
  claim @open_run.first() == opening_control(@history, @control)
  claim every method { @instrument == old @instrument and @control == old @control }
  claim if not @open_run.is_empty() {
    opens_well(@open_run, @control)
      and @open_run[0].instrument == @instrument
      and @open_run[0].number + @open_run.size == @next_number
  }

// The entry has arrived, whether or not it's been read.
pub spec fn Journal.knows(self, entry: Entry) -> Bool {
  entry.is_in(@history) or @unread.get(entry.number) == entry
}

pub spec fn Journal.has_number(self, number: Size) -> Bool {
  number < @next_number or @unread.has(number)
}

pub fn Journal.new(instrument: InstrumentId, control: Control) -> Journal {
  claim every entry: Entry { not result.knows(entry) }

  Journal { instrument, control }
}

// When a group that began after the last entry read would have to be closed, if there's a limit.
pub fn Journal.close_by(self) -> Int? { @control.close_by((try @open_run.first()).at) }

pub fn Journal.receive(edit self, take entry: Entry) {
  require entry.instrument == @instrument
  claim @history == old @history
  claim every each: Entry {
    if @knows(each) { each == entry or (old self).knows(each) }
  }

  if entry.number >= @next_number { @unread[entry.number] = entry }
}

// Returns none if the next entry hasn't arrived.
pub fn Journal.read_next(edit self) -> (Entry, Verdict)? {
  claim (result is none) == not (old @unread).has(old @next_number)
  claim if result is none { identical(self, old self) }
  claim if result is some((entry, verdict)) {
    entry == (old @unread)[old @next_number]
      and entry.instrument == @instrument
      and @history == old @history + [entry]
      and entry.number == old @next_number
      and @next_number == entry.number + 1
      and (verdict is :restart) == (entry.event is :restarted)
      and (verdict is :failed_control)
        == (entry.event is :control(level) and not @control.passes(level))
      and (verdict is :long_gap)
        == (is_passing_control(entry, @control)
          and opening_control(old @history, @control) is some(opening)
          and not @control.allows_gap(opening.at, entry.at))
  }

  // Any other passing control clears all that followed the one before it, if nothing broke the run.
  claim if result is some((entry, verdict)) and entry.event is :control(level) {
    if @control.passes(level) and not (old @open_run).is_empty() and verdict is not :long_gap {
      verdict is :cleared(bracket)
        and bracket.control == @control
        and bracket.entries == old @open_run + [entry]
    }
  }

  // Nothing else clears anything.
  claim if result is some((entry, :cleared(bracket))) {
    entry.event is :control(_)
      and bracket.control == @control
      and bracket.closing() == entry
      and every each in bracket.entries { each.is_in(@history) }
  }

  claim every each: Entry {
    if @knows(each) { (old self).knows(each) }
  }

  entry = try @unread.swap_remove(@next_number)
  @history = proof_only(@history + [entry])
  @next_number += 1
  var run = replace(edit @open_run, [])
  verdict: Verdict = match entry.event {
    :restarted => :restart
    :control(level) if not @control.passes(level) => :failed_control
    :control(_) => {
      @open_run = [entry]
      if run.is_empty() {
        :undecided
      } else if @control.close_by(run[0].at) is some(limit) and entry.at > limit {
        :long_gap
      } else {
        :cleared(Bracket.new(@control, run + [entry]))
      }
    }
    :drew(_) | :reading(_, _) => {
      if not run.is_empty() { run.push(entry) }
      @open_run = run
      :undecided
    }
  }

  (entry, verdict)
}
