// An instrument's log, and the stretch of it that a result needs before it can be released.
import ./lab { Control, InstrumentId, Level, Minute, SampleId }

pub type Event =
  | control(Level)
  | drew(List<SampleId>)  // It took its milliliters from each of these, which are the next group.
  | reading(SampleId, Level)
  | restarted

// Each instrument numbers its entries from 0, and carries on counting after a restart.
pub data Entry { instrument: InstrumentId, number: Size, at: Minute, event: Event }

pub spec fn Entry.shows_draw(self, sample: SampleId) -> Bool {
  @event is :drew(samples) and samples.has(sample)
}

pub spec fn Entry.draw_minute(self, sample: SampleId) -> Minute? {
  if @shows_draw(sample) { @at } else { none }
}

pub spec fn Entry.ends_group(self) -> Bool { @event is :control(_) | :restarted }

pub spec fn Entry.is_in(self, log: [Entry]) -> Bool { log.get(@number) == self }

pub spec fn is_passing_control(entry: Entry, control: Control) -> Bool {
  entry.event is :control(measured) and control.passes(measured)
}

// The control that would open a group drawn next. There's none after a failed one or a restart.
pub spec fn opening_control(log: [Entry], control: Control) -> Entry? {
  last = log.last_where(entry => entry.ends_group()) else return none
  if is_passing_control(last, control) { last } else { none }
}

// The entries are from one instrument, with none missing, no restart and no failed control.
pub spec fn is_unbroken(entries: [Entry], control: Control) -> Bool {
  every index, entry in entries {
    entry.instrument == entries[0].instrument
      and entry.number == entries[0].number + index
      and entry.event is not :restarted
      and (entry.event is not :control(_) or is_passing_control(entry, control))
  }
}

pub spec fn opens_well(entries: [Entry], control: Control) -> Bool {
  entries.size > 0 and is_passing_control(entries[0], control) and is_unbroken(entries, control)
}

// The entries from one passing control to the next, which is within any `max_gap`.
pub type Bracket { pub readonly control: Control, pub readonly entries: List<Entry> }
  claim @entries.size >= 2 and opens_well(@entries, @control)
  claim is_passing_control(@entries[@entries.size - 1], @control)
  claim @control.allows_gap(@entries[0].at, @entries[@entries.size - 1].at)

pub fn Bracket.new(control: Control, take entries: List<Entry>) -> Bracket {
  proved require entries.size >= 2 and opens_well(entries, control)
  proved require is_passing_control(entries[entries.size - 1], control)
  proved require control.allows_gap(entries[0].at, entries[entries.size - 1].at)

  Bracket { control, entries }
}

pub fn Bracket.opening(self) -> read Entry { @entries[0] }
pub fn Bracket.closing(self) -> read Entry { @entries[@entries.size - 1] }

// A reading that may be released. It carries its own evidence, so there's no other way to make one.
pub type Cleared {
  pub readonly sample: SampleId,
  pub readonly level: Level,
  pub readonly bracket: Frozen<Bracket>,
}
  claim any entry in @bracket.entries { entry.event == :reading(@sample, @level) }

pub fn Bracket.readings(take self) -> List<Cleared> {
  claim every cleared in result { identical(cleared.bracket.value, self) }

  bracket = Frozen.of(self)
  var cleared = List<Cleared>()
  for entry in bracket.entries {
    if entry.event is :reading(sample, level) { cleared.push(Cleared { sample, level, bracket }) }
  }

  cleared
}
