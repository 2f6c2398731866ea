// The rules that an instrument follows. It knows nothing of the other instruments.
import ./entries { Entry, Event, is_passing_control, opening_control }
import ./groups { Capability }
import ./lab { Control, InstrumentId, Level, Minute, SampleId }
import ./messages { Offer, ToDesk, ToInstrument }

// How many unacknowledged entries are repeated each minute, so that a long outage isn't a flood.
const resend_window = 16

pub type Specimen = control | sample(SampleId)

// Only the log and its two counts survive a restart.
pub type Instrument {
  pub readonly id: InstrumentId,
  pub readonly capability: Capability,
  pub readonly control: Control,
  pub readonly log: List<Entry> = [],
  sent: Size = 0,
  acknowledged: Size = 0,
  rack: Deque<SampleId> = Deque(),  // What's been drawn and is still to be measured
  busy_until: Int?,
  // While it's idle, when the next control has to be done, if there's a limit
  close_by: Int? = none,
}
  claim every number, entry in @log { entry.number == number and entry.instrument == @id }
  // It's idle, and so takes work, only if its last control passed and it hasn't restarted since.
  claim if @busy_until is none {
    @rack.is_empty()
      and @log.last_where(entry => entry.ends_group()) is some(last)
      and is_passing_control(last, @control)
      and @close_by == @control.close_by(last.at)
  }
  claim are_groups_within_gap(@log, @control, @capability.minutes)
  claim every method {
    @id == old @id and @capability == old @capability and @control == old @control
  }
  claim every method {
    @log.size >= old @log.size and @log[..old @log.size] == old @log
  }

// Rule 9. Each group follows a passing control, and leaves time to close within `max_gap` of it.
pub spec fn are_groups_within_gap(log: [Entry], control: Control, minutes: Int) -> Bool {
  every number, entry in log {
    if entry.event is :drew(ids) and not ids.is_empty() {
      opening_control(log[..number], control) is some(opening)
        and control.allows_gap(opening.at, entry.at + (ids.size + 1) * minutes)
    }
  }
}

// It begins with a control, at minute 0.
pub fn Instrument.new(id: InstrumentId, capability: Capability, control: Control) -> Instrument {
  Instrument { id, capability, control, busy_until: capability.minutes }
}

// Power has come back. What was in the rack is gone, and the next thing measured is a control.
pub fn Instrument.restart(edit self, now: Minute) {
  claim @log.size == old @log.size + 1 and @log[old @log.size].event is :restarted

  @rack.clear()
  @busy_until = now + @capability.minutes
  @write(now, :restarted)
}

// Spends one minute paused, in place of a step. Any measurement that's under way ends a minute
// later.
pub fn Instrument.pause(edit self) {
  // Nothing else changes, so it keeps what it has drawn.
  claim identical(self, Instrument { ..old self, busy_until: @busy_until })
  claim @busy_until == if old @busy_until is some(end) { some(end + 1) } else { none }

  if @busy_until is some(end) { @busy_until = end + 1 }
}

// These samples were all on offer, and a group of them that starts now is done in time for each.
pub spec fn are_in_time(
  ids: [SampleId],
  offer: Offer,
  now: Minute,
  capability: Capability,
) -> Bool {
  ids.size <= capability.group_size and every id in ids {
    any ticket in offer.tickets {
      ticket.sample == id and now + (ids.size + 1) * capability.minutes <= ticket.finish_by
    }
  }
}

// Runs one minute, and returns the messages to send.
pub fn Instrument.step(
  edit self,
  now: Minute,
  inbox: [ToInstrument],
  measure: fn(Specimen) -> Level,
) -> List<ToDesk> {
  // It draws only in answer to an offer, and reports only what's in its log.
  claim every entry in @log[old @log.size..] {
    entry.at == now
      and if entry.event is :drew(ids) {
        any message in inbox {
          message is :offer(offer)
            and offer.entry_number == entry.number
            and are_in_time(ids, offer, now, @capability)
        }
      }
  }

  // It logs no restart, and logs a control as it was measured.
  claim every entry in @log[old @log.size..] {
    entry.event is not :restarted
      and if entry.event is :control(level) { level == measure(:control) }
  }

  claim every message in result {
    if message is :entry(entry) { @log.get(entry.number) == entry }
  }

  // It says that it's ready only while one sample and a closing control still fit.
  claim if result.any(message => message is :ready(_)) {
    opening_control(@log, @control) is some(opening)
      and @control.allows_gap(opening.at, now + 2 * @capability.minutes)
  }

  if @busy_until is some(end) and end <= now { @finish_measuring(now, measure) }
  @keep_control_fresh(now)
  for message in inbox {
    invariant @busy_until is not none or @capability.has_room(now, @close_by)

    match message {
      :offer(offer) => @consider(now, offer)
      :acknowledge(next_number) => @acknowledged = max(@acknowledged, next_number)
    }
  }

  @outbox()
}

fn Instrument.finish_measuring(edit self, now: Minute, measure: fn(Specimen) -> Level) {
  @busy_until = now + @capability.minutes
  if @rack.pop_front() is some(sample) {
    @write(now, :reading(sample, measure(:sample(sample))))
    return
  }

  // A control that fails is repeated until one passes.
  level = measure(:control)
  @write(now, :control(level))
  if @control.passes(level) {
    @busy_until = none
    @close_by = @control.close_by(now)
  }
}

// The rack is empty, so what it measures next is a control. That answers any offer that's out.
fn Instrument.keep_control_fresh(edit self, now: Minute) {
  if @busy_until is none and not @capability.has_room(now, @close_by) {
    @busy_until = now + @capability.minutes
  }
}

fn Instrument.consider(edit self, now: Minute, offer: Offer) {
  // An offer that's stale or has been answered changes nothing, and answering makes it stale.
  claim if offer.entry_number != old @log.size { identical(self, old self) }
  claim identical(self, old self) or @log.size == offer.entry_number + 1

  // An idle instrument answers an offer that's current, and a busy one draws nothing.
  claim (@log.size > old @log.size)
    == (old @busy_until is none and offer.entry_number == old @log.size)

  claim every entry in @log[old @log.size..] {
    entry.event is :drew(ids) and are_in_time(ids, offer, now, @capability)
  }

  if @busy_until is not none or offer.entry_number != @log.size { return }
  group = @capability.form_group(now, offer.tickets, @close_by).map(ticket => ticket.sample)
  for sample in group { @rack.push_back(sample) }
  if not group.is_empty() { @busy_until = now + @capability.minutes }
  @write(now, :drew(group))
}

fn Instrument.write(edit self, now: Minute, take event: Event) {
  proved require @busy_until is not none or event is :drew(_)
  proved require are_groups_within_gap(
    @log + [Entry { instrument: @id, number: @log.size, at: now, event }],
    @control,
    @capability.minutes,
  )

  @log.push(Entry { instrument: @id, number: @log.size, at: now, event })
}

fn Instrument.outbox(edit self) -> List<ToDesk> {
  claim if result.any(message => message is :ready(_)) { @busy_until is none }

  repeated = @log[@acknowledged..@sent].first_items(resend_window)
  var outbox = repeated.map(entry => ToDesk.entry(entry))
  for entry in @log[@sent..] { outbox.push(:entry(entry)) }
  @sent = @log.size
  if @busy_until is none { outbox.push(:ready(@log.size)) }
  outbox
}
