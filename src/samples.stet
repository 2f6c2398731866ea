// The desk's record of one sample: what's left of it, each attempt, and how it ended.
import ./bookkeeping { is_answered, is_cleared, is_marked_overdue, is_spoiled }
import ./entries { Cleared, Entry }
import ./groups { Capability }
import ./lab { InstrumentId, Milliliters, Minute, Positive, SampleId }

// How a group can end badly, by the instrument's log.
pub type Flaw =
  | failed_control
  | restart
  | long_gap  // Both of its controls passed, but a pause left them more than `max_gap` apart.

// How far the instrument's log has been seen to take an attempt.
pub type Stage = offered | drawn | closed

pub data Attempt {
  instrument: InstrumentId,
  entry_number: Size,  // The entry of the instrument's log that answers the offer
  offered_at: Minute,
  ml: Positive,
  stage: Stage = :offered,
  drawn_at: Minute? = none,  // The minute of that entry, once the desk has read it
  // Either of these pulls it back. An overdue attempt stays open, since its report may only be
  // late, so it can get a flaw as well.
  was_overdue: Bool = false,
  flaw: Flaw? = none,
}

pub fn Attempt.is_open_on(self, instrument: InstrumentId) -> Bool {
  claim result == (@instrument == instrument and @stage is :offered | :drawn)

  @instrument == instrument and @stage is not :closed
}

// It hasn't been pulled back.
pub spec fn Attempt.is_trusted(self) -> Bool { not @was_overdue and @flaw is none }

// The desk has read that its group ended well, whether or not its result was the one released.
pub spec fn Attempt.has_passed(self) -> Bool { @stage is :closed and @flaw is none }

// Each of this instrument's draws was followed by another instrument's, so it didn't have the
// sample last. Of two draws in one minute, the later offer's counts.
pub spec fn has_moved_on(attempts: [Attempt], instrument: InstrumentId) -> Bool {
  every index, attempt in attempts {
    if attempt.instrument == instrument and attempt.drawn_at is some(minute) {
      any other_index, other in attempts {
        other.instrument != instrument
          and other.drawn_at is some(other_minute)
          and (other_minute > minute or (other_minute == minute and other_index > index))
      }
    }
  }
}

// Attempts stand in the order of their offers, but an overdue offer can be drawn after its rerun.
// An offer with no answer doesn't count, since it may yet be handed back.
pub fn last_drawn(attempts: [Attempt]) -> Attempt? {
  claim every instrument: InstrumentId {
    has_moved_on(attempts, instrument) == (result?.instrument != instrument)
  }

  var last: Size? = none, latest: Minute = 0
  for index, attempt in attempts {
    invariant if last is some(at) {
      at < index and attempts[at].drawn_at == latest
    } else {
      latest == 0
    }

    invariant every done in 0..index {
      if attempts[done].drawn_at is some(minute) {
        last is some(at) and (minute < latest or (minute == latest and done <= at))
      }
    }

    if attempt.drawn_at is some(minute) and minute >= latest {
      last = index
      latest = minute
    }
  }

  attempts[try last]
}

// Why a sample has to be collected again.
pub type Obstacle = no_other_instrument | too_little_left | too_late | no_result | not_here

pub type Outcome = released(Minute, Cleared) | recollect(Minute, Obstacle)

pub spec fn Outcome.minute(self) -> Minute {
  match self {
    :released(at, _) | :recollect(at, _) => at
  }
}

pub type Sample {
  pub readonly id: SampleId,
  pub readonly collected_ml: Milliliters,
  pub readonly arrives: Minute,
  pub readonly deadline: Minute,
  pub readonly left_ml: Int,
  pub readonly attempts: List<Attempt> = [],
  pub readonly outcome: Outcome? = none,
}
  claim @left_ml >= 0 and @left_ml == @collected_ml - @attempts.sum(attempt => attempt.ml)
  claim if @outcome is some(:released(at, cleared)) { cleared.sample == @id and at <= @deadline }
  claim if @outcome is some(:released(_, _)) { @attempts.any(attempt => attempt.stage is :closed) }
  claim every attempt in @attempts {
    if attempt.stage is :offered { attempt.drawn_at is none }
  }
  claim are_reruns(@attempts)
  claim every method except [hand_back] { @left_ml <= old @left_ml }
  claim every method { old @outcome is none or identical(@outcome, old @outcome) }
  claim every method {
    @id == old @id
      and @collected_ml == old @collected_ml
      and @arrives == old @arrives
      and @deadline == old @deadline
  }

// Each attempt was pulled back before the next began. An instrument gets a sample again only in a
// later group, and once another instrument has drawn from it since.
spec fn are_reruns(attempts: [Attempt]) -> Bool {
  every later in 0..attempts.size {
    has_moved_on(attempts[..later], attempts[later].instrument) and every earlier in 0..later {
      not attempts[earlier].is_trusted()
        and if attempts[earlier].instrument == attempts[later].instrument {
          attempts[earlier].stage is :closed
            and attempts[earlier].entry_number < attempts[later].entry_number
        } else {
          true
        }
    }
  }
}

pub fn Sample.new(id: SampleId, ml: Milliliters, deadline: Minute, arrives: Minute = 0) -> Sample {
  Sample { id, collected_ml: ml, arrives, deadline, left_ml: ml }
}

pub spec fn is_here_by(samples: [Sample], id: SampleId, minute: Minute) -> Bool {
  samples.get(Int(id)) is some(sample) and sample.arrives <= minute
}

// The first minute in which it can be offered or given up.
pub fn Sample.due(self) -> Minute { min(@arrives, @deadline) }

pub spec fn Sample.is_open_on(self, instrument: InstrumentId) -> Bool {
  any attempt in @attempts { attempt.is_open_on(instrument) }
}

// The desk has yet to read this instrument's answer to an offer of it.
pub spec fn Sample.is_offered_to(self, instrument: InstrumentId) -> Bool {
  any attempt in @attempts {
    attempt.instrument == instrument and attempt.stage is :offered
  }
}

pub spec fn Sample.is_due_an_offer(self, instrument: InstrumentId) -> Bool {
  @outcome is none and any attempt in @attempts {
    attempt.instrument == instrument and attempt.stage is :offered and attempt.is_trusted()
  }
}

// The stretch of log that its result was released on, if it has one.
pub spec fn Sample.evidence(self) -> [Entry] {
  if @outcome is some(:released(_, cleared)) { cleared.bracket.entries } else { [] }
}

// Its volume has been charged for the draw that this entry shows, or may yet show.
pub spec fn Sample.is_charged(self, instrument: InstrumentId, entry_number: Size) -> Bool {
  any attempt in @attempts {
    attempt.instrument == instrument and attempt.entry_number == entry_number
  }
}

// What's left if none of its unanswered offers was drawn. `left_ml` counts them all as drawn.
pub fn Sample.most_left_ml(self) -> Int {
  claim result
    == @collected_ml
      - @attempts.sum(attempt => if attempt.stage is :offered { 0 } else { attempt.ml })

  @left_ml + @attempts.sum(attempt => if attempt.stage is :offered { attempt.ml } else { 0 })
}

// It has no outcome, and no attempt that's still trusted.
pub fn Sample.is_waiting(self) -> Bool {
  @outcome is none and @attempts.all(attempt => attempt.was_overdue or attempt.flaw is not none)
}

pub fn Sample.may_go_to(self, instrument: InstrumentId, ml: Positive) -> Bool {
  // No sample is overdrawn, or measured again while an attempt is trusted or once it has an
  // outcome.
  claim if result {
    ml <= @left_ml and @outcome is none and every attempt in @attempts { not attempt.is_trusted() }
  }

  // Beyond that, it's kept from just the instrument that drew from it last.
  claim if ml <= @left_ml
      and @outcome is none
      and @attempts.all(attempt => not attempt.is_trusted()) {
    result == has_moved_on(@attempts, instrument)
  }

  @is_waiting() and last_drawn(@attempts)?.instrument != instrument and ml <= @left_ml
}

// The volume is subtracted as the offer is made, because the desk may never hear what became of it.
pub fn Sample.begin_attempt(
  edit self,
  now: Minute,
  instrument: InstrumentId,
  entry_number: Size,
  ml: Positive,
) {
  require @may_go_to(instrument, ml)
  require @attempts.all(
    attempt => attempt.instrument != instrument
      or (attempt.stage is :closed and attempt.entry_number < entry_number)
  )
  claim @left_ml == old @left_ml - ml and @outcome is none
  claim @attempts == old @attempts + [Attempt { instrument, entry_number, offered_at: now, ml }]

  @attempts.push(Attempt { instrument, entry_number, offered_at: now, ml })
  @left_ml -= ml
}

fn Sample.open_attempt(self, instrument: InstrumentId) -> Size {
  claim result < @attempts.size
  claim every index, attempt in @attempts { attempt.is_open_on(instrument) == (index == result) }

  @attempts.find_where(attempt => attempt.is_open_on(instrument))
    else panic("a sample in an instrument's group has an open attempt there")
}

pub fn Sample.confirm_draw(edit self, instrument: InstrumentId, drawn_at: Minute) {
  proved require @is_offered_to(instrument)
  claim is_answered(old self, self, instrument, drawn_at)

  edit attempt = @attempts[@open_attempt(instrument)]
  attempt.stage = :drawn
  attempt.drawn_at = drawn_at
}

// The instrument's log shows that it never drew from this sample, so that was no attempt.
pub fn Sample.hand_back(edit self, instrument: InstrumentId) {
  proved require @is_offered_to(instrument)
  claim is_answered(old self, self, instrument, drawn_at: none)

  @left_ml += @attempts.remove(@open_attempt(instrument)).ml
}

pub fn Sample.mark_overdue(edit self, instrument: InstrumentId) {
  claim @left_ml == old @left_ml and is_marked_overdue(old self, self, instrument)

  @attempts[@open_attempt(instrument)].was_overdue = true
}

pub fn Sample.spoil(edit self, instrument: InstrumentId, flaw: Flaw) {
  claim @left_ml == old @left_ml and is_spoiled(old self, self, instrument, flaw)

  edit attempt = @attempts[@open_attempt(instrument)]
  attempt.stage = :closed
  attempt.flaw = flaw
}

// The first result to be cleared is the one released, even if its attempt was overdue.
pub fn Sample.release(edit self, now: Minute, cleared: Cleared) {
  require cleared.sample == @id
  claim is_cleared(
    old self,
    self,
    cleared.bracket.closing().instrument,
    cleared.bracket.control,
    now,
  )
  claim if old @outcome is none {
    @outcome == if now <= @deadline { some(:released(now, cleared)) } else { none }
  }

  @attempts[@open_attempt(cleared.bracket.closing().instrument)].stage = :closed
  if @outcome is none and now <= @deadline { @outcome = :released(now, cleared) }
}

// Rules 6 and 10. Before its deadline, a sample is given up only if it's here, no attempt is open,
// and this obstacle stops each instrument but the one that had it last.
pub spec fn Sample.is_stopped_by(
  self,
  obstacle: Obstacle,
  now: Minute,
  fleet: [Capability],
  transit: Positive,
) -> Bool {
  if obstacle is :not_here { return @deadline <= now < @arrives }
  if now < @arrives { return false }
  if obstacle is :no_result { return now >= @deadline }
  @attempts.all(attempt => attempt.stage is :closed) and every index, capability in fleet {
    not has_moved_on(@attempts, InstrumentId(index))
      or (obstacle is :too_little_left | :too_late and capability.ml > @left_ml)
      or (obstacle is :too_late and now + 2 * transit + 2 * capability.minutes > @deadline)
  }
}

// Gives up on the sample if nothing can save it. `transit` is the time to allow for each message.
// If it still has no outcome, returns a minute before which time alone can't change that.
pub fn Sample.review(
  edit self,
  now: Minute,
  fleet: [Capability],
  transit: Positive,
) -> ignorable Int? {
  claim if now >= @deadline { @outcome is not none }
  claim @attempts == old @attempts
  claim if old @outcome is none and @outcome is some(outcome) {
    outcome is :recollect(at, obstacle)
      and at == now
      and @is_stopped_by(obstacle, now, fleet, transit)
  }

  claim (result is none) == (@outcome is not none)
  claim if result is some(next) { now < next <= @deadline }

  if @outcome is not none { return none }
  match @prospect(now, fleet, transit) {
    :safe_until(next) => next
    :stopped(obstacle) => {
      @outcome = :recollect(now, obstacle)
      none
    }
  }
}

type Prospect = safe_until(Int) | stopped(Obstacle)

// If no instrument could take the sample, the obstacle is that of the one that comes closest.
fn Sample.prospect(self, now: Minute, fleet: [Capability], transit: Positive) -> Prospect {
  if now < @arrives {
    return if now < @deadline { :safe_until(@due()) } else { :stopped(:not_here) }
  }

  if @attempts.any(attempt => attempt.stage is not :closed) {
    return if now < @deadline { :safe_until(@deadline) } else { :stopped(:no_result) }
  }

  last_holder = last_drawn(@attempts)?.instrument
  var closest = Obstacle.no_other_instrument
  for index, capability in fleet {
    if last_holder == InstrumentId(index) { continue }
    if capability.ml <= @left_ml {
      last_offer = capability.last_start(@deadline - transit) - transit
      if now <= last_offer { return :safe_until(last_offer + 1) }
      closest = :too_late
    } else if closest is :no_other_instrument {
      closest = :too_little_left
    }
  }

  :stopped(closest)
}
