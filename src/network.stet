// One direction of a simulated network, which loses, repeats, delays and so reorders messages.
import random
import ./lab { Minute, Positive }

pub type Percent = Int where 0 <= it <= 100

pub data Conditions {
  loss_percent: Percent = 0,
  duplicate_percent: Percent = 0,
  max_delay: Positive = 1,  // Each copy of a message takes from 1 minute to this many.
}

pub type Network<Message> {
  conditions: Conditions,
  rng: random.Rng,
  in_transit: Map<Int, List<Message>> = Map(),  // By the minute of delivery
}

// This is true of every message that's on its way.
pub spec fn Network.carries_only(self, test: fn(Message) -> Bool) -> Bool {
  every _, messages in @in_transit {
    every message in messages { test(message) }
  }
}

pub fn Network.new<Message>(conditions: Conditions, take rng: random.Rng) -> Network<Message> {
  Network<Message> { conditions, rng }
}

pub fn Network.send<Message: Copy + Owned>(edit self, now: Minute, message: Message) {
  from message

  copies = if @rng.below(100) < @conditions.duplicate_percent { 2 } else { 1 }
  for _ in 0..copies {
    if @rng.below(100) < @conditions.loss_percent { continue }
    due = now + 1 + @rng.below(@conditions.max_delay)
    @in_transit.get_or_insert(due, []).push(message)
  }
}

// Returns the messages that arrive in this minute. It has to be called for every minute.
pub fn Network.deliver(edit self, now: Minute) -> List<Message> {
  var delivered = @in_transit.swap_remove(now) else []
  @rng.shuffle(edit delivered)
  delivered
}
