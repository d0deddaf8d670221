// A network that loses, repeats, delays and reorders messages, but never alters one.
import random
import ./dividing { NodeId }
import ./nodes { Delay, Message }

pub type Loss = Int where 0 <= it <= 99  // At 100% nothing could ever finish.
pub type Percent = Int where 0 <= it <= 100

pub data Conditions { loss: Loss, duplication: Percent, max_delay: Delay }

pub data Envelope { from: NodeId, to: NodeId, message: Message }

pub type Fate = lost | carried | duplicated

pub type Network {
  conditions: Conditions,
  rng: random.Rng,
  in_flight: List<List<Envelope>>,  // A ring, with a slot for each tick that's within reach.
}

pub spec fn Network.carries(self, envelope: Envelope) -> Bool {
  any slot in @in_flight { slot.has(envelope) }
}

pub fn Network.new(conditions: Conditions, take rng: random.Rng) -> Network {
  claim every envelope: Envelope { not result.carries(envelope) }

  Network { conditions, rng, in_flight: List.filled(Int(conditions.max_delay) + 1, []) }
}

// A node's message to itself doesn't cross the network, and always arrives on the next tick.
pub fn Network.send(edit self, now: Size, take envelope: Envelope) -> Fate {
  claim every other: Envelope {
    if @carries(other) { other == envelope or (old self).carries(other) }
  }

  if envelope.from == envelope.to {
    @in_flight[(now + 1) % @in_flight.size].push(envelope)
    return :carried
  }

  if @rng.below(100) < @conditions.loss { return :lost }
  is_duplicated = @rng.below(100) < @conditions.duplication
  if is_duplicated { @carry(now, envelope) }
  @carry(now, envelope)
  if is_duplicated { :duplicated } else { :carried }
}

fn Network.carry(edit self, now: Size, take envelope: Envelope) {
  arrival = now + @rng.between(1, @conditions.max_delay)
  @in_flight[arrival % @in_flight.size].push(envelope)
}

// Removes and returns what arrives now. It has to be called on every tick, before any `send`.
pub fn Network.arrivals(edit self, now: Size) -> List<Envelope> {
  // Nothing arrives that wasn't sent, just as it is.
  claim every envelope in result { (old self).carries(envelope) }
  claim every envelope: Envelope {
    if @carries(envelope) { (old self).carries(envelope) }
  }

  var arrived = replace(edit @in_flight[now % @in_flight.size], [])
  @rng.shuffle(edit arrived)
  arrived
}

pub fn Network.batches_in_flight(self) -> Size {
  @in_flight.sum(slot => slot.count(envelope => envelope.message is :batch(_)))
}
