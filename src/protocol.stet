// What the nodes say to each other in an election, and what they conclude from it.
import ./lineup
import ./ring { Direction, Number, Ring }
import ./seat { Seat, highest }

// Phases are counted from 1.
pub type Phase = Int where it >= 1

pub type Message =
  // Chang-Roberts
  | nomination(candidate: Number)
  // Hirschberg-Sinclair. `hops_left` includes the hop that the probe is making.
  | probe(candidate: Number, phase: Phase, hops_left: Int)
  | reply(candidate: Number, phase: Phase)
  // Peterson. A candidate goes to the next active node as `first`, and on to another as `second`.
  | first(candidate: Number, phase: Phase)
  | second(candidate: Number, phase: Phase)
  // Every election ends with a lap of these.
  | announcement(leader: Number)

// A message, and the direction in which it travels.
pub data Send { direction: Direction, message: Message }

pub type Decision =
  // This node enters the candidate in the phase.
  | runs(candidate: Number, phase: Phase)
  // The candidate is out, since it's lower than this node's own number.
  | stops(candidate: Number, phase: Phase, direction: Direction)
  // The candidate is out, since it's lower than one of the candidates on either side of it.
  | rejects(candidate: Number, phase: Phase, behind: Number, ahead: Number)
  // The candidate has come all the way around, so this node announces it.
  | wins(candidate: Number)
  | learns(leader: Number)

// All that a node does when it starts, or when it gets one message.
pub data Reaction { decision: Decision? = none, sends: List<Send> = [] }

pub fn Reaction.sending(direction: Direction, message: Message) -> Reaction {
  Reaction { sends: [Send { direction, message }] }
}

// Whether the message may arrive at this seat. See seat.stet.
pub spec fn Message.is_justified(self, seat: Seat, direction: Direction) -> Bool {
  match self {
    :nomination(candidate) => seat.is_reached_by(candidate, :clockwise)
    :probe(candidate, _, _) => seat.is_reached_by(candidate, direction)
    :reply(_, _) => true
    :first(candidate, phase) => lineup.first(seat, phase) == candidate
    :second(candidate, phase) => lineup.second(seat, phase) == candidate
    :announcement(leader) => leader == highest(seat.ring)
  }
}

// Only the highest number is declared the leader, and it's never eliminated.
pub spec fn Decision.is_justified(self, ring: Ring) -> Bool {
  match self {
    :runs(_, _) => true
    :stops(candidate, _, _) | :rejects(candidate, _, _, _) => candidate < highest(ring)
    :wins(leader) | :learns(leader) => leader == highest(ring)
  }
}

pub spec fn Reaction.is_justified(self, seat: Seat) -> Bool {
  (if @decision is some(decision) { decision.is_justified(seat.ring) }) and every send in @sends {
    send.message.is_justified(seat.next(send.direction), send.direction)
  }
}
