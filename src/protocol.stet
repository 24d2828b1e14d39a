// What the nodes say to each other in an election, and what they conclude from it.
part proofs/protocol

import ./proofs/lineup
import ./proofs/seat { Seat, highest, is_standing, is_unbeaten, probe_range }
import ./ring { Direction, Number }

// Phases are counted from 1.
pub type Phase = Int where it >= 1

pub type Message =
  // Chang-Roberts
  | nomination(candidate: Number)
  // Hirschberg-Sinclair. `hops_left` includes the hop that the probe is making.
  | probe(candidate: Number, phase: Phase, hops_left: Int)
  | reply(candidate: Number, phase: Phase)
  // Peterson. A candidate goes to the next active node as `first`, and on to another as `second`.
  | first(candidate: Number, phase: Phase)
  | second(candidate: Number, phase: Phase)
  // Every election ends with a lap of these.
  | announcement(leader: Number)

// A message, and the direction in which it travels.
pub data Send { direction: Direction, message: Message }

pub type Decision =
  // This node enters the candidate in the phase.
  | runs(candidate: Number, phase: Phase)
  // The candidate is out, since it's lower than this node's own number.
  | stops(candidate: Number, phase: Phase, direction: Direction)
  // The candidate is out, since it's lower than one of the candidates on either side of it.
  | rejects(candidate: Number, phase: Phase, behind: Number, ahead: Number)
  // The candidate has come all the way around, so this node announces it.
  | wins(candidate: Number)
  | learns(leader: Number)

// All that a node does when it starts, or when it gets one message.
pub data Reaction { decision: Decision? = none, sends: List<Send> = [] }

pub fn Reaction.sending(direction: Direction, message: Message) -> Reaction {
  Reaction { sends: [Send { direction, message }] }
}

// The candidate and the phase that the message is charged to. An announcement has neither.
pub spec fn Message.charged_to(self) -> (Number, Phase)? {
  match self {
    :nomination(candidate) => (candidate, 1)
    :probe(candidate, phase, _)
      | :reply(candidate, phase)
      | :first(candidate, phase)
      | :second(candidate, phase) => (candidate, phase)
    :announcement(_) => none
  }
}

// Whether the message may arrive at this seat. See proofs/seat.stet.
pub spec fn Message.is_justified(self, seat: Seat, direction: Direction) -> Bool {
  match self {
    :nomination(candidate) => direction == :clockwise and seat.is_reached_by(candidate, direction)
    :probe(candidate, phase, hops_left) => seat.is_reached_by(candidate, direction)
      and is_standing(seat.ring, candidate, phase)
      and hops_left >= 1
      and seat.hops_from(candidate, direction) + hops_left - 1 == probe_range(phase)
    // A reply retraces its probe, from the end of its range.
    :reply(candidate, phase) => is_standing(seat.ring, candidate, phase)
      and is_unbeaten(seat.ring, candidate, direction.opposite, probe_range(phase))
      and (candidate == seat.number()
        or seat.hops_from(candidate, direction.opposite) < probe_range(phase))
    :first(candidate, phase) => direction == :clockwise and lineup.first(seat, phase) == candidate
    :second(candidate, phase) => direction == :clockwise and lineup.second(seat, phase) == candidate
    :announcement(leader) => leader == highest(seat.ring)
  }
}

// Whether the node at this seat may make the decision.
pub spec fn Decision.is_justified(self, seat: Seat) -> Bool {
  match self {
    :runs(candidate, phase) => match seat.algorithm {
      :chang_roberts => candidate == seat.number() and phase == 1
      :hirschberg_sinclair =>
        candidate == seat.number() and is_standing(seat.ring, candidate, phase)
      :peterson => lineup.carried(seat, phase) == candidate
    }
    // The node is the first higher one that the candidate meets.
    :stops(candidate, phase, direction) => candidate < seat.number()
      and seat.is_reached_by(candidate, direction)
      and match seat.algorithm {
        :chang_roberts => phase == 1 and direction == :clockwise
        :hirschberg_sinclair => is_standing(seat.ring, candidate, phase)
          and seat.hops_from(candidate, direction) <= probe_range(phase)
        :peterson => false
      }
    // The rivals are the candidates on either side of it in that phase, and one of them is higher.
    :rejects(candidate, phase, behind, ahead) => candidate < max(behind, ahead)
      and seat.algorithm == :peterson
      and lineup.second(seat, phase) == behind
      and lineup.first(seat, phase) == candidate
      and lineup.carried(seat, phase) == ahead
    :wins(leader) | :learns(leader) => leader == highest(seat.ring)
  }
}

// The candidate that the decision starts or eliminates, and in which phase.
pub spec fn Decision.subject(self) -> (Number, Phase)? {
  if self is :runs(candidate, phase) { (candidate, phase) } else { @loss() }
}

// The candidate that the decision eliminates, and in which phase.
pub spec fn Decision.loss(self) -> (Number, Phase)? {
  match self {
    :stops(candidate, phase, _) | :rejects(candidate, phase, _, _) => (candidate, phase)
    else => none
  }
}

// Whether the other decision leaves this one's loser out for good. The loser starts no later phase
// and never wins. Nothing else eliminates it, except that both of a phase's probes may be stopped.
pub spec fn Decision.is_upheld_by(self, other: Decision) -> Bool {
  (loser, last_phase) = @loss() else return true
  match other {
    :runs(candidate, phase) => if candidate == loser { phase <= last_phase }
    :stops(candidate, phase, _) => if candidate == loser {
      self is :stops(_, _, _) and phase == last_phase
    }
    :rejects(candidate, _, _, _) => if candidate == loser { other == self }
    :wins(leader) | :learns(leader) => leader != loser
  }
}

pub spec fn Reaction.is_justified(self, seat: Seat) -> Bool {
  (if @decision is some(decision) { decision.is_justified(seat) }) and every send in @sends {
    send.message.is_justified(seat.next(send.direction), send.direction)
  }
}

// Something that a node should do once at most. Each algorithm says which of these a node *may have
// done*, given its state and the messages that it has heard. A message that's new only leads to
// deeds that it can't have done yet.
pub spec type Deed = sends(Send) | decides(Decision)

pub spec fn Reaction.times(self, deed: Deed) -> Int {
  match deed {
    :sends(send) => @sends.count_of(send)
    :decides(decision) => Int(@decision == decision)
  }
}
