// What the nodes say to each other in an election, and what they conclude from it.
import ./ring { Direction, Number }

// Phases are counted from 1.
pub type Phase = Int where it >= 1

pub type Message =
  // Chang-Roberts
  | nomination(candidate: Number)
  // Hirschberg-Sinclair. `hops_left` includes the hop that the probe is making.
  | probe(candidate: Number, phase: Phase, hops_left: Int)
  | reply(candidate: Number, phase: Phase)
  // Every election ends with a lap of these.
  | announcement(leader: Number)

// A message, and the direction in which it travels.
pub data Send { direction: Direction, message: Message }

pub type Decision =
  | runs(candidate: Number, phase: Phase)   // This node enters the candidate in the phase.
  | stops(candidate: Number, phase: Phase)  // The candidate is lower than this node's number.
  | wins(candidate: Number)                 // The candidate has come all the way around.
  | learns(leader: Number)

// All that a node does when it starts, or when it gets one message.
pub data Reaction { decision: Decision? = none, sends: List<Send> = [] }

pub fn Reaction.sending(direction: Direction, message: Message) -> Reaction {
  Reaction { sends: [Send { direction, message }] }
}
