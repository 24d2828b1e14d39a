// Terms for the proof that each decision is the right one for the ring. Nothing here runs.
//
// A node can't see the ring, but its claims can: they hold for every seat that it might be in. Each
// algorithm says what has to be true of the ring for one of its messages to be *justified* at a
// seat, and proves that a node which gets only justified messages sends only justified ones.
import ../ring { Direction, Number, Ring }
import ../voter { Algorithm }

// A position in a ring, in one algorithm's election.
pub data Seat { algorithm: Algorithm, ring: Ring, position: Size }
  where position < ring.numbers.size

pub spec fn Seat.number(self) -> Number { @ring.numbers[@position] }

pub spec fn Seat.is_for(self, algorithm: Algorithm, number: Number) -> Bool {
  @algorithm == algorithm and @number() == number
}

pub spec fn Seat.next(self, direction: Direction) -> Seat {
  Seat { ..self, position: @ring.neighbor(@position, direction) }
}

pub spec fn highest(ring: Ring) -> Number {
  claim ring.numbers.has(result)
  claim every number in ring.numbers { number <= result }

  ring.numbers.max() else 0
}

// Whether `at` is passed on the way clockwise from `from` to `to`, which is a whole lap if they're
// the same.
pub spec fn is_between(from: Int, at: Int, to: Int) -> Bool {
  if from < to { from < at < to } else { at > from or at < to }
}

// The position of the candidate's own node.
pub spec fn home(ring: Ring, candidate: Number) -> Int {
  opaque

  claim if ring.numbers.has(candidate) {
    0 <= result < ring.size() and ring.numbers[result] == candidate
  }

  claim every position, number in ring.numbers {
    if number == candidate { result == position }
  }

  ring.numbers.find(candidate) else -1
}

// The hops from the candidate's own node to the position, which is a whole lap if they're the same.
pub spec fn hops_to(ring: Ring, candidate: Number, direction: Direction, position: Int) -> Int {
  origin = home(ring, candidate)
  gap = if direction == :clockwise { position - origin } else { origin - position }
  if gap > 0 { gap } else { gap + ring.size() }
}

pub spec fn Seat.hops_from(self, candidate: Number, direction: Direction) -> Int {
  hops_to(@ring, candidate, direction, @position)
}

// Whether the candidate is on the ring, and meets only lower nodes in its first `hops` hops.
pub spec fn is_unbeaten(ring: Ring, candidate: Number, direction: Direction, hops: Int) -> Bool {
  ring.numbers.has(candidate) and every position, number in ring.numbers {
    if hops_to(ring, candidate, direction, position) <= hops { number < candidate }
  }
}

// Whether the candidate passes only lower nodes on the way from its own node to this seat.
pub spec fn Seat.is_reached_by(self, candidate: Number, direction: Direction) -> Bool {
  is_unbeaten(@ring, candidate, direction, @hops_from(candidate, direction) - 1)
}

// How far a Hirschberg-Sinclair probe may go in the phase.
pub spec fn probe_range(phase: Int) -> Int {
  opaque

  claim result >= 1

  1 << max(phase - 1, 0)
}

// Whether both of the candidate's probes go their whole range in every phase before this one.
pub spec fn is_standing(ring: Ring, candidate: Number, phase: Int) -> Bool {
  every earlier in 1..phase {
    is_unbeaten(ring, candidate, :clockwise, probe_range(earlier))
      and is_unbeaten(ring, candidate, :counterclockwise, probe_range(earlier))
  }
}

// These two are why Chang-Roberts and Hirschberg-Sinclair work. A candidate only leaves its own
// node or a lower one, so if it gets home, every other node is lower.
pub proof fn travels_on(seat: Seat, candidate: Number, direction: Direction) {
  require candidate == seat.number()
    or (candidate > seat.number() and seat.is_reached_by(candidate, direction))
  claim seat.next(direction).is_reached_by(candidate, direction)
}

pub proof fn only_the_highest_gets_home(seat: Seat, direction: Direction) {
  require seat.is_reached_by(seat.number(), direction)
  claim seat.number() == highest(seat.ring)
}
