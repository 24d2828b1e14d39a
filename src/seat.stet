// Terms for the proof that only the highest number is elected. Nothing here runs.
//
// A node can't see the ring, but its claims can: they hold for every seat that it might be in. Each
// algorithm says what has to be true of the ring for one of its messages to be *justified* at a
// seat, and proves that a node which gets only justified messages sends only justified ones.
import ./ring { Direction, Number, Ring }

// A position in a ring.
pub data Seat { ring: Ring, position: Size } where position < ring.numbers.size

pub spec fn Seat.number(self) -> Number { @ring.numbers[@position] }

pub spec fn Seat.next(self, direction: Direction) -> Seat {
  Seat { ring: @ring, position: @ring.neighbor(@position, direction) }
}

pub spec fn highest(ring: Ring) -> Number {
  claim ring.numbers.has(result)
  claim every number in ring.numbers { number <= result }

  ring.numbers.max() else 0
}

// Whether `at` is passed on the way clockwise from `from` to `to`, which is a whole lap if they're
// the same.
pub spec fn is_between(from: Int, at: Int, to: Int) -> Bool {
  if from < to { from < at < to } else { at > from or at < to }
}

// Whether the candidate passes only lower nodes on the way from its own node to this seat.
pub spec fn Seat.is_reached_by(self, candidate: Number, direction: Direction) -> Bool {
  every origin, own in @ring.numbers {
    every at, passed in @ring.numbers {
      is_passed = match direction {
        :clockwise => is_between(origin, at, @position)
        :counterclockwise => is_between(@position, at, origin)
      }

      if own == candidate and is_passed { passed < candidate }
    }
  }
}

// These two are why Chang-Roberts and Hirschberg-Sinclair work. A candidate only leaves its own
// node or a lower one, so if it gets home, every other node is lower.
pub proof fn travels_on(seat: Seat, candidate: Number, direction: Direction) {
  require candidate == seat.number()
    or (candidate > seat.number() and seat.is_reached_by(candidate, direction))
  claim seat.next(direction).is_reached_by(candidate, direction)
}

pub proof fn only_the_highest_gets_home(seat: Seat, direction: Direction) {
  require seat.is_reached_by(seat.number(), direction)
  claim seat.number() == highest(seat.ring)
}
