// Terms for the proof of Peterson's algorithm. Nothing here runs.
//
// However messages are timed, each phase has one *lineup*: the candidate that each position carries
// in that phase, which is none for a relay. The highest number is in every lineup, and no number is
// in one twice. So a candidate that's nearest behind itself is alone, and is the highest.
import ../ring { Number, Ring }
import ./seat { Seat, highest, is_between }

pub spec fn lineup(ring: Ring, phase: Int) -> [Number?] {
  claim result.size == ring.numbers.size

  if phase <= 1 { return ring.numbers.map(number => some(number)) }
  earlier = lineup(ring, phase - 1)
  range_list(0, earlier.size).map(position => survivor(earlier, position))
}

// The candidate that the position carries in the next phase.
spec fn survivor(line: [Number?], position: Int) -> Number? {
  carried = try at(line, position)
  nearest = try at(line, behind(line, position))
  beyond = try at(line, behind(line, behind(line, position)))
  if nearest >= carried and nearest >= beyond { nearest } else { none }
}

spec fn at(line: [Number?], position: Int) -> Number? {
  if 0 <= position < line.size { line[position] } else { none }
}

// The nearest active position counterclockwise, which may be a whole lap away. It's -1 if there's
// none.
spec fn behind(line: [Number?], position: Int) -> Int {
  opaque

  claim -1 <= result < line.size
  claim if result >= 0 { line[result] is not none }
  claim if 0 <= position < line.size {
    every other in 0..line.size {
      if result < 0 or is_between(result, other, position) { line[other] is none }
    }
  }

  if position < 0 or position >= line.size { return -1 }
  line[..position].find_last_where(candidate => candidate is not none)
    else line.find_last_where(candidate => candidate is not none)
    else -1
}

// The candidate that the seat carries in the phase.
pub spec fn carried(seat: Seat, phase: Int) -> Number? {
  at(lineup(seat.ring, phase), seat.position)
}

// The candidate that comes to the seat as `first`.
pub spec fn first(seat: Seat, phase: Int) -> Number? {
  line = lineup(seat.ring, phase)
  at(line, behind(line, seat.position))
}

// The candidate that comes to the seat as `second`.
pub spec fn second(seat: Seat, phase: Int) -> Number? {
  line = lineup(seat.ring, phase)
  at(line, behind(line, behind(line, seat.position)))
}

// What the next seat has to hear is what an active node sends, or what a relay passes on.
pub proof fn next_seat_hears(seat: Seat, phase: Int) {
  spec next = seat.next(:clockwise)
  claim if carried(seat, phase) is not none {
    first(next, phase) == carried(seat, phase) and second(next, phase) == first(seat, phase)
  } else {
    first(next, phase) == first(seat, phase) and second(next, phase) == second(seat, phase)
  }
}

pub proof fn next_phase(seat: Seat, phase: Int) {
  require phase >= 1
  claim carried(seat, phase + 1) == survivor(lineup(seat.ring, phase), seat.position)
}

pub proof fn stays_a_relay(seat: Seat, since: Int, phase: Int) {
  require 1 <= since <= phase and carried(seat, since) is none
  decreases phase
  claim carried(seat, phase) is none

  if phase > since { stays_a_relay(seat, since, phase - 1) }
}

spec fn has_no_repeats(line: [Number?]) -> Bool {
  every i in 0..line.size {
    every j in 0..line.size {
      if line[i] is not none and line[i] == line[j] { i == j }
    }
  }
}

spec fn is_topped_by(line: [Number?], top: Number) -> Bool {
  line.has(top) and every entry in line {
    if entry is some(candidate) { candidate <= top }
  }
}

proof fn lineup_is_fair(ring: Ring, phase: Int) {
  decreases phase
  claim has_no_repeats(lineup(ring, phase))
  claim is_topped_by(lineup(ring, phase), highest(ring))

  if phase > 1 {
    lineup_is_fair(ring, phase - 1)
    the_top_survives(lineup(ring, phase - 1), lineup(ring, phase), highest(ring))
  }
}

spec fn follows(earlier: [Number?], later: [Number?]) -> Bool {
  later.size == earlier.size and every i in 0..later.size { later[i] == survivor(earlier, i) }
}

proof fn the_top_survives(earlier: [Number?], later: [Number?], top: Number) {
  require follows(earlier, later) and is_topped_by(earlier, top)
  claim is_topped_by(later, top)

  if earlier.find(top) is some(carrier) {
    heir = ahead(earlier, carrier)
    prove behind(earlier, heir) == carrier
    prove later[heir] == top
  }
}

// The nearest active position clockwise of an active one.
spec fn ahead(line: [Number?], position: Int) -> Int {
  opaque

  claim if at(line, position) is not none {
    at(line, result) is not none and every other in 0..line.size {
      if is_between(position, other, result) { line[other] is none }
    }
  }

  if at(line, position) is none { return -1 }
  if line[position + 1..].find_where(candidate => candidate is not none) is some(offset) {
    return position + 1 + offset
  }

  line.find_where(candidate => candidate is not none) else -1
}

pub proof fn all_are_on_the_ring(ring: Ring, phase: Int) {
  decreases phase
  claim every entry in lineup(ring, phase) {
    if entry is some(candidate) { ring.numbers.has(candidate) }
  }

  if phase > 1 { all_are_on_the_ring(ring, phase - 1) }
}

pub proof fn the_last_is_the_highest(seat: Seat, phase: Int) {
  claim if carried(seat, phase) is some(candidate) and first(seat, phase) == candidate {
    candidate == highest(seat.ring)
  }

  lineup_is_fair(seat.ring, phase)
}

// One seat carries a candidate in a phase, and one active seat is the first to hear it.
pub proof fn has_one_carrier(seat: Seat, position: Size, phase: Int) {
  require position < seat.ring.size()

  spec other = Seat { ..seat, position }
  claim if carried(seat, phase) is not none and carried(other, phase) is not none {
    if carried(seat, phase) == carried(other, phase) or first(seat, phase) == first(other, phase) {
      position == seat.position
    }
  }

  lineup_is_fair(seat.ring, phase)
}

// A candidate that one seat drops is in no later lineup.
pub proof fn stays_out(seat: Seat, loser: Number, last_phase: Int, phase: Int) {
  require 1 <= last_phase < phase and first(seat, last_phase) == loser
  require carried(seat, last_phase) is some(own)
    and second(seat, last_phase) is some(beyond)
    and loser < max(beyond, own)
  decreases phase
  claim not lineup(seat.ring, phase).has(loser)

  if phase > last_phase + 1 {
    stays_out(seat, loser, last_phase, phase - 1)
  } else if lineup(seat.ring, phase).find(loser) is some(position) {
    has_one_carrier(seat, position, last_phase)
  }
}
