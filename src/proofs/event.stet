// What claims say of one event, and why a justified decision is fair and stands. Nothing here runs.
part of event

// Whether the event is one of the messages in the total. A textbook has just those of the phases.
pub spec fn Event.is_in_total(self, counting: Counting) -> Bool {
  match counting {
    :everything => @action is :sends(_, _)
    :textbook => @charged_to() is not none
  }
}

// The candidate and the phase that a `message` line is charged to.
pub spec fn Event.charged_to(self) -> (Number, Phase)? {
  if @action is :sends(letter, _) { letter.message.charged_to() } else { none }
}

pub spec fn Event.is_retry(self, position: Size, letter: Letter) -> Bool {
  @position == position and @action is :retries(sent, _) and sent == letter
}

pub spec fn Event.is_justified(self, algorithm: Algorithm, ring: Ring) -> Bool {
  if @action is :decides(decision) {
    @position < ring.size() and decision.is_justified(Seat { algorithm, ring, position: @position })
  }
}

// What has to be true of a decision whatever the algorithm: only a higher number on the ring
// eliminates a candidate, so never the highest, and nobody else is declared the leader.
pub spec fn Event.is_fair(self, ring: Ring) -> Bool {
  if @action is :decides(decision) {
    @position < ring.size() and match decision {
      :runs(candidate, _) => ring.numbers.has(candidate)
      :stops(candidate, _, _) => candidate < ring.numbers[@position] <= highest(ring)
      :rejects(candidate, _, behind, ahead) => ring.numbers.has(behind)
        and ring.numbers.has(ahead)
        and candidate < max(behind, ahead) <= highest(ring)
      :wins(leader) | :learns(leader) => leader == highest(ring)
    }
  }
}

pub proof fn all_are_fair(events: [Event], algorithm: Algorithm, ring: Ring) {
  require every event in events { event.is_justified(algorithm, ring) }
  claim every event in events { event.is_fair(ring) } by {
    if event.action is :decides(:runs(_, phase) | :rejects(_, phase, _, _)) {
      lineup.all_are_on_the_ring(ring, phase)
    }
  }
}

pub spec fn Event.is_upheld_by(self, other: Event) -> Bool {
  if @action is :decides(decision) and other.action is :decides(later) {
    decision.is_upheld_by(later)
  }
}

pub proof fn losses_are_upheld(events: [Event], algorithm: Algorithm, ring: Ring) {
  require every event in events { event.is_justified(algorithm, ring) }
  claim every event in events {
    every other in events { event.is_upheld_by(other) }
  } by {
    if event.action is :decides(decision) and other.action is :decides(later) {
      decision.is_upheld(Seat { algorithm, ring, position: event.position }, later, other.position)
    }
  }
}
