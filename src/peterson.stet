// Peterson's algorithm, which only sends clockwise. Each active node carries one candidate. In a
// phase, it hears the two candidates that are nearest behind it. If the nearer one is higher than
// both of its neighbors, the node carries that from then on. Otherwise that candidate is out, and
// the node becomes a relay. Two neighbors can't both survive, so each phase at least halves them.
import ./proofs/lineup
import ./proofs/seat { Seat }
import ./protocol { Deed, Message, Phase, Reaction, Send }
import ./ring { Number }

pub type Role =
  | awaiting_first(carried: Number, phase: Phase)
  | awaiting_second(carried: Number, phase: Phase, nearest: Number)
  | relay(last_active: Phase)

// Whether the role agrees with the ring's lineups.
pub spec fn Role.is_justified(self, seat: Seat) -> Bool {
  seat.algorithm == :peterson and match self {
    :awaiting_first(carried, phase) => lineup.carried(seat, phase) == carried
    :awaiting_second(carried, phase, nearest) =>
      lineup.carried(seat, phase) == carried and lineup.first(seat, phase) == nearest
    :relay(last_active) => lineup.carried(seat, last_active + 1) is none
  }
}

// See Deed in protocol.stet.
pub spec fn Role.may_have_done(self, heard: [Send], deed: Deed) -> Bool {
  latest = match self {
    :awaiting_first(_, phase) | :awaiting_second(_, phase, _) | :relay(phase) => phase
  }

  match deed {
    :sends(send) => match send.message {
      :first(_, phase) | :second(_, phase) if phase > latest =>
        self is :relay(_) and heard.has(send)
      :second(_, phase) => phase < latest or self is not :awaiting_first(_, _)
      else => true
    }
    :decides(:runs(_, phase)) => phase <= latest
    :decides(:wins(candidate)) => self == :awaiting_first(candidate, latest)
      and heard.has(Send { direction: :clockwise, message: :first(candidate, latest) })
    :decides(_) => self is :relay(_)
  }
}

pub fn start(own: Number) -> (Role, Reaction) {
  claim every seat: Seat {
    if seat.is_for(:peterson, own) { result.0.is_justified(seat) and result.1.is_justified(seat) }
  }

  (:awaiting_first(own, 1), launch(own, 1))
}

pub fn Role.receive(edit self, message: Message) -> Reaction {
  claim every seat: Seat {
    if (old self).is_justified(seat) and message.is_justified(seat, :clockwise) {
      @is_justified(seat) and result.is_justified(seat)
    }
  } by {
    if message is :first(_, phase) | :second(_, phase) {
      if old self is :relay(last_active) and phase > last_active {
        lineup.stays_a_relay(seat, last_active + 1, phase)
      }

      lineup.next_phase(seat, phase)
      lineup.next_seat_hears(seat, phase)
      lineup.the_last_is_the_highest(seat, phase)
    }
  }

  match (copy self, message) {
    (:awaiting_first(carried, phase), :first(nearest, sent_in)) if sent_in == phase => {
      if nearest == carried { return Reaction { decision: :wins(carried) } }
      self = :awaiting_second(carried, phase, nearest)
      Reaction.sending(:clockwise, :second(nearest, phase))
    }
    (:awaiting_second(carried, phase, nearest), :second(behind, sent_in)) if sent_in == phase => {
      if nearest < behind or nearest < carried {
        self = :relay(phase)
        return Reaction { decision: :rejects(nearest, phase, behind, carried) }
      }

      self = :awaiting_first(nearest, phase + 1)
      launch(nearest, phase + 1)
    }
    (:relay(last_active), :first(_, phase) | :second(_, phase)) if phase > last_active =>
      Reaction.sending(:clockwise, message)
    else => panic("the link delivers Peterson's messages once and in order")
  }
}

fn launch(candidate: Number, phase: Phase) -> Reaction {
  Reaction {
    ..Reaction.sending(:clockwise, :first(candidate, phase)),
    decision: :runs(candidate, phase),
  }
}
