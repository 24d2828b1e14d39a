// Chang-Roberts. Each node sends its number clockwise, and passes on only the numbers that are
// higher than its own. So only the highest gets home. There's one phase, and nothing to remember.
import ./proofs/seat { Seat }
import ./protocol { Deed, Message, Reaction, Send }
import ./ring { Number }

// See Deed in protocol.stet.
pub spec fn may_have_done(own: Number, heard: [Send], deed: Deed) -> Bool {
  match deed {
    :sends(send) => send.message == :nomination(own) or heard.has(send)
    :decides(:stops(candidate, _, _) | :wins(candidate)) =>
      heard.has(Send { direction: :clockwise, message: :nomination(candidate) })
    :decides(_) => true
  }
}

pub fn start(own: Number) -> Reaction {
  claim every seat: Seat {
    if seat.is_for(:chang_roberts, own) { result.is_justified(seat) }
  }

  Reaction { ..Reaction.sending(:clockwise, :nomination(own)), decision: :runs(own, 1) }
}

pub fn receive(own: Number, message: Message) -> Reaction {
  claim every seat: Seat {
    if seat.is_for(:chang_roberts, own) and message.is_justified(seat, :clockwise) {
      result.is_justified(seat)
    }
  }

  :nomination(candidate) = message else panic("Chang-Roberts has only nominations")
  if candidate == own { return Reaction { decision: :wins(own) } }
  if candidate < own {
    return Reaction { decision: :stops(candidate, 1, :clockwise) }
  }

  Reaction.sending(:clockwise, message)
}
