// Peterson's algorithm, which only sends clockwise. Each active node carries one candidate. In a
// phase, it hears the two candidates that are nearest behind it. If the nearer one is higher than
// both of its neighbors, the node carries that from then on. Otherwise that candidate is out, and
// the node becomes a relay. Two neighbors can't both survive, so each phase at least halves them.
import ./protocol { Message, Phase, Reaction }
import ./ring { Number }

pub type Role =
  | awaiting_first(carried: Number, phase: Phase)
  | awaiting_second(carried: Number, phase: Phase, nearest: Number)
  | relay(last_active: Phase)

pub fn start(own: Number) -> (Role, Reaction) { (:awaiting_first(own, 1), launch(own, 1)) }

pub fn Role.receive(edit self, message: Message) -> Reaction {
  match (copy self, message) {
    (:awaiting_first(carried, phase), :first(nearest, sent_in)) if sent_in == phase => {
      if nearest == carried { return Reaction { decision: :wins(carried) } }
      self = :awaiting_second(carried, phase, nearest)
      Reaction.sending(:clockwise, :second(nearest, phase))
    }
    (:awaiting_second(carried, phase, nearest), :second(behind, sent_in)) if sent_in == phase => {
      if nearest < behind or nearest < carried {
        self = :relay(phase)
        return Reaction { decision: :rejects(nearest, phase, behind, carried) }
      }

      self = :awaiting_first(nearest, phase + 1)
      launch(nearest, phase + 1)
    }
    (:relay(last_active), :first(_, phase) | :second(_, phase)) if phase > last_active =>
      Reaction.sending(:clockwise, message)
    else => panic("the link delivers Peterson's messages once and in order")
  }
}

fn launch(candidate: Number, phase: Phase) -> Reaction {
  Reaction {
    ..Reaction.sending(:clockwise, :first(candidate, phase)),
    decision: :runs(candidate, phase),
  }
}
