// One node's part in an election. It runs one of the algorithms, and then helps to announce the
// winner. It expects each neighbor's messages to arrive once and in order.
import ./chang_roberts
import ./hirschberg_sinclair
import ./peterson
import ./protocol { Message, Reaction, Send }
import ./ring { Direction, Number }
import ./seat { Seat, highest }

pub table Algorithm   | title: Str {
  chang_roberts       | "Chang-Roberts"
  hirschberg_sinclair | "Hirschberg-Sinclair"
  peterson            | "Peterson"
}

type Progress =
  | chang_roberts
  | hirschberg_sinclair(hirschberg_sinclair.Candidacy)
  | peterson(peterson.Role)

pub type Voter { number: Number, progress: Progress, pub readonly leader: Number? = none }

pub spec fn Voter.is_justified(self, seat: Seat) -> Bool {
  @number == seat.number()
    and (if @leader is some(leader) { leader == highest(seat.ring) })
    and match @progress {
      :chang_roberts => seat.algorithm == :chang_roberts
      :hirschberg_sinclair(_) => seat.algorithm == :hirschberg_sinclair
      :peterson(role) => role.is_justified(seat)
    }
}

pub fn Voter.start(algorithm: Algorithm, number: Number) -> (Voter, Reaction) {
  claim every seat: Seat {
    if seat.is_for(algorithm, number) {
      result.0.is_justified(seat) and result.1.is_justified(seat)
    }
  }

  match algorithm {
    :chang_roberts => (Voter { number, progress: :chang_roberts }, chang_roberts.start(number))
    :hirschberg_sinclair => {
      (candidacy, reaction) = hirschberg_sinclair.start(number)
      (Voter { number, progress: :hirschberg_sinclair(candidacy) }, reaction)
    }
    :peterson => {
      (role, reaction) = peterson.start(number)
      (Voter { number, progress: :peterson(role) }, reaction)
    }
  }
}

pub fn Voter.receive(edit self, direction: Direction, message: Message) -> Reaction {
  claim every seat: Seat {
    if (old self).is_justified(seat) and message.is_justified(seat, direction) {
      @is_justified(seat) and result.is_justified(seat)
    }
  }

  if message is :announcement(leader) { return @hear_announcement(leader) }
  var reaction = match edit @progress {
    :chang_roberts => chang_roberts.receive(@number, message)
    :hirschberg_sinclair(candidacy) => candidacy.receive(@number, direction, message)
    :peterson(role) => role.receive(message)
  }

  if reaction.decision is some(:wins(leader)) {
    @leader = leader
    reaction.sends.push(Send { direction: :clockwise, message: :announcement(leader) })
  }

  reaction
}

// The announcement's lap ends at the node that began it, which is the only one to know already.
fn Voter.hear_announcement(edit self, leader: Number) -> Reaction {
  if @leader is not none { return Reaction {} }
  @leader = leader
  Reaction { ..Reaction.sending(:clockwise, :announcement(leader)), decision: :learns(leader) }
}
