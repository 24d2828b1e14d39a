// Hirschberg-Sinclair. A candidate sends a probe each way, twice as far in each phase. A higher
// node stops a probe, and one that goes its whole distance gets a reply. The candidate needs both
// replies to go on, so a loser is never told: it just keeps waiting.
import ./protocol { Deed, Message, Phase, Reaction, Send }
import ./ring { Direction, Number }
import ./seat { Seat, probe_range }

pub type Candidacy { phase: Phase = 1, has_one_reply: Bool = false, has_won: Bool = false }

// How many hops a probe may go.
pub fn reach(phase: Phase) -> Int {
  claim result == probe_range(phase)

  1 << (phase - 1)
}

pub spec fn Candidacy.may_have_done(self, seat: Seat, heard: [Send], deed: Deed) -> Bool {
  match deed {
    :sends(send) => match send.message {
      :probe(candidate, phase, _) if candidate == seat.number() => phase <= @phase
      :probe(candidate, phase, _) => has_probe(heard, candidate, phase, send.direction)
      :reply(candidate, phase)
        if seat.hops_from(candidate, send.direction.opposite) == probe_range(phase) =>
          has_probe(heard, candidate, phase, send.direction.opposite)
      else => heard.has(send)
    }
    :decides(:runs(_, phase)) => phase <= @phase
    :decides(:stops(candidate, phase, direction)) => has_probe(heard, candidate, phase, direction)
    :decides(_) => @has_won
  }
}

spec fn has_probe(heard: [Send], candidate: Number, phase: Phase, direction: Direction) -> Bool {
  any send in heard {
    send.direction == direction
      and send.message is :probe(sender, sent_in, _)
      and sender == candidate
      and sent_in == phase
  }
}

pub fn start(own: Number) -> (Candidacy, Reaction) {
  claim every seat: Seat {
    if seat.is_for(:hirschberg_sinclair, own) { result.1.is_justified(seat) }
  }

  (Candidacy {}, launch(own, 1))
}

pub fn Candidacy.receive(
  edit self,
  own: Number,
  direction: Direction,
  message: Message,
) -> Reaction {
  claim every seat: Seat {
    if seat.is_for(:hirschberg_sinclair, own) and message.is_justified(seat, direction) {
      result.is_justified(seat)
    }
  }

  match message {
    :probe(candidate, _, _) if candidate == own => @hear_own_probe(own)
    :probe(candidate, phase, _) if candidate < own => Reaction {
      decision: :stops(candidate, phase, direction),
    }
    :probe(candidate, phase, 1) => Reaction.sending(direction.opposite, :reply(candidate, phase))
    :probe(candidate, phase, hops_left) =>
      Reaction.sending(direction, :probe(candidate, phase, hops_left - 1))
    :reply(candidate, _) if candidate == own => @hear_own_reply(own)
    :reply(_, _) => Reaction.sending(direction, message)
    else => panic("Hirschberg-Sinclair has only probes and replies")
  }
}

// Both of the last phase's probes come home, and the first one settles it.
fn Candidacy.hear_own_probe(edit self, own: Number) -> Reaction {
  if @has_won { return Reaction {} }
  @has_won = true
  Reaction { decision: :wins(own) }
}

fn Candidacy.hear_own_reply(edit self, own: Number) -> Reaction {
  if not @has_one_reply {
    @has_one_reply = true
    return Reaction {}
  }

  @has_one_reply = false
  @phase += 1
  launch(own, @phase)
}

fn launch(own: Number, phase: Phase) -> Reaction {
  message = Message.probe(own, phase, reach(phase))
  Reaction {
    decision: :runs(own, phase),
    sends: [
      Send { direction: :clockwise, message },
      Send { direction: :counterclockwise, message },
    ],
  }
}
