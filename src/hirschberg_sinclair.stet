// Hirschberg-Sinclair. A candidate sends a probe each way, twice as far in each phase. A higher
// node stops a probe, and one that goes its whole distance gets a reply. The candidate needs both
// replies to go on, so a loser is never told: it just keeps waiting.
part proofs/hirschberg_sinclair

import ./proofs/history { History }
import ./proofs/seat { Seat, is_standing, probe_range }
import ./protocol { Deed, Message, Phase, Reaction, Send }
import ./ring { Direction, Number }

pub type Candidacy { phase: Phase = 1, has_one_reply: Bool = false, has_won: Bool = false }

// How many hops a probe may go.
pub fn reach(phase: Phase) -> Int {
  claim result == probe_range(phase)

  1 << (phase - 1)
}

pub fn start(own: Number) -> (Candidacy, Reaction) {
  claim every seat: Seat {
    if seat.is_for(:hirschberg_sinclair, own) {
      result.0.is_justified(seat, []) and result.1.is_justified(seat)
    }
  }

  (Candidacy {}, launch(own, 1))
}

pub fn Candidacy.receive(
  edit self,
  own: Number,
  direction: Direction,
  message: Message,
) -> Reaction {
  spec send = Send { direction, message }
  claim every seat: Seat {
    every heard: History<Send> {
      if seat.number() == own
          and (old self).is_justified(seat, heard.list())
          and message.is_justified(seat, direction)
          and not heard.list().has(send) {
        @is_justified(seat, heard.list() + [send]) and result.is_justified(seat)
      }
    }
  } by {
    if @phase > old @phase {
      earns_the_next_phase(seat, heard.list() + [send], old @phase)
    }
  }

  match message {
    :probe(candidate, _, _) if candidate == own => @hear_own_probe(own)
    :probe(candidate, phase, _) if candidate < own => Reaction {
      decision: :stops(candidate, phase, direction),
    }
    :probe(candidate, phase, 1) => Reaction.sending(direction.opposite, :reply(candidate, phase))
    :probe(candidate, phase, hops_left) =>
      Reaction.sending(direction, :probe(candidate, phase, hops_left - 1))
    :reply(candidate, _) if candidate == own => @hear_own_reply(own)
    :reply(_, _) => Reaction.sending(direction, message)
    else => panic("Hirschberg-Sinclair has only probes and replies")
  }
}

// Both of the last phase's probes come home, and the first one settles it.
fn Candidacy.hear_own_probe(edit self, own: Number) -> Reaction {
  if @has_won { return Reaction {} }
  @has_won = true
  Reaction { decision: :wins(own) }
}

fn Candidacy.hear_own_reply(edit self, own: Number) -> Reaction {
  if not @has_one_reply {
    @has_one_reply = true
    return Reaction {}
  }

  @has_one_reply = false
  @phase += 1
  launch(own, @phase)
}

fn launch(own: Number, phase: Phase) -> Reaction {
  message = Message.probe(own, phase, reach(phase))
  Reaction {
    decision: :runs(own, phase),
    sends: [
      Send { direction: :clockwise, message },
      Send { direction: :counterclockwise, message },
    ],
  }
}
