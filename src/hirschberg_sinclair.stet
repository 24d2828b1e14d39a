// Hirschberg-Sinclair. A candidate sends a probe each way, twice as far in each phase. A higher
// node stops a probe, and one that goes its whole distance gets a reply. The candidate needs both
// replies to go on, so a loser is never told: it just keeps waiting.
import ./history { History }
import ./protocol { Deed, Message, Phase, Reaction, Send }
import ./ring { Direction, Number }
import ./seat { Seat, is_standing, probe_range }

pub type Candidacy { phase: Phase = 1, has_one_reply: Bool = false, has_won: Bool = false }

// How many hops a probe may go.
pub fn reach(phase: Phase) -> Int {
  claim result == probe_range(phase)

  1 << (phase - 1)
}

// The candidate has counted each of its replies once, and has earned the phase that it's in.
pub spec fn Candidacy.is_justified(self, seat: Seat, heard: [Send]) -> Bool {
  replies = own_replies(seat, heard)
  seat.algorithm == :hirschberg_sinclair
    and is_standing(seat.ring, seat.number(), @phase)
    and replies.size == 2 * (@phase - 1) + Int(@has_one_reply)
    and replies.all_distinct(reply => rank(reply))
    and every reply in replies { reply.message.is_justified(seat, reply.direction) }
}

spec fn own_replies(seat: Seat, heard: [Send]) -> [Send] {
  heard.filter(send => send.message is :reply(candidate, _) and candidate == seat.number())
}

// Numbers a candidate's replies from 0, with two for each phase.
spec fn rank(reply: Send) -> Int {
  if reply.message is :reply(_, phase) {
    2 * (phase - 1) + Int(reply.direction == :clockwise)
  } else {
    0
  }
}

// A node only counts replies. But if it has two for each phase so far, all different, then either
// both of this phase's are among them, or one is from a later phase.
proof fn earns_the_next_phase(seat: Seat, heard: [Send], phase: Int) {
  spec replies = own_replies(seat, heard)

  require phase >= 1 and is_standing(seat.ring, seat.number(), phase)
  require replies.size == 2 * phase and replies.all_distinct(reply => rank(reply))
  require every reply in replies { reply.message.is_justified(seat, reply.direction) }

  claim is_standing(seat.ring, seat.number(), phase + 1)

  if replies.all(reply => rank(reply) < 2 * phase) {
    pigeonhole_in_range(replies, reply => rank(reply), 0, 2 * phase)
    prove any reply in replies { rank(reply) == 2 * phase - 2 }
    prove any reply in replies { rank(reply) == 2 * phase - 1 }
  }
}

pub spec fn Candidacy.may_have_done(self, seat: Seat, heard: [Send], deed: Deed) -> Bool {
  match deed {
    :sends(send) => match send.message {
      :probe(candidate, phase, _) if candidate == seat.number() => phase <= @phase
      :probe(candidate, phase, _) => has_probe(heard, candidate, phase, send.direction)
      :reply(candidate, phase)
        if seat.hops_from(candidate, send.direction.opposite) == probe_range(phase) =>
          has_probe(heard, candidate, phase, send.direction.opposite)
      else => heard.has(send)
    }
    :decides(:runs(_, phase)) => phase <= @phase
    :decides(:stops(candidate, phase, direction)) => has_probe(heard, candidate, phase, direction)
    :decides(_) => @has_won
  }
}

spec fn has_probe(heard: [Send], candidate: Number, phase: Phase, direction: Direction) -> Bool {
  any send in heard {
    send.direction == direction
      and send.message is :probe(sender, sent_in, _)
      and sender == candidate
      and sent_in == phase
  }
}

pub fn start(own: Number) -> (Candidacy, Reaction) {
  claim every seat: Seat {
    if seat.is_for(:hirschberg_sinclair, own) {
      result.0.is_justified(seat, []) and result.1.is_justified(seat)
    }
  }

  (Candidacy {}, launch(own, 1))
}

pub fn Candidacy.receive(
  edit self,
  own: Number,
  direction: Direction,
  message: Message,
) -> Reaction {
  spec send = Send { direction, message }
  claim every seat: Seat {
    every heard: History<Send> {
      if seat.number() == own
          and (old self).is_justified(seat, heard.list())
          and message.is_justified(seat, direction)
          and not heard.list().has(send) {
        @is_justified(seat, heard.list() + [send]) and result.is_justified(seat)
      }
    }
  } by {
    if @phase > old @phase {
      earns_the_next_phase(seat, heard.list() + [send], old @phase)
    }
  }

  match message {
    :probe(candidate, _, _) if candidate == own => @hear_own_probe(own)
    :probe(candidate, phase, _) if candidate < own => Reaction {
      decision: :stops(candidate, phase, direction),
    }
    :probe(candidate, phase, 1) => Reaction.sending(direction.opposite, :reply(candidate, phase))
    :probe(candidate, phase, hops_left) =>
      Reaction.sending(direction, :probe(candidate, phase, hops_left - 1))
    :reply(candidate, _) if candidate == own => @hear_own_reply(own)
    :reply(_, _) => Reaction.sending(direction, message)
    else => panic("Hirschberg-Sinclair has only probes and replies")
  }
}

// Both of the last phase's probes come home, and the first one settles it.
fn Candidacy.hear_own_probe(edit self, own: Number) -> Reaction {
  if @has_won { return Reaction {} }
  @has_won = true
  Reaction { decision: :wins(own) }
}

fn Candidacy.hear_own_reply(edit self, own: Number) -> Reaction {
  if not @has_one_reply {
    @has_one_reply = true
    return Reaction {}
  }

  @has_one_reply = false
  @phase += 1
  launch(own, @phase)
}

fn launch(own: Number, phase: Phase) -> Reaction {
  message = Message.probe(own, phase, reach(phase))
  Reaction {
    decision: :runs(own, phase),
    sends: [
      Send { direction: :clockwise, message },
      Send { direction: :counterclockwise, message },
    ],
  }
}
