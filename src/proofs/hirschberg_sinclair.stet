// Why a candidate earns each of its phases, and why a node does nothing twice. Nothing here runs.
part of hirschberg_sinclair

// The candidate has counted each of its replies once, and has earned the phase that it's in.
pub spec fn Candidacy.is_justified(self, seat: Seat, heard: [Send]) -> Bool {
  replies = own_replies(seat, heard)
  seat.algorithm == :hirschberg_sinclair
    and is_standing(seat.ring, seat.number(), @phase)
    and replies.size == 2 * (@phase - 1) + Int(@has_one_reply)
    and replies.all_distinct(reply => rank(reply))
    and every reply in replies { reply.message.is_justified(seat, reply.direction) }
}

spec fn own_replies(seat: Seat, heard: [Send]) -> [Send] {
  heard.filter(send => send.message is :reply(candidate, _) and candidate == seat.number())
}

// Numbers a candidate's replies from 0, with two for each phase.
spec fn rank(reply: Send) -> Int {
  if reply.message is :reply(_, phase) {
    2 * (phase - 1) + Int(reply.direction == :clockwise)
  } else {
    0
  }
}

// A node only counts replies. But if it has two for each phase so far, all different, then either
// both of this phase's are among them, or one is from a later phase.
proof fn earns_the_next_phase(seat: Seat, heard: [Send], phase: Int) {
  spec replies = own_replies(seat, heard)

  require phase >= 1 and is_standing(seat.ring, seat.number(), phase)
  require replies.size == 2 * phase and replies.all_distinct(reply => rank(reply))
  require every reply in replies { reply.message.is_justified(seat, reply.direction) }

  claim is_standing(seat.ring, seat.number(), phase + 1)

  if replies.all(reply => rank(reply) < 2 * phase) {
    pigeonhole_in_range(replies, reply => rank(reply), 0, 2 * phase)
    prove any reply in replies { rank(reply) == 2 * phase - 2 }
    prove any reply in replies { rank(reply) == 2 * phase - 1 }
  }
}

// See Deed in protocol.stet.
pub spec fn Candidacy.may_have_done(self, seat: Seat, heard: [Send], deed: Deed) -> Bool {
  match deed {
    :sends(send) => match send.message {
      :probe(candidate, phase, _) if candidate == seat.number() => phase <= @phase
      :probe(candidate, phase, _) => has_probe(heard, candidate, phase, send.direction)
      :reply(candidate, phase)
        if seat.hops_from(candidate, send.direction.opposite) == probe_range(phase) =>
          has_probe(heard, candidate, phase, send.direction.opposite)
      else => heard.has(send)
    }
    :decides(:runs(_, phase)) => phase <= @phase
    :decides(:stops(candidate, phase, direction)) => has_probe(heard, candidate, phase, direction)
    :decides(_) => @has_won
  }
}

spec fn has_probe(heard: [Send], candidate: Number, phase: Phase, direction: Direction) -> Bool {
  any send in heard {
    send.direction == direction
      and send.message is :probe(sender, sent_in, _)
      and sender == candidate
      and sent_in == phase
  }
}
