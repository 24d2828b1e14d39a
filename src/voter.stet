// One node's part in an election. It runs one of the algorithms, and then helps to announce the
// winner. It expects each neighbor's messages to arrive once and in order.
import ./chang_roberts
import ./hirschberg_sinclair
import ./peterson
import ./proofs/history { History }
import ./proofs/seat { Seat, highest }
import ./protocol { Deed, Message, Reaction, Send }
import ./ring { Direction, Number }

pub table Algorithm   | title: Str {
  chang_roberts       | "Chang-Roberts"
  hirschberg_sinclair | "Hirschberg-Sinclair"
  peterson            | "Peterson"
}

type Progress =
  | chang_roberts
  | hirschberg_sinclair(hirschberg_sinclair.Candidacy)
  | peterson(peterson.Role)

pub type Voter {
  number: Number,
  progress: Progress,
  pub readonly leader: Number? = none,
  pub readonly heard: History<Send> = History(),
}

pub spec fn Voter.is_justified(self, seat: Seat) -> Bool {
  @number == seat.number()
    and (if @leader is some(leader) { leader == highest(seat.ring) })
    and (every send in @heard.list() { send.message.is_justified(seat, send.direction) })
    and match @progress {
      :chang_roberts => seat.algorithm == :chang_roberts
      :hirschberg_sinclair(candidacy) => candidacy.is_justified(seat, @heard.list())
      :peterson(role) => role.is_justified(seat)
    }
}

// Whether the voter may have done the deed already. See Deed in protocol.stet.
pub spec fn Voter.may_have_done(self, seat: Seat, deed: Deed) -> Bool {
  if deed is :decides(:learns(_)) { return @leader is not none }
  if deed is :sends(send) and send.message is :announcement(_) { return @has_announced(send) }
  match @progress {
    :chang_roberts => chang_roberts.may_have_done(@number, @heard.list(), deed)
    :hirschberg_sinclair(candidacy) => candidacy.may_have_done(seat, @heard.list(), deed)
    :peterson(role) => role.may_have_done(@heard.list(), deed)
  }
}

// A voter sends one announcement, as soon as it knows the leader.
pub spec fn Voter.has_announced(self, send: Send) -> Bool {
  send.direction == :clockwise and send.message is :announcement(leader) and @leader == leader
}

// Whether the message is new to the voter, which is what its links have to see to.
pub spec fn Voter.is_ready_for(self, send: Send) -> Bool { not @heard.list().has(send) }

pub fn Voter.start(algorithm: Algorithm, number: Number) -> (Voter, Reaction) {
  claim every seat: Seat {
    if seat.is_for(algorithm, number) {
      result.0.is_justified(seat) and result.1.is_justified(seat)
    }
  }

  claim result.0.leader is none
  claim result.0.heard.list().is_empty() and result.1.decision == :runs(number, 1)
  claim every seat: Seat {
    every deed: Deed {
      if seat.is_for(algorithm, number) {
        result.1.times(deed) <= Int(result.0.may_have_done(seat, deed))
      }
    }
  }

  match algorithm {
    :chang_roberts => (Voter { number, progress: :chang_roberts }, chang_roberts.start(number))
    :hirschberg_sinclair => {
      (candidacy, reaction) = hirschberg_sinclair.start(number)
      (Voter { number, progress: :hirschberg_sinclair(candidacy) }, reaction)
    }
    :peterson => {
      (role, reaction) = peterson.start(number)
      (Voter { number, progress: :peterson(role) }, reaction)
    }
  }
}

pub fn Voter.receive(edit self, direction: Direction, message: Message) -> Reaction {
  claim every seat: Seat {
    if (old self).is_justified(seat)
        and message.is_justified(seat, direction)
        and (old self).is_ready_for(Send { direction, message }) {
      @is_justified(seat) and result.is_justified(seat)
    }
  }

  // If it hears each message once, it does nothing twice.
  claim @heard.list() == (old @heard).list() + [Send { direction, message }]
  claim every seat: Seat {
    every deed: Deed {
      if (old self).is_justified(seat)
          and message.is_justified(seat, direction)
          and (old self).is_ready_for(Send { direction, message }) {
        Int((old self).may_have_done(seat, deed)) + result.times(deed)
          <= Int(@may_have_done(seat, deed))
      }
    }
  }

  // It announces the leader as soon as it knows.
  claim every send: Send {
    if @has_announced(send) {
      (old self).has_announced(send) or result.sends.count_of(send) >= 1
    }
  }

  @heard.add(Send { direction, message })
  if message is :announcement(leader) { return @hear_announcement(leader) }
  var reaction = match edit @progress {
    :chang_roberts => chang_roberts.receive(@number, message)
    :hirschberg_sinclair(candidacy) => candidacy.receive(@number, direction, message)
    :peterson(role) => role.receive(message)
  }

  // Like any other node, the one that sees the win announces only what's news to it.
  if reaction.decision is some(:wins(leader)) and @leader is none {
    @leader = leader
    reaction.sends.push(Send { direction: :clockwise, message: :announcement(leader) })
  }

  reaction
}

// The announcement's lap ends at the node that began it, which is the only one to know already.
fn Voter.hear_announcement(edit self, leader: Number) -> Reaction {
  if @leader is not none { return Reaction {} }
  @leader = leader
  Reaction { ..Reaction.sending(:clockwise, :announcement(leader)), decision: :learns(leader) }
}
