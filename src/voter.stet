// One node's part in an election. It runs one of the algorithms, and then helps to announce the
// winner. It expects each neighbor's messages to arrive once and in order.
import ./chang_roberts
import ./protocol { Message, Reaction, Send }
import ./ring { Direction, Number }

pub table Algorithm | title: Str {
  chang_roberts     | "Chang-Roberts"
}

type Progress = chang_roberts

pub type Voter { number: Number, progress: Progress, pub readonly leader: Number? = none }

pub fn Voter.start(algorithm: Algorithm, number: Number) -> (Voter, Reaction) {
  match algorithm {
    :chang_roberts => (Voter { number, progress: :chang_roberts }, chang_roberts.start(number))
  }
}

pub fn Voter.receive(edit self, _direction: Direction, message: Message) -> Reaction {
  if message is :announcement(leader) { return @hear_announcement(leader) }
  var reaction = match @progress {
    :chang_roberts => chang_roberts.receive(@number, message)
  }

  if reaction.decision is some(:wins(leader)) {
    @leader = leader
    reaction.sends.push(Send { direction: :clockwise, message: :announcement(leader) })
  }

  reaction
}

// The announcement's lap ends at the node that began it, which is the only one to know already.
fn Voter.hear_announcement(edit self, leader: Number) -> Reaction {
  if @leader is not none { return Reaction {} }
  @leader = leader
  Reaction { ..Reaction.sending(:clockwise, :announcement(leader)), decision: :learns(leader) }
}
