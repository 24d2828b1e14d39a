// All that a node does and has to remember: a voter, behind links that make up for the network.
// It's a plain value, so saving it saves the voter's progress together with the links' records.
part proofs/node

import ./link { Inbox, Outbox, Serial }
import ./proofs/history { History }
import ./proofs/seat { Seat }
import ./protocol { Decision, Deed, Message, Reaction, Send }
import ./ring { Direction, Number }
import ./voter { Algorithm, Voter }

// A protocol message on its way to a neighbor. A retry is the same letter again.
pub data Letter { direction: Direction, serial: Serial, message: Message }

// The answer to a letter. It travels the opposite way.
pub data Ack { direction: Direction, serial: Serial }

pub fn Letter.ack(self) -> Ack { Ack { direction: @direction.opposite, serial: @serial } }

pub type Packet = letter(Letter) | ack(Ack)

pub fn Packet.direction(self) -> Direction {
  match self {
    :letter(letter) => letter.direction
    :ack(ack) => ack.direction
  }
}

// What a node does in one step. None of it may leave the node until the node has been saved.
pub data Output {
  is_repeat: Bool = false,      // The packet was a letter that the node already had.
  awaited: Serial? = none,      // The letter is held, and this is the lowest that it's waiting for.
  released: List<Letter> = [],  // the held letters whose wait it has ended, lowest first
  decisions: List<Decision> = [],
  letters: List<Letter> = [],
  ack: Ack? = none,
}

// The traffic that passes through a node in one direction.
type Lane { inbox: Inbox = Inbox(), outbox: Outbox = Outbox() }

pub type Node {
  pub readonly voter: Voter,
  clockwise: Lane = Lane {},
  counterclockwise: Lane = Lane {},
  decided: History<Decision> = History(),
}

pub fn Node.start(algorithm: Algorithm, number: Number) -> (Node, Output) {
  claim result.0.remembers_all(result.1)
  claim every letter: Letter {
    result.1.letters.count_of(letter) == Int(result.0.has_posted(letter))
  }

  claim every seat: Seat {
    if seat.is_for(algorithm, number) { result.0.is_sound(seat) and result.1.is_justified(seat) }
  }

  claim every letter: Letter {
    not result.0.has_received(letter) and not result.0.has_seen(letter)
  }

  claim every letter: Letter {
    if result.0.awaits_ack(letter) { result.1.letters.has(letter) }
  }

  claim result.0.decisions() == result.1.decisions == [:runs(number, 1)]

  (voter, reaction) = Voter.start(algorithm, number)
  var node = Node { voter }, output = Output {}
  node.carry_out(reaction, edit output)
  (node, output)
}

pub fn Node.receive(edit self, packet: Packet) -> Output {
  claim @remembers_all(result)
  claim @has_posted_just(result.letters, old self)

  // It stays sound, unless one message has come under two serials.
  claim every seat: Seat {
    if (old self).is_sound(seat)
        and packet.is_justified(seat)
        and (packet is :ack(_) or @hears_nothing_twice(packet.direction())) {
      @is_sound(seat) and result.is_justified(seat)
    }
  }

  // A repeated packet never eliminates a candidate or advances a phase twice. A letter that the
  // node has seen changes nothing at all, and an ack never reaches the voter.
  claim if packet is :letter(letter) and (old self).has_seen(letter) {
    identical(self, old self) and result.decisions.is_empty() and result.letters.is_empty()
  }

  claim if packet is :ack(_) { identical(@voter, old @voter) and result == Output {} }

  // Its histories grow by just this step.
  claim @decisions() == (old self).decisions() + result.decisions
  claim every other: Letter {
    if @has_received(other) { packet == :letter(other) or (old self).has_received(other) }
  }

  // The node has seen just the letters that it has received, and it never forgets one.
  claim every other: Letter {
    @has_seen(other)
      == ((old self).has_seen(other)
        or (packet is :letter(letter)
          and letter.direction == other.direction
          and letter.serial == other.serial))
  }

  // It reports each wait that starts or ends.
  claim if packet is :letter(letter) { result.tells_of_waits(letter, old self, self) }
  claim if packet is :ack(_) {
    every other: Letter { @is_holding(other) == (old self).is_holding(other) }
  }

  // It keeps each letter that it has sent until that letter's own ack comes.
  claim every letter: Letter {
    if (old self).awaits_ack(letter) { @awaits_ack(letter) == (packet != :ack(letter.ack())) }
  }

  claim every letter: Letter {
    if @awaits_ack(letter) { (old self).awaits_ack(letter) or result.letters.has(letter) }
  }

  match packet {
    :letter(letter) => @receive_letter(letter)
    :ack(ack) => {
      @lane(ack.direction.opposite).outbox.acknowledge(ack.serial)
      Output {}
    }
  }
}

fn Node.receive_letter(edit self, letter: Letter) -> Output {
  claim result.tells_of_waits(letter, old self, self)
  claim every sent: Letter {
    @awaits_ack(sent) == ((old self).awaits_ack(sent) or result.letters.has(sent))
  }

  claim @decisions() == (old self).decisions() + result.decisions
  claim every seat: Seat {
    if (old self).is_sound(seat)
        and letter.is_justified(seat)
        and @hears_nothing_twice(letter.direction) {
      @is_sound(seat) and result.is_justified(seat)
    }
  }

  // A repeat is acknowledged too, since it may mean that the first ack was lost.
  var output = Output {
    is_repeat: @has_seen(letter),
    awaited: @awaited_by(letter),
    ack: letter.ack(),
  }

  ready = @lane(letter.direction).inbox.accept(letter.serial, letter.message)
  output.released = released_by(letter, ready)

  for index, message in ready {
    invariant @decisions() == (old self).decisions() + output.decisions
    invariant every send: Send {
      waiting = if send.direction == letter.direction {
        ready[index..].count_of(send.message)
      } else {
        0
      }

      @times_delivered(send) - @times_heard(send) - waiting
        == (old self).times_delivered(send) - (old self).times_heard(send)
    }

    invariant @remembers_all(output)
    invariant @has_posted_just(output.letters, old self)
    invariant every sent: Letter {
      @awaits_ack(sent) == ((old self).awaits_ack(sent) or output.letters.has(sent))
    }

    invariant every seat: Seat {
      if (old self).is_sound(seat)
          and letter.is_justified(seat)
          and @hears_nothing_twice(letter.direction) {
        @is_justified(seat)
          and @keeps_to_its_voter(seat)
          and output.is_justified(seat)
          and every next in ready { next.is_justified(seat, letter.direction) }
      }
    }

    spec send = Send { direction: letter.direction, message }
    prove ready[index..].count_of(message) >= 1
    prove if @times_heard(send) == 0 { @voter.is_ready_for(send) } by {
      count_of_positive(@voter.heard.list(), send)
    }

    reaction = @voter.receive(letter.direction, message)
    @carry_out(reaction, edit output)
  }

  output
}

// If the letter is new and has to be held, returns the lowest serial that it has to wait for.
fn Node.awaited_by(self, letter: Letter) -> Serial? {
  due = @lane(letter.direction).inbox.delivered
  if letter.serial > due and not @has_seen(letter) { due } else { none }
}

// Returns the held letters whose wait this one has ended, given the messages that it made ready.
// The first of those is the letter's own, which was never held.
fn released_by(letter: Letter, ready: [Message]) -> List<Letter> {
  claim result.size == max(ready.size - 1, 0)
  claim every at, held in result {
    held == Letter { ..letter, serial: letter.serial + at + 1, message: ready[at + 1] }
  }

  var released = List<Letter>()
  for index in 1..ready.size {
    released.push(Letter { ..letter, serial: letter.serial + index, message: ready[index] })
  }

  released
}

fn Node.carry_out(edit self, reaction: Reaction, edit output: Output) {
  claim if (old self).remembers_all(old output) { @remembers_all(output) }
  claim every letter: Letter {
    if (old self).awaits_ack(letter) { @awaits_ack(letter) }
  }

  claim every letter: Letter {
    if @awaits_ack(letter) { (old self).awaits_ack(letter) or output.letters.has(letter) }
  }

  claim (old output).letters.is_prefix_of(output.letters)

  claim every letter: Letter {
    Int(@has_posted(letter)) - output.letters.count_of(letter)
      == Int((old self).has_posted(letter)) - (old output).letters.count_of(letter)
  }

  claim every seat: Seat {
    if (old self).is_justified(seat)
        and (old output).is_justified(seat)
        and reaction.is_justified(seat) {
      @is_justified(seat) and output.is_justified(seat)
    }
  }

  claim @decisions() == (old self).decisions() + output.decisions[(old output).decisions.size..]
  claim (old output).decisions.is_prefix_of(output.decisions)
  claim every deed: Deed {
    @times_done(deed) == (old self).times_done(deed) + reaction.times(deed)
  }

  if reaction.decision is some(decision) {
    output.decisions.push(decision)
    @decided.add(decision)
  }

  for index, send in reaction.sends {
    invariant every other: Send {
      @times_posted(other)
        == (old self).times_posted(other) + reaction.sends[..index].count_of(other)
    }

    invariant every letter: Letter {
      Int(@has_posted(letter)) - output.letters.count_of(letter)
        == Int((old self).has_posted(letter)) - (old output).letters.count_of(letter)
    }

    serial = @lane(send.direction).outbox.post(send.message)
    output.letters.push(Letter { direction: send.direction, serial, message: send.message })
  }
}

pub fn Node.has_seen(self, letter: Letter) -> Bool {
  @lane(letter.direction).inbox.has_seen(letter.serial)
}

// Whether the letter has to be sent again when its timer runs out.
pub fn Node.awaits_ack(self, letter: Letter) -> Bool {
  @lane(letter.direction).outbox.unacknowledged.get(letter.serial) == letter.message
}

// The letters to send again after a crash.
pub fn Node.unacknowledged(self) -> List<Letter> {
  claim every letter in result { @awaits_ack(letter) }
  claim every letter: Letter {
    if @awaits_ack(letter) { result.has(letter) }
  }

  var letters = List<Letter>()
  for direction in Direction.all {
    for serial, message in @lane(direction).outbox.unacknowledged {
      letters.push(Letter { direction, serial, message })
    }
  }

  letters
}

// Whether the letter is one of the node's protocol messages, even if it's been acknowledged since.
pub spec fn Node.has_posted(self, letter: Letter) -> Bool {
  @lane(letter.direction).outbox.has_posted(letter.serial, letter.message)
}

// Whether these are the letters that the node has posted since it was `earlier`, each listed once.
pub spec fn Node.has_posted_just(self, letters: [Letter], earlier: Node) -> Bool {
  every letter: Letter {
    Int(@has_posted(letter)) == Int(earlier.has_posted(letter)) + letters.count_of(letter)
  }
}

pub spec fn Node.has_received(self, letter: Letter) -> Bool {
  @lane(letter.direction).inbox.has_received(letter.serial, letter.message)
}

// The serial of the letter whose turn is next.
pub spec fn Node.next_serial(self, direction: Direction) -> Serial {
  @lane(direction).inbox.delivered
}

// Whether the letter has come, and is waiting for its turn.
pub spec fn Node.is_holding(self, letter: Letter) -> Bool {
  @lane(letter.direction).inbox.early.get(letter.serial) == letter.message
}

// Whether the output says just what the letter changed in what the node is holding.
pub spec fn Output.tells_of_waits(self, letter: Letter, before: Node, after: Node) -> Bool {
  opaque
  next = before.next_serial(letter.direction)
  (every other: Letter {
    after.has_seen(other)
      == (before.has_seen(other)
        or (other.direction == letter.direction and other.serial == letter.serial))
  })
    and @is_repeat == before.has_seen(letter)
    and @awaited == (if not @is_repeat and letter.serial > next { some(next) } else { none })
    and (if @is_repeat or @awaited is not none { @released.is_empty() })
    and (every at, held in @released {
      held.direction == letter.direction
        and held.serial == next + at + 1
        and before.is_holding(held)
    })
    and every other: Letter {
      after.is_holding(other)
        == ((before.is_holding(other) and not @released.has(other))
          or (other == letter and @awaited is not none))
    }
}

// Whether the letter has come, and has had its turn with the voter.
pub spec fn Node.has_heard(self, letter: Letter) -> Bool {
  @voter.heard.list().has(Send { direction: letter.direction, message: letter.message })
}

// All that the node has ever decided, in order.
pub spec fn Node.decisions(self) -> [Decision] { @decided.list() }

// Whether the node has a record of the packet that it sends: the letter itself, so that it can be
// sent again, or for an ack, that the letter has come.
pub spec fn Node.remembers(self, packet: Packet) -> Bool {
  match packet {
    :letter(letter) => @awaits_ack(letter)
    :ack(ack) => @lane(ack.direction.opposite).inbox.has_seen(ack.serial)
  }
}

pub spec fn Node.remembers_all(self, output: Output) -> Bool {
  (every letter in output.letters { @remembers(:letter(letter)) })
    and (if output.ack is some(ack) { @remembers(:ack(ack)) })
}

// Whether the letter may arrive at this seat. See proofs/seat.stet.
pub spec fn Letter.is_justified(self, seat: Seat) -> Bool {
  @message.is_justified(seat, @direction)
}

pub spec fn Packet.is_justified(self, seat: Seat) -> Bool {
  if self is :letter(letter) { letter.is_justified(seat) }
}

pub spec fn Output.is_justified(self, seat: Seat) -> Bool {
  (every decision in @decisions { decision.is_justified(seat) })
    and every letter in @letters { letter.is_justified(seat.next(letter.direction)) }
}

spec fn Lane.is_justified(self, seat: Seat, direction: Direction) -> Bool {
  (every _, message in @inbox.early { message.is_justified(seat, direction) })
    and every _, message in @outbox.unacknowledged {
      message.is_justified(seat.next(direction), direction)
    }
}

pub spec fn Node.is_justified(self, seat: Seat) -> Bool {
  @voter.is_justified(seat)
    and @clockwise.is_justified(seat, :clockwise)
    and @counterclockwise.is_justified(seat, :counterclockwise)
}

fn Node.lane(self, direction: Direction) -> edit Lane {
  match direction {
    :clockwise => @clockwise
    :counterclockwise => @counterclockwise
  }
}
