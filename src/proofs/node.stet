// Why a node does nothing twice. Its links hand the voter each serial once, and a voter that hears
// each message once repeats no deed. Nothing here runs.
part of node

pub spec fn Node.is_sound(self, seat: Seat) -> Bool {
  @is_justified(seat) and @does_nothing_twice(seat)
}

pub spec fn Node.does_nothing_twice(self, seat: Seat) -> Bool {
  @keeps_to_its_voter(seat) and every send: Send { @times_heard(send) == @times_delivered(send) }
}

// Each deed is done once at most, and only if the voter says that it may have been. If the voter
// knows the leader, its announcement has been posted.
spec fn Node.keeps_to_its_voter(self, seat: Seat) -> Bool {
  (every deed: Deed { @times_done(deed) <= Int(@voter.may_have_done(seat, deed)) })
    and every send: Send {
      if @voter.has_announced(send) { @times_done(:sends(send)) >= 1 }
    }
}

pub spec fn Node.hears_nothing_twice(self, direction: Direction) -> Bool {
  every send: Send {
    if send.direction == direction { @times_delivered(send) <= 1 }
  }
}

spec fn Node.times_posted(self, send: Send) -> Int {
  @lane(send.direction).outbox.history.list().count_of(send.message)
}

spec fn Node.times_delivered(self, send: Send) -> Int {
  @lane(send.direction).inbox.history.list().count_of(send.message)
}

spec fn Node.times_heard(self, send: Send) -> Int { @voter.heard.list().count_of(send) }

spec fn Node.times_done(self, deed: Deed) -> Int {
  match deed {
    :sends(send) => @times_posted(send)
    :decides(decision) => @decisions().count_of(decision)
  }
}

pub proof fn Node.decides_once(self, seat: Seat, decision: Decision) {
  require @does_nothing_twice(seat)
  claim @decisions().count_of(decision) <= 1

  prove @times_done(:decides(decision)) <= 1
}

// The letter in which the node has announced the leader, if it has.
pub spec fn Node.announcement(self) -> Letter? {
  message = Message.announcement(try @voter.leader)
  Letter {
    direction: :clockwise,
    serial: try @clockwise.outbox.history.list().find(message),
    message,
  }
}

pub proof fn Node.announces_once(self, seat: Seat) {
  require @does_nothing_twice(seat) and @voter.leader is not none
  claim @announcement() is not none
  claim every letter: Letter {
    (letter.message is :announcement(_) and @has_posted(letter)) == (@announcement() == letter)
  } by {
    prove @times_done(:sends(Send { direction: letter.direction, message: letter.message })) <= 1
  }

  if @voter.leader is some(leader) {
    prove @voter.has_announced(Send { direction: :clockwise, message: :announcement(leader) })
  }
}

// What an inbox has delivered is the start of what the neighbor's outbox has posted.
pub proof fn Node.hears_no_more_than(self, sender: Node, seat: Seat, direction: Direction) {
  require sender.does_nothing_twice(seat)
  require every letter: Letter {
    if letter.direction == direction and @has_received(letter) { sender.has_posted(letter) }
  }

  claim @hears_nothing_twice(direction)

  spec delivered = @lane(direction).inbox.history.list()
  spec posted = sender.lane(direction).outbox.history.list()
  prove every serial, message in delivered {
    sender.has_posted(Letter { direction, serial, message })
  }

  prove delivered.is_prefix_of(posted)

  // And the neighbor posts nothing twice.
  prove every send: Send { sender.times_done(:sends(send)) <= 1 }
}

// Whether the node has seen all that its neighbor has posted in this direction, and nothing else.
pub spec fn Node.has_all_from(self, sender: Node, direction: Direction) -> Bool {
  every letter: Letter {
    if letter.direction == direction {
      (if sender.has_posted(letter) { @has_seen(letter) })
        and (if @has_received(letter) { sender.has_posted(letter) })
    }
  }
}

// With no gap left in an inbox, every letter has had its turn, and none is still held.
pub proof fn Node.holds_nothing_from(self, sender: Node, letter: Letter) {
  require @has_all_from(sender, letter.direction)

  spec next = @next_serial(letter.direction)
  claim if sender.has_posted(letter) { letter.serial < next }
  claim not @is_holding(letter)

  spec posted = sender.lane(letter.direction).outbox.history.list()
  if next < posted.size {
    prove @has_seen(Letter { ..letter, serial: next, message: posted[next] })
  }
}

// And in its turn, each letter went to the voter.
pub proof fn Node.has_heard_all_from(self, seat: Seat, sender: Node, letter: Letter) {
  require @has_all_from(sender, letter.direction)
  require @does_nothing_twice(seat) and sender.has_posted(letter)
  claim @has_heard(letter)

  @holds_nothing_from(sender, letter)
  spec delivered = @lane(letter.direction).inbox.history.list()
  prove @has_received(Letter { ..letter, message: delivered[letter.serial] })
}
