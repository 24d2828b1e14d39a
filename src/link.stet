// The two ends of a one-way link. They turn packets that may be lost, repeated or overtaken into
// messages that arrive once and in order.
import ./proofs/history { History }
import ./protocol { Message }

// A message's place among all that are sent on its link, counting from 0.
pub type Serial = Size

// Keeps each message until it's acknowledged, so that it can be sent again.
pub type Outbox {
  pub readonly posted: Size = 0,
  pub readonly unacknowledged: Map<Serial, Message> = Map(),
  pub readonly history: History<Message> = History(),  // every message so far, by its serial
}
  claim @history.list().size == @posted
  claim every serial, message in @unacknowledged {
    serial < @posted and @history.list()[serial] == message
  }

pub spec fn Outbox.has_posted(self, serial: Serial, message: Message) -> Bool {
  serial < @history.list().size and @history.list()[serial] == message
}

pub fn Outbox.new() -> Outbox { Outbox {} }

pub fn Outbox.post(edit self, message: Message) -> Serial {
  claim result == old @posted and @posted == result + 1
  claim @history.list() == (old @history).list() + [message]
  claim every serial: Serial {
    @unacknowledged.get(serial)
      == if serial == result { message } else { (old @unacknowledged).get(serial) }
  }

  serial = @posted
  @posted += 1
  @history.add(message)
  @unacknowledged[serial] = message
  serial
}

pub fn Outbox.acknowledge(edit self, serial: Serial) {
  claim @posted == old @posted and identical(@history, old @history)
  claim every other: Serial {
    @unacknowledged.get(other)
      == if other == serial { none } else { (old @unacknowledged).get(other) }
  }

  @unacknowledged.swap_remove(serial)
}

// Holds each message that's early until those before it have come.
pub type Inbox {
  pub readonly delivered: Size = 0,
  pub readonly early: Map<Serial, Message> = Map(),
  pub readonly history: History<Message> = History(),  // every message that's been delivered
}
  claim @history.list().size == @delivered
  claim every serial, _ in @early { serial > @delivered }

pub spec fn Inbox.has_received(self, serial: Serial, message: Message) -> Bool {
  (serial < @delivered and @history.list()[serial] == message) or @early.get(serial) == message
}

pub fn Inbox.new() -> Inbox { Inbox {} }

pub fn Inbox.has_seen(self, serial: Serial) -> Bool { serial < @delivered or @early.has(serial) }

// Returns the messages whose turn has now come, in order.
pub fn Inbox.accept(edit self, serial: Serial, message: Message) -> List<Message> {
  // A repeat changes nothing, and whatever has been seen counts as a repeat from then on.
  claim if (old self).has_seen(serial) { result.is_empty() and identical(self, old self) }
  claim every other: Serial {
    @has_seen(other) == (other == serial or (old self).has_seen(other))
  }

  // Each message is delivered in its serial's turn, and is held until then.
  claim @delivered == old @delivered + result.size
  claim @history.list() == (old @history).list() + result
  claim every i, next in result {
    (old @delivered + i == serial and next == message)
      or (old @early).get(old @delivered + i) == next
  }

  claim every other, held in @early {
    (other == serial and held == message) or (old @early).get(other) == held
  }

  claim every other: Serial {
    every held: Message {
      if @has_received(other, held) {
        (other == serial and held == message) or (old self).has_received(other, held)
      }
    }
  }

  if @has_seen(serial) { return [] }
  @early[serial] = message
  var ready = List<Message>()
  while @early.swap_remove(@delivered) is some(next) {
    invariant every other: Serial {
      (other < @delivered or @early.has(other)) == (other == serial or (old self).has_seen(other))
    }

    invariant @history.list() == (old @history).list() + ready
    invariant every other, held in @early {
      (other == serial and held == message) or (old @early).get(other) == held
    }

    ready.push(next)
    @history.add(next)
    @delivered += 1
  }

  ready
}
