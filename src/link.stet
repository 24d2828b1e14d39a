// The two ends of a one-way link. They turn packets that may be lost, repeated or overtaken into
// messages that arrive once and in order.
import ./protocol { Message }

// A message's place among all that are sent on its link, counting from 0.
pub type Serial = Size

// Keeps each message until it's acknowledged, so that it can be sent again.
pub type Outbox {
  pub readonly posted: Size = 0,
  pub readonly unacknowledged: Map<Serial, Message> = Map(),
}

pub fn Outbox.new() -> Outbox { Outbox {} }

pub fn Outbox.post(edit self, message: Message) -> Serial {
  serial = @posted
  @posted += 1
  @unacknowledged[serial] = message
  serial
}

pub fn Outbox.acknowledge(edit self, serial: Serial) { @unacknowledged.swap_remove(serial) }

// Holds each message that's early until those before it have come.
pub type Inbox {
  pub readonly delivered: Size = 0,
  pub readonly early: Map<Serial, Message> = Map(),
}

pub fn Inbox.new() -> Inbox { Inbox {} }

pub fn Inbox.has_seen(self, serial: Serial) -> Bool { serial < @delivered or @early.has(serial) }

// Returns the messages whose turn has now come, in order.
pub fn Inbox.accept(edit self, serial: Serial, message: Message) -> List<Message> {
  if @has_seen(serial) { return [] }
  @early[serial] = message
  var ready = List<Message>()
  while @early.swap_remove(@delivered) is some(next) {
    ready.push(next)
    @delivered += 1
  }

  ready
}
