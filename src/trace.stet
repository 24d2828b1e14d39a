// The record of an election. Every figure in a report is worked out from it.
import ./agenda { Tick }
import ./faults { Crash, Fate }
import ./node { Ack, Letter, Packet }
import ./protocol { Decision }
import ./ring { Ring }

pub type Action =
  | sends(Letter, Fate)  // A protocol message. Each has exactly one of these.
  | retries(Letter, Fate)
  | acknowledges(Ack, Fate)
  | receives(Letter)
  | ignores(Letter)  // The node already had it.
  | misses(Packet)   // The node was down, or crashed before it saved.
  | decides(Decision)
  | crashes(Crash)
  | restarts

// What the node at one position did.
pub data Event { tick: Tick, position: Size, action: Action }

pub spec fn Event.is_justified(self, ring: Ring) -> Bool {
  if @action is :decides(decision) { decision.is_justified(ring) }
}

pub data Totals {
  messages: Int,
  announcements: Int,  // These are among the messages.
  retries: Int,
  acks: Int,
  lost: Int,
  repeated: Int,
  ignored: Int,
  crashes: Int,
}

pub fn Totals.of(events: [Event]) -> Totals {
  // Messages and retries are counted apart, each once for every event of its kind.
  claim result.messages == events.count(event => event.action is :sends(_, _))
  claim result.retries == events.count(event => event.action is :retries(_, _))

  Totals {
    messages: events.count(event => event.action is :sends(_, _)),
    announcements: events.count(event => event.action.is_announcement()),
    retries: events.count(event => event.action is :retries(_, _)),
    acks: events.count(event => event.action is :acknowledges(_, _)),
    lost: events.count(event => event.action.fate() == :lost),
    repeated: events.count(event => event.action.fate() == :repeated),
    ignored: events.count(event => event.action is :ignores(_)),
    crashes: events.count(event => event.action is :crashes(_)),
  }
}

fn Action.is_announcement(self) -> Bool {
  self is :sends(letter, _) and letter.message is :announcement(_)
}

// What became of the packet, if the action sent one.
pub fn Action.fate(self) -> Fate? {
  match self {
    :sends(_, fate) | :retries(_, fate) | :acknowledges(_, fate) => fate
    else => none
  }
}

pub spec fn has_retry(events: [Event], position: Size, letter: Letter) -> Bool {
  any event in events {
    event.position == position and event.action is :retries(sent, _) and sent == letter
  }
}
