// The things that happen in an election. Each is one line of its trace.
part proofs/event

import ./agenda { Tick }
import ./faults { Crash, Fate }
import ./link { Serial }
import ./node { Ack, Letter, Packet }
import ./proofs/lineup
import ./proofs/seat { Seat, highest }
import ./protocol { Decision, Message, Phase }
import ./ring { Direction, Number, Ring }
import ./totals { Counting }
import ./voter { Algorithm }

pub type Action =
  | sends(Letter, Fate)  // A protocol message, on its first try.
  | retries(Letter, Fate)
  | acknowledges(Ack, Fate)
  | receives(Letter)
  // It's received, but an earlier letter hasn't come. The letter is in parts, since a whole one
  // beside `awaited` would make every event larger. `holding` takes it apart, and `received` puts
  // it together again.
  | holds(Direction, Serial, Message, awaited: Serial)
  | releases(Letter)  // A held letter's turn has come.
  | ignores(Letter)   // The node already had it.
  | misses(Packet)    // The node was down, or crashed before it saved.
  | decides(Decision)
  | crashes(Crash)
  | restarts

// What the node at one position did.
pub data Event { tick: Tick, position: Size, action: Action }

pub fn Action.holding(letter: Letter, awaited: Serial) -> Action {
  claim result.received() == letter

  :holds(letter.direction, letter.serial, letter.message, awaited)
}

// The letter, if the action has a `received` line, whether or not it's held.
pub fn Action.received(self) -> Letter? {
  match self {
    :receives(letter) => letter
    :holds(direction, serial, message, _) => Letter { direction, serial, message }
    else => none
  }
}

pub fn Action.is_announcement(self) -> Bool {
  self is :sends(letter, _) and letter.message is :announcement(_)
}

// What became of the packet, if the action sent one.
pub fn Action.fate(self) -> Fate? {
  match self {
    :sends(_, fate) | :retries(_, fate) | :acknowledges(_, fate) => fate
    else => none
  }
}
