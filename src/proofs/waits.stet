// What a trace has to say of the messages that wait their turn. Nothing here runs.
import ../agenda { Tick }
import ../event { Event }
import ../node { Letter, Node, Output }
import ../ring { Direction }

// The trace's `received` and `released` lines, in order.
pub spec fn inbox_lines(events: [Event]) -> [Event] {
  events.filter(event => event.action is :receives(_) | :holds(_, _, _, _) | :releases(_))
}

spec fn times_received(events: [Event], position: Size, direction: Direction, serial: Int) -> Int {
  events.count(event => {
    event.position == position
      and event.action.received() is some(letter)
      and letter.direction == direction
      and letter.serial == serial
  })
}

pub spec fn times_held(events: [Event], position: Size, letter: Letter) -> Int {
  events.count(event => {
    event.position == position
      and event.action is :holds(_, _, _, _)
      and event.action.received() == letter
  })
}

pub spec fn times_released(events: [Event], position: Size, letter: Letter) -> Int {
  events.count(event => event.position == position and event.action == :releases(letter))
}

// Whether every letter before `end` on that link has had its `received` line.
spec fn all_have_come(events: [Event], position: Size, direction: Direction, end: Int) -> Bool {
  every serial in 0..end { times_received(events, position, direction, serial) >= 1 }
}

// A letter is taken up only after all the earlier ones on its link. Otherwise it's held, and its
// line names the lowest that hasn't come.
spec fn is_in_turn(event: Event, earlier: [Event]) -> Bool {
  match event.action {
    :receives(letter) => all_have_come(earlier, event.position, letter.direction, letter.serial)
    :holds(direction, serial, _, awaited) => awaited < serial
      and all_have_come(earlier, event.position, direction, awaited)
      and times_received(earlier, event.position, direction, awaited) == 0
    :releases(letter) => all_have_come(earlier, event.position, letter.direction, letter.serial)
      and times_held(earlier, event.position, letter) >= 1
    else => true
  }
}

pub spec fn are_in_turn(events: [Event]) -> Bool {
  opaque
  last = events.last() else return true
  are_in_turn(events[..events.size - 1]) and is_in_turn(last, events[..events.size - 1])
}

// Whether the lines show just what the node at `position` has seen, and what it's still holding.
pub spec fn show_inboxes(events: [Event], position: Size, saved: Node?) -> Bool {
  opaque
  every letter: Letter {
    times_received(events, position, letter.direction, letter.serial)
        == Int(saved is some(node) and node.has_seen(letter))
      and times_held(events, position, letter) - times_released(events, position, letter)
        == Int(saved is some(node) and node.is_holding(letter))
  }
}

// The `received` and `released` lines for a letter that a node has handled. This spells out
// `:holds` for itself, so that it checks `Action.holding`.
pub spec fn lines_for(tick: Tick, position: Size, letter: Letter, output: Output) -> [Event] {
  if output.is_repeat { return [] }
  awaited = output.awaited else return taking_up(tick, position, letter, output.released)
  [
    Event {
      tick,
      position,
      action: :holds(letter.direction, letter.serial, letter.message, awaited),
    },
  ]
}

pub spec fn taking_up(tick: Tick, position: Size, letter: Letter, released: [Letter]) -> [Event] {
  last = released.last() else return [Event { tick, position, action: :receives(letter) }]
  taking_up(tick, position, letter, released[..released.size - 1])
    + [Event { tick, position, action: :releases(last) }]
}

pub proof fn arrival_is_shown(
  events: [Event],
  tick: Tick,
  position: Size,
  letter: Letter,
  output: Output,
  before: Node,
  after: Node,
) {
  require are_in_turn(events) and show_inboxes(events, position, before)
  require output.tells_of_waits(letter, before, after)

  spec later = events + lines_for(tick, position, letter, output)
  claim are_in_turn(later)
  claim show_inboxes(later, position, after)
  claim every other: Size {
    every saved: Node? {
      if other != position and show_inboxes(events, other, saved) {
        show_inboxes(later, other, saved)
      }
    }
  }

  spec next = before.next_serial(letter.direction)
  prove every serial in 0..next {
    times_received(events, position, letter.direction, serial) == 1
  } by {
    prove before.has_seen(Letter { ..letter, serial })
  }

  prove not before.has_seen(Letter { ..letter, serial: next })
  prove times_received(events, position, letter.direction, next) == 0
  if output.is_repeat {
    prove later == events
  } else if output.awaited is none {
    prove letter.serial == next
    prove every held in output.released {
      times_held(events, position, held) >= 1
        and times_received(events, position, held.direction, held.serial) >= 1
    }

    takes_up_in_turn(events, tick, position, letter, output.released)
    prove every held: Letter { output.released.count_of(held) <= 1 }
  }
}

proof fn takes_up_in_turn(
  events: [Event],
  tick: Tick,
  position: Size,
  letter: Letter,
  released: [Letter],
) {
  require are_in_turn(events) and all_have_come(events, position, letter.direction, letter.serial)
  require every at, held in released {
    held.direction == letter.direction
      and held.serial == letter.serial + at + 1
      and times_held(events, position, held) >= 1
      and times_received(events, position, held.direction, held.serial) >= 1
  }

  decreases released.size

  spec later = events + taking_up(tick, position, letter, released)
  claim are_in_turn(later)
  claim all_have_come(later, position, letter.direction, letter.serial + released.size + 1)
  claim every at: Size {
    every other: Letter {
      times_held(later, at, other) == times_held(events, at, other)
        and times_released(later, at, other)
          == times_released(events, at, other) + Int(at == position and released.has(other))
        and times_received(later, at, other.direction, other.serial)
          == times_received(events, at, other.direction, other.serial) + Int(
            at == position and other.direction == letter.direction and other.serial == letter.serial
          )
    }
  }

  if released.last() is some(last) {
    spec rest = released[..released.size - 1]
    takes_up_in_turn(events, tick, position, letter, rest)
    spec earlier = events + taking_up(tick, position, letter, rest)
    spec line = Event { tick, position, action: :releases(last) }
    prove later == earlier + [line]
    prove is_in_turn(line, earlier)
    prove later[..later.size - 1] == earlier
    prove not rest.has(last)
  } else {
    prove later[..later.size - 1] == events
  }
}
