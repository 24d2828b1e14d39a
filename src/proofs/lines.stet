// Terms for how many lines of each kind a trace has. Nothing here runs.
import ../event { Event }
import ../node { Letter }
import ../protocol { Decision }
import ../ring { Number }

// How many `message` lines the trace has for one letter of the node at `position`.
pub spec fn times_sent(events: [Event], position: Size, letter: Letter) -> Int {
  events.count(event => {
    event.position == position and event.action is :sends(sent, _) and sent == letter
  })
}

// How many announcements the trace shows from the nodes before `end`.
pub spec fn announcements_before(events: [Event], end: Int) -> Int {
  events.count(event => event.position < end and event.action.is_announcement())
}

// How many `message` lines the trace has for one candidate in one phase.
pub spec fn messages_of(events: [Event], candidate: Number, phase: Int) -> Int {
  events.count(
    event => event.charged_to() is some((payer, sent_in))
      and payer == candidate
      and sent_in == phase
  )
}

// How many `message` lines the trace has for one phase.
pub spec fn messages_in(events: [Event], phase: Int) -> Int {
  events.count(event => event.charged_to() is some((_, sent_in)) and sent_in == phase)
}

// How many lines of the trace have the decision, at any node.
pub spec fn times_decided(events: [Event], decision: Decision) -> Int {
  events.count(event => event.action == :decides(decision))
}

pub spec fn times_decided_at(events: [Event], position: Size, decision: Decision) -> Int {
  events.count(event => event.position == position and event.action == :decides(decision))
}

// Whether the `decision` lines that `later` has beyond `earlier` are one for each of these.
pub spec fn adds_decisions(
  earlier: [Event],
  later: [Event],
  position: Size,
  decisions: [Decision],
) -> Bool {
  every at: Size {
    every decision: Decision {
      added = if at == position { decisions.count_of(decision) } else { 0 }
      times_decided_at(later, at, decision) == times_decided_at(earlier, at, decision) + added
    }
  }
}

// Whether the `message` lines that `later` has beyond `earlier` are one for each of these letters.
pub spec fn adds_sends(
  earlier: [Event],
  later: [Event],
  position: Size,
  letters: [Letter],
) -> Bool {
  every at: Size {
    every letter: Letter {
      added = if at == position { letters.count_of(letter) } else { 0 }
      times_sent(later, at, letter) == times_sent(earlier, at, letter) + added
    }
  }
}
