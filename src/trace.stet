// The record of an election. Every figure in a report is worked out from it.
import ./agenda { Tick }
import ./faults { Crash, Fate }
import ./proofs/history { History }
import ./proofs/lineup
import ./link { Serial }
import ./node { Ack, Letter, Packet }
import ./protocol { Decision, Message, Phase }
import ./ring { Direction, Number, Ring }
import ./proofs/seat { Seat, highest }
import ./voter { Algorithm }

pub type Action =
  | sends(Letter, Fate)  // A protocol message, on its first try.
  | retries(Letter, Fate)
  | acknowledges(Ack, Fate)
  | receives(Letter)
  // It's received, but an earlier letter hasn't come. The letter is in parts, since a whole one
  // beside `awaited` would make every event larger.
  | holds(Direction, Serial, Message, awaited: Serial)
  | releases(Letter)  // A held letter's turn has come.
  | ignores(Letter)   // The node already had it.
  | misses(Packet)    // The node was down, or crashed before it saved.
  | decides(Decision)
  | crashes(Crash)
  | restarts

// What the node at one position did.
pub data Event { tick: Tick, position: Size, action: Action }

pub spec fn Event.is_justified(self, algorithm: Algorithm, ring: Ring) -> Bool {
  if @action is :decides(decision) {
    @position < ring.size() and decision.is_justified(Seat { algorithm, ring, position: @position })
  }
}

// What has to be true of a decision whatever the algorithm: only a higher number on the ring
// eliminates a candidate, so never the highest, and nobody else is declared the leader.
pub spec fn Event.is_fair(self, ring: Ring) -> Bool {
  if @action is :decides(decision) {
    @position < ring.size() and match decision {
      :runs(candidate, _) => ring.numbers.has(candidate)
      :stops(candidate, _, _) => candidate < ring.numbers[@position] <= highest(ring)
      :rejects(candidate, _, behind, ahead) => ring.numbers.has(behind)
        and ring.numbers.has(ahead)
        and candidate < max(behind, ahead) <= highest(ring)
      :wins(leader) | :learns(leader) => leader == highest(ring)
    }
  }
}

pub proof fn justified_is_fair(event: Event, algorithm: Algorithm, ring: Ring) {
  require event.is_justified(algorithm, ring)
  claim event.is_fair(ring)

  if event.action is :decides(:runs(_, phase) | :rejects(_, phase, _, _)) {
    lineup.all_are_on_the_ring(ring, phase)
  }
}

pub spec fn Event.is_upheld_by(self, other: Event) -> Bool {
  if @action is :decides(decision) and other.action is :decides(later) {
    decision.is_upheld_by(later)
  }
}

pub proof fn losses_are_upheld(events: [Event], algorithm: Algorithm, ring: Ring) {
  require every event in events { event.is_justified(algorithm, ring) }
  claim every event in events {
    every other in events { event.is_upheld_by(other) }
  } by {
    if event.action is :decides(decision) and other.action is :decides(later) {
      decision.is_upheld(Seat { algorithm, ring, position: event.position }, later, other.position)
    }
  }
}

// Which messages go into an election's total. A textbook leaves out the announcement.
pub type Counting = everything | textbook

pub fn Counting.leaves_out(self, action: Action) -> Bool {
  self == :textbook and action.is_announcement()
}

// Whether the event is one of the messages in the total. A textbook has just those of the phases.
pub spec fn Event.is_in_total(self, counting: Counting) -> Bool {
  match counting {
    :everything => @action is :sends(_, _)
    :textbook => @charged_to() is not none
  }
}

pub data Totals {
  messages: Int = 0,
  announcements: Int = 0,  // These are among the messages, unless they're left out.
  retries: Int = 0,
  acks: Int = 0,
  lost: Int = 0,
  repeated: Int = 0,
  ignored: Int = 0,
  crashes: Int = 0,
}

fn Totals.add(edit self, action: Action) {
  @messages += Int(action is :sends(_, _))
  @announcements += Int(action.is_announcement())
  @retries += Int(action is :retries(_, _))
  @acks += Int(action is :acknowledges(_, _))
  @lost += Int(action.fate() == :lost)
  @repeated += Int(action.fate() == :repeated)
  @ignored += Int(action is :ignores(_))
  @crashes += Int(action is :crashes(_))
}

// Which events a trace keeps in memory. An outline has just the protocol messages and the
// decisions, so faults don't make it longer.
pub type Detail = outline | full

pub fn Detail.keeps(self, action: Action) -> Bool {
  self == :full or action is :sends(_, _) | :decides(_)
}

// Every event is counted as it happens, whether or not it's kept.
pub type Trace {
  pub readonly detail: Detail,
  pub readonly kept: List<Event> = [],
  counted: Totals = Totals {},
  history: History<Event> = History(),
}
  claim @kept == @events().filter(event => @detail.keeps(event.action))
  claim @counted.messages == @events().count(event => event.action is :sends(_, _))
  claim @counted.announcements == @events().count(event => event.action.is_announcement())
  claim @counted.retries == @events().count(event => event.action is :retries(_, _))
  claim @counted.acks == @events().count(event => event.action is :acknowledges(_, _))
  claim @counted.lost == @events().count(event => event.action.fate() == :lost)
  claim @counted.repeated == @events().count(event => event.action.fate() == :repeated)
  claim @counted.ignored == @events().count(event => event.action is :ignores(_))
  claim @counted.crashes == @events().count(event => event.action is :crashes(_))

pub fn Trace.new(detail: Detail) -> Trace { Trace { detail } }

// All that has happened, in order, including what wasn't kept.
pub spec fn Trace.events(self) -> [Event] { @history.list() }

pub fn Trace.add(edit self, event: Event) {
  claim identical(@events(), (old self).events() + [event]) and @detail == old @detail

  @history.add(event)
  @counted.add(event.action)
  if @detail.keeps(event.action) { @kept.push(event) }
}

pub fn Trace.totals(self, counting: Counting) -> Totals {
  // Messages and retries are counted apart, each once for every event of its kind.
  claim result.messages == @events().count(event => event.is_in_total(counting))
  claim result.retries == @events().count(event => event.action is :retries(_, _))

  // The announcement's total is of the messages that are in no phase's.
  claim @events().count(event => event.action is :sends(_, _))
    == result.announcements + @events().count(event => event.charged_to() is not none)

  match counting {
    :everything => @counted
    :textbook => Totals { ..@counted, messages: @counted.messages - @counted.announcements }
  }
}

// Even an outline has all that the phases are worked out from.
pub proof fn Trace.keeps_messages_and_decisions(self) {
  claim every event in @kept { @events().has(event) }
  claim every event in @events() {
    if event.action is :decides(_) { @kept.has(event) }
  }

  claim every phase: Int { messages_in(@kept, phase) == messages_in(@events(), phase) }
  claim every phase: Int {
    every candidate: Number {
      messages_of(@kept, candidate, phase) == messages_of(@events(), candidate, phase)
    }
  }

  claim every decision: Decision {
    times_decided(@kept, decision) == times_decided(@events(), decision)
  }

  claim every decision: Decision {
    every position: Size {
      times_decided_at(@kept, position, decision) == times_decided_at(@events(), position, decision)
    }
  }
}

pub fn Action.is_announcement(self) -> Bool {
  self is :sends(letter, _) and letter.message is :announcement(_)
}

// What became of the packet, if the action sent one.
pub fn Action.fate(self) -> Fate? {
  match self {
    :sends(_, fate) | :retries(_, fate) | :acknowledges(_, fate) => fate
    else => none
  }
}

// How many `message` lines the trace has for one letter of the node at `position`.
pub spec fn times_sent(events: [Event], position: Size, letter: Letter) -> Int {
  events.count(event => {
    event.position == position and event.action is :sends(sent, _) and sent == letter
  })
}

// How many announcements the trace shows from the nodes before `end`.
pub spec fn announcements_before(events: [Event], end: Int) -> Int {
  events.count(event => event.position < end and event.action.is_announcement())
}

// How many `message` lines the trace has for one candidate in one phase.
pub spec fn messages_of(events: [Event], candidate: Number, phase: Int) -> Int {
  events.count(
    event => event.charged_to() is some((payer, sent_in))
      and payer == candidate
      and sent_in == phase
  )
}

// How many `message` lines the trace has for one phase.
pub spec fn messages_in(events: [Event], phase: Int) -> Int {
  events.count(event => event.charged_to() is some((_, sent_in)) and sent_in == phase)
}

pub spec fn Event.charged_to(self) -> (Number, Phase)? {
  if @action is :sends(letter, _) { letter.message.charged_to() } else { none }
}

// How many lines of the trace have the decision, at any node.
pub spec fn times_decided(events: [Event], decision: Decision) -> Int {
  events.count(event => event.action == :decides(decision))
}

pub spec fn times_decided_at(events: [Event], position: Size, decision: Decision) -> Int {
  events.count(event => event.position == position and event.action == :decides(decision))
}

// Whether the `decision` lines that `later` has beyond `earlier` are one for each of these.
pub spec fn adds_decisions(
  earlier: [Event],
  later: [Event],
  position: Size,
  decisions: [Decision],
) -> Bool {
  every at: Size {
    every decision: Decision {
      added = if at == position { decisions.count_of(decision) } else { 0 }
      times_decided_at(later, at, decision) == times_decided_at(earlier, at, decision) + added
    }
  }
}

// Whether the `message` lines that `later` has beyond `earlier` are one for each of these letters.
pub spec fn adds_sends(
  earlier: [Event],
  later: [Event],
  position: Size,
  letters: [Letter],
) -> Bool {
  every at: Size {
    every letter: Letter {
      added = if at == position { letters.count_of(letter) } else { 0 }
      times_sent(later, at, letter) == times_sent(earlier, at, letter) + added
    }
  }
}

pub spec fn Event.is_retry(self, position: Size, letter: Letter) -> Bool {
  @position == position and @action is :retries(sent, _) and sent == letter
}
