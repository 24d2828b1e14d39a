// The record of an election. Every figure in a report is worked out from it.
part proofs/trace

import ./event { Action, Event }
import ./proofs/history { History }
import ./proofs/lines { messages_in, messages_of, times_decided, times_decided_at }
import ./protocol { Decision }
import ./ring { Number }
import ./totals { Counting, Totals }

// Which events a trace keeps in memory. An outline has just the protocol messages and the
// decisions, so faults don't make it longer.
pub type Detail = outline | full

pub fn Detail.keeps(self, action: Action) -> Bool {
  self == :full or action is :sends(_, _) | :decides(_)
}

// Every event is counted as it happens, whether or not it's kept.
pub type Trace {
  pub readonly detail: Detail,
  pub readonly kept: List<Event> = [],
  counted: Totals = Totals {},
  history: History<Event> = History(),
}
  claim @kept == @events().filter(event => @detail.keeps(event.action))
  claim @counted.messages == @events().count(event => event.action is :sends(_, _))
  claim @counted.announcements == @events().count(event => event.action.is_announcement())
  claim @counted.retries == @events().count(event => event.action is :retries(_, _))
  claim @counted.acks == @events().count(event => event.action is :acknowledges(_, _))
  claim @counted.lost == @events().count(event => event.action.fate() == :lost)
  claim @counted.repeated == @events().count(event => event.action.fate() == :repeated)
  claim @counted.ignored == @events().count(event => event.action is :ignores(_))
  claim @counted.crashes == @events().count(event => event.action is :crashes(_))

pub fn Trace.new(detail: Detail) -> Trace { Trace { detail } }

// All that has happened, in order, including what wasn't kept.
pub spec fn Trace.events(self) -> [Event] { @history.list() }

pub fn Trace.add(edit self, event: Event) {
  claim identical(@events(), (old self).events() + [event]) and @detail == old @detail

  @history.add(event)
  @counted.add(event.action)
  if @detail.keeps(event.action) { @kept.push(event) }
}

pub fn Trace.totals(self, counting: Counting) -> Totals {
  // Messages and retries are counted apart, each once for every event of its kind.
  claim result.messages == @events().count(event => event.is_in_total(counting))
  claim result.retries == @events().count(event => event.action is :retries(_, _))

  // The announcement's total is of the messages that are in no phase's.
  claim @events().count(event => event.action is :sends(_, _))
    == result.announcements + @events().count(event => event.charged_to() is not none)

  match counting {
    :everything => @counted
    :textbook => Totals { ..@counted, messages: @counted.messages - @counted.announcements }
  }
}
