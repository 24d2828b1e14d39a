// Sorts an election's trace into phases, and works out how each candidate fared in each.
part proofs/phases

import ./cluster { Election }
import ./event { Event }
import ./proofs/lines { messages_in, messages_of, times_decided, times_decided_at }
import ./proofs/seat { home, hops_to, is_unbeaten }
import ./protocol { Decision, Message, Phase }
import ./ring { Direction, Number, Ring }

// A higher node, at this position, stopped the candidate as it traveled in this direction.
pub data Stop { direction: Direction, position: Size }

pub type Outcome =
  | goes_on(carrier: Size)  // the position that it starts the next phase from
  | wins
  | stopped(stops: List<Stop>)  // Clockwise comes first.
  | rejected(judge: Size, behind: Number, ahead: Number)

// One candidate in one phase.
pub data Campaign {
  candidate: Number,
  origin: Size,
  clockwise_hops: Int = 0,
  counterclockwise_hops: Int = 0,
  messages: Int = 0,
  outcome: Outcome? = none,
}

pub fn Campaign.ending(self) -> read Outcome {
  @outcome else panic("every campaign in a completed election has an outcome")
}

pub fn Campaign.hops(self, direction: Direction) -> edit Int {
  match direction {
    :clockwise => @clockwise_hops
    :counterclockwise => @counterclockwise_hops
  }
}

// Whether the campaign says that the node at `position` made the decision, which is about this
// candidate and phase.
spec fn Campaign.shows(self, position: Size, decision: Decision) -> Bool {
  match decision {
    :runs(_, _) => position == @origin
    :stops(_, _, direction) =>
      @outcome is some(:stopped(stops)) and stops.has(Stop { direction, position })
    :rejects(_, _, behind, ahead) => @outcome == :rejected(position, behind, ahead)
    :wins(_) | :learns(_) => false
  }
}

// Whether the campaign's start and elimination are just those that the trace has.
pub spec fn Campaign.agrees_with(self, events: [Event], phase: Int) -> Bool {
  @outcome != :stopped([]) and every position: Size {
    every decision: Decision {
      if decision.subject() is some((candidate, made_in))
          and candidate == @candidate
          and made_in == phase {
        @shows(position, decision) == (times_decided_at(events, position, decision) > 0)
      }
    }
  }
}

// If the candidate is eliminated, it's by a higher number on the ring. For a stop, that's the first
// one that it meets.
pub spec fn Campaign.is_fair(self, ring: Ring) -> Bool {
  match @outcome {
    some(:stopped(stops)) => not stops.is_empty()
      and @origin == home(ring, @candidate)
      and every stop in stops {
        stop.position < ring.size()
          and ring.numbers[stop.position] > @candidate
          and is_unbeaten(
            ring,
            @candidate,
            stop.direction,
            hops_to(ring, @candidate, stop.direction, stop.position) - 1,
          )
      }
    some(:rejected(_, behind, ahead)) =>
      max(behind, ahead) > @candidate and ring.numbers.has(behind) and ring.numbers.has(ahead)
    else => true
  }
}

// The candidates that have begun each phase so far. The first is phase 1.
type Register { phases: List<Map<Number, Campaign>> = [] }
  claim every phase in @phases {
    every candidate, campaign in phase {
      campaign.candidate == candidate and campaign.outcome != :stopped([])
    }
  }

// Returns each phase's campaigns, in the ring's order. The first is phase 1.
pub fn campaigns_by_phase(election: Election) -> List<List<Campaign>> {
  // Each row's total and each phase's equal their `message` lines, and no such line is left out.
  claim every index, campaigns in result {
    campaigns.sum(campaign => campaign.messages) == messages_in(election.trace.events(), index + 1)
      and every campaign in campaigns {
        campaign.messages == messages_of(election.trace.events(), campaign.candidate, index + 1)
      }
  }

  claim every phase: Phase {
    if phase > result.size { messages_in(election.trace.events(), phase) == 0 }
  }

  // A candidate has one row in each phase that it starts or is eliminated in, and the row's start
  // and elimination are the trace's.
  claim every index, campaigns in result {
    campaigns.all_distinct(campaign => campaign.candidate)
      and every campaign in campaigns { campaign.agrees_with(election.trace.events(), index + 1) }
  }

  claim every event in election.trace.events() {
    if event.action is :decides(decision) and decision.subject() is some((candidate, phase)) {
      phase <= result.size and any campaign in result[phase - 1] { campaign.candidate == candidate }
    }
  }

  claim every index, campaigns in result {
    every campaign in campaigns { campaign.is_fair(election.ring) }
  } by {
    campaign.is_as_fair_as_the_trace(election, index + 1)
  }

  proof election.trace.keeps_messages_and_decisions()
  events = election.trace.kept
  var register = Register {}
  for index, event in events {
    invariant register.adds_up(events[..index])
    invariant every position: Size {
      every decision: Decision {
        if decision.subject() is not none {
          register.shows(position, decision)
            == (times_decided_at(events[..index], position, decision) > 0)
        }
      }
    }

    prove if event.action is :decides(decision) {
      times_decided(events[..index], decision) < times_decided(events, decision)
    }

    if event.action is :sends(letter, _) { register.count(letter.direction, letter.message) }
    if event.action is :decides(decision) { register.note(event.position, decision) }
  }

  prove every event in events {
    if event.action is :decides(decision) and decision.subject() is not none {
      times_decided_at(events, event.position, decision) > 0
        and register.shows(event.position, decision)
    }
  }

  register.in_ring_order()
}

fn Register.in_ring_order(self) -> List<List<Campaign>> {
  claim result.size == @phases.size
  claim every index, campaigns in result {
    campaigns.sum(campaign => campaign.messages) == @cost_in(index + 1)
      and campaigns.all_distinct(campaign => campaign.candidate)
      and every campaign in campaigns { @find(campaign.candidate, index + 1) == campaign }
  }

  claim every phase: Phase {
    every candidate: Number {
      if @find(candidate, phase) is some(campaign) { result[phase - 1].has(campaign) }
    }
  }

  @phases.map(phase => phase.values().sorted_by(campaign => campaign.origin))
}

fn Register.count(edit self, direction: Direction, message: Message) {
  claim every phase: Phase {
    @cost_in(phase)
        == (old self).cost_in(phase)
          + Int(message.charged_to() is some((_, sent_in)) and sent_in == phase)
      and every candidate: Number {
        @cost_of(candidate, phase)
            == (old self).cost_of(candidate, phase)
              + Int(message.charged_to() == (candidate, phase))
          and (@find(candidate, phase) is none) == ((old self).find(candidate, phase) is none)
      }
  }

  claim every position: Size {
    every decision: Decision {
      @shows(position, decision) == (old self).shows(position, decision)
    }
  }

  (candidate, phase) = match message {
    :nomination(candidate) => (candidate, 1)
    :probe(candidate, phase, _) | :reply(candidate, phase) => (candidate, phase)
    :first(candidate, phase) | :second(candidate, phase) => (candidate, phase)
    :announcement(_) => return
  }

  edit campaign = @campaign(candidate, phase)
  campaign.messages += 1
  if message is not :reply(_, _) { campaign.hops(direction) += 1 }
}

fn Register.note(edit self, position: Size, decision: Decision) {
  // A second start would wipe out what the first had cost.
  proved require if decision is :runs(candidate, phase) { @find(candidate, phase) is none }
  claim every phase: Phase {
    @cost_in(phase) == (old self).cost_in(phase) and every candidate: Number {
      @cost_of(candidate, phase) == (old self).cost_of(candidate, phase)
        and (@find(candidate, phase) is not none)
          == (decision == :runs(candidate, phase) or (old self).find(candidate, phase) is not none)
    }
  }

  // Nor does an outcome replace an elimination.
  proved require every at: Size {
    every earlier: Decision {
      if @shows(at, earlier) { earlier != decision and earlier.is_upheld_by(decision) }
    }
  }

  claim every at: Size {
    every other: Decision {
      if other.subject() is not none {
        @shows(at, other) == ((at == position and other == decision) or (old self).shows(at, other))
      }
    }
  }

  match decision {
    :runs(candidate, phase) => {
      if phase > @phases.size { @phases.push(Map()) }
      @phases[phase - 1][candidate] = Campaign { candidate, origin: position }
      if phase > 1 { @campaign(candidate, phase - 1).outcome = :goes_on(position) }
    }
    :stops(candidate, phase, direction) => {
      edit campaign = @campaign(candidate, phase)
      var stops: List<Stop> = [Stop { direction, position }]
      if campaign.outcome is some(:stopped(earlier)) { stops.extend(earlier) }
      campaign.outcome = :stopped(stops.sorted_by(stop => Int(stop.direction)))
    }
    :rejects(candidate, phase, behind, ahead) =>
      @campaign(candidate, phase).outcome = :rejected(position, behind, ahead)
    :wins(candidate) => @campaign(candidate, @phases.size).outcome = :wins
    :learns(_) => {}
  }
}

fn Register.campaign(self, candidate: Number, phase: Phase) -> edit Campaign {
  @phases[phase - 1].get(candidate) else panic("a candidate runs before it travels")
}
