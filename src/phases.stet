// Sorts an election's trace into phases, and works out how each candidate fared in each.
import ./protocol { Decision, Message, Phase }
import ./ring { Direction, Number }
import ./trace { Event }

// A higher node, at this position, stopped the candidate as it traveled in this direction.
pub data Stop { direction: Direction, position: Size }

pub type Outcome =
  | goes_on(carrier: Size)  // the position that it starts the next phase from
  | wins
  | stopped(stops: List<Stop>)  // Clockwise comes first.
  | rejected(judge: Size, behind: Number, ahead: Number)

// One candidate in one phase.
pub data Campaign {
  candidate: Number,
  origin: Size,
  clockwise_hops: Int = 0,
  counterclockwise_hops: Int = 0,
  messages: Int = 0,
  outcome: Outcome? = none,
}

pub fn Campaign.ending(self) -> read Outcome {
  @outcome else panic("every campaign in a completed election has an outcome")
}

pub fn Campaign.hops(self, direction: Direction) -> edit Int {
  match direction {
    :clockwise => @clockwise_hops
    :counterclockwise => @counterclockwise_hops
  }
}

// The candidates that have begun each phase so far. The first is phase 1.
type Register { phases: List<Map<Number, Campaign>> = [] }

// Returns each phase's campaigns, in the ring's order. The first is phase 1.
pub fn campaigns_by_phase(events: [Event]) -> List<List<Campaign>> {
  var register = Register {}
  for event in events {
    if event.action is :sends(letter, _) { register.count(letter.direction, letter.message) }
    if event.action is :decides(decision) { register.note(event.position, decision) }
  }

  register.phases.map(phase => phase.values().sorted_by(campaign => campaign.origin))
}

fn Register.count(edit self, direction: Direction, message: Message) {
  (candidate, phase) = match message {
    :nomination(candidate) => (candidate, 1)
    :probe(candidate, phase, _) | :reply(candidate, phase) => (candidate, phase)
    :first(candidate, phase) | :second(candidate, phase) => (candidate, phase)
    :announcement(_) => return
  }

  edit campaign = @campaign(candidate, phase)
  campaign.messages += 1
  if message is not :reply(_, _) { campaign.hops(direction) += 1 }
}

fn Register.note(edit self, position: Size, decision: Decision) {
  match decision {
    :runs(candidate, phase) => {
      if phase > @phases.size { @phases.push(Map()) }
      @phases[phase - 1][candidate] = Campaign { candidate, origin: position }
      if phase > 1 { @campaign(candidate, phase - 1).outcome = :goes_on(position) }
    }
    :stops(candidate, phase, direction) => {
      edit campaign = @campaign(candidate, phase)
      var stops: List<Stop> = [Stop { direction, position }]
      if campaign.outcome is some(:stopped(earlier)) { stops.extend(earlier) }
      campaign.outcome = :stopped(stops.sorted_by(stop => Int(stop.direction)))
    }
    :rejects(candidate, phase, behind, ahead) =>
      @campaign(candidate, phase).outcome = :rejected(position, behind, ahead)
    :wins(candidate) => @campaign(candidate, @phases.size).outcome = :wins
    :learns(_) => {}
  }
}

fn Register.campaign(self, candidate: Number, phase: Phase) -> edit Campaign {
  @phases[phase - 1].get(candidate) else panic("a candidate runs before it travels")
}
