// How a register stands to the part of the trace that it has read. Nothing here runs.
part of phases

spec fn Register.find(self, candidate: Number, phase: Phase) -> Campaign? {
  if phase <= @phases.size { @phases[phase - 1].get(candidate) } else { none }
}

spec fn Register.cost_of(self, candidate: Number, phase: Phase) -> Int {
  @find(candidate, phase)?.messages else 0
}

spec fn Register.cost_in(self, phase: Phase) -> Int {
  if phase <= @phases.size {
    @phases[phase - 1].values().sum(campaign => campaign.messages)
  } else {
    0
  }
}

spec fn Register.adds_up(self, events: [Event]) -> Bool {
  every phase: Phase {
    @cost_in(phase) == messages_in(events, phase) and every candidate: Number {
      @cost_of(candidate, phase) == messages_of(events, candidate, phase)
        and (@find(candidate, phase) is not none)
          == (times_decided(events, :runs(candidate, phase)) > 0)
    }
  }
}

spec fn Register.shows(self, position: Size, decision: Decision) -> Bool {
  decision.subject() is some((candidate, phase))
    and @find(candidate, phase) is some(campaign)
    and campaign.shows(position, decision)
}

proof fn Campaign.is_as_fair_as_the_trace(self, election: Election, phase: Phase) {
  require @agrees_with(election.trace.events(), phase)
  claim @is_fair(election.ring)

  prove times_decided_at(election.trace.events(), @origin, :runs(@candidate, phase)) > 0

  if @outcome is some(:stopped(stops)) {
    prove every stop in stops {
      times_decided_at(
        election.trace.events(),
        stop.position,
        :stops(@candidate, phase, stop.direction),
      ) > 0
    }

    prove times_decided_at(
      election.trace.events(),
      stops[0].position,
      :stops(@candidate, phase, stops[0].direction),
    ) > 0
    prove election.algorithm != :peterson
    prove @origin == home(election.ring, @candidate)
  } else if @outcome is some(:rejected(judge, behind, ahead)) {
    prove times_decided_at(
      election.trace.events(),
      judge,
      :rejects(@candidate, phase, behind, ahead),
    ) > 0
  }
}
