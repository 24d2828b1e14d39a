// Why a report needs no more than a trace keeps. Nothing here runs.
part of trace

// Even an outline has all that the phases are worked out from.
pub proof fn Trace.keeps_messages_and_decisions(self) {
  claim every event in @kept { @events().has(event) }
  claim every event in @events() {
    if event.action is :decides(_) { @kept.has(event) }
  }

  claim every phase: Int { messages_in(@kept, phase) == messages_in(@events(), phase) }
  claim every phase: Int {
    every candidate: Number {
      messages_of(@kept, candidate, phase) == messages_of(@events(), candidate, phase)
    }
  }

  claim every decision: Decision {
    times_decided(@kept, decision) == times_decided(@events(), decision)
  }

  claim every decision: Decision {
    every position: Size {
      times_decided_at(@kept, position, decision) == times_decided_at(@events(), position, decision)
    }
  }
}
