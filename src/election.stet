// A completed election, and all that's proved of one.
part of cluster

// A completed election. That it does complete isn't proved: `elect` panics if one stalls.
pub type Election {
  pub readonly algorithm: Algorithm,
  pub readonly ring: Ring,
  pub readonly leaders: List<Number>,  // the leader, according to each node
  pub readonly trace: Trace,
  machines: ProofOnly<List<Machine>>,  // what the nodes had saved at the end
}
  // There's exactly one leader, which is the node with the highest number, and every node knows it.
  claim @leaders.size == @ring.size()
  claim every leader in @leaders { leader == highest(@ring) }
  // The trace never shows a candidate eliminated by a lower number, the leader eliminated, or
  // anyone else as the winner. Each decision is the algorithm's own, for that place on the ring.
  claim every event in @trace.events() { event.is_fair(@ring) }
  claim every event in @trace.events() { event.is_justified(@algorithm, @ring) }
  // Each message that a node saved has exactly one `message` line, and no other letter has any.
  // The same goes for decisions.
  claim shows_what_is_saved(@trace.events(), @machines)
  // A message is held just when an earlier one on its link hasn't come. It's then released exactly
  // once, after they all have.
  claim waits.are_in_turn(inbox_lines(@trace.events()))
  claim every position: Size {
    every letter: Letter {
      times_released(inbox_lines(@trace.events()), position, letter)
        == times_held(inbox_lines(@trace.events()), position, letter)
        <= 1
    }
  }
  // The announcement takes one message for each node.
  claim @trace.events().count(event => event.action.is_announcement()) == @ring.size()
  // No candidate starts a phase twice, and no probe is stopped or candidate rejected twice.
  claim every decision: Decision {
    if decision.subject() is not none { times_decided(@trace.events(), decision) <= 1 }
  }
  // Every node is a candidate in phase 1.
  claim every number in @ring.numbers { times_decided(@trace.events(), :runs(number, 1)) == 1 }
  // A candidate is eliminated in one phase at most, and that's its last.
  claim every event in @trace.events() {
    every other in @trace.events() { event.is_upheld_by(other) }
  }
  // No crash or loss leaves a message behind: every node is up, and its neighbors have heard and
  // acknowledged all that it sent.
  claim every machine in @machines { machine.is_at_rest() }
  claim every position in 0..@ring.size() {
    every letter: Letter {
      if has_posted(@machines, position, letter) {
        has_heard(@machines, @ring.neighbor(position, letter.direction), letter)
      }
    }
  }

// Reads the result off a cluster that has nothing left to do. The lemmas are in
// proofs/election.stet.
fn Election.of(take cluster: Cluster) -> Election {
  proved require cluster.is_in_order(none) and cluster.agenda.items().is_empty()
  claim result.ring == old cluster.ring and result.algorithm == old cluster.algorithm
  claim result.trace.detail == old cluster.trace.detail

  leaders = cluster.leaders()
  proof all_are_fair(cluster.trace.events(), cluster.algorithm, cluster.ring)
  proof losses_are_upheld(cluster.trace.events(), cluster.algorithm, cluster.ring)
  proof all_are_at_rest(cluster)
  proof all_have_started(cluster)
  proof all_are_decided_once(cluster)
  proof all_are_heard(cluster)
  proof all_are_released_once(cluster)
  proof all_announce_once(cluster)

  spec saved = cluster.machines
  Cluster { algorithm, ring, trace, .. } = take cluster
  Election { algorithm, ring, leaders, trace, machines: proof_only(saved) }
}

fn Cluster.leaders(self) -> List<Number> {
  claim result.size == @ring.size() and every leader in result { leader == highest(@ring) }
  claim every machine in @machines { machine.knows_the_leader() }

  var leaders = List<Number>()
  for machine in @machines {
    leaders.push(machine.node().voter.leader else panic("the election has stalled"))
  }

  leaders
}

pub fn Election.leader(self) -> Number { @leaders[0] }

// Counting as a textbook does takes one message for each node off the total, and changes no other.
pub proof fn Election.textbook_leaves_out_one_lap(self) {
  spec usual = @trace.totals(:everything)
  spec textbook = @trace.totals(:textbook)
  claim textbook.messages == usual.messages - @ring.size()
  claim Totals { ..textbook, messages: usual.messages } == usual
}

spec fn shows_what_is_saved(events: [Event], machines: [Machine]) -> Bool {
  every position: Size {
    (every letter: Letter {
      times_sent(events, position, letter) == Int(has_posted(machines, position, letter))
    })
      and every decision: Decision {
        times_decided_at(events, position, decision)
          == decisions_at(machines, position).count_of(decision)
      }
  }
}

spec fn has_posted(machines: [Machine], position: Size, letter: Letter) -> Bool {
  position < machines.size and machines[position].saved is some(node) and node.has_posted(letter)
}

spec fn has_heard(machines: [Machine], position: Size, letter: Letter) -> Bool {
  position < machines.size and machines[position].saved is some(node) and node.has_heard(letter)
}

spec fn decisions_at(machines: [Machine], position: Size) -> [Decision] {
  if position < machines.size and machines[position].saved is some(node) {
    node.decisions()
  } else {
    []
  }
}

spec fn Machine.is_at_rest(self) -> Bool {
  @is_up and @saved is some(node) and every letter: Letter { not node.awaits_ack(letter) }
}
