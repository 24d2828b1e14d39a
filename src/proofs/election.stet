// Why an Election's claims hold of a cluster that has nothing left to do. Nothing here runs.
part of cluster

spec fn Machine.knows_the_leader(self) -> Bool {
  @saved is some(node) and node.voter.leader is not none
}

// A machine that was down, or waiting for an ack, would have something on the agenda.
proof fn all_are_at_rest(cluster: Cluster) {
  require cluster.is_on_schedule(none) and cluster.agenda.items().is_empty()
  require every machine in cluster.machines { machine.knows_the_leader() }
  claim every position, machine in cluster.machines { machine.is_at_rest() } by {
    prove not Due { position, cause: :power_up }.is_needed(cluster.machines)
    prove every letter: Letter {
      not Due { position, cause: :timeout(letter, machine.crashes) }.is_needed(cluster.machines)
    }
  }
}

proof fn all_have_started(cluster: Cluster) {
  require cluster.is_between_steps() and every machine in cluster.machines { machine.is_at_rest() }
  claim every position, number in cluster.ring.numbers {
    times_decided(cluster.trace.events(), :runs(number, 1)) >= 1
  } by {
    prove times_decided_at(cluster.trace.events(), position, :runs(number, 1)) >= 1
  }
}

// Only one node can make each decision, and that one does nothing twice.
proof fn all_are_decided_once(cluster: Cluster) {
  require cluster.is_between_steps()
  claim every decision: Decision {
    if decision.subject() is not none { times_decided(cluster.trace.events(), decision) <= 1 }
  } by {
    if cluster.trace.events().first_where(event => event.action == :decides(decision))
        is some(first) {
      prove every event in cluster.trace.events() {
        if event.action == :decides(decision) { event.position == first.position }
      } by {
        decision.is_made_at_one_seat(cluster.seat(first.position), event.position)
      }

      prove times_decided(cluster.trace.events(), decision)
        == times_decided_at(cluster.trace.events(), first.position, decision)
      if cluster.saved_at(first.position) is some(node) {
        node.decides_once(cluster.seat(first.position), decision)
      }
    }
  }
}

proof fn all_are_heard(cluster: Cluster) {
  require every machine in cluster.machines { machine.is_at_rest() }
  claim every position in 0..cluster.ring.size() {
    every letter: Letter {
      if has_posted(cluster.machines, position, letter) {
        has_heard(cluster.machines, cluster.ring.neighbor(position, letter.direction), letter)
      }
    }
  } by {
    spec next = cluster.ring.neighbor(position, letter.direction)
    if cluster.saved_at(position) is some(sender) and cluster.saved_at(next) is some(receiver) {
      receiver.has_heard_all_from(cluster.seat(next), sender, letter)
    }
  }
}

proof fn all_are_released_once(cluster: Cluster) {
  require cluster.shows_waits() and every machine in cluster.machines { machine.is_at_rest() }
  claim every position: Size {
    every letter: Letter {
      times_released(cluster.inbox_lines(), position, letter)
        == times_held(cluster.inbox_lines(), position, letter)
        <= 1
    }
  } by {
    prove waits.show_inboxes(cluster.inbox_lines(), position, cluster.saved_at(position))
    if cluster.saved_at(position) is some(receiver) {
      spec from = cluster.ring.neighbor(position, letter.direction.opposite)
      if cluster.saved_at(from) is some(sender) { receiver.holds_nothing_from(sender, letter) }
    }
  }
}

proof fn all_announce_once(cluster: Cluster) {
  require cluster.is_between_steps()
  require every machine in cluster.machines { machine.knows_the_leader() }
  claim cluster.trace.events().count(event => event.action.is_announcement()) == cluster.ring.size()

  each_announces_once(cluster, cluster.ring.size())
  prove every event in cluster.trace.events() {
    if event.action is :sends(_, _) { event.position < cluster.ring.size() }
  } by {
    if event.action is :sends(letter, _) {
      prove times_sent(cluster.trace.events(), event.position, letter) >= 1
    }
  }
}

// Of each node's letters, just one is an announcement, and it has one line in the trace.
proof fn each_announces_once(cluster: Cluster, end: Size) {
  require cluster.is_between_steps() and end <= cluster.ring.size()
  require every machine in cluster.machines { machine.knows_the_leader() }
  decreases end
  claim announcements_before(cluster.trace.events(), end) == end

  if end > 0 and cluster.saved_at(end - 1) is some(node) {
    each_announces_once(cluster, end - 1)
    node.announces_once(cluster.seat(end - 1))
    if node.announcement() is some(own) {
      prove every event in cluster.trace.events() {
        if event.position == end - 1 and event.action is :sends(letter, _) {
          node.has_posted(letter)
        }
      }

      prove every event in cluster.trace.events() {
        if event.position == end - 1 {
          event.action.is_announcement() == (event.action is :sends(sent, _) and sent == own)
        }
      }

      prove announcements_before(cluster.trace.events(), end)
        == announcements_before(cluster.trace.events(), end - 1)
          + times_sent(cluster.trace.events(), end - 1, own)
    }
  }
}
