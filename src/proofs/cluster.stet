// What a cluster keeps true from step to step, and why an Election's claims follow. Nothing here
// runs.
part of cluster

spec fn Cluster.seat(self, position: Size) -> Seat {
  Seat { algorithm: @algorithm, ring: @ring, position }
}

spec fn Cluster.saved_at(self, position: Size) -> Node? {
  if position < @machines.size { @machines[position].saved } else { none }
}

spec fn Cluster.decision_count(self) -> Int {
  @trace.events().count(event => event.action is :decides(_))
}

// What each step starts from and restores: the trace shows what's saved and what's held, and no
// machine is stuck. `current` is what the step has taken off the agenda.
spec fn Cluster.is_in_order(self, current: Due?) -> Bool {
  @is_between_steps() and @shows_waits() and @is_on_schedule(current)
}

// In the middle of a step, a node has saved more than the trace shows yet.
spec fn Cluster.is_between_steps(self) -> Bool { shows_what_is_saved(@trace.events(), @machines) }

spec fn Cluster.inbox_lines(self) -> [Event] { inbox_lines(@trace.events()) }

spec fn Cluster.shows_waits(self) -> Bool {
  waits.are_in_turn(@inbox_lines()) and every position: Size {
    waits.show_inboxes(@inbox_lines(), position, @saved_at(position))
  }
}

spec fn Due.is_justified(self, algorithm: Algorithm, ring: Ring) -> Bool {
  @position < ring.size()
    and if @cause is :arrival(packet) {
      packet.is_justified(Seat { algorithm, ring, position: @position })
    }
}

// Whether a packet on its way is one that its sender has saved a record of.
spec fn Due.is_genuine(self, ring: Ring, machines: [Machine]) -> Bool {
  match @cause {
    :arrival(:letter(letter)) => is_posted_to(ring, machines, @position, letter)
    :arrival(:ack(ack)) => is_owed_to(ring, machines, @position, ack)
    else => true
  }
}

// Whether the neighbor that the letter comes from has posted it.
spec fn is_posted_to(ring: Ring, machines: [Machine], position: Size, letter: Letter) -> Bool {
  position < ring.size()
    and has_posted(machines, ring.neighbor(position, letter.direction.opposite), letter)
}

// Whether the neighbor that the ack comes from has saved that the letter came.
spec fn is_owed_to(ring: Ring, machines: [Machine], position: Size, ack: Ack) -> Bool {
  position < ring.size() == machines.size
    and machines[ring.neighbor(position, ack.direction.opposite)].saved is some(node)
    and node.remembers(:ack(ack))
}

// The node has started, and has done nothing twice. It has only got letters that were posted to it,
// and has only stopped waiting on those that its neighbor has saved.
spec fn has_clean_record(node: Node, seat: Seat, machines: [Machine]) -> Bool {
  node.does_nothing_twice(seat)
    and node.decisions().count_of(:runs(seat.number(), 1)) >= 1
    and every letter: Letter {
      (if node.has_received(letter) { is_posted_to(seat.ring, machines, seat.position, letter) })
        and if node.has_posted(letter) and not node.awaits_ack(letter) {
          is_owed_to(seat.ring, machines, seat.position, letter.ack())
        }
    }
}

// No save forgets a letter, so a repeat is still a repeat after any number of crashes.
spec fn Cluster.may_save(self, position: Size, node: Node) -> Bool {
  position < @ring.size()
    and node.is_justified(@seat(position))
    and has_clean_record(node, @seat(position), @machines)
    and if @saved_at(position) is some(earlier) {
      every letter: Letter {
        (if earlier.has_seen(letter) { node.has_seen(letter) })
          and if earlier.has_posted(letter) { node.has_posted(letter) }
      }
    }
}

// Whether a machine would be stuck without it: one that's down has to come up, and one that's up
// needs a timer for each letter that it's waiting on.
spec fn Due.is_needed(self, machines: [Machine]) -> Bool {
  if @position >= machines.size { return false }
  machine = machines[@position]
  match @cause {
    :power_up => not machine.is_up
    :timeout(letter, crashes) => machine.is_up
      and machine.crashes == crashes
      and machine.saved is some(node)
      and node.awaits_ack(letter)
    :arrival(_) => false
  }
}

// Whether all that's needed is on the agenda, apart from what's being handled now.
spec fn Cluster.is_on_schedule(self, current: Due?) -> Bool {
  every due: Due {
    if due.is_needed(@machines) { current == due or @agenda.items().has(due) }
  }
}

spec fn Cluster.has_timer(self, position: Size, letter: Letter) -> Bool {
  position < @machines.size
    and @agenda.items().has(Due { position, cause: :timeout(letter, @machines[position].crashes) })
}

// Only one node can make the decision, and that one does nothing twice.
proof fn decided_once(cluster: Cluster, decision: Decision) {
  require cluster.is_between_steps() and decision.subject() is not none
  claim times_decided(cluster.trace.events(), decision) <= 1

  if cluster.trace.events().first_where(event => event.action == :decides(decision))
      is some(first) {
    prove every event in cluster.trace.events() {
      if event.action == :decides(decision) { event.position == first.position }
    } by {
      decision.is_made_at_one_seat(cluster.seat(first.position), event.position)
    }

    prove times_decided(cluster.trace.events(), decision)
      == times_decided_at(cluster.trace.events(), first.position, decision)
    if cluster.saved_at(first.position) is some(node) {
      node.decides_once(cluster.seat(first.position), decision)
    }
  }
}

proof fn has_started(cluster: Cluster, position: Size) {
  require cluster.is_between_steps() and cluster.saved_at(position) is not none

  spec start = Decision.runs(cluster.ring.numbers[position], 1)
  claim times_decided(cluster.trace.events(), start) >= 1
}

proof fn is_heard(cluster: Cluster, position: Size, letter: Letter) {
  require every machine in cluster.machines { machine.is_at_rest() }
  require has_posted(cluster.machines, position, letter)

  spec next = cluster.ring.neighbor(position, letter.direction)
  claim has_heard(cluster.machines, next, letter)

  if cluster.saved_at(position) is some(sender) and cluster.saved_at(next) is some(receiver) {
    receiver.has_heard_all_from(cluster.seat(next), sender, letter)
  }
}

proof fn is_released_once(cluster: Cluster, position: Size, letter: Letter) {
  require cluster.shows_waits() and every machine in cluster.machines { machine.is_at_rest() }
  claim times_released(cluster.inbox_lines(), position, letter)
    == times_held(cluster.inbox_lines(), position, letter)
    <= 1

  prove waits.show_inboxes(cluster.inbox_lines(), position, cluster.saved_at(position))

  if cluster.saved_at(position) is some(receiver) {
    spec from = cluster.ring.neighbor(position, letter.direction.opposite)
    if cluster.saved_at(from) is some(sender) { receiver.holds_nothing_from(sender, letter) }
  }
}

spec fn Machine.knows_the_leader(self) -> Bool {
  @saved is some(node) and node.voter.leader is not none
}

proof fn all_announce_once(cluster: Cluster) {
  require cluster.is_between_steps()
  require every machine in cluster.machines { machine.knows_the_leader() }
  claim cluster.trace.events().count(event => event.action.is_announcement()) == cluster.ring.size()

  each_announces_once(cluster, cluster.ring.size())
  prove every event in cluster.trace.events() {
    if event.action is :sends(_, _) { event.position < cluster.ring.size() }
  } by {
    if event.action is :sends(letter, _) {
      prove times_sent(cluster.trace.events(), event.position, letter) >= 1
    }
  }
}

// Of each node's letters, just one is an announcement, and it has one line in the trace.
proof fn each_announces_once(cluster: Cluster, end: Size) {
  require cluster.is_between_steps() and end <= cluster.ring.size()
  require every machine in cluster.machines { machine.knows_the_leader() }
  decreases end
  claim announcements_before(cluster.trace.events(), end) == end

  if end > 0 and cluster.saved_at(end - 1) is some(node) {
    each_announces_once(cluster, end - 1)
    node.announces_once(cluster.seat(end - 1))
    if node.announcement() is some(own) {
      prove every event in cluster.trace.events() {
        if event.position == end - 1 and event.action is :sends(letter, _) {
          node.has_posted(letter)
        }
      }

      prove every event in cluster.trace.events() {
        if event.position == end - 1 {
          event.action.is_announcement() == (event.action is :sends(sent, _) and sent == own)
        }
      }

      prove announcements_before(cluster.trace.events(), end)
        == announcements_before(cluster.trace.events(), end - 1)
          + times_sent(cluster.trace.events(), end - 1, own)
    }
  }
}
