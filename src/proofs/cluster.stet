// What a cluster keeps true from step to step. Nothing here runs.
part of cluster

spec fn Cluster.seat(self, position: Size) -> Seat {
  Seat { algorithm: @algorithm, ring: @ring, position }
}

spec fn Cluster.saved_at(self, position: Size) -> Node? {
  if position < @machines.size { @machines[position].saved } else { none }
}

spec fn Cluster.decision_count(self) -> Int {
  @trace.events().count(event => event.action is :decides(_))
}

// What each step starts from and restores: the trace shows what's saved and what's held, and no
// machine is stuck. `current` is what the step has taken off the agenda.
spec fn Cluster.is_in_order(self, current: Due?) -> Bool {
  @is_between_steps() and @shows_waits() and @is_on_schedule(current)
}

// In the middle of a step, a node has saved more than the trace shows yet.
spec fn Cluster.is_between_steps(self) -> Bool { shows_what_is_saved(@trace.events(), @machines) }

spec fn Cluster.inbox_lines(self) -> [Event] { inbox_lines(@trace.events()) }

spec fn Cluster.shows_waits(self) -> Bool {
  waits.are_in_turn(@inbox_lines()) and every position: Size {
    waits.show_inboxes(@inbox_lines(), position, @saved_at(position))
  }
}

// Some lines of the kinds that those invariants count. Retries, acks and crashes aren't among them.
spec data Lines { inbox: [Event] = [], sends: [Letter] = [], decisions: [Decision] = [] }

// Whether the node at `position` has added these lines since `earlier`, and the trace has gained no
// others of those kinds.
spec fn Cluster.has_recorded(self, lines: Lines, position: Size, earlier: Cluster) -> Bool {
  @inbox_lines() == earlier.inbox_lines() + lines.inbox
    and adds_sends(earlier.trace.events(), @trace.events(), position, lines.sends)
    and adds_decisions(earlier.trace.events(), @trace.events(), position, lines.decisions)
    and @decision_count() == earlier.decision_count() + lines.decisions.size
}

spec fn Due.is_justified(self, algorithm: Algorithm, ring: Ring) -> Bool {
  @position < ring.size()
    and if @cause is :arrival(packet) {
      packet.is_justified(Seat { algorithm, ring, position: @position })
    }
}

// Whether a packet on its way is one that its sender has saved a record of.
spec fn Due.is_genuine(self, ring: Ring, machines: [Machine]) -> Bool {
  match @cause {
    :arrival(:letter(letter)) => is_posted_to(ring, machines, @position, letter)
    :arrival(:ack(ack)) => is_owed_to(ring, machines, @position, ack)
    else => true
  }
}

// Whether the neighbor that the letter comes from has posted it.
spec fn is_posted_to(ring: Ring, machines: [Machine], position: Size, letter: Letter) -> Bool {
  position < ring.size()
    and has_posted(machines, ring.neighbor(position, letter.direction.opposite), letter)
}

// Whether the neighbor that the ack comes from has saved that the letter came.
spec fn is_owed_to(ring: Ring, machines: [Machine], position: Size, ack: Ack) -> Bool {
  position < ring.size() == machines.size
    and machines[ring.neighbor(position, ack.direction.opposite)].saved is some(node)
    and node.remembers(:ack(ack))
}

// The node has started, and has done nothing twice. It has only got letters that were posted to it,
// and has only stopped waiting on those that its neighbor has saved.
spec fn has_clean_record(node: Node, seat: Seat, machines: [Machine]) -> Bool {
  node.does_nothing_twice(seat)
    and node.decisions().count_of(:runs(seat.number(), 1)) >= 1
    and every letter: Letter {
      (if node.has_received(letter) { is_posted_to(seat.ring, machines, seat.position, letter) })
        and if node.has_posted(letter) and not node.awaits_ack(letter) {
          is_owed_to(seat.ring, machines, seat.position, letter.ack())
        }
    }
}

// No save forgets a letter, so a repeat is still a repeat after any number of crashes.
spec fn Cluster.may_save(self, position: Size, node: Node) -> Bool {
  position < @ring.size()
    and node.is_justified(@seat(position))
    and has_clean_record(node, @seat(position), @machines)
    and if @saved_at(position) is some(earlier) {
      every letter: Letter {
        (if earlier.has_seen(letter) { node.has_seen(letter) })
          and if earlier.has_posted(letter) { node.has_posted(letter) }
      }
    }
}

// Whether a machine would be stuck without it: one that's down has to come up, and one that's up
// needs a timer for each letter that it's waiting on.
spec fn Due.is_needed(self, machines: [Machine]) -> Bool {
  if @position >= machines.size { return false }
  machine = machines[@position]
  match @cause {
    :power_up => not machine.is_up
    :timeout(letter, crashes) => machine.is_up
      and machine.crashes == crashes
      and machine.saved is some(node)
      and node.awaits_ack(letter)
    :arrival(_) => false
  }
}

// Whether all that's needed is on the agenda, apart from what's being handled now.
spec fn Cluster.is_on_schedule(self, current: Due?) -> Bool {
  every due: Due {
    if due.is_needed(@machines) { current == due or @agenda.items().has(due) }
  }
}

spec fn Cluster.has_timer(self, position: Size, letter: Letter) -> Bool {
  position < @machines.size
    and @agenda.items().has(Due { position, cause: :timeout(letter, @machines[position].crashes) })
}
