// Runs one election on a simulated cluster, until no packet is left and no node is waiting for one.
part election, proofs/cluster, proofs/election

import ./agenda { Agenda }
import ./event { Action, Event, all_are_fair, losses_are_upheld }
import ./faults { Crash, Dice, Fate, Faults, retry_delay }
import ./node { Ack, Letter, Node, Output, Packet }
import ./proofs/lines {
  adds_decisions, adds_sends, announcements_before, times_decided, times_decided_at, times_sent,
}
import ./proofs/seat { Seat, highest }
import ./proofs/waits { inbox_lines, times_held, times_released }
import ./protocol { Decision }
import ./ring { Number, Ring }
import ./totals { Totals }
import ./trace { Detail, Trace }
import ./voter { Algorithm }

// What a node runs on. A step works on a copy of what's saved, so a crash leaves only `saved`.
data Machine { saved: Node? = none, is_up: Bool = false, crashes: Int = 0 }

type Cause =
  | power_up
  | arrival(Packet)
  | timeout(Letter, crashes: Int)  // A timer doesn't outlive its machine's next crash.

// Something that's going to happen to the node at one position.
data Due { position: Size, cause: Cause }

type Cluster {
  algorithm: Algorithm,
  ring: Ring,
  dice: Dice,
  machines: List<Machine>,
  agenda: Agenda<Due> = Agenda(),
  trace: Trace,
}
  // Whatever is saved, on its way or on record is justified. See proofs/seat.stet.
  claim @machines.size == @ring.size()
  claim every position, machine in @machines {
    if machine.saved is some(node) {
      node.is_justified(Seat { algorithm: @algorithm, ring: @ring, position })
    }
  }
  claim every due in @agenda.items() { due.is_justified(@algorithm, @ring) }
  claim every event in @trace.events() { event.is_justified(@algorithm, @ring) }
  // A node only gets letters that its neighbor has posted, so no node does anything twice.
  claim every due in @agenda.items() { due.is_genuine(@ring, @machines) }
  claim every position, machine in @machines {
    if machine.saved is some(node) {
      has_clean_record(node, Seat { algorithm: @algorithm, ring: @ring, position }, @machines)
    }
  }
  claim every method {
    @ring == old @ring and @algorithm == old @algorithm and @trace.detail == old @trace.detail
  }
  claim every method {
    every due in (old @agenda).items() { @agenda.items().has(due) }
  }

pub fn elect(
  algorithm: Algorithm,
  ring: Ring,
  faults: Faults,
  seed: Int,
  detail: Detail,
) -> Election {
  claim result.ring == ring and result.algorithm == algorithm and result.trace.detail == detail

  machines = List.filled(ring.size(), Machine {})
  var cluster = Cluster {
    algorithm,
    ring,
    dice: Dice(faults, seed),
    machines,
    trace: Trace(detail),
  }

  for position in 0..ring.size() {
    invariant every earlier in 0..position {
      cluster.agenda.items().has(Due { position: earlier, cause: :power_up })
    }

    cluster.agenda.add(0, Due { position, cause: :power_up })
  }

  while cluster.agenda.next() is some(due) {
    invariant cluster.ring == ring and cluster.algorithm == algorithm
    invariant cluster.trace.detail == detail and cluster.is_in_order(none)

    match due.cause {
      :power_up => cluster.power_up(due.position)
      :arrival(packet) => cluster.deliver(due.position, packet)
      :timeout(letter, crashes) => cluster.time_out(due.position, letter, crashes)
    }
  }

  Election.of(cluster)
}

fn Machine.node(self) -> read Node {
  @saved else panic("a machine saves in its first step, or else crashes")
}

fn Cluster.power_up(edit self, position: Size) {
  proved require @is_in_order(Due { position, cause: :power_up })
  claim @is_in_order(none)

  // A node that has crashed carries on from what it saved, and resends all that it's waiting on.
  claim if (old self).saved_at(position) is some(node) {
    identical(@saved_at(position), some(node)) and every letter: Letter {
      if node.awaits_ack(letter) {
        any at in (old @trace).events().size..@trace.events().size {
          @trace.events()[at].is_retry(position, letter)
        }
      }
    }
  }

  @machines[position].is_up = true
  if @machines[position].crashes > 0 { @record(position, :restarts) }
  if @machines[position].saved is some(node) {
    letters = node.unacknowledged()
    @retry_all(position, letters)

    // Retries add no line that the invariants count, and each sets a timer.
    prove @has_recorded(Lines {}, position, old self)
    prove @is_between_steps() and @shows_waits()
    prove @is_on_schedule(none)
  } else {
    (node, output) = Node.start(@algorithm, @ring.numbers[position])
    @finish_step(position, node, output, @dice.crash())

    // A new node's inboxes are empty.
    prove waits.show_inboxes(@inbox_lines(), position, @saved_at(position))
  }
}

fn Cluster.deliver(edit self, position: Size, packet: Packet) {
  proved require Due { position, cause: :arrival(packet) }.is_justified(@algorithm, @ring)
  proved require Due { position, cause: :arrival(packet) }.is_genuine(@ring, @machines)
  proved require @is_in_order(none)
  claim @is_in_order(none)

  // A packet only leads to a decision if it's a new letter, which is then saved as seen.
  claim if @decision_count() != (old self).decision_count() {
    packet is :letter(letter)
      and (old self).saved_at(position) is some(earlier)
      and not earlier.has_seen(letter)
      and @saved_at(position) is some(later)
      and later.has_seen(letter)
  }

  if not @machines[position].is_up { return @record(position, :misses(packet)) }
  var node = copy @machines[position].node()
  output = node.receive(packet)
  prove if packet is :letter(letter) { node.hears_nothing_twice(letter.direction) } by {
    spec from = @ring.neighbor(position, packet.direction().opposite)
    if @saved_at(from) is some(sender) {
      node.hears_no_more_than(sender, @seat(from), packet.direction())
    }
  }

  crash = @dice.crash()
  if crash == :before_saving {
    @record(position, :misses(packet))
  } else if packet is :letter(letter) {
    proof waits.arrival_is_shown(
      @inbox_lines(),
      @agenda.now,
      position,
      letter,
      output,
      @machines[position].node(),
      node,
    )
    @record_arrival(position, letter, output)
  }

  // Nothing has been sent or decided yet.
  prove adds_sends((old @trace).events(), @trace.events(), position, [])
    and adds_decisions((old @trace).events(), @trace.events(), position, [])
  prove @is_between_steps()
  @finish_step(position, node, output, crash)
}

fn Cluster.time_out(edit self, position: Size, letter: Letter, crashes: Int) {
  proved require @is_in_order(Due { position, cause: :timeout(letter, crashes) })
  claim @is_in_order(none)

  machine = @machines[position]
  if machine.crashes == crashes and machine.node().awaits_ack(letter) { @retry(position, letter) }
}

// Saves the node and only then sends its output, as far as the crash allows.
fn Cluster.finish_step(edit self, position: Size, take node: Node, output: Output, crash: Crash?) {
  proved require @may_save(position, node)
  proved require node.remembers_all(output) and output.is_justified(@seat(position))

  // The output has just the letters and decisions that are new in this save.
  proved require node.decisions() == decisions_at(@machines, position) + output.decisions
  proved require @is_between_steps()
  proved require every letter: Letter {
    Int(node.has_posted(letter))
      == Int(has_posted(@machines, position, letter)) + output.letters.count_of(letter)
  }

  claim @is_between_steps()

  // Each new letter gets a timer, or else a restart is on its way.
  proved require @is_on_schedule(none)
  proved require every letter: Letter {
    if node.awaits_ack(letter) {
      output.letters.has(letter)
        or (@saved_at(position) is some(earlier) and earlier.awaits_ack(letter))
    }
  }

  claim @is_on_schedule(none)

  // No other node changes, and no letter is shown as received or released.
  claim every other: Size {
    if other != position { identical(@saved_at(other), (old self).saved_at(other)) }
  }

  claim @inbox_lines() == (old self).inbox_lines()

  // Decisions count only if they're saved.
  claim if crash != :before_saving { identical(@saved_at(position), some(old node)) }
  claim if crash == :before_saving {
    identical(@saved_at(position), (old self).saved_at(position))
  }

  claim if crash == :before_saving or output.decisions.is_empty() {
    @decision_count() == (old self).decision_count()
  }

  if crash != :before_saving {
    @save(position, node)
    @record_decisions(position, output.decisions)
    if crash == :before_sending {
      @record_unsent(position, output.letters)
    } else {
      @send_output(position, output)
    }
  }

  prove @is_between_steps()
  if crash is some(point) { @crash(position, point) }
}

fn Cluster.save(edit self, position: Size, take node: Node) {
  proved require @may_save(position, node)
  spec machine = Machine { ..(old @machines)[position], saved: old node }
  claim identical(@machines, (old @machines).with_item_at(position, machine))

  prove every ack: Ack {
    if @saved_at(position) is some(earlier) and earlier.remembers(:ack(ack)) {
      node.remembers(:ack(ack))
    }
  } by {
    // A letter is seen by its serial alone, so any message will do.
    spec letter = Letter {
      direction: ack.direction.opposite,
      serial: ack.serial,
      message: :nomination(0),
    }

    prove node.has_seen(letter)
  }

  @machines[position].saved = node
}

fn Cluster.crash(edit self, position: Size, point: Crash) {
  proved require @is_between_steps()
  proved require every due: Due {
    if due.is_needed(@machines) and due.position != position { @agenda.items().has(due) }
  }

  claim @inbox_lines() == (old self).inbox_lines()
  claim @is_between_steps() and @is_on_schedule(none)
  claim identical(@saved_at(position), (old self).saved_at(position))
  claim @decision_count() == (old self).decision_count()

  @record(position, :crashes(point))
  @machines[position].is_up = false
  @machines[position].crashes += 1
  @agenda.add(@dice.downtime(), Due { position, cause: :power_up })
}

fn Cluster.record_arrival(edit self, position: Size, letter: Letter, output: Output) {
  spec inbox = waits.lines_for((old @agenda).now, position, letter, output)
  claim @has_recorded(Lines { inbox }, position, old self)

  if output.is_repeat { return @record(position, :ignores(letter)) }
  if output.awaited is some(awaited) { return @record(position, Action.holding(letter, awaited)) }

  @record(position, :receives(letter))
  for index, held in output.released {
    invariant @has_recorded(
      Lines { inbox: waits.taking_up(@agenda.now, position, letter, output.released[..index]) },
      position,
      old self,
    )

    @record(position, :releases(held))
  }
}

fn Cluster.record_decisions(edit self, position: Size, decisions: [Decision]) {
  proved require position < @ring.size()
    and every decision in decisions { decision.is_justified(@seat(position)) }
  claim @has_recorded(Lines { decisions }, position, old self)

  for index, decision in decisions {
    invariant @has_recorded(Lines { decisions: decisions[..index] }, position, old self)

    @record(position, :decides(decision))
  }
}

// A message counts once it's saved, even if a crash keeps it from leaving.
fn Cluster.record_unsent(edit self, position: Size, letters: [Letter]) {
  claim @has_recorded(Lines { sends: letters }, position, old self)

  for index, letter in letters {
    invariant @has_recorded(Lines { sends: letters[..index] }, position, old self)

    @record(position, :sends(letter, :unsent))
  }
}

fn Cluster.send_output(edit self, position: Size, output: Output) {
  proved require @saved_at(position) is some(node) and node.remembers_all(output)
  claim @has_recorded(Lines { sends: output.letters }, position, old self)
  claim every letter in output.letters { @has_timer(position, letter) }

  if output.ack is some(ack) {
    fate = @transmit(position, :ack(ack))
    @record(position, :acknowledges(ack, fate))
  }

  for index, letter in output.letters {
    invariant @has_recorded(Lines { sends: output.letters[..index] }, position, old self)
    invariant every earlier in 0..index { @has_timer(position, output.letters[earlier]) }
    invariant every due in (old @agenda).items() { @agenda.items().has(due) }

    fate = @transmit_letter(position, letter)
    @record(position, :sends(letter, fate))
  }
}

fn Cluster.retry_all(edit self, position: Size, letters: [Letter]) {
  proved require @saved_at(position) is some(node)
    and every letter in letters { node.awaits_ack(letter) }
  claim @has_recorded(Lines {}, position, old self)
  claim every letter in letters { @has_timer(position, letter) }
  claim @trace.events().size == (old @trace).events().size + letters.size
  claim every index, letter in letters {
    @trace.events()[(old @trace).events().size + index].is_retry(position, letter)
  }

  for index, letter in letters {
    invariant @has_recorded(Lines {}, position, old self)
    invariant every earlier in 0..index { @has_timer(position, letters[earlier]) }

    @retry(position, letter)
  }
}

fn Cluster.retry(edit self, position: Size, letter: Letter) {
  proved require @saved_at(position) is some(node) and node.awaits_ack(letter)
  claim @has_timer(position, letter)

  fate = @transmit_letter(position, letter)
  @record(position, :retries(letter, fate))
}

fn Cluster.transmit_letter(edit self, position: Size, letter: Letter) -> Fate {
  proved require @saved_at(position) is some(node) and node.awaits_ack(letter)
  claim @has_timer(position, letter)

  crashes = @machines[position].crashes
  @agenda.add(retry_delay, Due { position, cause: :timeout(letter, crashes) })
  @transmit(position, :letter(letter))
}

fn Cluster.transmit(edit self, position: Size, packet: Packet) -> Fate {
  // A node never tells a neighbor anything that a crash could make it forget.
  proved require @saved_at(position) is some(node) and node.remembers(packet)

  arrival = Due { position: @ring.neighbor(position, packet.direction()), cause: :arrival(packet) }
  fate = @dice.fate()
  delays = @dice.delays(fate)
  for delay in delays { @agenda.add(delay, arrival) }
  fate
}

fn Cluster.record(edit self, position: Size, action: Action) {
  proved require if action is :decides(decision) {
    position < @ring.size() and decision.is_justified(@seat(position))
  }

  @trace.add(Event { tick: @agenda.now, position, action })
}
