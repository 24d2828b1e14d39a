// Puts a trace into words, one line for each event.
import ./event { Action, Event }
import ./faults { Crash, Fate }
import ./node { Packet }
import ./protocol { Decision, Message }
import ./ring { Direction, Ring }
import ./totals { Counting }

// A line starts with its kind, so that a reader can count the lines behind each total.
pub fn line(ring: Ring, event: Event, counting: Counting) -> Text {
  // The lines that read as messages and as retries are just the events that Totals counts as such.
  claim result.starts_with("message ") == event.is_in_total(counting)
  claim result.starts_with("retry ") == (event.action is :retries(_, _))

  // An elimination's line names the number that's higher than the candidate.
  claim if event.action is :decides(:stops(candidate, phase, direction)) {
    stop = "stops the lower candidate {candidate} going {direction.name} in phase {phase}"
    result.ends_with(" node {ring.numbers[event.position]} {stop}")
  }

  claim if event.action is :decides(:rejects(_, _, behind, ahead)) {
    result.ends_with(", as {max(behind, ahead)} is next to it")
  }

  // A line that declares a leader names the one that was decided on, who may not be this node.
  claim if event.action is :decides(:wins(leader) | :learns(leader)) {
    result.ends_with(" that {leader} is the leader")
  }

  kind = if counting.leaves_out(event.action) { "announce" } else { label(event.action) }
  time = "t={event.tick}".pad_end(6)
  node = ring.numbers[event.position]
  "{kind} {time} node {node} {describe(ring, event.position, event.action)}"
}

table label(action: Action) -> Str {
  :sends(_, _)        => "message "
  :retries(_, _)      => "retry   "
  :acknowledges(_, _) => "ack     "
  :receives(_)        => "received"
  :holds(_, _, _, _)  => "received"
  :releases(_)        => "released"
  :ignores(_)         => "ignored "
  :misses(_)          => "missed  "
  :decides(_)         => "decision"
  :crashes(_)         => "crash   "
  :restarts           => "restart "
}

fn describe(ring: Ring, position: Size, action: Action) -> Text {
  match action {
    :sends(letter, fate) => "sends {outgoing(ring, position, :letter(letter), fate)}"
    :retries(letter, fate) => "resends {outgoing(ring, position, :letter(letter), fate)}"
    :acknowledges(ack, fate) => "sends {outgoing(ring, position, :ack(ack), fate)}"
    :receives(letter) => "gets {incoming(ring, position, :letter(letter))}"
    :holds(_, _, _, awaited) => {
      letter = action.received() else panic("a held letter has been received")
      reason = "{tag(letter.direction, awaited)} hasn't come"
      "gets {incoming(ring, position, :letter(letter))}, and holds it, as {reason}"
    }
    :releases(letter) => "takes up {incoming(ring, position, :letter(letter))}"
    :ignores(letter) => "already has {incoming(ring, position, :letter(letter))}"
    :misses(packet) => "misses {incoming(ring, position, packet)}"
    :decides(decision) => describe_decision(decision)
    :crashes(point) => "crashes {describe_crash(point)}"
    :restarts => "restarts from what it saved"
  }
}

fn outgoing(ring: Ring, position: Size, packet: Packet, fate: Fate) -> Text {
  receiver = ring.numbers[ring.neighbor(position, packet.direction())]
  "{describe_packet(packet)} to node {receiver}{fate_note(fate)}"
}

fn incoming(ring: Ring, position: Size, packet: Packet) -> Text {
  sender = ring.numbers[ring.neighbor(position, packet.direction().opposite)]
  "{describe_packet(packet)} from node {sender}"
}

fn describe_packet(packet: Packet) -> Text {
  match packet {
    :letter(letter) => "{tag(letter.direction, letter.serial)} {describe_message(letter.message)}"
    :ack(ack) => "the ack of {tag(ack.direction.opposite, ack.serial)}"
  }
}

// Names a letter among those that its node has sent.
fn tag(direction: Direction, serial: Size) -> Text {
  if direction == :clockwise { "cw#{serial}" } else { "ccw#{serial}" }
}

fn describe_message(message: Message) -> Text {
  match message {
    :nomination(candidate) => "nomination({candidate})"
    :probe(candidate, phase, hops_left) =>
      "probe({candidate}, phase {phase}, {hops_left.with_noun("hop", "hops")} left)"
    :reply(candidate, phase) => "reply({candidate}, phase {phase})"
    :first(candidate, phase) => "first({candidate}, phase {phase})"
    :second(candidate, phase) => "second({candidate}, phase {phase})"
    :announcement(leader) => "announcement({leader})"
  }
}

fn describe_decision(decision: Decision) -> Text {
  match decision {
    :runs(candidate, phase) => "starts phase {phase} for candidate {candidate}"
    :stops(candidate, phase, direction) =>
      "stops the lower candidate {candidate} going {direction.name} in phase {phase}"
    :rejects(candidate, phase, behind, ahead) => {
      rival = max(behind, ahead)
      "rejects the lower candidate {candidate} in phase {phase}, as {rival} is next to it"
    }
    :wins(leader) =>
      "sees {leader} come all the way around, and announces that {leader} is the leader"
    :learns(leader) => "learns that {leader} is the leader"
  }
}

table describe_crash(point: Crash) -> Str {
  :before_saving  => "before saving"
  :before_sending => "after saving, but before sending"
  :after_sending  => "after saving and sending"
}

table fate_note(fate: Fate) -> Str {
  :carried  => ""
  :lost     => " [lost]"
  :repeated => " [repeated]"
  :unsent   => " [held up by the crash]"
}
