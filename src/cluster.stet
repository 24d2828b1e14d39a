// Runs one election on a simulated cluster, until no packet is left and no node is waiting for one.
import ./agenda { Agenda }
import ./faults { Dice, Fate, Faults, retry_delay }
import ./node { Letter, Node, Output, Packet }
import ./ring { Number, Ring }
import ./trace { Action, Event }
import ./voter { Algorithm }

pub type Election {
  pub readonly algorithm: Algorithm,
  pub readonly ring: Ring,
  pub readonly leaders: List<Number>,  // the leader, according to each node
  pub readonly events: List<Event>,
}

type Cause = arrival(Packet) | timeout(Letter)

// Something that's going to happen to the node at one position.
data Due { position: Size, cause: Cause }

type Cluster {
  ring: Ring,
  dice: Dice,
  nodes: List<Node> = [],
  agenda: Agenda<Due> = Agenda(),
  events: List<Event> = [],
}

pub fn elect(algorithm: Algorithm, ring: Ring, faults: Faults, seed: Int) -> Election {
  var cluster = Cluster { ring, dice: Dice(faults, seed) }
  for position, number in ring.numbers {
    (node, output) = Node.start(algorithm, number)
    cluster.nodes.push(node)
    cluster.release(position, output)
  }

  while cluster.agenda.next() is some(due) {
    match due.cause {
      :arrival(packet) => cluster.deliver(due.position, packet)
      :timeout(letter) => if cluster.nodes[due.position].awaits_ack(letter) {
        cluster.retry(due.position, letter)
      }
    }
  }

  leaders = cluster.nodes.map(node => node.voter.leader else panic("the election has stalled"))
  Election { algorithm, ring, leaders, events: take cluster.events }
}

fn Cluster.deliver(edit self, position: Size, packet: Packet) {
  output = @nodes[position].receive(packet)
  if packet is :letter(letter) {
    @record(position, if output.is_repeat { :ignores(letter) } else { :receives(letter) })
  }

  @release(position, output)
}

fn Cluster.release(edit self, position: Size, output: Output) {
  if output.ack is some(ack) {
    fate = @transmit(position, :ack(ack))
    @record(position, :acknowledges(ack, fate))
  }

  for decision in output.decisions { @record(position, :decides(decision)) }
  for letter in output.letters {
    fate = @transmit_letter(position, letter)
    @record(position, :sends(letter, fate))
  }
}

fn Cluster.retry(edit self, position: Size, letter: Letter) {
  fate = @transmit_letter(position, letter)
  @record(position, :retries(letter, fate))
}

fn Cluster.transmit_letter(edit self, position: Size, letter: Letter) -> Fate {
  @agenda.add(retry_delay, Due { position, cause: :timeout(letter) })
  @transmit(position, :letter(letter))
}

fn Cluster.transmit(edit self, position: Size, packet: Packet) -> Fate {
  arrival = Due { position: @ring.neighbor(position, packet.direction()), cause: :arrival(packet) }
  fate = @dice.fate()
  delays = @dice.delays(fate)
  for delay in delays { @agenda.add(delay, arrival) }
  fate
}

fn Cluster.record(edit self, position: Size, action: Action) {
  @events.push(Event { tick: @agenda.now, position, action })
}
