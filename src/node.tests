import random
import ./inputs
import ./model
import ./ring { Ring }

test "a letter is sent again until it's acknowledged" {
  (started, first) = Node.start(:chang_roberts, 9)
  var sender = started, receiver = Node.start(:chang_roberts, 4).0
  [letter] = first.letters else panic("Chang-Roberts starts with one letter")
  expect sender.awaits_ack(letter) and sender.unacknowledged() == [letter]

  ack = receiver.receive(:letter(letter)).ack else panic("every letter is acknowledged")
  expect sender.receive(:ack(ack)) == Output {}
  expect not sender.awaits_ack(letter) and sender.unacknowledged() == []
}

test "a repeated reply doesn't count as the other side's" {
  var node = Node.start(:hirschberg_sinclair, 9).0
  reply = Letter { direction: :clockwise, serial: 0, message: :reply(9, 1) }
  expect node.receive(:letter(reply)).decisions == []
  expect node.receive(:letter(reply))
    == Output { is_repeat: true, ack: Ack { direction: :counterclockwise, serial: 0 } }
  expect node.receive(:letter(Letter { ..reply, direction: :counterclockwise })).decisions
    == [:runs(9, 2)]
}

test "an early letter names the one that it waits for, which releases it and isn't released" {
  var node = Node.start(:chang_roberts, 9).0
  letters = List.filled_by(3, serial => Letter {
    direction: :clockwise,
    serial,
    message: :nomination(serial),
  })

  expect node.receive(:letter(letters[2])).awaited == 0
  expect node.receive(:letter(letters[2])).awaited is none
  expect node.receive(:letter(letters[1])).awaited == 0

  output = node.receive(:letter(letters[0]))
  expect output.awaited is none and output.released == letters[1..]
}

// This network keeps every letter forever, and delivers any of them at any time.
test "no repeat changes a node, however late it is" (
  algorithm: Algorithm,
  first: i8,
  others: [i8; 4],
  seed: Int,
) {
  ring = Ring(inputs.ring_numbers(first, others))
  var rng = random.new(seed)
  var nodes = List<Node>()
  var sent = List<(Size, Letter)>()
  var arrived = Set<Int>()
  for position, number in ring.numbers {
    (node, output) = Node.start(algorithm, number)
    nodes.push(node)
    for letter in output.letters { sent.push((position, letter)) }
  }

  while arrived.size < sent.size {
    index = rng.below(sent.size)
    (sender, letter) = sent[index]
    position = ring.neighbor(sender, letter.direction)
    before = copy nodes[position]
    output = nodes[position].receive(:letter(letter))
    expect output.is_repeat == arrived.has(index)
    if output.is_repeat {
      expect nodes[position] == before and output.decisions == [] and output.letters == []
    }

    arrived.add(index)
    for next in output.letters { sent.push((position, next)) }
  }

  expect sent.size == model.message_total(algorithm, ring.numbers)
  expect nodes.all(node => node.voter.leader == ring.numbers.max())
}

test "after a crash, a node resends the letters that are unacknowledged, in both directions" {
  (started, first) = Node.start(:hirschberg_sinclair, 4)
  var node = started
  probe = Letter { direction: :clockwise, serial: 0, message: :probe(9, 2, 2) }
  letters = first.letters + node.receive(:letter(probe)).letters
  expect letters.size == 3 and Set.of(node.unacknowledged()) == Set.of(letters)

  answered = letters[each(0..3)]
  _ = node.receive(:ack(answered.ack()))
  expect node.unacknowledged().size == 2
  expect Set.of(node.unacknowledged()) == Set.of(letters.filter(letter => letter != answered))
}
