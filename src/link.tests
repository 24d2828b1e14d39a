type Few = Int where 0 <= it < 6

test "an early message waits for the one before it, and a repeat is ignored" {
  var inbox = Inbox()
  expect inbox.accept(1, :nomination(11)) == []
  expect inbox.accept(1, :nomination(11)) == []
  expect inbox.accept(0, :nomination(10)) == [:nomination(10), :nomination(11)]
  expect inbox.accept(0, :nomination(10)) == []
}

test "however packets arrive, the messages before the first gap come out" (arrivals: List<Few>) {
  var inbox = Inbox(), heard = List<Message>()
  for serial in arrivals { heard.append(inbox.accept(serial, :nomination(serial))) }

  var first_gap = 0
  while arrivals.any(serial => serial == first_gap) { first_gap += 1 }
  expect heard == List.filled_by(first_gap, serial => Message.nomination(serial))
}

test "a message is kept until its own acknowledgment comes" {
  var outbox = Outbox()
  expect outbox.post(:nomination(10)) == 0
  expect outbox.post(:nomination(11)) == 1
  outbox.acknowledge(1)
  outbox.acknowledge(1)
  expect outbox.unacknowledged == Map.of_pairs([(0, Message.nomination(10))])
  expect outbox.post(:nomination(12)) == 2
}
