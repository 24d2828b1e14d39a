import ./faults { Percent }
import ./inputs { HeavyRate }
import ./model
import ./ring { Direction }

const classroom = [3, 7, 1, 8, 2, 6, 4, 5]

// Each decision, with the position that made it, and how many times it was made.
fn decisions(election: Election) -> Map<(Size, Decision), Int> {
  var counts = Map<(Size, Decision), Int>()
  for event in election.trace.kept {
    if event.action is :decides(decision) { counts.increment((event.position, decision)) }
  }

  counts
}

// The letter, if one reached the node, whatever the node did with it.
fn Action.arrived(self) -> Letter? {
  if self is :ignores(letter) | :misses(:letter(letter)) { letter } else { @received() }
}

// Each link's `message` lines count up from 0. Only those letters are retried, and each is received
// once, by the neighbor that it was sent to.
fn expect_one_line_for_each_message(election: Election) {
  var sent = Set<(Size, Letter)>(), received = Set<(Size, Letter)>()
  var counts = Map<(Size, Direction), Int>()
  for event in election.trace.kept {
    match event.action {
      :sends(letter, _) => {
        expect letter.serial == (counts.get((event.position, letter.direction)) else 0)
        counts.increment((event.position, letter.direction))
        sent.add((event.position, letter))
      }
      :retries(letter, _) => expect sent.has((event.position, letter))
      else => if event.action.received() is some(letter) {
        sender = election.ring.neighbor(event.position, letter.direction.opposite)
        expect sent.has((sender, letter)) and not received.has((sender, letter))
        received.add((sender, letter))
      }
    }
  }

  expect received == sent
}

table copies(fate: Fate) -> Int {
  :lost or :unsent => 0
  :carried         => 1
  :repeated        => 2
}

// A letter arrives just as often as its `message` and `retry` lines say, and never before them.
fn expect_arrivals_match_fates(election: Election) {
  var on_its_way = Map<(Size, Letter), Int>()
  for event in election.trace.kept {
    match event.action {
      :sends(letter, fate) | :retries(letter, fate) => {
        receiver = election.ring.neighbor(event.position, letter.direction)
        on_its_way.get_or_insert((receiver, letter), 0) += copies(fate)
      }
      else => if event.action.arrived() is some(letter) {
        edit left = on_its_way.get_or_insert((event.position, letter), 0)
        expect left > 0
        left -= 1
      }
    }
  }

  for _, left in on_its_way { expect left == 0 }
}

fn expect_unharmed(algorithm: Algorithm, numbers: [Int], faults: Faults, seed: Int) {
  election = elect(algorithm, Ring(numbers), faults, seed, :full)
  expect election.leaders.map(leader => some(leader)) == List.filled(numbers.size, numbers.max())
  expect decisions(election) == decisions(elect(algorithm, Ring(numbers), Faults {}, 0, :full))
  expect_one_line_for_each_message(election)
  expect_arrivals_match_fates(election)

  totals = election.trace.totals(:everything)
  expect totals.messages == model.message_total(algorithm, numbers)
  expect totals.announcements == numbers.size
  expect election.trace.kept.count(event => event.action.received() is not none) == totals.messages
}

test "faults change no decision and no message total" (
  algorithm: Algorithm,
  first: i8,
  others: [i8; 8],
  loss: HeavyRate,
  repeat: Percent,
  crash: HeavyRate,
  seed: Int,
) {
  expect_unharmed(
    algorithm,
    inputs.ring_numbers(first, others),
    Faults { loss, repeat, crash },
    seed,
  )
}

test "an election ends even at the highest rates" {
  faults = Faults { loss: 99, repeat: 99, crash: each(0, 99) }
  expect_unharmed(each(Algorithm.all), [2, 1], faults, 1)
}

test "a perfect network needs no retries, and one ack for each message" {
  algorithm = each(Algorithm.all)
  messages = model.message_total(algorithm, classroom)
  election = elect(algorithm, Ring(classroom), Faults {}, each(0..5), :full)
  expect election.trace.totals(:everything) == Totals {
    messages,
    announcements: 8,
    retries: 0,
    acks: messages,
    lost: 0,
    repeated: 0,
    ignored: 0,
    crashes: 0,
  }
}

test "each lost packet costs one retry" {
  election = elect(each(Algorithm.all), Ring(classroom), Faults { loss: 30 }, 1, :full)
  totals = election.trace.totals(:everything)
  expect totals.lost > 0 and totals.retries == totals.lost
}

test "each repeated letter is ignored, and costs no retry" {
  election = elect(each(Algorithm.all), Ring(classroom), Faults { repeat: 50 }, 1, :full)
  totals = election.trace.totals(:everything)
  expect totals.ignored > 0 and totals.retries == 0
  expect totals.ignored == election.trace.kept.count(event => event.action is :sends(_, :repeated))
}

test "nodes crash at each point, do nothing while they're down, and carry on afterward" {
  algorithm = each(Algorithm.all)
  faults = Faults { crash: 40 }
  expect_unharmed(algorithm, classroom, faults, 1)

  var down = Set<Size>(), points = Set<Crash>()
  for event in elect(algorithm, Ring(classroom), faults, 1, :full).trace.kept {
    if event.action is not :misses(_) {
      expect down.has(event.position) == (event.action == :restarts)
    }

    if event.action is :crashes(point) {
      down.add(event.position)
      points.add(point)
    }

    if event.action == :restarts { down.swap_remove(event.position) }
  }

  expect down.is_empty() and points == Set.of(Crash.all)
}

test "a seed repeats its run" {
  faults = Faults { loss: 20, repeat: 20, crash: 20 }
  events = elect(:peterson, Ring(classroom), faults, 5, :full).trace.kept
  expect events == elect(:peterson, Ring(classroom), faults, 5, :full).trace.kept
  expect events != elect(:peterson, Ring(classroom), faults, 6, :full).trace.kept
}
