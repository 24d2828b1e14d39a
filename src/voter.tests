// These tests connect voters by perfect links, which take their turns in a random order.
import random
import ./inputs
import ./model
import ./protocol { Decision }
import ./ring { Ring }

data Tally { leaders: List<Number?> = [], decisions: List<Decision> = [], messages: Int = 0 }

// Each message is held with the position that it's going to.
type Post = List<(Size, Send)>

fn Tally.record(edit self, edit post: Post, ring: Ring, position: Size, reaction: Reaction) {
  if reaction.decision is some(decision) { @decisions.push(decision) }
  for send in reaction.sends { post.push((ring.neighbor(position, send.direction), send)) }
  @messages += reaction.sends.size
}

fn elect(algorithm: Algorithm, numbers: [Int], seed: Int = 0) -> Tally {
  ring = Ring(numbers)
  var rng = random.new(seed), voters = List<Voter>(), post: Post = [], tally = Tally {}
  for position, number in numbers {
    (voter, reaction) = Voter.start(algorithm, number)
    voters.push(voter)
    tally.record(edit post, ring, position, reaction)
  }

  while rng.choice(post) is some((position, chosen)) {
    oldest = post.find_where(((to, send)) => to == position and send.direction == chosen.direction)
    (_, send) = post.remove(oldest else panic("the chosen link has a message"))
    tally.record(edit post, ring, position, voters[position].receive(send.direction, send.message))
  }

  tally.leaders = voters.map(voter => voter.leader)
  tally
}

fn eliminated(decision: Decision) -> (Int, Int)? {
  match decision {
    :stops(candidate, phase, _) | :rejects(candidate, phase, _, _) => (candidate, phase)
    else => none
  }
}

fn expect_model(algorithm: Algorithm, numbers: [Int], seed: Int) {
  tally = elect(algorithm, numbers, seed)
  expect tally.leaders == List.filled(numbers.size, numbers.max())
  expect tally.decisions.count(decision => decision is :wins(_)) == 1
  expect tally.messages == model.message_total(algorithm, numbers)

  losses = model.attempts(algorithm, numbers).filter(attempt => attempt.is_eliminated())
  expect Set.of(tally.decisions.filter_map(eliminated))
    == Set.of(losses.map(attempt => (attempt.candidate, attempt.phase)))
}

test "every ring of up to six nodes matches the model" {
  algorithm = each(Algorithm.all)
  for seed, numbers in inputs.arrangements(each(1..=6)) { expect_model(algorithm, numbers, seed) }
}

test "any ring matches the model" (algorithm: Algorithm, first: i8, others: List<i8>, seed: Int) {
  expect_model(algorithm, inputs.ring_numbers(first, others), seed)
}

test "Chang-Roberts costs 2n - 1 at best and n(n + 1) / 2 at worst, before the announcement" {
  expect elect(:chang_roberts, [1, 2, 3, 4, 5, 6, 7, 8]).messages == 15 + 8
  expect elect(:chang_roberts, [8, 7, 6, 5, 4, 3, 2, 1]).messages == 36 + 8
}

test "Hirschberg-Sinclair's winner goes out and back 1, 2 and 4 hops, and then around twice" {
  // Each loser spends one message on the higher side and two on the other, but 1 has no lower side.
  expect elect(:hirschberg_sinclair, [1, 2, 3, 4, 5, 6, 7, 8]).messages
    == 4 * (1 + 2 + 4) + 2 * 8 + (6 * 3 + 2) + 8
}

test "Peterson costs two laps for each phase, and one for the last" {
  expect elect(:peterson, [1, 2, 3, 4, 5, 6, 7, 8]).messages == 16 + 8 + 8
  expect elect(:peterson, [1, 5, 2, 7, 3, 6, 4, 8]).messages == 3 * 16 + 8 + 8
}
