import ./cluster
import ./faults { Faults }
import ./inputs
import ./model
import ./ring { Ring }
import ./voter { Algorithm }

// The numbers that are blamed for the candidate's elimination, if it was eliminated.
fn rivals(numbers: [Int], campaign: Campaign) -> List<Int> {
  match campaign.ending() {
    :goes_on(_) | :wins => []
    :stopped(stops) => stops.map(stop => numbers[stop.position])
    :rejected(_, behind, ahead) if behind == ahead => [ahead]
    :rejected(_, behind, ahead) => [behind, ahead].filter(other => other > campaign.candidate)
  }
}

fn expect_model(algorithm: Algorithm, numbers: [Int], seed: Int) {
  faults = Faults { loss: 20, repeat: 30, crash: 10 }
  election = cluster.elect(algorithm, Ring(numbers), faults, seed, :outline)
  var attempts = List<model.Attempt>(), losers = List<Int>(), winners = List<Int>()
  for index, campaigns in campaigns_by_phase(election) {
    for campaign in campaigns {
      blamed = rivals(numbers, campaign)
      expect blamed.all(rival => rival > campaign.candidate and numbers.has(rival))
      if not blamed.is_empty() { losers.push(campaign.candidate) }
      if campaign.outcome is some(:wins) { winners.push(campaign.candidate) }
      attempts.push(model.Attempt {
        phase: index + 1,
        candidate: campaign.candidate,
        origin: campaign.origin,
        clockwise_hops: campaign.clockwise_hops,
        counterclockwise_hops: campaign.counterclockwise_hops,
        messages: campaign.messages,
        rivals: blamed,
      })
    }
  }

  expect attempts == model.attempts(algorithm, numbers)

  // Everyone but the highest is eliminated, once.
  expect winners.size == 1 and losers.sorted() + winners == numbers.sorted()
}

test "the phases of every ring of up to five nodes match the model" {
  algorithm = each(Algorithm.all)
  for seed, numbers in inputs.arrangements(each(1..=5)) { expect_model(algorithm, numbers, seed) }
}

test "any ring's phases match the model" (
  algorithm: Algorithm,
  first: i8,
  others: List<i8>,
  seed: Int,
) {
  expect_model(algorithm, inputs.ring_numbers(first, others), seed)
}
