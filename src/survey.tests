import ./faults { Faults }
import ./inputs { Rate }
import ./model
import ./totals { Counting }

fn survey_of(size: RingSize, faults: Faults = Faults {}) -> Survey {
  Survey(size, 6, Algorithm.all, Conditions { faults, seed: 1, counting: :everything })
}

// A survey of two algorithms with made-up totals, and one retry for every ten messages.
fn made_up(messages: [(Int, Int)]) -> Survey {
  Survey {
    selection: Selection { size: 9, samples: messages.size - 3, seed: 1 },
    algorithms: [:chang_roberts, :peterson],
    costs: messages.map(((first, second)) => [
      Cost { messages: first, retries: first / 10 },
      Cost { messages: second, retries: second / 10 },
    ]),
  }
}

test "the extremes are of all the rings, and name the first that gives each" {
  survey = made_up([(50, 40), (20, 40), (90, 40), (20, 70), (90, 30), (30, 70), (30, 30)])
  expect survey.fewest(0) == Extreme { messages: 20, index: 1 }
  expect survey.most(0) == Extreme { messages: 90, index: 2 }
  expect survey.fewest(1) == Extreme { messages: 30, index: 4 }
  expect survey.most(1) == Extreme { messages: 70, index: 3 }
}

test "the averages leave out the fixed rings, and a tie is cheapest for both" {
  survey = made_up([(10, 900), (10, 900), (10, 900), (20, 70), (90, 30), (31, 70), (30, 30)])
  expect survey.averages(0) == Averages { rings: 4, messages: 42.8, retries: 4.3, cheapest_on: 3 }
  expect survey.averages(1) == Averages { rings: 4, messages: 50.0, retries: 5.0, cheapest_on: 2 }
  expect made_up([(10, 20), (10, 20), (10, 20)]).averages(each(0, 1)) is none
}

test "a mean has one decimal, and an exact half goes up" {
  means = [mean(1, 4), mean(3, 20), mean(249, 1000), mean(199, 20), mean(0, 7), mean(501_500, 1)]
  expect means.map(figure => "{figure}") == ["0.3", "0.2", "0.2", "10.0", "0.0", "501500.0"]
}

test "every ring costs the model's messages, whatever the faults" {
  survey =
    survey_of(each(1, 2, 3, 4, 5, 6, 9, 20), Faults { loss: each(0, 40), repeat: 30, crash: 20 })
  expect survey.costs.size == survey.selection.count()
  for index, row in survey.costs {
    numbers = survey.selection.ring(index).numbers
    expect row.map(cost => cost.messages)
      == Algorithm.all.map(algorithm => model.message_total(algorithm, numbers))
  }
}

test "the extremes are those of all orders of the numbers, whichever comes first" {
  size = each(1..=6)
  survey = survey_of(size)
  calm = Conditions { faults: Faults {}, seed: 2, counting: :everything }
  for column, algorithm in Algorithm.all {
    totals =
      inputs.arrangements(size).map(numbers => cost_of(algorithm, Ring(numbers), calm).messages)
    expect totals.min() == survey.fewest(column).messages
    expect totals.max() == survey.most(column).messages
  }
}

// A survey tries every ring of the numbers from 1 up. This is why that stands for all rings.
test "a ring of any numbers costs what its ranks do, when they're turned to put the highest first" (
  algorithm: Algorithm,
  drawn: [Int; 8],
  rate: Rate,
  seed: Int,
  counting: Counting,
) {
  numbers = Set.of(drawn).keys()
  ranks = numbers.map(number => numbers.count(other => other <= number))
  highest = ranks.find(numbers.size) else panic("one number is the highest")
  surveyed = Ring(ranks[highest..] + ranks[..highest])
  faults = Faults { loss: rate, repeat: rate, crash: rate }
  expect cost_of(algorithm, Ring(numbers), Conditions { faults, seed, counting }).messages
    == cost_of(algorithm, surveyed, Conditions { faults: Faults {}, seed: 1, counting }).messages
}
