// What each algorithm costs on the rings of one size, and the figures that sum that up.
import ./cluster
import ./conditions { Conditions }
import ./ring { Ring }
import ./selection { RingSize, Samples, Selection }
import ./voter { Algorithm }

// All that's kept of an election, so that a survey holds just one trace at a time.
pub data Cost { messages: Size, retries: Size }

pub type Survey {
  pub readonly selection: Selection,
  pub readonly algorithms: List<Algorithm>,
  pub readonly costs: List<List<Cost>>,  // a row for each ring, with a column for each algorithm
}
  claim @costs.size == @selection.count() and @costs.size >= 1
  claim every row in @costs { row.size == @algorithms.size }

pub fn Survey.new(
  size: RingSize,
  samples: Samples,
  algorithms: [Algorithm],
  conditions: Conditions,
) -> Survey {
  // Every ring is run by every algorithm, under the given conditions. Their seed also shuffles.
  claim result.selection == Selection { size, samples, seed: conditions.seed }
  claim result.algorithms == algorithms
  claim every index, row in result.costs {
    every column, cost in row {
      cost == cost_of(algorithms[column], result.selection.ring(index), conditions)
    }
  }

  selection = Selection { size, samples, seed: conditions.seed }
  var costs = List<List<Cost>>()
  for index in 0..selection.count() {
    ring = selection.ring(index)
    costs.push(algorithms.map(algorithm => cost_of(algorithm, ring, conditions)))
  }

  Survey { selection, algorithms, costs }
}

fn cost_of(algorithm: Algorithm, ring: Ring, conditions: Conditions) -> Cost {
  // These are the totals that a plain run reports.
  spec events =
    cluster.elect(algorithm, ring, conditions.faults, conditions.seed, :outline).trace.events()
  claim result.messages == events.count(event => event.is_in_total(conditions.counting))
  claim result.retries == events.count(event => event.action is :retries(_, _))

  election = cluster.elect(algorithm, ring, conditions.faults, conditions.seed, :outline)
  totals = election.trace.totals(conditions.counting)
  Cost { messages: totals.messages, retries: totals.retries }
}

// A message total, and the index of the first ring that gives it.
pub data Extreme { messages: Int, index: Size }

pub fn Survey.fewest(self, column: Size) -> Extreme {
  require column < @algorithms.size
  claim result.index < @costs.size and result.messages == @costs[result.index][column].messages
  claim every row in @costs { row[column].messages >= result.messages }
  claim every row in @costs[..result.index] { row[column].messages > result.messages }

  index = @costs.find_min_by(row => row[column].messages) else panic("every size has a ring")
  Extreme { messages: @costs[index][column].messages, index }
}

pub fn Survey.most(self, column: Size) -> Extreme {
  require column < @algorithms.size
  claim result.index < @costs.size and result.messages == @costs[result.index][column].messages
  claim every row in @costs { row[column].messages <= result.messages }
  claim every row in @costs[..result.index] { row[column].messages < result.messages }

  index = @costs.find_max_by(row => row[column].messages) else panic("every size has a ring")
  Extreme { messages: @costs[index][column].messages, index }
}

pub type Mean = Decimal(1)

pub data Averages { rings: Size, messages: Mean, retries: Mean, cheapest_on: Size }

// These leave out the fixed rings. Returns none if there are no others.
pub fn Survey.averages(self, column: Size) -> Averages? {
  require column < @algorithms.size
  spec covered = @costs[if @selection.size <= 8 { 0 } else { 3 }..]
  claim (result is none) == (@selection.size > 8 and @selection.samples == 0)
  claim if result is some(averages) {
    averages.rings == covered.size
      and is_mean(averages.messages, covered.sum(row => row[column].messages), covered.size)
      and is_mean(averages.retries, covered.sum(row => row[column].retries), covered.size)
      and averages.cheapest_on
        == covered.count(row => row.all(other => row[column].messages <= other.messages))
  }

  rows = @costs[@selection.fixed_count()..]
  if rows.is_empty() { return none }
  Averages {
    rings: rows.size,
    messages: mean(rows.sum(row => row[column].messages), rows.size),
    retries: mean(rows.sum(row => row[column].retries), rows.size),
    cheapest_on: rows.count(row => not row.any(other => other.messages < row[column].messages)),
  }
}

// Whether the figure is the nearest tenth to total / count, or the higher of two that are as near.
spec fn is_mean(figure: Mean, total: Int, count: Int) -> Bool {
  -count < 2 * (figure.units * count - 10 * total) <= count
}

fn mean(total: Size, count: Size) -> Mean {
  claim is_mean(result, total, count)

  Mean.from_ratio(total, count, :half_up) else panic("a mean is of some rings, and fits")
}
