// What each algorithm costs on the rings of one size, and the figures that sum that up.
import ./cluster
import ./faults { Faults }
import ./ring { Ring }
import ./selection { Selection }
import ./trace { Totals }
import ./voter { Algorithm }

// All that's kept of an election, so that a survey holds just one trace at a time.
pub data Cost { messages: Int, retries: Int }

pub type Survey {
  pub readonly selection: Selection,
  pub readonly algorithms: List<Algorithm>,
  pub readonly costs: List<List<Cost>>,  // a row for each ring, with a column for each algorithm
}

pub fn Survey.new(selection: Selection, algorithms: [Algorithm], faults: Faults) -> Survey {
  var costs = List<List<Cost>>()
  for index in 0..selection.count() {
    ring = selection.ring(index)
    costs.push(algorithms.map(algorithm => cost_of(algorithm, ring, faults, selection.seed)))
  }

  Survey { selection, algorithms, costs }
}

fn cost_of(algorithm: Algorithm, ring: Ring, faults: Faults, seed: Int) -> Cost {
  totals = Totals.of(cluster.elect(algorithm, ring, faults, seed).events)
  Cost { messages: totals.messages, retries: totals.retries }
}

// A message total, and the index of the first ring that gives it.
pub data Extreme { messages: Int, index: Size }

pub fn Survey.fewest(self, column: Size) -> Extreme {
  index = @costs.find_min_by(row => row[column].messages) else panic("every size has a ring")
  Extreme { messages: @costs[index][column].messages, index }
}

pub fn Survey.most(self, column: Size) -> Extreme {
  index = @costs.find_max_by(row => row[column].messages) else panic("every size has a ring")
  Extreme { messages: @costs[index][column].messages, index }
}

pub type Mean = Decimal(1)

pub data Averages { rings: Size, messages: Mean, retries: Mean, cheapest_on: Size }

// These leave out the fixed rings. Returns none if there are no others.
pub fn Survey.averages(self, column: Size) -> Averages? {
  rows = @costs[@selection.fixed_count()..]
  if rows.is_empty() { return none }
  Averages {
    rings: rows.size,
    messages: mean(rows.sum(row => row[column].messages), rows.size),
    retries: mean(rows.sum(row => row[column].retries), rows.size),
    cheapest_on: rows.count(row => not row.any(other => other.messages < row[column].messages)),
  }
}

fn mean(total: Int, count: Size) -> Mean {
  Mean.from_ratio(total, count, :half_up) else panic("a mean is of some rings, and fits")
}
