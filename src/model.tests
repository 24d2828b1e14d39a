// What each algorithm should do, worked out from a view of the whole ring, with no messages.
import ./voter { Algorithm }

// One candidate in one phase.
pub data Attempt {
  phase: Int,
  candidate: Int,
  origin: Int,  // the position that it sets out from
  clockwise_hops: Int,
  counterclockwise_hops: Int = 0,
  messages: Int,
  is_eliminated: Bool,
}

// Returns the attempts in order of phase, and then of origin.
pub fn attempts(algorithm: Algorithm, numbers: [Int]) -> List<Attempt> {
  match algorithm {
    :chang_roberts => chang_roberts(numbers)
  }
}

// The announcement adds one message for each node.
pub fn message_total(algorithm: Algorithm, numbers: [Int]) -> Int {
  attempts(algorithm, numbers).sum(attempt => attempt.messages) + numbers.size
}

// The hops to the nearest higher number, where `step` is 1 for clockwise and -1 for the other way.
fn hops_to_higher(numbers: [Int], origin: Int, step: Int) -> Int? {
  for hops in 1..numbers.size {
    if numbers[(origin + step * hops).floor_mod(numbers.size)] > numbers[origin] { return hops }
  }

  none
}

fn chang_roberts(numbers: [Int]) -> List<Attempt> {
  List.filled_by(numbers.size, origin => {
    higher = hops_to_higher(numbers, origin, 1)
    hops = higher else numbers.size
    Attempt {
      phase: 1,
      candidate: numbers[origin],
      origin,
      clockwise_hops: hops,
      messages: hops,
      is_eliminated: higher is not none,
    }
  })
}

// Makes a ring's numbers from generated ones, which may be empty or have repeats.
pub fn ring_numbers(first: i8, others: [i8]) -> List<Int> {
  var numbers: List<Int> = [first]
  for number in others { _ = numbers.push_unique(number) }
  numbers
}

// Every order of the numbers from 1 to `size`.
pub fn arrangements(size: Int) -> List<List<Int>> {
  if size == 0 { return [[]] }
  arrangements(size - 1).flat_map(shorter => {
    List.filled_by(size, at => shorter[..at] + [size] + shorter[at..])
  })
}
