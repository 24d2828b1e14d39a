// The arrangement of the nodes. Only the simulation sees it: a node knows just its own number.

// The number on a node. It's unrelated to the node's position in the ring.
pub type Number = Int

pub table Direction | opposite: Direction {
  clockwise         | :counterclockwise
  counterclockwise  | :clockwise
}

// The nodes' numbers, in clockwise order.
pub type Ring { pub readonly numbers: List<Number> }
  claim @numbers.size > 0
  claim are_distinct(@numbers)

pub spec fn are_distinct(numbers: [Number]) -> Bool {
  every j in 0..numbers.size {
    every i in 0..j { numbers[i] != numbers[j] }
  }
}

pub type RingError = empty | repeated(Number)

RingError is Shown {
  fn text(self) -> LogLine {
    match self {
      :empty => "a ring needs at least one node"
      :repeated(number) => "two nodes have the number {number}"
    }
  }
}

pub fn Ring.new(numbers: [Number]) -> Ring {
  claim succeeds == (numbers.size > 0 and are_distinct(numbers))
  claim if succeeds { result.numbers == numbers }

  if numbers.is_empty() { fail RingError.empty }
  for position, number in numbers {
    if numbers[..position].has(number) { fail RingError.repeated(number) }
  }

  Ring { numbers }
}

pub fn Ring.size(self) -> Size { @numbers.size }

// Returns the position that is one hop from `position`.
pub fn Ring.neighbor(self, position: Size, direction: Direction) -> Size {
  require position < @size()
  claim result < @size()
  claim result == (position + if direction == :clockwise { 1 } else { -1 }).floor_mod(@size())

  match direction {
    :clockwise => if position == @size() - 1 { 0 } else { position + 1 }
    :counterclockwise => if position == 0 { @size() - 1 } else { position - 1 }
  }
}

// Returns how many hops it takes to go from one position to another, which is 0 if they're the
// same.
pub fn Ring.distance(self, from: Size, to: Size, direction: Direction) -> Int {
  (if direction == :clockwise { to - from } else { from - to }).floor_mod(@size())
}

expect Ring([]) fails :empty
expect Ring([4, 9, 4]) fails :repeated(4)

test "the ends of the list are neighbors" {
  ring = Ring([4, 9, 2])
  expect ring.neighbor(0, :clockwise) == 1 and ring.neighbor(2, :clockwise) == 0
  expect ring.neighbor(2, :counterclockwise) == 1 and ring.neighbor(0, :counterclockwise) == 2
}

test "a lone node is its own neighbor" { expect Ring([7]).neighbor(0, each(Direction.all)) == 0 }
