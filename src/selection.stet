// The rings that a survey tries at one size. Each is made from its index when it's needed, since
// keeping 10,000 large rings would take more memory than most elections do.
import random
import ./ring { Number, Ring, are_distinct }

pub const max_size = 1000

// Up to this size, a survey tries every ring.
const max_exhaustive_size = 8

pub type RingSize = Int where 1 <= it <= max_size
pub type Samples = Int where 0 <= it <= 10_000

pub type SizeError = missing | invalid(Text) | repeated(RingSize)

SizeError is Shown {
  fn text(self) -> LogLine {
    match self {
      :missing => "--survey needs at least one ring size"
      :invalid(size) => "a ring size must be 1 to {max_size}, not {size}"
      :repeated(size) => "the size {size} is given twice"
    }
  }
}

pub fn sizes_of(numbers: [Int]) -> List<RingSize> {
  claim succeeds
    == (numbers.size > 0 and are_distinct(numbers) and numbers.all(n => 1 <= n <= 1000))
  claim if succeeds {
    result.size == numbers.size and every at, size in result { size == numbers[at] }
  }

  if numbers.is_empty() { fail SizeError.missing }
  var sizes = List<RingSize>()
  for number in numbers {
    size = RingSize.of(number) else fail SizeError.invalid("{number}")
    if sizes.has(size) { fail SizeError.repeated(size) }
    sizes.push(size)
  }

  sizes
}

// The rings that come before the shuffled ones, in order.
type Pattern = rising | falling | interleaved

pub data Selection { size: RingSize, samples: Samples, seed: Int }

pub fn Selection.is_exhaustive(self) -> Bool { @size <= max_exhaustive_size }

// How many of the first rings are fixed ones, which would skew an average.
pub fn Selection.fixed_count(self) -> Size {
  if @is_exhaustive() { 0 } else { Pattern.all.size }
}

pub fn Selection.count(self) -> Size {
  if @is_exhaustive() { factorial(@size - 1) } else { @fixed_count() + @samples }
}

// Returns a ring of the numbers from 1 to the size, with the highest first.
pub fn Selection.ring(self, index: Size) -> Ring {
  require index < @count()

  rising = List.filled_by(@size, at => at + 1)
  others = rising[..@size - 1]
  numbers: List<Number> = if @is_exhaustive() {
    [@size] + dictionary_order(others, index)
  } else {
    match Pattern.all.get(index) {
      some(:rising) => [@size] + others
      some(:falling) => rising.reversed()
      some(:interleaved) => interleave(rising)
      none => [@size] + @shuffled(others, index - @fixed_count())
    }
  }

  Ring(numbers) catch _ { panic("an arrangement has each number once") }
}

fn factorial(count: Size) -> Size {
  claim result >= 1

  if count == 0 { 1 } else { count * factorial(count - 1) }
}

// Returns the order of some rising numbers that comes at `index` in a dictionary of all of them.
fn dictionary_order(rising: [Number], index: Size) -> List<Number> {
  if rising.is_empty() { return [] }
  orders_of_rest = factorial(rising.size - 1)
  first = index / orders_of_rest
  [rising[first]] + dictionary_order(rising[..first] + rising[first + 1..], index % orders_of_rest)
}

fn interleave(rising: [Number]) -> List<Number> {
  if rising.size == 1 { return copy rising }
  half = rising.size / 2
  var numbers = List<Number>()
  for at, higher in interleave(rising[rising.size - half..]) {
    numbers.extend([higher, rising[at]])
  }

  numbers + rising[half..rising.size - half]
}

// Each size and sample has a stream of its own, so no other ring changes this one. None has stream
// 0, which is the one that an election draws its faults from.
fn Selection.shuffled(self, numbers: [Number], sample: Size) -> List<Number> {
  var rng = random.stream(@seed, sample * max_size + @size), shuffled = copy numbers
  rng.shuffle(edit shuffled)
  shuffled
}
