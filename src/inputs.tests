// The rings and rates that tests are tried on.

// A rate of faults that keeps a generated run short.
pub type Rate = Int where 0 <= it <= 50

// These stop short of 99 only to save time. cluster.tests has a test of the highest ones.
pub type HeavyRate = Int where 0 <= it <= 70

// Makes a ring's numbers from generated ones, which may be empty or have repeats.
pub fn ring_numbers(first: i8, others: [i8]) -> List<Int> {
  var numbers: List<Int> = [first]
  for number in others { _ = numbers.push_unique(number) }
  numbers
}

// Every order of the numbers from 1 to `size`.
pub fn arrangements(size: Int) -> List<List<Int>> {
  if size == 0 { return [[]] }
  arrangements(size - 1).flat_map(shorter => {
    List.filled_by(size, at => shorter[..at] + [size] + shorter[at..])
  })
}
