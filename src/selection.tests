import ./inputs

fn Selection.rings(self) -> List<List<Int>> {
  List.filled_by(@count(), index => copy @ring(index).numbers)
}

fn shuffles(size: RingSize, samples: Samples, seed: Int) -> List<List<Int>> {
  copy Selection { size, samples, seed }.rings()[3..]
}

test "up to size 8, every ring is tried once, in dictionary order" {
  size = each(1..=8)
  expected = inputs.arrangements(size).filter(numbers => numbers[0] == size).sorted()
  expect Selection { size, samples: 5, seed: 1 }.rings() == expected
}

test "above size 8, the fixed rings are rising, falling and interleaved" {
  expect Selection { size: 9, samples: 0, seed: 1 }.rings()
    == [[9, 1, 2, 3, 4, 5, 6, 7, 8], [9, 8, 7, 6, 5, 4, 3, 2, 1], [9, 1, 6, 2, 8, 3, 7, 4, 5]]

  expect interleave([1, 2, 3, 4, 5, 6, 7, 8, 9, 10, 11]) == [11, 1, 7, 2, 10, 3, 8, 4, 9, 5, 6]
}

type LargeSize = Int where 9 <= it <= max_size

test "a larger ring has the numbers from 1 to its size, with the highest first" (
  size: LargeSize,
  seed: Int,
) {
  rings = Selection { size, samples: 1, seed }.rings()
  expect rings.size == 4
  for numbers in rings {
    expect numbers[0] == size and numbers.sorted() == List.filled_by(size, at => at + 1)
  }
}

test "more samples only append rings" (fewer: u8, added: u8, seed: Int) {
  expect shuffles(12, Int(fewer) + added, seed)[..fewer] == shuffles(12, fewer, seed)
}

test "another seed shares no shuffle" {
  rings = shuffles(20, 50, 1) + shuffles(20, 50, each(0, 2, -1, 1001))
  expect Set.of(rings).size == 100
}

test "shuffles are even" {
  rings = shuffles(9, 10_000, 1)

  // Each count should be near 1,250, give or take 33.
  for position in 1..9 {
    for number in 1..9 {
      expect 1100 < rings.count(numbers => numbers[position] == number) < 1400
    }
  }

  // Even draws from 40,320 rings should find about 8,856 different ones, give or take 29.
  expect 8720 < Set.of(rings).size < 8990
}
