// What each algorithm should do, worked out from a view of the whole ring, with no messages.
import ./voter { Algorithm }

// One candidate in one phase.
pub data Attempt {
  phase: Int,
  candidate: Int,
  origin: Int,  // the position that it sets out from
  clockwise_hops: Int,
  counterclockwise_hops: Int = 0,
  messages: Int,
  rivals: List<Int>,  // the numbers that eliminate it, in the order that a report gives them
}

pub fn Attempt.is_eliminated(self) -> Bool { not @rivals.is_empty() }

// Returns the attempts in order of phase, and then of origin.
pub fn attempts(algorithm: Algorithm, numbers: [Int]) -> List<Attempt> {
  match algorithm {
    :chang_roberts => chang_roberts(numbers)
    :hirschberg_sinclair => hirschberg_sinclair(numbers)
    :peterson => peterson(numbers)
  }
}

// The announcement adds one message for each node.
pub fn message_total(algorithm: Algorithm, numbers: [Int]) -> Int {
  attempts(algorithm, numbers).sum(attempt => attempt.messages) + numbers.size
}

fn number_at(numbers: [Int], position: Int) -> Int { numbers[position.floor_mod(numbers.size)] }

// The hops to the nearest higher number, where `step` is 1 for clockwise and -1 for the other way.
fn hops_to_higher(numbers: [Int], origin: Int, step: Int) -> Int? {
  for hops in 1..numbers.size {
    if number_at(numbers, origin + step * hops) > numbers[origin] { return hops }
  }

  none
}

fn chang_roberts(numbers: [Int]) -> List<Attempt> {
  List.filled_by(numbers.size, origin => {
    higher = hops_to_higher(numbers, origin, 1)
    hops = higher else numbers.size
    Attempt {
      phase: 1,
      candidate: numbers[origin],
      origin,
      clockwise_hops: hops,
      messages: hops,
      rivals: if higher is none { [] } else { [number_at(numbers, origin + hops)] },
    }
  })
}

// The hops that one probe makes, and whether a higher number stops it.
fn probe(numbers: [Int], origin: Int, step: Int, reach: Int) -> (Int, Bool) {
  higher = hops_to_higher(numbers, origin, step)
  if higher is some(hops) and hops <= reach {
    (hops, true)
  } else {
    (min(reach, numbers.size), false)
  }
}

fn hirschberg_sinclair(numbers: [Int]) -> List<Attempt> {
  var all = List<Attempt>(), origins = List.filled_by(numbers.size, at => at), phase = 1, reach = 1
  loop {
    is_last = reach >= numbers.size
    var survivors = List<Int>()
    for origin in origins {
      probes = [probe(numbers, origin, 1, reach), probe(numbers, origin, -1, reach)]
      var rivals = List<Int>()
      if probes[0].1 { rivals.push(number_at(numbers, origin + probes[0].0)) }
      if probes[1].1 { rivals.push(number_at(numbers, origin - probes[1].0)) }
      if rivals.is_empty() { survivors.push(origin) }
      all.push(Attempt {
        phase,
        candidate: numbers[origin],
        origin,
        clockwise_hops: probes[0].0,
        counterclockwise_hops: probes[1].0,
        messages: probes.sum(((hops, is_stopped)) => if is_stopped or is_last {
          hops
        } else {
          2 * hops
        }),
        rivals,
      })
    }

    if is_last { return all }
    (origins, phase, reach) = (survivors, phase + 1, reach * 2)
  }
}

data Carrier { position: Int, candidate: Int }

fn peterson(numbers: [Int]) -> List<Attempt> {
  var all = List<Attempt>(), phase = 1
  var carriers =
    List.filled_by(numbers.size, at => Carrier { position: at, candidate: numbers[at] })
  loop {
    count = carriers.size
    var survivors = List<Carrier>()
    for index, carrier in carriers {
      behind = carriers[(index + count - 1) % count]
      ahead = carriers[(index + 1) % count]
      beside: List<Int> = if count == 2 {
        [ahead.candidate]
      } else {
        [behind.candidate, ahead.candidate]
      }

      rivals = beside.filter(other => other > carrier.candidate)
      if rivals.is_empty() {
        survivors.push(Carrier { ..carrier, position: ahead.position })
      }

      // It goes to the second carrier ahead. With one or two carriers, that's one whole lap.
      gap = (carriers[(index + 2) % count].position - carrier.position).floor_mod(numbers.size)
      hops = if count <= 2 { numbers.size } else { gap }
      all.push(Attempt {
        phase,
        candidate: carrier.candidate,
        origin: carrier.position,
        clockwise_hops: hops,
        messages: hops,
        rivals,
      })
    }

    if count == 1 { return all }
    carriers = survivors.sorted_by(carrier => carrier.position)
    phase += 1
  }
}
