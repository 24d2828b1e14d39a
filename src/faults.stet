// What goes wrong in a simulation, and when. The same seed gives the same faults.
import random
import ./agenda { Tick }

// At 100, no election would ever end.
pub type Percent = Int where 0 <= it <= 99

// How often each fault strikes.
pub data Faults { loss: Percent = 0, repeat: Percent = 0 }

// What becomes of a packet.
pub type Fate = carried | lost | repeated

const max_delay = 3

// A repeat may come long after the original, when its phase is over.
const max_repeat_delay = 30

// This is longer than any round trip, so a node only retries if something did go wrong.
pub const retry_delay = 2 * max_delay + 1

pub type Dice { faults: Faults, rng: random.Rng }

pub fn Dice.new(faults: Faults, seed: Int) -> Dice { Dice { faults, rng: random.new(seed) } }

pub fn Dice.fate(edit self) -> Fate {
  if @strikes(@faults.loss) { return :lost }
  if @strikes(@faults.repeat) { :repeated } else { :carried }
}

// Returns how long each copy of a packet takes to arrive.
pub fn Dice.delays(edit self, fate: Fate) -> List<Tick> {
  match fate {
    :carried => [@rng.between(1, max_delay)]
    :lost => []
    :repeated => [@rng.between(1, max_delay), @rng.between(1, max_repeat_delay)]
  }
}

fn Dice.strikes(edit self, chance: Percent) -> Bool { @rng.below(100) < chance }

test "packets are lost at the given rate, and the rest are repeated at theirs" {
  var dice = Dice(Faults { loss: 20, repeat: 50 }, 1)
  fates = List.filled_by(10_000, _ => dice.fate())
  expect 1800 < fates.count(fate => fate == :lost) < 2200
  expect 3800 < fates.count(fate => fate == :repeated) < 4200
}
