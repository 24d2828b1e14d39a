// What goes wrong in a simulation, and when. The same seed gives the same faults.
import random
import ./agenda { Tick }

// At 100, no election would ever end.
pub type Percent = Int where 0 <= it <= 99

// How often each fault strikes: the first two for each packet, and the last for each step of a
// node.
pub data Faults { loss: Percent = 0, repeat: Percent = 0, crash: Percent = 0 }

// What becomes of a packet. It's unsent if its node crashes just before it would leave.
pub type Fate = carried | lost | repeated | unsent

// A node's step is to work out what to do, save, and then send. It can crash at any of these
// points.
pub type Crash = before_saving | before_sending | after_sending

const max_delay = 3
const max_downtime = 20

// A repeat may come long after the original, when its phase is over.
const max_repeat_delay = 30

// This is longer than any round trip, so a node only retries if something did go wrong.
pub const retry_delay = 2 * max_delay + 1

pub type Dice { faults: Faults, rng: random.Rng }

pub fn Dice.new(faults: Faults, seed: Int) -> Dice { Dice { faults, rng: random.new(seed) } }

pub fn Dice.fate(edit self) -> Fate {
  if @strikes(@faults.loss) { return :lost }
  if @strikes(@faults.repeat) { :repeated } else { :carried }
}

// Returns how long each copy of a packet takes to arrive.
pub fn Dice.delays(edit self, fate: Fate) -> List<Tick> {
  match fate {
    :carried => [@rng.between(1, max_delay)]
    :lost | :unsent => []
    :repeated => [@rng.between(1, max_delay), @rng.between(1, max_repeat_delay)]
  }
}

pub fn Dice.crash(edit self) -> Crash? {
  if @strikes(@faults.crash) { @rng.choice(Crash.all) } else { none }
}

pub fn Dice.downtime(edit self) -> Tick { @rng.between(1, max_downtime) }

fn Dice.strikes(edit self, chance: Percent) -> Bool { @rng.below(100) < chance }

test "packets are lost at the given rate, and the rest are repeated at theirs" {
  var dice = Dice(Faults { loss: 20, repeat: 50 }, 1)
  fates = List.filled_by(10_000, _ => dice.fate())
  expect 1800 < fates.count(fate => fate == :lost) < 2200
  expect 3800 < fates.count(fate => fate == :repeated) < 4200
}
