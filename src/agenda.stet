// A simulated clock, and what's due to happen on it.

pub type Tick = Int

type Entry<T> { tick: Tick, order: Int, item: T }

pub type Agenda<T> { pub readonly now: Tick = 0, added: Int = 0, entries: Heap<Entry<T>> = Heap() }

pub fn Agenda.new<T>() -> Agenda<T> { Agenda {} }

// What's still to come, in no particular order.
pub spec fn Agenda.items(self) -> [T] { @entries.items().map(entry => entry.item) }

pub fn Agenda.add(edit self, delay: Tick, take item: T) {
  claim every kept in @items() {
    identical(kept, old item) or any earlier in (old self).items() { identical(earlier, kept) }
  }

  // Nothing is dropped.
  claim every given in (old self).items() + [old item] {
    any kept in @items() { identical(given, kept) }
  }

  @entries.push(Entry { tick: @now + delay, order: @added, item }, (a, b) => is_earlier(a, b))
  @added += 1
}

// Moves the clock on to the next item, and returns it.
pub fn Agenda.next(edit self) -> T? {
  claim every kept in @items() {
    any earlier in (old self).items() { identical(earlier, kept) }
  }

  claim if result is some(item) {
    any earlier in (old self).items() { identical(earlier, item) }
  }

  // Nothing is dropped, and it only returns none when nothing is left.
  claim every earlier in (old self).items() {
    result is some(item)
      and (identical(earlier, item) or any kept in @items() { identical(earlier, kept) })
  }

  entry = try @entries.pop((a, b) => is_earlier(a, b))
  @now = entry.tick
  take entry.item
}

// Ties go to the first that was added, so that a run doesn't depend on the heap's layout.
fn is_earlier<T>(a: Entry<T>, b: Entry<T>) -> Bool { (a.tick, a.order) < (b.tick, b.order) }

test "items come in order of time, and then of adding" {
  var agenda = Agenda<Int>()
  for item, delay in [5, 2, 5, 5] { agenda.add(delay, item) }
  expect agenda.next() == 1 and agenda.now == 2
  agenda.add(3, 4)
  for item in [0, 2, 3, 4] { expect agenda.next() == item and agenda.now == 5 }
  expect agenda.next() is none
}
