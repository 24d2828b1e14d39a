// A list of what has happened so far, for claims to read. The program never builds it.

pub type History<T> { items: ProofOnly<List<T>> = proof_only([]) }

// A history is no part of a node's state, so comparing two nodes leaves it out.
pub History<T> is Equal {
  fn equals(self, _other: Self) -> Bool { true }
}

pub fn History.new<T>() -> History<T> { History {} }

pub spec fn History.list(self) -> [T] { @items }

pub fn History.add(edit self, item: T) {
  claim identical(@list(), (old self).list() + [item])

  @items = proof_only(@items + [item])
}
