// One write: what an overlay holds for a key, and what a change set is made of.

pub type Change<K: Owned, V: Owned> = put(K, V) | delete(K)

pub fn Change.key(self) -> read K {
  match self {
    :put(key, _) | :delete(key) => key
  }
}

// Returns the value that the key has after this change, or none if it's deleted.
pub fn Change.value(self) -> read V? {
  match self {
    :put(_, value) => some(value)
    :delete(_) => none
  }
}
