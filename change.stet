// One write: what an overlay holds for a key, and what a change set is made of.

import ./order { KeyOrder }

pub type Change<K: Owned, V: Owned> = put(K, V) | delete(K)

pub fn Change.key(self) -> read K {
  match self {
    :put(key, _) | :delete(key) => key
  }
}

// Returns the value that the key has after this change, or none if it's deleted.
pub fn Change.value(self) -> read V? {
  match self {
    :put(_, value) => some(value)
    :delete(_) => none
  }
}

// The write that decides a key's value, if these are made one after another.
pub spec fn last_write<K: Owned, V: Owned>(
  writes: [Change<K, V>],
  key: K,
  order: KeyOrder<K>,
) -> Change<K, V>? {
  last = writes.last() else return none
  if order.is_same(key, last.key()) {
    last
  } else {
    last_write(writes[..writes.size - 1], key, order)
  }
}

// Whether the keys only rise, so that none is there twice.
pub spec fn is_in_key_order<K: Owned, V: Owned>(
  changes: [Change<K, V>],
  order: KeyOrder<K>,
) -> Bool {
  every later in 0..changes.size {
    every earlier in 0..later {
      order.is_before(changes[earlier].key(), changes[later].key())
    }
  }
}
