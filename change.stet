// One write: what an overlay holds, and what a change set is made of.

import ./order { Bound, Cut, KeyOrder }

// There's no `key` method, since a caller would take a range for one key.
pub type Change<K: Owned, V: Owned> = put(K, V) | delete(K)

// Returns the value that a key has after this change, or none if it's deleted.
pub fn Change.value(self) -> read V? {
  match self {
    :put(_, value) => some(value)
    :delete(_) => none
  }
}

// A change covers the keys between its low cut and its high one.
internal fn Change.low(self) -> Cut<K> {
  match self {
    :put(key, _) | :delete(key) => :below(key)
  }
}

internal fn Change.high(self) -> Cut<K> {
  match self {
    :put(key, _) | :delete(key) => :above(key)
  }
}

// Returns the low cut as a bound, which can be stored.
internal fn Change.start<K: Owned + Copy, V: Owned>(self) -> Bound<K> {
  match self {
    :put(key, _) | :delete(key) => :including(key)
  }
}

// Whether this can come before another change in a change set.
internal fn Change.precedes(self, other: Change<K, V>, order: KeyOrder<K>) -> Bool {
  not order.is_lower(other.low(), @high())
}

// The claims are written in terms of these definitions, which are never compiled.

// Whether two changes can't both be in a change set.
internal spec fn Change.clashes_with(self, other: Change<K, V>, order: KeyOrder<K>) -> Bool {
  not @precedes(other, order) and not other.precedes(self, order)
}

// Whether this covers what comes just after a cut.
internal spec fn Change.holds(self, cut: Cut<K>, order: KeyOrder<K>) -> Bool {
  not order.is_lower(cut, @low()) and order.is_lower(cut, @high())
}

internal spec fn Change.covers(self, key: K, order: KeyOrder<K>) -> Bool {
  match self {
    :put(own, _) | :delete(own) => order.is_same(key, own)
  }
}

// The write that decides a key's value, if these are made one after another.
pub spec fn last_write<K: Owned, V: Owned>(
  writes: [Change<K, V>],
  key: K,
  order: KeyOrder<K>,
) -> Change<K, V>? {
  last = writes.last() else return none
  if last.covers(key, order) { last } else { last_write(writes[..writes.size - 1], key, order) }
}

// Whether the changes only rise, so that no key is there twice.
pub spec fn is_in_key_order<K: Owned, V: Owned>(
  changes: [Change<K, V>],
  order: KeyOrder<K>,
) -> Bool {
  every later in 0..changes.size {
    every earlier in 0..later { changes[earlier].precedes(changes[later], order) }
  }
}
