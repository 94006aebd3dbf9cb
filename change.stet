// One write: what an overlay holds, and what a change set is made of.

import ./order { Bound, Cut, KeyOrder, KeyRange }

// There's no `key` method, since a caller would take a range for one key.
pub type Change<K: Owned, V: Owned> = put(K, V) | delete(K) | delete_range(KeyRange<K>)

// Returns the change that deletes a range that isn't empty. From a key to itself, it's a plain one.
internal fn deletion_of<K: Owned + Copy, V: Owned>(
  take range: KeyRange<K>,
  order: KeyOrder<K>,
) -> Change<K, V> {
  claim result is not :put(_, _)
  claim if order.is_valid() and not order.is_empty(old range) {
    result.is_well_formed(order) and every cut: Cut<K> {
      result.holds(cut, order) == Change<K, V>.delete_range(old range).holds(cut, order)
    }
  }

  if range.start is :including(first)
      and range.end is :including(last)
      and not order.is_before(first, last) {
    :delete(first)
  } else {
    :delete_range(range)
  }
}

// Returns the value that a key has after this change, or none if it's deleted.
pub fn Change.value(self) -> read V? {
  match self {
    :put(_, value) => some(value)
    :delete(_) | :delete_range(_) => none
  }
}

// A change covers the keys between its low cut and its high one.
internal fn Change.low(self) -> Cut<K> {
  match self {
    :put(key, _) | :delete(key) => :below(key)
    :delete_range(range) => range.start.as_start()
  }
}

internal fn Change.high(self) -> Cut<K> {
  match self {
    :put(key, _) | :delete(key) => :above(key)
    :delete_range(range) => range.end.as_end()
  }
}

// These are the same two cuts as bounds, which can be stored.
internal fn Change.start<K: Owned + Copy, V: Owned>(self) -> Bound<K> {
  match self {
    :put(key, _) | :delete(key) => :including(key)
    :delete_range(range) => range.start
  }
}

internal fn Change.end<K: Owned + Copy, V: Owned>(self) -> Bound<K> {
  match self {
    :put(key, _) | :delete(key) => :including(key)
    :delete_range(range) => range.end
  }
}

// Returns the deletion that covers both this and a change that it overlaps or meets.
internal fn Change.joined_with<K: Owned + Copy, V: Owned>(
  self,
  other: Change<K, V>,
  order: KeyOrder<K>,
) -> Change<K, V> {
  spec can_join = order.is_valid()
    and @is_well_formed(order)
    and other.is_well_formed(order)
    and self is not :put(_, _)
    and other.clashes_with(self, order)

  claim result is not :put(_, _)
  claim if can_join { result.is_well_formed(order) }
  claim if can_join {
    every cut: Cut<K> {
      result.holds(cut, order) == (@holds(cut, order) or other.holds(cut, order))
    }
  }

  claim if can_join {
    if self is :delete_range(_) or other is :delete_range(_) {
      result is :delete_range(_)
    } else {
      identical(result, self)
    }
  }

  start = if order.is_lower(other.low(), @low()) { other.start() } else { @start() }
  end = if order.is_lower(@high(), other.high()) { other.end() } else { @end() }
  deletion_of<K, V>(KeyRange { start, end }, order)
}

// A search asks these three of every node on its path. Each deals with single keys first, since
// working out their cuts made overlays with no ranges up to twice as slow.

// Whether this can come before another change in a change set. Two deletions need a gap between
// them, since they'd be one entry if they met.
internal inline fn Change.precedes(self, other: Change<K, V>, order: KeyOrder<K>) -> Bool {
  claim result == @goes_before(other, order)

  if self is :put(key, _) | :delete(key) and other is :put(later, _) | :delete(later) {
    return order.is_before(key, later)
  }

  if self is :put(_, _) or other is :put(_, _) {
    not order.is_lower(other.low(), @high())
  } else {
    order.is_lower(@high(), other.low())
  }
}

internal inline fn Change.starts_after(self, cut: Cut<K>, order: KeyOrder<K>) -> Bool {
  claim result == order.is_lower(cut, @low())

  if self is :put(key, _) | :delete(key) { return order.is_lower(cut, :below(key)) }
  order.is_lower(cut, @low())
}

internal inline fn Change.ends_after(self, cut: Cut<K>, order: KeyOrder<K>) -> Bool {
  claim result == order.is_lower(cut, @high())

  if self is :put(key, _) | :delete(key) { return order.is_lower(cut, :above(key)) }
  order.is_lower(cut, @high())
}

// The claims are written in terms of these definitions, which are never compiled.

// Whether this ends before another change starts, and they aren't two deletions that meet.
internal spec fn Change.goes_before(self, other: Change<K, V>, order: KeyOrder<K>) -> Bool {
  opaque

  if self is :put(_, _) or other is :put(_, _) {
    not order.is_lower(other.low(), @high())
  } else {
    order.is_lower(@high(), other.low())
  }
}

// Whether this can be in a change set, where no range is empty or runs from a key to itself.
internal spec fn Change.is_well_formed(self, order: KeyOrder<K>) -> Bool {
  opaque

  :delete_range(range) = self else return true
  not order.is_empty(range)
    and not (range.start is :including(first)
      and range.end is :including(last)
      and order.is_same(first, last))
}

// Whether two changes can't both be in a change set.
internal spec fn Change.clashes_with(self, other: Change<K, V>, order: KeyOrder<K>) -> Bool {
  not @goes_before(other, order) and not other.goes_before(self, order)
}

// Whether this covers what comes just after a cut.
internal spec fn Change.holds(self, cut: Cut<K>, order: KeyOrder<K>) -> Bool {
  opaque

  not order.is_lower(cut, @low()) and order.is_lower(cut, @high())
}

internal spec fn Change.covers(self, key: K, order: KeyOrder<K>) -> Bool {
  match self {
    :put(own, _) | :delete(own) => order.is_same(key, own)
    :delete_range(range) => order.is_within(key, range)
  }
}

// What an entry that covers a key does to just that key.
internal spec fn for_key<K: Owned, V: Owned>(entry: Change<K, V>?, key: K) -> Change<K, V>? {
  if entry is some(:delete_range(_)) { :delete(key) } else { entry }
}

// Whether an entry is a write as it was made, or a range that a deletion has become part of.
internal spec fn stands_for<K: Owned, V: Owned>(
  entry: Change<K, V>?,
  write: Change<K, V>?,
) -> Bool {
  identical(entry, write)
    or (entry is some(:delete_range(_)) and write is some(:delete(_) | :delete_range(_)))
}

// The write that decides a key's value, if these are made one after another.
pub spec fn last_write<K: Owned, V: Owned>(
  writes: [Change<K, V>],
  key: K,
  order: KeyOrder<K>,
) -> Change<K, V>? {
  last = writes.last() else return none
  if last.covers(key, order) { last } else { last_write(writes[..writes.size - 1], key, order) }
}

// Whether the changes only rise, so that no key is there twice.
pub spec fn is_in_key_order<K: Owned, V: Owned>(
  changes: [Change<K, V>],
  order: KeyOrder<K>,
) -> Bool {
  every later in 0..changes.size {
    every earlier in 0..later { changes[earlier].goes_before(changes[later], order) }
  }
}

// The prover uses these lemmas wherever they fit, so it seldom has to look inside a change.

pub proof fn order_is_transitive<K: Owned, V: Owned>(
  a: Change<K, V>,
  b: Change<K, V>,
  c: Change<K, V>,
  order: KeyOrder<K>,
) {
  require order.is_valid(),
    b.is_well_formed(order),
    a.goes_before(b, order),
    b.goes_before(c, order)

  about a.goes_before(b, order), b.goes_before(c, order)
  claim a.goes_before(c, order) and not identical(a, b)
}

pub proof fn holds_its_start<K: Owned, V: Owned>(change: Change<K, V>, order: KeyOrder<K>) {
  require order.is_valid(), change.is_well_formed(order)
  claim change.holds(change.low(), order) and not change.goes_before(change, order)
}

pub proof fn ordered_are_apart<K: Owned, V: Owned>(
  a: Change<K, V>,
  b: Change<K, V>,
  cut: Cut<K>,
  order: KeyOrder<K>,
) {
  require order.is_valid(), a.goes_before(b, order)

  about a.goes_before(b, order), a.holds(cut, order)
  claim not (a.holds(cut, order) and b.holds(cut, order))
}

// Each piece is what a range holds on one side of a key.
pub proof fn pieces_make_up_range<K: Owned, V: Owned>(
  range: KeyRange<K>,
  key: K,
  order: KeyOrder<K>,
) {
  spec whole = Change<K, V>.delete_range(range)
  spec middle = Change<K, V>.delete(key)
  spec below = KeyRange<K> { start: range.start, end: :excluding(key) }
  spec above = KeyRange<K> { start: :excluding(key), end: range.end }
  spec first = Change<K, V>.delete_range(below)
  spec last = Change<K, V>.delete_range(above)

  require order.is_valid(), whole.holds(:below(key), order)

  claim first.is_well_formed(order) == not order.is_empty(below)
  claim last.is_well_formed(order) == not order.is_empty(above)
  claim every cut: Cut<K> {
    whole.holds(cut, order)
        == (middle.holds(cut, order) or first.holds(cut, order) or last.holds(cut, order))
      and not (middle.holds(cut, order) and (first.holds(cut, order) or last.holds(cut, order)))
      and not (order.is_empty(below) and first.holds(cut, order))
      and not (order.is_empty(above) and last.holds(cut, order))
  }
}

// A put only clashes with a change that covers its key.
pub proof fn put_clashes_inside<K: Owned, V: Owned>(
  put: Change<K, V>,
  other: Change<K, V>,
  order: KeyOrder<K>,
) {
  require order.is_valid(), put is :put(_, _), put.clashes_with(other, order)
  claim put.is_well_formed(order)
  claim every cut: Cut<K> {
    if put.holds(cut, order) { other.holds(cut, order) }
  }
}

pub proof fn covers_what_it_holds<K: Owned, V: Owned>(
  change: Change<K, V>,
  key: K,
  order: KeyOrder<K>,
) {
  about change.covers(key, order)
  claim change.covers(key, order) == change.holds(:below(key), order)
}

// Two single keys only clash if they tie. Then one can stand in the other's place, unless that has
// a deletion meet another.
pub proof fn ties_are_placed_alike<K: Owned, V: Owned>(
  a: Change<K, V>,
  b: Change<K, V>,
  order: KeyOrder<K>,
) {
  require order.is_valid(),
    a is not :delete_range(_),
    b is not :delete_range(_),
    a.clashes_with(b, order)
  claim every cut: Cut<K> { a.holds(cut, order) == b.holds(cut, order) }
  claim every other: Change<K, V> {
    if a is :delete(_)
        or b is :put(_, _)
        or other is not :delete_range(_)
        or not other.clashes_with(b, order) {
      if other.is_well_formed(order) {
        (not other.goes_before(a, order) or other.goes_before(b, order))
          and (not a.goes_before(other, order) or b.goes_before(other, order))
      }
    }
  }
}

// In a list that's in key order, the entry that covers a key is the only one that does.
pub proof fn each_entry_stands_alone<K: Owned, V: Owned>(
  changes: [Change<K, V>],
  order: KeyOrder<K>,
) {
  require order.is_valid(), is_in_key_order(changes, order)
  claim every later, entry in changes {
    every key: K {
      if entry.covers(key, order) {
        identical(last_write(changes, key, order), some(entry))
          and every earlier in 0..later { not changes[earlier].covers(key, order) }
      }
    }
  }

  if changes.size > 0 { each_entry_stands_alone(changes[..changes.size - 1], order) }
}
