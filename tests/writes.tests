// Writes and ranges for tests to generate. Each test draws them over a few names of its own, such
// as small numbers or letters, so that they often overlap, and says which key each name stands for.

import overlay { Bound, KeyRange, Overlay, ascending }

pub type Write<Name: Owned> = put(Name) | delete(Name) | delete_range(KeyRange<Name>) | forget(Name)

pub fn range_of_keys<Name: Owned, K: Owned>(
  names: KeyRange<Name>,
  key_of: fn(Name) -> K,
) -> KeyRange<K> {
  KeyRange { start: bound_at(names.start, key_of), end: bound_at(names.end, key_of) }
}

fn bound_at<Name: Owned, K: Owned>(bound: Bound<Name>, key_of: fn(Name) -> K) -> Bound<K> {
  match bound {
    :unbounded => :unbounded
    :including(name) => :including(key_of(name))
    :excluding(name) => :excluding(key_of(name))
  }
}

// Makes the writes in a new overlay. `value_of` is given a put's position among them.
pub fn overlay_after<Name: Owned, K: Owned + Copy + Ordered, V: Owned + Copy>(
  writes: [Write<Name>],
  key_of: fn(Name) -> K,
  value_of: fn(Int) -> V,
) -> Overlay<K, V> {
  var edits = Overlay<K, V>.new(ascending)
  for at, write in writes {
    match write {
      :put(name) => edits.put(key_of(name), value_of(at))
      :delete(name) => edits.delete(key_of(name))
      :delete_range(names) => edits.delete_range(range_of_keys(names, key_of))
      :forget(name) => edits.forget(key_of(name))
    }
  }

  edits
}
