// Holds pending writes over any key-value source, so that a program can try them out first.
//
// An overlay never holds the source, and never writes to it. A call that has to read it takes a
// function that does, and a commit hands back the changes for the caller to apply. The source has
// to stay unchanged in the meantime.

pub module

import ./change as changes
import ./order { KeyOrder }
import ./tree { Tree }

// `:put(key, value)` or `:delete(key)`.
pub type Change<K: Owned, V: Owned> = changes.Change<K, V>

pub type Overlay<K: Owned + Copy, V: Owned + Copy> { order: KeyOrder<K>, pending: Tree<K, V> }

// The comparison for keys that are in the order of their own `<`.
pub fn ascending<K: Ordered>(a: K, b: K) -> Bool { a < b }

// `is_before` has to give the source's order, and behave as `<` does. Two keys are the same key if
// neither is before the other.
pub fn Overlay.new(take is_before: fn(K, K) -> Bool) -> Overlay<K, V> {
  Overlay { order: KeyOrder { is_before }, pending: :empty }
}

// Returns a key's value. `lookup` reads the source, and is only called if the key has no pending
// change.
pub fn Overlay.get<K: Owned + Copy, V: Owned + Copy, E>(
  self,
  key: K,
  lookup: fn(K) -> V? fails E,
) -> V? fails E {
  change = @pending_change(key) else return lookup(key)
  some(try change.value())
}

// Returns what a commit would do to a key, or none if it would leave the key alone.
pub fn Overlay.pending_change(self, key: K) -> read Change<K, V>? {
  from self

  @pending.get(key, @order)
}

// Whether a commit would return any change.
pub fn Overlay.has_changes(self) -> Bool { @pending is not :empty }

pub fn Overlay.put(edit self, take key: K, take value: V) { @write(:put(key, value)) }

// The key doesn't have to exist.
pub fn Overlay.delete(edit self, take key: K) { @write(:delete(key)) }

fn Overlay.write(edit self, take change: Change<K, V>) {
  // With `<=`, no key would be the same as itself, and reads would silently miss every write.
  if @order.is_before(change.key(), change.key()) {
    panic("an overlay's comparison has to behave as < does, but it put a key before itself")
  }

  _ = @pending.put(change, @order)
}

// Returns the change set, which has the last surviving write of each key, in key order. It may
// delete a key that the source lacks. The overlay is left empty, and can be used again.
pub fn Overlay.commit(edit self) -> List<Change<K, V>> {
  var change_set = List<Change<K, V>>()
  replace(edit @pending, :empty).move_to(edit change_set)
  change_set
}

// Returns a copy of what `commit` would, and keeps the writes. If applying them can fail, apply
// these, and call `discard` once that has worked.
pub fn Overlay.changes(self) -> List<Change<K, V>> {
  var change_set = List<Change<K, V>>()
  @pending.move_to(edit change_set)
  change_set
}

// Forgets every write. The overlay can be used again.
pub fn Overlay.discard(edit self) { @pending = :empty }
