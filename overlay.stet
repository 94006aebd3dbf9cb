// Holds pending writes over any key-value source, so that a program can try them out first.
//
// An overlay never holds the source, and never writes to it. A call that has to read it takes a
// function that does, and a commit hands back the changes for the caller to apply. The source has
// to stay unchanged in the meantime.

pub module

part cursor

import ./change as changes
import ./order { KeyOrder }
import ./tree { Tree }

// `:put(key, value)` or `:delete(key)`.
pub type Change<K: Owned, V: Owned> = changes.Change<K, V>

// `:unbounded`, `:including(key)` or `:excluding(key)`.
pub type Bound<K: Owned> = order.Bound<K>

// The keys from a `start` to an `end`, each of which is unbounded unless it's given.
pub type KeyRange<K: Owned> = order.KeyRange<K>

// `pending` always holds the net effect of the surviving writes, so reads cost the same however
// deeply savepoints nest.
pub type Overlay<K: Owned + Copy, V: Owned + Copy> {
  order: KeyOrder<K>,
  pending: Tree<K, V> = :empty,
  undo_log: List<Undo<K, V>> = [],  // One item for each write since the oldest open savepoint.
  marks: List<Mark> = [],  // The open savepoints, oldest first.
  next_serial: Int = 0,  // This never starts over, since that would revive stale savepoints.
}

// What a key's pending change was before a write. None means that it had none.
type Undo<K: Owned, V: Owned> { key: K, previous: Change<K, V>? }

type Mark { serial: Int, log_size: Size }

// A point that an overlay can roll back to. Its type keeps it from being used with an overlay of
// other types, but nothing ties it to one overlay, so use it only with the one that it came from.
pub type Savepoint<K, V> { depth: Size, serial: Int }

// The savepoint was released, an earlier one was rolled back to or released, or the overlay was
// committed or discarded.
pub data StaleSavepoint {}

StaleSavepoint is Shown {
  fn text(self) -> Text { "the savepoint is no longer open" }
}

// The comparison for keys that are in the order of their own `<`.
pub fn ascending<K: Ordered>(a: K, b: K) -> Bool { a < b }

// `is_before` has to give the source's order, and behave as `<` does. Two keys are the same key if
// neither is before the other.
pub fn Overlay.new(take is_before: fn(K, K) -> Bool) -> Overlay<K, V> {
  Overlay { order: KeyOrder { is_before } }
}

// Returns a key's value. `lookup` reads the source, and is only called if the key has no pending
// change.
pub fn Overlay.get<K: Owned + Copy, V: Owned + Copy, E>(
  self,
  key: K,
  lookup: fn(K) -> V? fails E,
) -> V? fails E {
  change = @pending_change(key) else return lookup(key)
  some(try change.value())
}

// Returns what a commit would do to a key, or none if it would leave the key alone.
pub fn Overlay.pending_change(self, key: K) -> read Change<K, V>? {
  from self

  @pending.get(key, @order)
}

// Whether a commit would return any change.
pub fn Overlay.has_changes(self) -> Bool { @pending is not :empty }

pub fn Overlay.put(edit self, take key: K, take value: V) { @write(:put(key, value)) }

// The key doesn't have to exist.
pub fn Overlay.delete(edit self, take key: K) { @write(:delete(key)) }

fn Overlay.write(edit self, take change: Change<K, V>) {
  // With `<=`, no key would be the same as itself, and reads would silently miss every write.
  if @order.is_before(change.key(), change.key()) {
    panic("an overlay's comparison has to behave as < does, but it put a key before itself")
  }

  if @marks.is_empty() {
    _ = @pending.put(change, @order)
  } else {
    key = copy change.key()
    previous = @pending.put(change, @order)
    @undo_log.push(Undo { key, previous })
  }
}

// Opens a savepoint, inside any that are already open.
pub fn Overlay.savepoint(edit self) -> Savepoint<K, V> {
  savepoint = Savepoint<K, V> { depth: @marks.size, serial: @next_serial }
  @marks.push(Mark { serial: @next_serial, log_size: @undo_log.size })
  @next_serial += 1
  savepoint
}

// Whether `rollback` and `release` would accept a savepoint.
pub fn Overlay.is_open(self, savepoint: Savepoint<K, V>) -> Bool {
  @marks.get(savepoint.depth) is some(mark) and mark.serial == savepoint.serial
}

// Undoes every write since a savepoint. As in SQL, that savepoint stays open, and later ones become
// stale.
pub fn Overlay.rollback(edit self, savepoint: Savepoint<K, V>) fails StaleSavepoint {
  if not @is_open(savepoint) { fail StaleSavepoint {} }
  @marks.truncate(savepoint.depth + 1)
  log_size = @marks[savepoint.depth].log_size
  while @undo_log.size > log_size and @undo_log.pop() is some(undo) {
    match take undo.previous {
      some(previous) => _ = @pending.put(previous, @order)
      none => @pending.remove(undo.key, @order)
    }
  }
}

// Closes a savepoint and all later ones, and keeps their writes. Rolling back to an earlier
// savepoint still undoes those.
pub fn Overlay.release(edit self, savepoint: Savepoint<K, V>) fails StaleSavepoint {
  if not @is_open(savepoint) { fail StaleSavepoint {} }
  @marks.truncate(savepoint.depth)
  if @marks.is_empty() { @undo_log = [] }
}

// Returns the change set, which has the last surviving write of each key, in key order. It may
// delete a key that the source lacks. The overlay is left as `discard` leaves it.
pub fn Overlay.commit(edit self) -> List<Change<K, V>> {
  var change_set = List<Change<K, V>>()
  replace(edit @pending, :empty).move_to(edit change_set)
  @discard()
  change_set
}

// Returns a copy of what `commit` would, and keeps the writes. If applying them can fail, apply
// these, and call `discard` once that has worked.
pub fn Overlay.changes(self) -> List<Change<K, V>> {
  var change_set = List<Change<K, V>>()
  @pending.move_to(edit change_set)
  change_set
}

// Forgets every write, and makes every savepoint stale. The overlay can be used again.
pub fn Overlay.discard(edit self) {
  @pending = :empty
  @undo_log = []
  @marks = []
}
