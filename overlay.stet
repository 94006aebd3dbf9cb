// Holds pending writes over any key-value source, so that a program can try them out first.
//
// An overlay never holds the source, and never writes to it. A call that has to read it takes a
// function that does, and a commit hands back the changes for the caller to apply. The source has
// to stay unchanged in the meantime.
//
// This file has the calls, apart from iteration, which is in cursor.stet. editing.stet has how a
// write edits the tree of changes, and definitions.stet has the terms that the claims use.

pub module

part cursor, editing, definitions

import ./change as changes
import ./order { Cut, KeyOrder }
import ./tree { Tree }

// `:put(key, value)`, `:delete(key)` or `:delete_range(range)`.
pub type Change<K: Owned, V: Owned> = changes.Change<K, V>

// `:unbounded`, `:including(key)` or `:excluding(key)`.
pub type Bound<K: Owned> = order.Bound<K>

// The keys from a `start` to an `end`, each of which is unbounded unless it's given.
pub type KeyRange<K: Owned> = order.KeyRange<K>

// `pending` always holds the net effect of the surviving writes, so reads cost the same however
// deeply savepoints nest.
pub type Overlay<K: Owned + Copy, V: Owned + Copy> {
  order: KeyOrder<K>,
  id: Int?,  // Overlays that were made without one all share none.
  pending: Tree<K, V> = :empty,
  undo_log: List<Undo<K, V>> = [],  // Each edit of `pending` since the oldest open savepoint.
  marks: List<Mark> = [],  // The open savepoints, oldest first.
  next_serial: Int = 0,  // This never starts over, since that would revive stale savepoints.
  transaction: Int = 0,  // Counts commits and discards, after which the source may have changed.
  revision: Int = 0,  // Counts the calls that may have changed `pending`.
}
  claim if @order.is_valid() { @pending.is_sorted(@order) }
  claim @pending.is_balanced()
  claim every mark in @marks {
    mark.serial < @next_serial and mark.log_size <= @undo_log.size
  }
  claim every later, mark in @marks {
    every earlier in 0..later { @marks[earlier].log_size <= mark.log_size }
  }

  // The log has nothing from before the oldest open savepoint.
  claim if @marks.first() is some(oldest) { oldest.log_size == 0 } else { @undo_log.is_empty() }
  claim every undo in @undo_log {
    if @order.is_valid() and undo is :put_back(change) { change.is_well_formed(@order) }
  }

  claim every pub method { identical(@order, (old self).order) and @id == (old self).id }

  // A cursor's page from an earlier transaction never looks current again.
  claim every pub method { @transaction >= (old self).transaction }

  // The deletions that a cursor has passed are still there, unless the revision is a later one.
  claim every pub method {
    @revision > (old self).revision
      or (@revision == (old self).revision and identical(@pending, (old self).pending))
  }

  // A stale savepoint never opens again.
  claim every pub method { @keeps_stale(old self) }

  // What a savepoint goes back to never changes while it's open.
  claim every pub method { @keeps_saved_views(old self) }

// How to undo an edit of the tree: by removing the change that it added, which begins at a bound,
// or by putting back the one that it replaced or removed.
type Undo<K: Owned, V: Owned> = remove(Bound<K>) | put_back(Change<K, V>)

type Mark { serial: Int, log_size: Size }

// A point that an overlay can roll back to. An overlay with another id refuses it, but one with the
// same id can't tell it from its own.
pub type Savepoint<K, V> { overlay_id: Int?, depth: Size, serial: Int }

// The savepoint was released, an earlier one was rolled back to or released, the overlay was
// committed or discarded, or the savepoint is from an overlay with another id.
pub data StaleSavepoint {}

StaleSavepoint is Shown {
  fn text(self) -> Text { "the savepoint is no longer open" }
}

// The comparison for keys that are in the order of their own `<`.
pub fn ascending<K: Ordered>(a: K, b: K) -> Bool {
  if a < b { return true }

  // A NaN is neither before nor after any key, so it would be taken for the first one that it met.
  if not (b <= a) {
    panic("an overlay's keys have to be in order, but one is or holds a NaN")
  }

  false
}

// `is_before` has to give the source's order, and behave as `<` does. Two keys are the same key if
// neither is before the other.
//
// `id` tells this overlay from others. It lasts through commits and discards, and a copy has the
// same one. Overlays that are made without an id share one, which differs from every number.
pub fn Overlay.new(take is_before: fn(K, K) -> Bool, id: Int? = none) -> Overlay<K, V> {
  claim identical(result.order.is_before, old is_before) and result.id == id and result.is_blank()

  Overlay { order: KeyOrder { is_before }, id }
}

// Returns a key's value. `lookup` reads the source, and is only called if the key has no pending
// change.
pub fn Overlay.get<K: Owned + Copy, V: Owned + Copy, E>(
  self,
  key: K,
  lookup: fn(K) -> V? fails E,
) -> V? fails E {
  claim if @has_valid_order() and @change_of(key) is some(change) {
    succeeds
      and if change is :put(_, value) { identical(result, some(value)) } else { result is none }
  }

  claim if @has_valid_order() and @change_of(key) is none {
    if lookup(key) returns stored { succeeds and identical(result, stored) } else { fails }
  }

  change = @pending.get(key, @order) else return lookup(key)
  some(try change.value())
}

// Returns what a commit would do to a key, or none if it would leave the key alone. For a key in a
// deleted range, that's a plain deletion.
pub fn Overlay.pending_change(self, key: K) -> Change<K, V>? {
  claim if @has_valid_order() { identical(result, @change_of(key)) }

  change = try @pending.get(key, @order)
  if change is :delete_range(_) { :delete(key) } else { change }
}

// Whether a commit would return any change.
pub fn Overlay.has_changes(self) -> Bool {
  claim if @has_valid_order() { result == not @change_set().is_empty() }

  @pending is not :empty
}

pub fn Overlay.put(edit self, take key: K, take value: V) {
  claim @has_written(old self, :put(old key, old value))

  @check_key(key)
  @write(:put(key, value))
}

// The key doesn't have to exist.
pub fn Overlay.delete(edit self, take key: K) {
  claim @has_written(old self, :delete(old key))

  @check_key(key)
  @write(:delete(key))
}

// Deletes every key in a range, as one write that doesn't read the source. Deleting an empty range
// changes nothing.
pub fn Overlay.delete_range(edit self, take range: KeyRange<K>) {
  claim if @order.is_empty(old range) {
    identical(self, old self)
  } else {
    @has_written(old self, changes.deletion_of<K, V>(old range, @order))
  }

  if range.start is :including(key) | :excluding(key) { @check_key(key) }
  if range.end is :including(key) | :excluding(key) { @check_key(key) }
  if not @order.is_empty(range) { @write(changes.deletion_of<K, V>(range, @order)) }
}

// Drops the writes to one key, even by a range, so that the overlay shows what the source has there
// and a commit leaves it alone. It doesn't read the source, and a rollback undoes it like a write.
pub fn Overlay.forget(edit self, take key: K) {
  claim @has_forgotten(old self, old key)
  claim if @has_valid_order() and (old self).change_of(old key) is none {
    identical(self, old self)
  }

  claim if @has_valid_order() {
    every other: K {
      identical(
        @change_of(other),
        if @order.is_same(other, old key) { none } else { (old self).change_of(other) },
      )
    }
  }

  @check_key(key)
  is_in_range = (@pending.get(key, @order) else return) is :delete_range(_)

  // A change that isn't a range covers this key alone. Without this step, the proof takes 20 s.
  proof if @has_valid_order() and not is_in_range and @entry_at(:below(key)) is some(change) {
    tree.finds_each(@pending, @order)
    changes.ties_are_placed_alike(change, :delete(key), @order)
  }

  @revision += 1
  if is_in_range { @forget_in_range(key) } else { @remove(:including(key)) }
}

// With `<=`, no key would be the same as itself, and reads would silently miss every write.
fn Overlay.check_key(self, key: K) {
  if @order.is_before(key, key) {
    panic("an overlay's comparison has to behave as < does, but it put a key before itself")
  }
}

// Opens a savepoint, inside any that are already open.
pub fn Overlay.savepoint(edit self) -> Savepoint<K, V> {
  claim not (old self).is_open(result) and not (old self).is_stale(result)
  claim every other: Savepoint<K, V> {
    @is_open(other) == (other == result or (old self).is_open(other))
  }

  claim every other: Savepoint<K, V> {
    if (old self).is_open(other) { other.is_outside(result) }
  }

  claim identical(@pending, old @pending) and @undo_count() == (old self).undo_count()
  claim @goes_back_to(result, self)
  claim every key: K { identical(@saved_change_of(result, key), @change_of(key)) }

  savepoint = Savepoint<K, V> { overlay_id: @id, depth: @marks.size, serial: @next_serial }
  @marks.push(Mark { serial: @next_serial, log_size: @undo_log.size })
  @next_serial += 1
  savepoint
}

// Whether `rollback` and `release` would accept a savepoint.
pub fn Overlay.is_open(self, savepoint: Savepoint<K, V>) -> Bool {
  savepoint.overlay_id == @id
    and @marks.get(savepoint.depth) is some(mark)
    and mark.serial == savepoint.serial
}

// Undoes every write since a savepoint. As in SQL, that savepoint stays open, and later ones become
// stale.
pub fn Overlay.rollback(edit self, savepoint: Savepoint<K, V>) fails StaleSavepoint {
  claim fails == not (old self).is_open(savepoint)
  claim if fails { identical(self, old self) }
  claim if succeeds { @undo_count() == (old self).saved_undo_count(savepoint) }
  claim if succeeds and @has_valid_order() {
    every key: K {
      identical(@change_of(key), (old self).saved_change_of(savepoint, key))
    }
  }

  claim if succeeds and @has_valid_order() {
    every cut: Cut<K> {
      identical(@entry_at(cut), (old self).saved_entry_at(savepoint, cut))
    }
  }

  claim if succeeds {
    every other: Savepoint<K, V> {
      @is_open(other)
        == ((old self).is_open(other) and (other == savepoint or other.is_outside(savepoint)))
    }
  }

  if not @is_open(savepoint) { fail StaleSavepoint {} }
  @revision += 1
  @marks.truncate(savepoint.depth + 1)
  log_size = @marks[savepoint.depth].log_size
  while @undo_log.size > log_size and @undo_log.pop() is some(undo) {
    // Undoing the rest of the log would still reach this savepoint, or any earlier one.
    invariant if @order.is_valid() {
      every size in 0..=log_size {
        every cut: Cut<K> {
          identical(
            undone(@undo_log, size, cut, @pending.find(cut, @order), @order),
            undone(old @undo_log, size, cut, (old @pending).find(cut, @order), @order),
          )
        }
      }
    }

    match take undo {
      :remove(start) => _ = @pending.remove(start.as_start(), @order)
      :put_back(previous) => if @pending.put(previous, @order) is :refused(_) {
        panic("what clashed with this change has been undone")
      }
    }
  }
}

// Closes a savepoint and all later ones, and keeps their writes. Rolling back to an earlier
// savepoint still undoes those.
pub fn Overlay.release(edit self, savepoint: Savepoint<K, V>) fails StaleSavepoint {
  claim fails == not (old self).is_open(savepoint)
  claim if fails { identical(self, old self) }
  claim identical(@pending, old @pending) and @undo_count() <= (old self).undo_count()
  claim if succeeds {
    every other: Savepoint<K, V> {
      @is_open(other) == ((old self).is_open(other) and other.is_outside(savepoint))
    }
  }

  if not @is_open(savepoint) { fail StaleSavepoint {} }
  @marks.truncate(savepoint.depth)
  if @marks.is_empty() { @undo_log = [] }
}

// Returns the change set, which does to each key what its last surviving write did. It's in key
// order, no two entries cover the same key, and deletions that overlap or meet are one entry. It
// may delete a key that the source lacks. The overlay is left as `discard` leaves it.
pub fn Overlay.commit(edit self) -> List<Change<K, V>> {
  claim (old self).has_change_set(result) and @is_blank()
  claim @transaction > old @transaction

  proof if @has_valid_order() { tree.list_matches(@pending, @order) }
  var change_set = List<Change<K, V>>()
  replace(edit @pending, :empty).move_to(edit change_set)
  @discard()
  change_set
}

// Returns a copy of what `commit` would, and keeps the writes. If applying them can fail, apply
// these, and call `discard` once that has worked.
pub fn Overlay.changes(self) -> List<Change<K, V>> {
  claim @has_change_set(result)

  proof if @has_valid_order() { tree.list_matches(@pending, @order) }
  var change_set = List<Change<K, V>>()
  @pending.move_to(edit change_set)
  change_set
}

// Drops every write, and makes every savepoint stale. The overlay can be used again.
pub fn Overlay.discard(edit self) {
  claim @is_blank() and @transaction > old @transaction

  @pending = :empty
  @undo_log = []
  @marks = []
  @transaction += 1
  @revision += 1
}
