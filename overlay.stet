// Holds pending writes over any key-value source, so that a program can try them out first.
//
// An overlay never holds the source, and never writes to it. A call that has to read it takes a
// function that does, and a commit hands back the changes for the caller to apply. The source has
// to stay unchanged in the meantime.

pub module

part cursor

import ./change as changes
import ./order { Cut, KeyOrder }
import ./tree { Tree }

// `:put(key, value)`, `:delete(key)` or `:delete_range(range)`.
pub type Change<K: Owned, V: Owned> = changes.Change<K, V>

// `:unbounded`, `:including(key)` or `:excluding(key)`.
pub type Bound<K: Owned> = order.Bound<K>

// The keys from a `start` to an `end`, each of which is unbounded unless it's given.
pub type KeyRange<K: Owned> = order.KeyRange<K>

// `pending` always holds the net effect of the surviving writes, so reads cost the same however
// deeply savepoints nest.
pub type Overlay<K: Owned + Copy, V: Owned + Copy> {
  order: KeyOrder<K>,
  id: Int?,  // Overlays that were made without one all share none.
  pending: Tree<K, V> = :empty,
  undo_log: List<Undo<K, V>> = [],  // Each edit of `pending` since the oldest open savepoint.
  marks: List<Mark> = [],  // The open savepoints, oldest first.
  next_serial: Int = 0,  // This never starts over, since that would revive stale savepoints.
  transaction: Int = 0,  // Counts commits and discards, after which the source may have changed.
  revision: Int = 0,  // Counts the calls that may have changed `pending`.
}
  claim if @order.is_valid() { @pending.is_sorted(@order) }
  claim @pending.is_balanced()
  claim every mark in @marks {
    mark.serial < @next_serial and mark.log_size <= @undo_log.size
  }
  claim every later, mark in @marks {
    every earlier in 0..later { @marks[earlier].log_size <= mark.log_size }
  }

  // The log has nothing from before the oldest open savepoint.
  claim if @marks.first() is some(oldest) { oldest.log_size == 0 } else { @undo_log.is_empty() }
  claim every undo in @undo_log {
    if @order.is_valid() and undo is :put_back(change) { change.is_well_formed(@order) }
  }

  claim every pub method { identical(@order, (old self).order) and @id == (old self).id }

  // A cursor's page from an earlier transaction never looks current again.
  claim every pub method { @transaction >= (old self).transaction }

  // The deletions that a cursor has passed are still there, unless the revision is a later one.
  claim every pub method {
    @revision > (old self).revision
      or (@revision == (old self).revision and identical(@pending, (old self).pending))
  }

  // A stale savepoint never opens again.
  claim every pub method { @keeps_stale(old self) }

  // What a savepoint goes back to never changes while it's open.
  claim every pub method { @keeps_saved_views(old self) }

// How to undo an edit of the tree: by removing the change that it added, which begins at a bound,
// or by putting back the one that it replaced or removed.
type Undo<K: Owned, V: Owned> = remove(Bound<K>) | put_back(Change<K, V>)

type Mark { serial: Int, log_size: Size }

// A point that an overlay can roll back to. An overlay with another id refuses it, but one with the
// same id can't tell it from its own.
pub type Savepoint<K, V> { overlay_id: Int?, depth: Size, serial: Int }

// The savepoint was released, an earlier one was rolled back to or released, the overlay was
// committed or discarded, or the savepoint is from an overlay with another id.
pub data StaleSavepoint {}

StaleSavepoint is Shown {
  fn text(self) -> Text { "the savepoint is no longer open" }
}

// The comparison for keys that are in the order of their own `<`.
pub fn ascending<K: Ordered>(a: K, b: K) -> Bool {
  if a < b { return true }

  // A NaN is neither before nor after any key, so it would be taken for the first one that it met.
  if not (b <= a) {
    panic("an overlay's keys have to be in order, but one is or holds a NaN")
  }

  false
}

// `is_before` has to give the source's order, and behave as `<` does. Two keys are the same key if
// neither is before the other.
//
// `id` tells this overlay from others. It lasts through commits and discards, and a copy has the
// same one. Overlays that are made without an id share one, which differs from every number.
pub fn Overlay.new(take is_before: fn(K, K) -> Bool, id: Int? = none) -> Overlay<K, V> {
  claim identical(result.order.is_before, old is_before) and result.id == id and result.is_blank()

  Overlay { order: KeyOrder { is_before }, id }
}

// Returns a key's value. `lookup` reads the source, and is only called if the key has no pending
// change.
pub fn Overlay.get<K: Owned + Copy, V: Owned + Copy, E>(
  self,
  key: K,
  lookup: fn(K) -> V? fails E,
) -> V? fails E {
  claim if @has_valid_order() and @change_of(key) is some(change) {
    succeeds
      and if change is :put(_, value) { identical(result, some(value)) } else { result is none }
  }

  claim if @has_valid_order() and @change_of(key) is none {
    if lookup(key) returns stored { succeeds and identical(result, stored) } else { fails }
  }

  change = @pending.get(key, @order) else return lookup(key)
  some(try change.value())
}

// Returns what a commit would do to a key, or none if it would leave the key alone. For a key in a
// deleted range, that's a plain deletion.
pub fn Overlay.pending_change(self, key: K) -> Change<K, V>? {
  claim if @has_valid_order() { identical(result, @change_of(key)) }

  change = try @pending.get(key, @order)
  if change is :delete_range(_) { :delete(key) } else { change }
}

// Whether a commit would return any change.
pub fn Overlay.has_changes(self) -> Bool {
  claim if @has_valid_order() { result == not @change_set().is_empty() }

  @pending is not :empty
}

pub fn Overlay.put(edit self, take key: K, take value: V) {
  claim @has_written(old self, :put(old key, old value))

  @check_key(key)
  @write(:put(key, value))
}

// The key doesn't have to exist.
pub fn Overlay.delete(edit self, take key: K) {
  claim @has_written(old self, :delete(old key))

  @check_key(key)
  @write(:delete(key))
}

// Deletes every key in a range, as one write that doesn't read the source. Deleting an empty range
// changes nothing.
pub fn Overlay.delete_range(edit self, take range: KeyRange<K>) {
  claim if @order.is_empty(old range) {
    identical(self, old self)
  } else {
    @has_written(old self, changes.deletion_of<K, V>(old range, @order))
  }

  if range.start is :including(key) | :excluding(key) { @check_key(key) }
  if range.end is :including(key) | :excluding(key) { @check_key(key) }
  if not @order.is_empty(range) { @write(changes.deletion_of<K, V>(range, @order)) }
}

// Drops the writes to one key, even by a range, so that the overlay shows what the source has there
// and a commit leaves it alone. It doesn't read the source, and a rollback undoes it like a write.
pub fn Overlay.forget(edit self, take key: K) {
  claim @has_forgotten(old self, old key)
  claim if @has_valid_order() and (old self).change_of(old key) is none {
    identical(self, old self)
  }

  claim if @has_valid_order() {
    every other: K {
      identical(
        @change_of(other),
        if @order.is_same(other, old key) { none } else { (old self).change_of(other) },
      )
    }
  }

  @check_key(key)
  is_in_range = (@pending.get(key, @order) else return) is :delete_range(_)

  // A change that isn't a range covers this key alone. Without this step, the proof takes 20 s.
  proof if @has_valid_order() and not is_in_range and @entry_at(:below(key)) is some(change) {
    tree.finds_each(@pending, @order)
    changes.ties_are_placed_alike(change, :delete(key), @order)
  }

  @revision += 1
  if is_in_range { @split_range(key, value: none) } else { @remove(:including(key)) }
}

// With `<=`, no key would be the same as itself, and reads would silently miss every write.
fn Overlay.check_key(self, key: K) {
  if @order.is_before(key, key) {
    panic("an overlay's comparison has to behave as < does, but it put a key before itself")
  }
}

fn Overlay.write(edit self, take change: Change<K, V>) {
  proved require if @has_valid_order() { change.is_well_formed(@order) }
  claim @has_written(old self, old change) and @keeps_saved_views(old self)
  claim @has_same_frame(old self) and @revision > old @revision

  proof if @has_valid_order() {
    tree.finds_each(@pending, @order)
    prove every each: Change<K, V> {
      if @pending.has(each) { identical(@entry_at(each.low()), some(each)) }
    }
  }

  @revision += 1
  refused = @try_add(change) else return
  if refused is :put(key, value) {
    @split_range(key, some(value))
  } else {
    @merge_deletion(refused)
  }
}

// Takes a key out of the deleted range that it's in, and keeps what's left of that on each side. If
// there's a value, the key is put. That comes first, since adding it between the pieces was slower.
fn Overlay.split_range(edit self, take key: K, take value: V?) {
  claim @is_edit_of(old self, 6)
  claim match old value {
    some(written) => @makes_write(old self, :put(old key, written))
    none => @leaves_out(old self, old key)
  }

  :delete_range(range) = @pending.get(key, @order) else panic("this key is in a range")
  proof if @has_valid_order() {
    changes.pieces_make_up_range<K, V>(range, key, @order)
    tree.finds_each(@pending, @order)
  }

  below = KeyRange { ..range, end: :excluding(key) }
  above = KeyRange { ..range, start: :excluding(key) }
  @remove(:including(key))
  if take value is some(written) { @add(:put(key, written)) }
  if not @order.is_empty(below) { @add(:delete_range(below)) }
  if not @order.is_empty(above) { @add(:delete_range(above)) }
}

// Stores a deletion in place of the puts that it covers, as one range with the deletions that it
// overlaps or meets.
fn Overlay.merge_deletion(edit self, take deletion: Change<K, V>) {
  proved require deletion is not :put(_, _)
  proved require if @has_valid_order() {
    deletion.is_well_formed(@order) and @pending.has_range_clash(deletion, @order)
  }

  claim @is_edit_of(old self, 2) and @makes_write(old self, old deletion)

  var merged = deletion
  while @pending.clash_with(merged, @order) is some(clash) {
    invariant @is_edit_of(old self, 0) and merged is not :put(_, _)
    invariant if @has_valid_order() {
      merged.is_well_formed(@order)
        and (merged is :delete_range(_) or @pending.has_range_clash(merged, @order))
    }

    // It has grown by just the deletions that it has taken in, and covers all that's been removed.
    invariant if @has_valid_order() {
      every cut: Cut<K> {
        if merged.holds(cut, @order) {
          ((old deletion).holds(cut, @order)
              or (old self).entry_at(cut) is some(:delete(_) | :delete_range(_)))
            and (@entry_at(cut) is none or identical(@entry_at(cut), (old self).entry_at(cut)))
        } else {
          not (old deletion).holds(cut, @order)
            and identical(@entry_at(cut), (old self).entry_at(cut))
        }
      }
    }

    proof if @has_valid_order() {
      tree.finds_each(@pending, @order)
      changes.holds_its_start(clash, @order)
      if clash is :put(_, _) { changes.put_clashes_inside(clash, merged, @order) }
    }

    merged = merged.joined_with(clash, @order)
    @remove(clash.start())
  }

  @add(merged)
}

// Every write edits the tree through these three, which log what they do while a savepoint is open.

// Returns the change if the tree refuses it.
inline fn Overlay.try_add(edit self, take change: Change<K, V>) -> Change<K, V>? {
  proved require if @has_valid_order() { change.is_well_formed(@order) }
  claim @is_edit_of(old self, 2) and @undo_log.size <= old @undo_log.size + 1
  claim if result is some(refused) { identical(refused, old change) and identical(self, old self) }
  claim if @has_valid_order() {
    if result is none {
      @has_added(old self, old change)
    } else {
      @pending.has_range_clash(old change, @order)
    }
  }

  start = if @marks.is_empty() { none } else { some(change.start()) }
  placement = @pending.put(change, @order)
  proof if @has_valid_order() {
    tree.finds_each(old @pending, @order)
    changes.holds_its_start(old change, @order)
    if placement is :replaced(previous) {
      changes.ties_are_placed_alike(previous, old change, @order)
    }
  }

  match take placement {
    :added => if take start is some(added) { @undo_log.push(:remove(added)) }
    :replaced(previous) => if not @marks.is_empty() { @undo_log.push(:put_back(previous)) }
    :refused(refused) => return refused
  }

  prove if not @marks.is_empty() { identical(@undo_log[..@undo_log.size - 1], old @undo_log) }
  none
}

fn Overlay.add(edit self, take change: Change<K, V>) {
  proved require if @has_valid_order() { change.is_well_formed(@order) }
  claim @is_edit_of(old self, 2)
  claim if @has_valid_order() { @has_added(old self, old change) }

  if @try_add(change) is not none { panic("room was made for this change") }
}

// Removes the change that covers the first of the keys from `start` on.
fn Overlay.remove(edit self, start: Bound<K>) {
  claim @is_edit_of(old self, 0)
  claim if @has_valid_order() {
    every each: Change<K, V> {
      @pending.has(each) == ((old @pending).has(each) and not each.holds(start.as_start(), @order))
    }
  }

  claim if @has_valid_order() {
    every cut: Cut<K> {
      identical(
        @entry_at(cut),
        Undo<K, V>.remove(start).applied_to((old self).entry_at(cut), cut, @order),
      )
    }
  }

  proof if @has_valid_order() { tree.finds_each(@pending, @order) }
  removed = @pending.remove(start.as_start(), @order) else panic("a change is here")
  if not @marks.is_empty() { @undo_log.push(:put_back(removed)) }
}

// Opens a savepoint, inside any that are already open.
pub fn Overlay.savepoint(edit self) -> Savepoint<K, V> {
  claim not (old self).is_open(result) and not (old self).is_stale(result)
  claim every other: Savepoint<K, V> {
    @is_open(other) == (other == result or (old self).is_open(other))
  }

  claim every other: Savepoint<K, V> {
    if (old self).is_open(other) { other.is_outside(result) }
  }

  claim identical(@pending, old @pending) and @undo_count() == (old self).undo_count()
  claim @goes_back_to(result, self)
  claim every key: K { identical(@saved_change_of(result, key), @change_of(key)) }

  savepoint = Savepoint<K, V> { overlay_id: @id, depth: @marks.size, serial: @next_serial }
  @marks.push(Mark { serial: @next_serial, log_size: @undo_log.size })
  @next_serial += 1
  savepoint
}

// Whether `rollback` and `release` would accept a savepoint.
pub fn Overlay.is_open(self, savepoint: Savepoint<K, V>) -> Bool {
  savepoint.overlay_id == @id
    and @marks.get(savepoint.depth) is some(mark)
    and mark.serial == savepoint.serial
}

// Undoes every write since a savepoint. As in SQL, that savepoint stays open, and later ones become
// stale.
pub fn Overlay.rollback(edit self, savepoint: Savepoint<K, V>) fails StaleSavepoint {
  claim fails == not (old self).is_open(savepoint)
  claim if fails { identical(self, old self) }
  claim if succeeds { @undo_count() == (old self).saved_undo_count(savepoint) }
  claim if succeeds and @has_valid_order() {
    every key: K {
      identical(@change_of(key), (old self).saved_change_of(savepoint, key))
    }
  }

  claim if succeeds and @has_valid_order() {
    every cut: Cut<K> {
      identical(@entry_at(cut), (old self).saved_entry_at(savepoint, cut))
    }
  }

  claim if succeeds {
    every other: Savepoint<K, V> {
      @is_open(other)
        == ((old self).is_open(other) and (other == savepoint or other.is_outside(savepoint)))
    }
  }

  if not @is_open(savepoint) { fail StaleSavepoint {} }
  @revision += 1
  @marks.truncate(savepoint.depth + 1)
  log_size = @marks[savepoint.depth].log_size
  while @undo_log.size > log_size and @undo_log.pop() is some(undo) {
    // Undoing the rest of the log would still reach this savepoint, or any earlier one.
    invariant if @order.is_valid() {
      every size in 0..=log_size {
        every cut: Cut<K> {
          identical(
            undone(@undo_log, size, cut, @pending.find(cut, @order), @order),
            undone(old @undo_log, size, cut, (old @pending).find(cut, @order), @order),
          )
        }
      }
    }

    match take undo {
      :remove(start) => _ = @pending.remove(start.as_start(), @order)
      :put_back(previous) => if @pending.put(previous, @order) is :refused(_) {
        panic("what clashed with this change has been undone")
      }
    }
  }
}

// Closes a savepoint and all later ones, and keeps their writes. Rolling back to an earlier
// savepoint still undoes those.
pub fn Overlay.release(edit self, savepoint: Savepoint<K, V>) fails StaleSavepoint {
  claim fails == not (old self).is_open(savepoint)
  claim if fails { identical(self, old self) }
  claim identical(@pending, old @pending) and @undo_count() <= (old self).undo_count()
  claim if succeeds {
    every other: Savepoint<K, V> {
      @is_open(other) == ((old self).is_open(other) and other.is_outside(savepoint))
    }
  }

  if not @is_open(savepoint) { fail StaleSavepoint {} }
  @marks.truncate(savepoint.depth)
  if @marks.is_empty() { @undo_log = [] }
}

// Returns the change set, which does to each key what its last surviving write did. It's in key
// order, no two entries cover the same key, and deletions that overlap or meet are one entry. It
// may delete a key that the source lacks. The overlay is left as `discard` leaves it.
pub fn Overlay.commit(edit self) -> List<Change<K, V>> {
  claim (old self).has_change_set(result) and @is_blank()
  claim @transaction > old @transaction

  proof if @has_valid_order() { tree.list_matches(@pending, @order) }
  var change_set = List<Change<K, V>>()
  replace(edit @pending, :empty).move_to(edit change_set)
  @discard()
  change_set
}

// Returns a copy of what `commit` would, and keeps the writes. If applying them can fail, apply
// these, and call `discard` once that has worked.
pub fn Overlay.changes(self) -> List<Change<K, V>> {
  claim @has_change_set(result)

  proof if @has_valid_order() { tree.list_matches(@pending, @order) }
  var change_set = List<Change<K, V>>()
  @pending.move_to(edit change_set)
  change_set
}

// Drops every write, and makes every savepoint stale. The overlay can be used again.
pub fn Overlay.discard(edit self) {
  claim @is_blank() and @transaction > old @transaction

  @pending = :empty
  @undo_log = []
  @marks = []
  @transaction += 1
  @revision += 1
}

// The claims above are written in terms of these definitions, which are never compiled.

internal spec fn Overlay.key_order(self) -> KeyOrder<K> { @order }
internal spec fn Overlay.given_id(self) -> Int? { @id }

// How many old values are kept for rollbacks, now and when an open savepoint was made.
internal spec fn Overlay.undo_count(self) -> Int { @undo_log.size }

internal spec fn Overlay.saved_undo_count(self, savepoint: Savepoint<K, V>) -> Int {
  @marks.get(savepoint.depth)?.log_size else 0
}

// Whether the comparison behaves as `<` does.
pub spec fn Overlay.has_valid_order(self) -> Bool { @order.is_valid() }

// A key's pending change. With the source, this decides what every read shows.
pub spec fn Overlay.change_of(self, key: K) -> Change<K, V>? {
  changes.for_key(@pending.find(:below(key), @order), key)
}

// What a commit would return.
pub spec fn Overlay.change_set(self) -> [Change<K, V>] { @pending.list() }

// The pending change that a key had at an open savepoint.
pub spec fn Overlay.saved_change_of(self, savepoint: Savepoint<K, V>, key: K) -> Change<K, V>? {
  changes.for_key(@saved_entry_at(savepoint, :below(key)), key)
}

// The change set's entry that covers what comes just after a cut, now and at an open savepoint.
internal spec fn Overlay.entry_at(self, cut: Cut<K>) -> Change<K, V>? { @pending.find(cut, @order) }

internal spec fn Overlay.saved_entry_at(
  self,
  savepoint: Savepoint<K, V>,
  cut: Cut<K>,
) -> Change<K, V>? {
  mark = @marks.get(savepoint.depth) else return none
  undone(@undo_log, mark.log_size, cut, @entry_at(cut), @order)
}

// What the change at a cut would be if the log were undone until it had `size` items.
spec fn undone<K: Owned, V: Owned>(
  log: [Undo<K, V>],
  size: Int,
  cut: Cut<K>,
  current: Change<K, V>?,
  order: KeyOrder<K>,
) -> Change<K, V>? {
  if log.size <= max(size, 0) { return current }
  earlier = log[log.size - 1].applied_to(current, cut, order)
  undone(log[..log.size - 1], size, cut, earlier, order)
}

spec fn Undo.applied_to(
  self,
  entry: Change<K, V>?,
  cut: Cut<K>,
  order: KeyOrder<K>,
) -> Change<K, V>? {
  match self {
    :remove(start) => if entry is some(added) and added.holds(start.as_start(), order) {
      none
    } else {
      entry
    }
    :put_back(previous) => if previous.holds(cut, order) { previous } else { entry }
  }
}

// Whether a rollback to an open savepoint would give this overlay what an earlier one had.
internal spec fn Overlay.goes_back_to(
  self,
  savepoint: Savepoint<K, V>,
  earlier: Overlay<K, V>,
) -> Bool {
  identical(@order, earlier.order)
    and @saved_undo_count(savepoint) == earlier.undo_count()
    and every cut: Cut<K> {
      identical(@saved_entry_at(savepoint, cut), earlier.entry_at(cut))
    }
}

// Whether a savepoint isn't open now, and is another overlay's or has had its turn to be opened.
pub spec fn Overlay.is_stale(self, savepoint: Savepoint<K, V>) -> Bool {
  (savepoint.overlay_id != @id or savepoint.serial < @next_serial) and not @is_open(savepoint)
}

// Of two open savepoints, whether this one was opened first.
pub spec fn Savepoint.is_outside(self, other: Savepoint<K, V>) -> Bool { @depth < other.depth }

// Whether there are no changes and no open savepoints.
pub spec fn Overlay.is_blank(self) -> Bool {
  @change_set().is_empty()
    and (every key: K { @change_of(key) is none })
    and every savepoint: Savepoint<K, V> { not @is_open(savepoint) }
}

// Whether a change has become that of each key that it covers, while other keys and the savepoints
// were left alone, and little was added to what's stored.
pub spec fn Overlay.has_written(self, before: Overlay<K, V>, change: Change<K, V>) -> Bool {
  @marks == before.marks
    and @makes_write(before, change)
    and @item_count() <= before.item_count() + 6
    and if @has_valid_order() and before.has_no_range() and change is not :delete_range(_) {
      @has_no_range() and @undo_count() <= before.undo_count() + 1
    }
}

// Whether a key has lost its change, while other keys and the savepoints were left alone, and no
// more was stored than for a write.
pub spec fn Overlay.has_forgotten(self, before: Overlay<K, V>, key: K) -> Bool {
  @marks == before.marks
    and @leaves_out(before, key)
    and @item_count() <= before.item_count() + 6
    and if @has_valid_order() and before.has_no_range() {
      @has_no_range() and @undo_count() <= before.undo_count() + 1
    }
}

spec fn Overlay.makes_write(self, before: Overlay<K, V>, change: Change<K, V>) -> Bool {
  not @has_valid_order() or every cut: Cut<K> {
    changes.stands_for(
      @entry_at(cut),
      if change.holds(cut, @order) { some(change) } else { before.entry_at(cut) },
    )
  }
}

// Whether nothing covers a key any more, and all else is covered as it was, or by a piece of the
// same range.
spec fn Overlay.leaves_out(self, before: Overlay<K, V>, key: K) -> Bool {
  not @has_valid_order() or every cut: Cut<K> {
    if Change<K, V>.delete(key).holds(cut, @order) {
      @entry_at(cut) is none
    } else if before.entry_at(cut) is some(:delete_range(_)) {
      @entry_at(cut) is some(:delete_range(_))
    } else {
      identical(@entry_at(cut), before.entry_at(cut))
    }
  }
}

spec fn Overlay.has_added(self, before: Overlay<K, V>, change: Change<K, V>) -> Bool {
  every cut: Cut<K> {
    identical(
      @entry_at(cut),
      if change.holds(cut, @order) { some(change) } else { before.entry_at(cut) },
    )
  }
}

internal spec fn Overlay.has_no_range(self) -> Bool {
  every cut: Cut<K> { @entry_at(cut) is not some(:delete_range(_)) }
}

// How many changes and undo items are stored.
internal spec fn Overlay.item_count(self) -> Int { @change_set().size + @undo_count() }

spec fn Overlay.has_same_frame(self, before: Overlay<K, V>) -> Bool {
  identical(@order, before.order)
    and @id == before.id
    and @marks == before.marks
    and @next_serial == before.next_serial
    and @transaction == before.transaction
}

// Whether only the tree and the log have changed, by at most `growth` items, and in a way that a
// rollback undoes.
spec fn Overlay.is_edit_of(self, before: Overlay<K, V>, growth: Int) -> Bool {
  @has_same_frame(before)
    and @revision == before.revision
    and @pending.count() + @undo_count() <= before.pending.count() + before.undo_count() + growth
    and @keeps_saved_views(before)
}

// Whether a list is the overlay's change set: its entries are in key order, no two overlap or are
// deletions that meet, and applying it does to each key what its pending change says.
pub spec fn Overlay.has_change_set(self, change_set: [Change<K, V>]) -> Bool {
  if not @has_valid_order() { return true }
  identical(change_set, @change_set())
    and changes.is_in_key_order(change_set, @order)
    and (every change in change_set { change.is_well_formed(@order) })
    and every key: K {
      identical(changes.last_write(change_set, key, @order), @entry_at(:below(key)))
    }
}

// Whether each savepoint that has stayed open still goes back to the same changes.
pub spec fn Overlay.keeps_saved_views(self, before: Overlay<K, V>) -> Bool {
  not @has_valid_order() or every savepoint: Savepoint<K, V>, cut: Cut<K> {
    if before.is_open(savepoint) and @is_open(savepoint) {
      identical(@saved_entry_at(savepoint, cut), before.saved_entry_at(savepoint, cut))
    }
  }
}

pub spec fn Overlay.keeps_stale(self, before: Overlay<K, V>) -> Bool {
  every savepoint: Savepoint<K, V> {
    if before.is_stale(savepoint) { @is_stale(savepoint) }
  }
}

// A rollback restores the entry at every cut, so it restores the change set, down to its spellings.
internal proof fn same_entries_same_change_set<K: Owned + Copy, V: Owned + Copy>(
  a: Overlay<K, V>,
  b: Overlay<K, V>,
) {
  require a.has_valid_order(), identical(a.order, b.order)
  require every cut: Cut<K> { identical(a.entry_at(cut), b.entry_at(cut)) }
  claim identical(a.change_set(), b.change_set())

  tree.same_order_sorts_alike(b.pending, b.order, a.order)
  tree.same_finds_same_list(a.pending, b.pending, a.order)
}
