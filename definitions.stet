// The claims in overlay.stet and editing.stet are written in terms of these definitions, which are
// never compiled.

part of overlay

internal spec fn Overlay.key_order(self) -> KeyOrder<K> { @order }
internal spec fn Overlay.given_id(self) -> Int? { @id }

// How many items the undo log has, now and when an open savepoint was made.
internal spec fn Overlay.undo_count(self) -> Int { @undo_log.size }

internal spec fn Overlay.saved_undo_count(self, savepoint: Savepoint<K, V>) -> Int {
  @marks.get(savepoint.depth)?.log_size else 0
}

// Whether the comparison behaves as `<` does.
pub spec fn Overlay.has_valid_order(self) -> Bool { @order.is_valid() }

// A key's pending change. With the source, this decides what every read shows.
pub spec fn Overlay.change_of(self, key: K) -> Change<K, V>? {
  changes.for_key(@pending.find(:below(key), @order), key)
}

// What a commit would return.
pub spec fn Overlay.change_set(self) -> [Change<K, V>] { @pending.list() }

// The pending change that a key had at an open savepoint.
pub spec fn Overlay.saved_change_of(self, savepoint: Savepoint<K, V>, key: K) -> Change<K, V>? {
  changes.for_key(@saved_entry_at(savepoint, :below(key)), key)
}

// The change set's entry that covers what comes just after a cut, now and at an open savepoint.
internal spec fn Overlay.entry_at(self, cut: Cut<K>) -> Change<K, V>? { @pending.find(cut, @order) }

internal spec fn Overlay.saved_entry_at(
  self,
  savepoint: Savepoint<K, V>,
  cut: Cut<K>,
) -> Change<K, V>? {
  mark = @marks.get(savepoint.depth) else return none
  undone(@undo_log, mark.log_size, cut, @entry_at(cut), @order)
}

// What the change at a cut would be if the log were undone until it had `size` items.
spec fn undone<K: Owned, V: Owned>(
  log: [Undo<K, V>],
  size: Int,
  cut: Cut<K>,
  current: Change<K, V>?,
  order: KeyOrder<K>,
) -> Change<K, V>? {
  if log.size <= max(size, 0) { return current }
  earlier = log[log.size - 1].applied_to(current, cut, order)
  undone(log[..log.size - 1], size, cut, earlier, order)
}

spec fn Undo.applied_to(
  self,
  entry: Change<K, V>?,
  cut: Cut<K>,
  order: KeyOrder<K>,
) -> Change<K, V>? {
  match self {
    :remove(start) => if entry is some(added) and added.holds(start.as_start(), order) {
      none
    } else {
      entry
    }
    :put_back(previous) => if previous.holds(cut, order) { previous } else { entry }
  }
}

// Whether a rollback to an open savepoint would give this overlay what an earlier one had.
internal spec fn Overlay.goes_back_to(
  self,
  savepoint: Savepoint<K, V>,
  earlier: Overlay<K, V>,
) -> Bool {
  identical(@order, earlier.order)
    and @saved_undo_count(savepoint) == earlier.undo_count()
    and every cut: Cut<K> {
      identical(@saved_entry_at(savepoint, cut), earlier.entry_at(cut))
    }
}

// Whether a savepoint isn't open now, and is another overlay's or has had its turn to be opened.
pub spec fn Overlay.is_stale(self, savepoint: Savepoint<K, V>) -> Bool {
  (savepoint.overlay_id != @id or savepoint.serial < @next_serial) and not @is_open(savepoint)
}

// Of two open savepoints, whether this one was opened first.
pub spec fn Savepoint.is_outside(self, other: Savepoint<K, V>) -> Bool { @depth < other.depth }

// Whether there are no changes and no open savepoints.
pub spec fn Overlay.is_blank(self) -> Bool {
  @change_set().is_empty()
    and (every key: K { @change_of(key) is none })
    and every savepoint: Savepoint<K, V> { not @is_open(savepoint) }
}

// Whether a change has become that of each key that it covers, while other keys and the savepoints
// were left alone, and little was added to what's stored.
pub spec fn Overlay.has_written(self, before: Overlay<K, V>, change: Change<K, V>) -> Bool {
  @marks == before.marks
    and @makes_write(before, change)
    and @has_grown_little(before, is_range: change is :delete_range(_))
}

// Whether a key has lost its change, while other keys and the savepoints were left alone, and no
// more was stored than for a write.
pub spec fn Overlay.has_forgotten(self, before: Overlay<K, V>, key: K) -> Bool {
  @marks == before.marks and @leaves_out(before, key) and @has_grown_little(before, is_range: false)
}

// Adding a change stores at most a node and an undo item. Removing one trades its node for at most
// an undo item, so only additions make an overlay grow.
const items_per_addition = 2

// A put in a deleted range adds the most changes: itself, and a piece of the range on each side.
const max_additions_per_write = 3

// Whether no more was stored than one write may store. Where no range is involved, that logs at
// most one item.
spec fn Overlay.has_grown_little(self, before: Overlay<K, V>, is_range: Bool) -> Bool {
  @item_count() <= before.item_count() + items_per_addition * max_additions_per_write
    and if @has_valid_order() and before.has_no_range() and not is_range {
      @has_no_range() and @undo_count() <= before.undo_count() + 1
    }
}

spec fn Overlay.makes_write(self, before: Overlay<K, V>, change: Change<K, V>) -> Bool {
  not @has_valid_order() or every cut: Cut<K> {
    changes.stands_for(
      @entry_at(cut),
      if change.holds(cut, @order) { some(change) } else { before.entry_at(cut) },
    )
  }
}

// Whether nothing covers a key any more, and all else is covered as it was, or by a piece of the
// same range.
spec fn Overlay.leaves_out(self, before: Overlay<K, V>, key: K) -> Bool {
  not @has_valid_order() or every cut: Cut<K> {
    if Change<K, V>.delete(key).holds(cut, @order) {
      @entry_at(cut) is none
    } else if before.entry_at(cut) is some(:delete_range(_)) {
      @entry_at(cut) is some(:delete_range(_))
    } else {
      identical(@entry_at(cut), before.entry_at(cut))
    }
  }
}

spec fn Overlay.has_added(self, before: Overlay<K, V>, change: Change<K, V>) -> Bool {
  every cut: Cut<K> {
    identical(
      @entry_at(cut),
      if change.holds(cut, @order) { some(change) } else { before.entry_at(cut) },
    )
  }
}

internal spec fn Overlay.has_no_range(self) -> Bool {
  every cut: Cut<K> { @entry_at(cut) is not some(:delete_range(_)) }
}

// How many changes and undo items are stored.
internal spec fn Overlay.item_count(self) -> Int { @change_set().size + @undo_count() }

spec fn Overlay.has_same_frame(self, before: Overlay<K, V>) -> Bool {
  identical(@order, before.order)
    and @id == before.id
    and @marks == before.marks
    and @next_serial == before.next_serial
    and @transaction == before.transaction
}

// Whether only the tree and the log have changed, in a way that a rollback undoes, and have grown
// by no more than it takes to add that many changes.
spec fn Overlay.is_edit_of(self, before: Overlay<K, V>, additions: Int) -> Bool {
  growth = items_per_addition * additions
  @has_same_frame(before)
    and @revision == before.revision
    and @pending.count() + @undo_count() <= before.pending.count() + before.undo_count() + growth
    and @keeps_saved_views(before)
}

// Whether a list is the overlay's change set: its entries are in key order, no two overlap or are
// deletions that meet, and applying it does to each key what its pending change says.
pub spec fn Overlay.has_change_set(self, change_set: [Change<K, V>]) -> Bool {
  if not @has_valid_order() { return true }
  identical(change_set, @change_set())
    and changes.is_in_key_order(change_set, @order)
    and (every change in change_set { change.is_well_formed(@order) })
    and every key: K {
      identical(changes.last_write(change_set, key, @order), @entry_at(:below(key)))
    }
}

// Whether each savepoint that has stayed open still goes back to the same changes.
pub spec fn Overlay.keeps_saved_views(self, before: Overlay<K, V>) -> Bool {
  not @has_valid_order() or every savepoint: Savepoint<K, V>, cut: Cut<K> {
    if before.is_open(savepoint) and @is_open(savepoint) {
      identical(@saved_entry_at(savepoint, cut), before.saved_entry_at(savepoint, cut))
    }
  }
}

pub spec fn Overlay.keeps_stale(self, before: Overlay<K, V>) -> Bool {
  every savepoint: Savepoint<K, V> {
    if before.is_stale(savepoint) { @is_stale(savepoint) }
  }
}

// A rollback restores the entry at every cut, so it restores the change set, down to its spellings.
internal proof fn same_entries_same_change_set<K: Owned + Copy, V: Owned + Copy>(
  a: Overlay<K, V>,
  b: Overlay<K, V>,
) {
  require a.has_valid_order(), identical(a.order, b.order)
  require every cut: Cut<K> { identical(a.entry_at(cut), b.entry_at(cut)) }
  claim identical(a.change_set(), b.change_set())

  tree.same_order_sorts_alike(b.pending, b.order, a.order)
  tree.same_finds_same_list(a.pending, b.pending, a.order)
}
