// How a write, or forgetting a key, edits an overlay's tree of changes and its undo log.

part of overlay

fn Overlay.write(edit self, take change: Change<K, V>) {
  proved require if @has_valid_order() { change.is_well_formed(@order) }
  claim @has_written(old self, old change) and @keeps_saved_views(old self)
  claim @has_same_frame(old self) and @revision > old @revision

  proof if @has_valid_order() {
    tree.finds_each(@pending, @order)
    prove every each: Change<K, V> {
      if @pending.has(each) { identical(@entry_at(each.low()), some(each)) }
    }
  }

  @revision += 1
  refused = @try_add(change) else return
  if refused is :put(key, value) { @put_in_range(key, value) } else { @merge_deletion(refused) }
}

// Splits a deleted range around a put. That's added first, since adding it between the pieces was
// slower.
fn Overlay.put_in_range(edit self, take key: K, take value: V) {
  claim @is_edit_of(old self, additions: 3) and @makes_write(old self, :put(old key, old value))

  (below, above) = @remove_range_around(key)
  @add(:put(key, value))
  @add_piece(below)
  @add_piece(above)
}

// Splits a deleted range around a key, which is left with no change.
fn Overlay.forget_in_range(edit self, key: K) {
  claim @is_edit_of(old self, additions: 2) and @leaves_out(old self, key)

  (below, above) = @remove_range_around(key)
  @add_piece(below)
  @add_piece(above)
}

// Removes the deleted range that a key is in, and returns its pieces on each side of the key.
inline fn Overlay.remove_range_around(edit self, key: K) -> (KeyRange<K>, KeyRange<K>) {
  :delete_range(range) = @pending.get(key, @order) else panic("this key is in a range")
  proof if @has_valid_order() {
    changes.pieces_make_up_range<K, V>(range, key, @order)
    tree.finds_each(@pending, @order)
  }

  below = KeyRange { ..range, end: :excluding(key) }
  above = KeyRange { ..range, start: :excluding(key) }
  @remove(:including(key))
  (below, above)
}

inline fn Overlay.add_piece(edit self, take piece: KeyRange<K>) {
  if not @order.is_empty(piece) { @add(:delete_range(piece)) }
}

// Stores a deletion in place of the puts that it covers, as one range with the deletions that it
// overlaps or meets.
fn Overlay.merge_deletion(edit self, take deletion: Change<K, V>) {
  proved require deletion is not :put(_, _)
  proved require if @has_valid_order() {
    deletion.is_well_formed(@order) and @pending.has_range_clash(deletion, @order)
  }

  claim @is_edit_of(old self, additions: 1) and @makes_write(old self, old deletion)

  var merged = deletion
  while @pending.clash_with(merged, @order) is some(clash) {
    invariant @is_edit_of(old self, additions: 0) and merged is not :put(_, _)
    invariant if @has_valid_order() {
      merged.is_well_formed(@order)
        and (merged is :delete_range(_) or @pending.has_range_clash(merged, @order))
    }

    // It has grown by just the deletions that it has taken in, and covers all that's been removed.
    invariant if @has_valid_order() {
      every cut: Cut<K> {
        if merged.holds(cut, @order) {
          ((old deletion).holds(cut, @order)
              or (old self).entry_at(cut) is some(:delete(_) | :delete_range(_)))
            and (@entry_at(cut) is none or identical(@entry_at(cut), (old self).entry_at(cut)))
        } else {
          not (old deletion).holds(cut, @order)
            and identical(@entry_at(cut), (old self).entry_at(cut))
        }
      }
    }

    proof if @has_valid_order() {
      tree.finds_each(@pending, @order)
      changes.holds_its_start(clash, @order)
      if clash is :put(_, _) { changes.put_clashes_inside(clash, merged, @order) }
    }

    merged = merged.joined_with(clash, @order)
    @remove(clash.start())
  }

  @add(merged)
}

// Every write edits the tree through these three, which log what they do while a savepoint is open.

// Returns the change if the tree refuses it.
inline fn Overlay.try_add(edit self, take change: Change<K, V>) -> Change<K, V>? {
  proved require if @has_valid_order() { change.is_well_formed(@order) }
  claim @is_edit_of(old self, additions: 1) and @undo_log.size <= old @undo_log.size + 1
  claim if result is some(refused) { identical(refused, old change) and identical(self, old self) }
  claim if @has_valid_order() {
    if result is none {
      @has_added(old self, old change)
    } else {
      @pending.has_range_clash(old change, @order)
    }
  }

  start = if @marks.is_empty() { none } else { some(change.start()) }
  placement = @pending.put(change, @order)
  proof if @has_valid_order() {
    tree.finds_each(old @pending, @order)
    changes.holds_its_start(old change, @order)
    if placement is :replaced(previous) {
      changes.ties_are_placed_alike(previous, old change, @order)
    }
  }

  match take placement {
    :added => if take start is some(added) { @undo_log.push(:remove(added)) }
    :replaced(previous) => if not @marks.is_empty() { @undo_log.push(:put_back(previous)) }
    :refused(refused) => return refused
  }

  prove if not @marks.is_empty() { identical(@undo_log[..@undo_log.size - 1], old @undo_log) }
  none
}

fn Overlay.add(edit self, take change: Change<K, V>) {
  proved require if @has_valid_order() { change.is_well_formed(@order) }
  claim @is_edit_of(old self, additions: 1)
  claim if @has_valid_order() { @has_added(old self, old change) }

  if @try_add(change) is not none { panic("room was made for this change") }
}

// Removes the change that covers the first of the keys from `start` on.
fn Overlay.remove(edit self, start: Bound<K>) {
  claim @is_edit_of(old self, additions: 0)
  claim if @has_valid_order() {
    every each: Change<K, V> {
      @pending.has(each) == ((old @pending).has(each) and not each.holds(start.as_start(), @order))
    }
  }

  claim if @has_valid_order() {
    every cut: Cut<K> {
      identical(
        @entry_at(cut),
        Undo<K, V>.remove(start).applied_to((old self).entry_at(cut), cut, @order),
      )
    }
  }

  proof if @has_valid_order() { tree.finds_each(@pending, @order) }
  removed = @pending.remove(start.as_start(), @order) else panic("a change is here")
  if not @marks.is_empty() { @undo_log.push(:put_back(removed)) }
}
